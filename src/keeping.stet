// Works out which of their previous cells the recipients keep in a replan.

import ./changes
import ./growth { free_count }
import ./ownership { adds_to, are_connected, base_of, owns }
import ./site { Site }

// Each recipient has its base, and just those of its previous cells that it can get to from there.
pub spec fn is_kept(site: Site, previous: [Int?], kept: [Int?]) -> Bool {
  may_keep(site, previous, kept)
    and every cell in 0..kept.size { has_kept_around(site, previous, kept, cell) }
}

spec fn may_keep(site: Site, previous: [Int?], kept: [Int?]) -> Bool {
  are_connected(site, kept) and previous.size == kept.size and every cell, owner in kept {
    if owner is some(territory) {
      cell == base_of(site, territory) or previous[cell] == territory
    }
  }
}

// If this cell is kept, none of its owner's previous cells that touch it is left free.
spec fn has_kept_around(site: Site, previous: [Int?], kept: [Int?], cell: Int) -> Bool {
  every next, owner in kept {
    if site.joins(cell, next)
        and kept.get(cell) is some(some(territory))
        and owns(previous, territory, next) {
      owner is not none
    }
  }
}

spec fn are_kept(kept: [Int?], cells: [Int]) -> Bool {
  every cell in cells { 0 <= cell < kept.size and kept[cell] is not none }
}

// Nothing is lost, and each newly kept cell is waiting.
spec fn has_spread(old_kept: [Int?], old_waiting: [Int], kept: [Int?], waiting: [Int]) -> Bool {
  adds_to(old_kept, kept)
    and are_kept(kept, waiting)
    and waiting.size + free_count(kept) == old_waiting.size + free_count(old_kept)
    and (every cell in old_waiting { waiting.has(cell) })
    and every cell, owner in kept { owner == old_kept[cell] or waiting.has(cell) }
}

proof fn connected_is_all_kept(site: Site, previous: [Int?], kept: [Int?]) {
  require is_kept(site, previous, kept)
  claim if are_connected(site, previous) { kept == previous }

  if are_connected(site, previous) {
    prove every cell, owner in previous { kept[cell] == owner } by {
      if owner is some(territory) {
        ownership.spreads(site, previous, territory, each => owns(kept, territory, each))
      }
    }
  }
}

// A base can't be traded, so a traded cell was kept by its previous owner.
pub proof fn traded_was_previous(site: Site, previous: [Int?], kept: [Int?], owners: [Int?]) {
  require is_kept(site, previous, kept) and are_connected(site, owners)
  claim every cell, keeper in kept {
    if changes.is_traded(kept, owners, cell) { keeper == previous[cell] }
  }
}

// Returns who keeps each cell, or none if nobody does.
pub fn keep(site: Site, previous: [Int?]) -> List<Int?> {
  proved require previous.size == site.workloads.size
  claim is_kept(site, previous, result)
  claim if are_connected(site, previous) { result == previous }
  claim never panics
  claim terminates

  var kept = growth.own_bases(site), waiting = site.recipients.map(recipient => recipient.base)
  while waiting.pop() is some(cell) {
    invariant may_keep(site, previous, kept) and are_kept(kept, waiting)
    invariant every each in 0..kept.size {
      waiting.has(each) or has_kept_around(site, previous, kept, each)
    }

    decreases waiting.size + free_count(kept)

    keep_around(site, previous, cell, edit kept, edit waiting)
  }

  proof connected_is_all_kept(site, previous, kept)
  kept
}

// Keeps the cells next to a kept one that its owner had, and adds them to `waiting`.
fn keep_around(
  site: Site,
  previous: [Int?],
  cell: Int,
  edit kept: List<Int?>,
  edit waiting: List<Int>,
) {
  proved require may_keep(site, previous, kept) and are_kept(kept, waiting + [cell])
  claim may_keep(site, previous, kept) and has_spread(old kept, old waiting, kept, waiting)
  claim has_kept_around(site, previous, kept, cell)

  owner = kept[cell] else panic("the cell is kept")
  neighbors = site.neighbors(cell)
  for at, next in neighbors {
    invariant may_keep(site, previous, kept) and has_spread(old kept, old waiting, kept, waiting)
    invariant every done in neighbors[..at] { previous[done] != owner or kept[done] is not none }

    if kept[next] is none and previous[next] == owner {
      proof growth.can_claim(site, kept, owner, next)
      kept[next] = owner
      waiting.push(next)
    }
  }
}
