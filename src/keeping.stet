// Works out which of their previous cells the recipients keep in a replan.

import ./growth
import ./ownership { adds_to, are_connected, base_of, owns }
import ./site { Site }

// Each recipient has its base, and just those of its previous cells that it can get to from there.
pub spec fn is_kept(site: Site, previous: [Int?], kept: [Int?]) -> Bool {
  may_keep(site, previous, kept)
    and every cell in 0..kept.size { has_kept_around(site, previous, kept, cell) }
}

spec fn may_keep(site: Site, previous: [Int?], kept: [Int?]) -> Bool {
  are_connected(site, kept) and previous.size == kept.size and every cell, owner in kept {
    if owner is some(territory) {
      cell == base_of(site, territory) or previous[cell] == territory
    }
  }
}

// If this cell is kept, none of its owner's previous cells that touch it is left free.
spec fn has_kept_around(site: Site, previous: [Int?], kept: [Int?], cell: Int) -> Bool {
  every next, owner in kept {
    if site.joins(cell, next)
        and kept.get(cell) is some(some(territory))
        and owns(previous, territory, next) {
      owner is not none
    }
  }
}

// Returns who keeps each cell, or none if nobody does.
pub fn keep(site: Site, previous: [Int?]) -> List<Int?> {
  proved require previous.size == site.workloads.size
  claim is_kept(site, previous, result)
  claim never panics
  claim terminates

  var kept = growth.own_bases(site), waiting = site.recipients.map(recipient => recipient.base)
  while waiting.pop() is some(cell) { keep_around(site, previous, cell, edit kept, edit waiting) }

  kept
}

// Keeps the cells next to a kept one that its owner had, and adds them to `waiting`.
fn keep_around(
  site: Site,
  previous: [Int?],
  cell: Int,
  edit kept: List<Int?>,
  edit waiting: List<Int>,
) {
  neighbors = site.neighbors(cell)
  for next in neighbors {
    if kept[next] is none and previous[next] == kept[cell] {
      kept[next] = kept[cell]
      waiting.push(next)
    }
  }
}
