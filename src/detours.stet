// Tells whether a territory could spare a cell, by looking only at the cells around it.

import ./ownership { base_of, is_connected, is_sound, is_territory, owns, reaches }
import ./site { Site }

// How many links to follow in looking for a way around a cell. It rules out no trade, since a cell
// that's passed over gets another chance after a survey.
const detour_budget = 200

// Whether the owner's cells next to this one are joined to each other nearby without it. Those that
// are `is_gone` don't count as the owner's.
pub fn has_short_detour(
  site: Site,
  owners: [Int?],
  cell: Int,
  is_gone: pure fn(Int) -> Bool,
) -> Bool {
  proved require owners.size == site.workloads.size and 0 <= cell < owners.size
  spec giver = owners[cell] else -1
  proved require owns(owners, giver, cell)
  spec rest = owners.with_item_at(cell, none)
  claim if result and (every other in 0..owners.size { not is_gone(other) }) {
    has_detour(site, owners, giver, cell)
  }

  claim never panics
  claim terminates

  sides = site.neighbors(cell).filter(next => owners[next] == owners[cell] and not is_gone(next))
  var seen: List<u32> = [sides.first() else return true], done = 0, links = 0
  while not sides.all(side => seen.has(side)) {
    invariant seen.size > 0 and are_joined(site, rest, giver, seen)
    decreases detour_budget - links

    from = seen.get(done) else return false
    done += 1
    links += site.neighbors(from).size
    if links > detour_budget { return false }
    for next in site.neighbors(from) {
      // The giver reaches all that the search has seen, or none of it.
      invariant seen.has(from) and are_joined(site, rest, giver, seen)

      if next != cell and owners[next] == owners[cell] and not is_gone(next) {
        proof are_reached_alike(site, rest, giver, from, next)
        seen.push_unique(next)
      }
    }
  }

  true
}

// Without this cell, the giver can get to all of its cells that touch it, or else to none of them.
pub spec fn has_detour(site: Site, owners: [Int?], giver: Int, cell: Int) -> Bool {
  owns(owners, giver, cell) and every a in 0..owners.size {
    every b in 0..owners.size {
      if site.joins(cell, a)
          and site.joins(cell, b)
          and owns(owners, giver, a)
          and owns(owners, giver, b) {
        reaches(site, owners.with_item_at(cell, none), giver, a)
          == reaches(site, owners.with_item_at(cell, none), giver, b)
      }
    }
  }
}

spec fn are_joined(site: Site, owners: [Int?], giver: Int, cells: [u32]) -> Bool {
  every cell in cells {
    owns(owners, giver, cell)
      and (any other in 0..owners.size { site.joins(cell, other) })
      and reaches(site, owners, giver, cell) == reaches(site, owners, giver, cells[0])
  }
}

proof fn are_reached_alike(site: Site, owners: [Int?], giver: Int, a: Int, b: Int) {
  require site.joins(a, b) and owns(owners, giver, a) and owns(owners, giver, b)
  claim reaches(site, owners, giver, a) == reaches(site, owners, giver, b)

  // A route to either one goes on to the other.
  if reaches(site, owners, giver, a) { ownership.reaches_next(site, owners, giver, a, b) }
  if reaches(site, owners, giver, b) { ownership.reaches_next(site, owners, giver, b, a) }
}

// Whether the giver can get to `target` over `rest`, or next to it if it's the cell that has gone.
spec fn comes_to(site: Site, rest: [Int?], giver: Int, gone: Int, target: Int) -> Bool {
  if target != gone { return reaches(site, rest, giver, target) }
  any side in 0..rest.size {
    site.joins(side, gone) and owns(rest, giver, side) and reaches(site, rest, giver, side)
  }
}

proof fn giver_stays_connected(site: Site, owners: [Int?], rest: [Int?], giver: Int, cell: Int) {
  require owners.size == site.workloads.size and is_connected(site, owners, giver)
  require has_detour(site, owners, giver, cell) and cell != base_of(site, giver)
  require rest == owners.with_item_at(cell, none)
  claim is_connected(site, rest, giver)

  ownership.reaches_base(site, rest, giver)
  prove every a in 0..owners.size {
    every b in 0..owners.size {
      if site.joins(a, b) and owns(rest, giver, b) and reaches(site, rest, giver, a) {
        reaches(site, rest, giver, b)
      }
    }
  } by {
    ownership.reaches_next(site, rest, giver, a, b)
  }

  ownership.spreads(site, owners, giver, each => comes_to(site, rest, giver, cell, each))
}

// A cell that has a detour can go to any territory that it touches.
pub proof fn can_move_alone(site: Site, owners: [Int?], giver: Int, taker: Int, cell: Int) {
  require is_sound(site, owners) and is_territory(site, giver) and is_territory(site, taker)
  require has_detour(site, owners, giver, cell) and cell != base_of(site, giver)
  require giver != taker and ownership.borders(site, owners, taker, cell)

  spec after = owners.with_item_at(cell, some(taker))
  claim is_sound(site, after)

  spec rest = owners.with_item_at(cell, none)
  giver_stays_connected(site, owners, rest, giver, cell)
  prove is_connected(site, after, giver) by { ownership.keeps_routes(site, rest, after, giver) }

  ownership.keeps_routes(site, owners, after, taker)
  prove every own in 0..owners.size {
    if owns(owners, taker, own) and site.joins(own, cell) { reaches(site, after, taker, cell) }
  } by {
    ownership.reaches_next(site, after, taker, own, cell)
  }

  prove every other in 0..site.recipients.size { is_connected(site, after, other) } by {
    if other != giver and other != taker { ownership.keeps_routes(site, owners, after, other) }
  }
}
