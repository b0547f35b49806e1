// Tells whether a territory could spare a cell, by looking only at the cells around it.

import ./ownership { base_of, is_connected, is_sound, is_territory, owns, reaches }
import ./site { Site }

// How many links to follow in looking for a way around a cell. It rules out no trade, since a cell
// that's passed over gets another chance after a survey.
const detour_budget = 200

// Whether the owner's cells next to this one are joined to each other nearby without it. Those that
// are `is_gone` don't count as the owner's.
pub fn has_short_detour(site: Site, owners: [Int?], cell: Int, is_gone: fn(Int) -> Bool) -> Bool {
  proved require owners.size == site.workloads.size and 0 <= cell < owners.size

  sides = site.neighbors(cell).filter(next => owners[next] == owners[cell] and not is_gone(next))
  var seen: List<u32> = [sides.first() else return true], done = 0, links = 0
  while not sides.all(side => seen.has(side)) {
    invariant every each in seen { each < owners.size }
    decreases detour_budget - links

    from = seen.get(done) else return false
    done += 1
    links += site.neighbors(from).size
    if links > detour_budget { return false }
    for next in site.neighbors(from) {
      if next != cell and owners[next] == owners[cell] and not is_gone(next) {
        seen.push_unique(next)
      }
    }
  }

  true
}
