// Finds the narrow places that keep a neighbor from work that it has room for.

import ./division { Division }
import ./site { Site }

// Why a cell can't be handed over.
pub type Obstacle =
  // It's the owner's base.
  | base
  // Its own workload is more than the neighbor has room for.
  | too_heavy
  // It's light enough, but not along with the cells that would be cut off without it.
  | holds_a_branch

// `neighbor` could relieve `owner` of some work, if `cell` weren't in the way.
pub data Passage {
  owner: Int,
  neighbor: Int,
  cell: Int,
  obstacle: Obstacle,
  // The most work that the neighbor could gain and still be less loaded than the owner is now,
  // relative to their capacities. The larger this is, the more the passage matters. It stops where
  // the neighbor's load would be the largest Int.
  room: Int,
}

// Two territories, and the room between their loads.
data Gap { owner: Int, neighbor: Int, room: Int }

// Returns the passages in order of owner, neighbor and cell.
pub fn find(site: Site, edit division: Division) -> List<Passage> {
  var passages = List<Passage>()
  for owner, recipient in site.recipients {
    division.refresh(site, owner)
    lightest = division.survey.behind[recipient.base].lightest else continue
    across = division.survey.rims[owner].flat_map(cell => division.territories_across(site, cell))
    for neighbor in Set.of(across).keys().sorted() {
      room = division.room(site, neighbor, division.strain(site, owner))
      if lightest <= room {
        passages.append(find_at(site, division, Gap { owner, neighbor, room }))
      }
    }
  }

  passages
}

fn find_at(site: Site, division: Division, gap: Gap) -> List<Passage> {
  (front, seen) = advance(site, division, gap)
  doorways = find_doorways(site, division, gap, front, seen)
  front.keys().sorted().filter_map(cell => {
    obstacle = try obstacle_at(site, division, gap, cell)
    if not (doorways.has(cell) or could_help(site, gap, cell)) { return none }
    Passage { owner: gap.owner, neighbor: gap.neighbor, cell, obstacle, room: gap.room }
  })
}

fn obstacle_at(site: Site, division: Division, gap: Gap, cell: Int) -> Obstacle? {
  if cell == site.recipients[gap.owner].base { return :base }
  if site.workloads[cell] > gap.room { return :too_heavy }
  if division.survey.parcel(site, cell).total > gap.room { :holds_a_branch } else { none }
}

// Whether the neighbor would do some good by having this cell alone.
fn could_help(site: Site, gap: Gap, cell: Int) -> Bool {
  cell != site.recipients[gap.owner].base and 1 <= site.workloads[cell] <= gap.room
}

// Goes from the border through the idle cells that the owner could spare, since those are in
// nobody's way. Returns the front, which is the cells where that stops, and all the cells seen.
fn advance(site: Site, division: Division, gap: Gap) -> (Set<Int>, Set<Int>) {
  var waiting = division.survey.rims[gap.owner].filter(cell => {
    site.neighbors(cell).any(next => division.owners[next] == gap.neighbor)
  })

  var front = Set<Int>(), seen = Set.of(waiting)
  while waiting.pop() is some(cell) {
    if cell == site.recipients[gap.owner].base or division.survey.parcel(site, cell).total > 0 {
      front.add(cell)
      continue
    }

    for next in site.neighbors(cell) {
      if division.owners[next] == gap.owner and seen.add(next) { waiting.push(next) }
    }
  }

  (front, seen)
}

// The front splits the rest of the territory into regions. Returns the front's cells that are the
// only way into a region with a cell that could help.
fn find_doorways(
  site: Site,
  division: Division,
  gap: Gap,
  front: Set<Int>,
  take seen: Set<Int>,
) -> Set<Int> {
  var doorways = Set<Int>()
  for start in division.survey.cells[gap.owner] {
    if not seen.add(start) { continue }
    var waiting: List<Int> = [start], ways_in = Set<Int>(), has_work_to_spare = false
    while waiting.pop() is some(cell) {
      if could_help(site, gap, cell) { has_work_to_spare = true }
      for next in site.neighbors(cell) {
        if front.has(next) { ways_in.add(next) }
        if division.owners[next] == gap.owner and seen.add(next) { waiting.push(next) }
      }
    }

    if has_work_to_spare and ways_in.size == 1 { doorways.add_all(ways_in) }
  }

  doorways
}
