// Finds the narrow places that keep a neighbor from work that it has room for.

part proofs/passages

import ./division { Division }
import ./ownership {
  base_of, borders, branch, is_sound, is_territory, load_of, owns, work_at, work_in,
}
import ./plan { owned_by }
import ./rules { can_reach_within, touches }
import ./site { Site }
import ./survey { weighs_cell }

// Why a cell can't be handed over.
pub type Obstacle =
  // It's the owner's base.
  | base
  // Its own workload is more than the neighbor has room for.
  | too_heavy
  // It's light enough, but not along with the cells that would be cut off without it.
  | holds_a_branch

// `neighbor` could relieve `owner` of some work, if `cell` weren't in the way.
pub data Passage {
  owner: Int,
  neighbor: Int,
  cell: Int,
  obstacle: Obstacle,
  // The most work that the neighbor could gain and still be less loaded than the owner is now,
  // relative to their capacities. The larger this is, the more the passage matters. It stops where
  // the neighbor's load would be the largest Int.
  room: Int,
}

// Two territories, and the room between their loads.
data Gap { owner: Int, neighbor: Int, room: Int }

// The neighbor has just this much room and can get to the cell. The cell can't be handed over, for
// the reason that's given, and it keeps the neighbor from work that would fit.
pub spec fn is_in_the_way(site: Site, owners: [Int?], passage: Passage) -> Bool {
  opaque

  gap = Gap { owner: passage.owner, neighbor: passage.neighbor, room: passage.room }
  cell = passage.cell
  gap.is_real(site, owners)
    and owns(owners, gap.owner, cell)
    and gap.comes_to(site, owners, cell)
    and gap.is_stopped_by(site, owners, cell, passage.obstacle)
    and gap.loses_work_to(site, owners, cell)
}

// The room is the most that leaves the neighbor less loaded than the owner, or that fits in an Int.
spec fn Gap.is_real(self, site: Site, owners: [Int?]) -> Bool {
  opaque

  claim if result {
    is_territory(site, @owner) and is_territory(site, @neighbor) and @owner != @neighbor
  }

  if not is_territory(site, @owner) or not is_territory(site, @neighbor) or @owner == @neighbor {
    return false
  }

  most = load_of(site, owners, @neighbor) + @room
  capacity = site.recipients[@owner].capacity
  ceiling = load_of(site, owners, @owner) * site.recipients[@neighbor].capacity
  @room >= 1
    and most * capacity < ceiling
    and (most == Int.max_value() or (most + 1) * capacity >= ceiling)
}

// The cell touches the neighbor, or a cell that the neighbor can get to over the owner's idle ones.
spec fn Gap.comes_to(self, site: Site, owners: [Int?], cell: Int) -> Bool {
  opaque

  any last in 0..owners.size {
    site.joins(last, cell) and any start in 0..owners.size {
      owns(owners, @neighbor, start)
        and can_reach_within(site.touching, @idle_ground(site, owners), start, last)
    }
  }
}

spec fn Gap.idle_ground(self, site: Site, owners: [Int?]) -> [Int] {
  owned_by(owners, @neighbor) + owned_by(owners, @owner).filter(cell => work_at(site, cell) == 0)
}

spec fn Gap.is_stopped_by(self, site: Site, owners: [Int?], cell: Int, obstacle: Obstacle) -> Bool {
  is_base = cell == base_of(site, @owner)
  work = work_at(site, cell)
  match obstacle {
    :base => is_base
    :too_heavy => not is_base and work > @room
    :holds_a_branch => not is_base
      and work <= @room < work + work_in(site, branch(site, owned_by(owners, @owner), @owner, cell))
  }
}

// The owner has a cell whose work would fit in the room. It's this one, or else the neighbor has no
// other way to it through their two territories.
spec fn Gap.loses_work_to(self, site: Site, owners: [Int?], cell: Int) -> Bool {
  opaque

  any wanted in 0..owners.size {
    owns(owners, @owner, wanted)
      and wanted != base_of(site, @owner)
      and 1 <= work_at(site, wanted) <= @room
      and (wanted == cell or every start in 0..owners.size {
        if owns(owners, @neighbor, start) {
          not can_reach_within(site.touching, @ground_around(owners, cell), start, wanted)
        }
      })
  }
}

spec fn Gap.ground_around(self, owners: [Int?], cell: Int) -> [Int] {
  range_list(0, owners.size).filter(
    other => other != cell and (owns(owners, @neighbor, other) or owns(owners, @owner, other))
  )
}

// Returns the passages in order of owner, neighbor and cell.
pub fn find(site: Site, edit division: Division) -> List<Passage> {
  proved require division.is_valid(site) and is_sound(site, division.owners)
  claim division.is_valid(site) and division.is_unmoved(old division)
  claim every passage in result { is_in_the_way(site, division.owners, passage) }
  claim never panics
  claim terminates

  var passages = List<Passage>()
  for owner in 0..site.recipients.size {
    division.refresh(site, owner)
    passages.append(find_around(site, division, owner))
  }

  passages
}

fn find_around(site: Site, division: Division, owner: Int) -> List<Passage> {
  proved require division.is_valid(site)
    and division.is_current(site, owner)
    and is_sound(site, division.owners)
  claim every passage in result { is_in_the_way(site, division.owners, passage) }

  lightest = lightest_cell(site, division, owner) else return []
  proof weighs_cell(division.survey, site, division.owners, owner, lightest)
  var passages = List<Passage>()
  border_with = border_cells(site, division, owner)
  for neighbor in border_with.keys().sorted() {
    border = border_with.get(neighbor) else panic("that's one of its keys")
    room = division.room(site, neighbor, division.strain(site, owner))
    gap = Gap { owner, neighbor, room }
    if could_help(site, gap, lightest) {
      passages.append(find_at(site, division, gap, border, proof_only(lightest)))
    }
  }

  passages
}

// The owner's cell with the least work, leaving out its base and the cells that have none.
fn lightest_cell(site: Site, division: Division, owner: Int) -> Int? {
  proved require division.survey.describes(site, division.owners, owner)
  claim if result is some(cell) {
    owns(division.owners, owner, cell) and work_at(site, cell) >= 1
  }

  base = site.recipients[owner].base
  working = division.survey.cells[owner].filter(cell => cell != base and site.workloads[cell] > 0)
  working.min_by(cell => site.workloads[cell])
}

// For each territory that touches this one, the owner's cells that touch it.
fn border_cells(site: Site, division: Division, owner: Int) -> Map<Int, List<Int>> {
  proved require division.is_valid(site) and division.survey.describes(site, division.owners, owner)
  claim every neighbor, cells in result { is_border(site, division.owners, owner, neighbor, cells) }

  spec owners = division.owners
  rim = division.survey.rims[owner]
  var border_with = Map<Int, List<Int>>()
  for at, cell in rim {
    invariant is_grouped(site, owners, owner, rim[..at], border_with)

    add_to_groups(edit border_with, division.territories_across(site, cell), cell)
  }

  border_with
}

fn add_to_groups(edit groups: Map<Int, List<Int>>, keys: [Int], cell: Int) {
  claim every key: Int { groups.has(key) == ((old groups).has(key) or keys.has(key)) }
  claim every key, cells in groups {
    every each: Int {
      cells.has(each) == (is_in_group(old groups, key, each) or (each == cell and keys.has(key)))
    }
  }

  for key in keys { groups.get_or_insert(key, []).push(cell) }
}

fn find_at(
  site: Site,
  division: Division,
  gap: Gap,
  border: [Int],
  wanted: ProofOnly<Int>,
) -> List<Passage> {
  proved require is_border(site, division.owners, gap.owner, gap.neighbor, border)
  proved require gap.is_surveyed(site, division) and gap.is_real(site, division.owners)
  proved require owns(division.owners, gap.owner, wanted) and could_help(site, gap, wanted)
  claim every passage in result { is_in_the_way(site, division.owners, passage) }

  (front, seen) = advance(site, division, gap, border)

  // A front of one cell is the only way to all of the owner's work, so it needs no search. That's
  // how a hub or a main street blocks each of its neighbors, and it may have thousands.
  proof lone_front_is_doorway(site, division.owners, gap, front, seen, wanted)
  doorways = if front.size == 1 {
    copy front
  } else {
    find_doorways(site, division, gap, front, seen)
  }

  var passages = List<Passage>()
  for cell in front.keys().sorted() {
    obstacle = obstacle_at(site, division, gap, cell) else continue
    if not (doorways.has(cell) or could_help(site, gap, cell)) { continue }
    passages.push(Passage {
      owner: gap.owner,
      neighbor: gap.neighbor,
      cell,
      obstacle,
      room: gap.room,
    })
  }

  passages
}

fn obstacle_at(site: Site, division: Division, gap: Gap, cell: Int) -> Obstacle? {
  proved require gap.is_surveyed(site, division) and owns(division.owners, gap.owner, cell)
  claim if result is some(obstacle) { gap.is_stopped_by(site, division.owners, cell, obstacle) }

  proof weighs_cell(division.survey, site, division.owners, gap.owner, cell)
  if cell == site.recipients[gap.owner].base { return :base }
  if site.workloads[cell] > gap.room { return :too_heavy }
  if division.survey.parcel(site, cell) > gap.room { :holds_a_branch } else { none }
}

// Whether the neighbor would do some good by having this cell alone.
fn could_help(site: Site, gap: Gap, cell: Int) -> Bool {
  cell != site.recipients[gap.owner].base and 1 <= site.workloads[cell] <= gap.room
}

// Goes from the border through the idle cells that the owner could spare, since those are in
// nobody's way. Returns the front, which is the cells where that stops, and all the cells seen.
fn advance(site: Site, division: Division, gap: Gap, border: [Int]) -> (Set<Int>, Set<Int>) {
  proved require gap.is_surveyed(site, division)
  proved require is_border(site, division.owners, gap.owner, gap.neighbor, border)
  claim gap.is_sealed(site, division.owners, result.0, result.1)
  claim every cell in result.0 { gap.comes_to(site, division.owners, cell) }
  claim every cell in result.1 { result.0.has(cell) or work_at(site, cell) == 0 }

  spec owners = division.owners
  var waiting = copy border
  var front = Set<Int>(), seen = Set.of(waiting)
  prove every cell in waiting { gap.comes_to(site, owners, cell) } by {
    comes_to_border(site, owners, gap, cell)
  }

  while waiting.size > 0 {
    invariant gap.is_advancing(site, owners, front, seen, waiting)
    invariant every cell in seen { gap.comes_to(site, owners, cell) }
    decreases waiting.size + owners.size - seen.size

    proof are_few(owners, gap.owner, seen)
    spec old_front = front
    spec old_seen = seen
    spec old_waiting = waiting
    cell = waiting.pop() else panic("a cell is waiting")
    proof weighs_cell(division.survey, site, owners, gap.owner, cell)
    if cell == site.recipients[gap.owner].base or division.survey.parcel(site, cell) > 0 {
      front.add(cell)
      proof stops_at_last(site, owners, gap, old_front, front, seen, old_waiting)
      continue
    }

    proof comes_past_idle_cell(site, owners, gap, cell)
    look_around(site, division.owners, gap, cell, edit seen, edit waiting)
    proof goes_past_last(site, owners, gap, front, old_seen, seen, old_waiting, waiting)
  }

  (front, seen)
}

// Adds the owner's unseen cells that touch this one to `seen` and to `waiting`.
fn look_around(
  site: Site,
  owners: [Int?],
  gap: Gap,
  cell: Int,
  edit seen: Set<Int>,
  edit waiting: List<Int>,
) {
  proved require 0 <= cell < owners.size and owners.size == site.workloads.size
  claim gap.is_passed(site, owners, seen, cell)
    and gap.has_spread(site, owners, cell, old seen, seen, old waiting, waiting)

  neighbors = site.neighbors(cell)
  for next in neighbors {
    if owners[next] == gap.owner and seen.add(next) { waiting.push(next) }
  }
}

// The front splits the rest of the territory into regions. Returns the front's cells that are the
// only way into a region with a cell that could help.
fn find_doorways(
  site: Site,
  division: Division,
  gap: Gap,
  front: Set<Int>,
  take seen: Set<Int>,
) -> Set<Int> {
  proved require gap.is_surveyed(site, division)
    and gap.is_sealed(site, division.owners, front, seen)
  claim every cell in result { gap.loses_work_to(site, division.owners, cell) }

  var doorways = Set<Int>()
  for start in division.survey.cells[gap.owner] {
    if seen.has(start) { continue }
    if find_doorway(site, division.owners, gap, front, start, edit seen) is some(cell) {
      doorways.add(cell)
    }
  }

  doorways
}

// Adds the region around `start` to `seen`, and returns its doorway if it has one.
fn find_doorway(
  site: Site,
  owners: [Int?],
  gap: Gap,
  front: Set<Int>,
  start: Int,
  edit seen: Set<Int>,
) -> Int? {
  proved require owners.size == site.workloads.size
    and is_territory(site, gap.owner)
    and gap.owner != gap.neighbor
  proved require gap.is_sealed(site, owners, front, seen)
    and owns(owners, gap.owner, start)
    and not seen.has(start)
  claim gap.is_sealed(site, owners, front, seen)
  claim if result is some(cell) { gap.loses_work_to(site, owners, cell) }

  seen.add(start)
  var waiting: List<Int> = [start], ways_in = Set<Int>(), wanted: Int? = none
  proof starts_region(site, owners, gap, front, old seen, seen, start, ways_in)
  while waiting.size > 0 {
    invariant gap.is_exploring(site, owners, front, old seen, seen, waiting, ways_in)
    invariant if wanted is some(cell) {
      seen.has(cell) and not (old seen).has(cell) and could_help(site, gap, cell)
    }

    decreases waiting.size + owners.size - seen.size

    proof are_few(owners, gap.owner, seen)
    spec old_seen = seen
    spec old_waiting = waiting
    spec old_ways_in = ways_in
    cell = waiting.pop() else panic("a cell is waiting")
    if could_help(site, gap, cell) { wanted = cell }
    add_ways_in(site, front, cell, edit ways_in)
    look_around(site, owners, gap, cell, edit seen, edit waiting)
    proof explores_last(
      site,
      owners,
      gap,
      front,
      old seen,
      old_seen,
      seen,
      old_waiting,
      waiting,
      old_ways_in,
      ways_in,
    )
  }

  proof ends_region(site, owners, gap, front, old seen, seen, ways_in)
  if ways_in.size != 1 { return none }
  helpful = try wanted
  doorway = ways_in.keys()[0]
  proof is_only_way(site, owners, gap, front, old seen, seen, ways_in, doorway, helpful)
  doorway
}

fn add_ways_in(site: Site, front: Set<Int>, cell: Int, edit ways_in: Set<Int>) {
  proved require 0 <= cell < site.workloads.size
  claim has_ways_in(site, front, ways_in, cell) and every way in old ways_in { ways_in.has(way) }

  neighbors = site.neighbors(cell)
  for at, next in neighbors {
    invariant every done in neighbors[..at] {
      if front.has(Int(done)) { ways_in.has(Int(done)) }
    }

    if front.has(next) { ways_in.add(next) }
  }
}
