// Works out the shape of a territory: how far each cell is from the base, which cells lie on a
// border, and what would be cut off from the base if a cell were given away.

part proofs/survey, proofs/branches

import ./ownership { branch, base_of, is_connected, is_territory, lists, owns, work_at, work_in }
import ./pinning { Pins }
import ./plan { owned_by }
import ./site { Site, max_cells }

// The work in some cells.
pub type Work = Int where it >= 0

// No map has more cells than this.
pub type Steps = Int where 0 <= it <= max_cells

// The lists that have an item for each cell are shared by all the territories, so that surveying
// one takes time in proportion to its own size.
pub type Survey {
  // For each territory, its cells, nearest to the base first.
  pub readonly cells: List<List<Int>>,
  // For each territory, those of its cells that touch another's.
  pub readonly rims: List<List<Int>>,
  // For each cell, the fewest steps to its base through its own territory.
  pub readonly steps: List<Steps>,
  // For each cell, the work in the cells that can only get to their base through it.
  pub readonly behind: List<Work>,
  // For each cell, whether it's pinned or a pinned cell hangs on it.
  pub readonly holds_pin: List<Bool>,
  // For each cell, when the depth-first search came to it, counting from 1. Before that it's
  // `found`, and between surveys it's `unseen`.
  visited_at: List<Int>,
  clock: Int = 0,
  // When the search last came to a pinned cell.
  pin_visited_at: Int = unseen,
}

const unseen = 0
const found = -1

// Each step of a breadth-first search is to a far part of memory, so it prefetches this far ahead.
const lookahead = 6

// There's an item for each territory and each cell, and no survey is under way.
pub spec fn Survey.is_ready(self, site: Site) -> Bool {
  @has_room(site) and every time in @visited_at { time == unseen }
}

pub spec fn Survey.is_current(self, site: Site, owners: [Int?], territory: Int) -> Bool {
  opaque

  @describes(site, owners, territory) and @weighs(site, owners, territory)
}

// Whether the work that's said to be behind each cell really would be cut off without it. That none
// is left out is only tested.
pub spec fn Survey.weighs(self, site: Site, owners: [Int?], territory: Int) -> Bool {
  every cell, work in @behind {
    if owns(owners, territory, cell) {
      work <= work_in(site, branch(site, owned_by(owners, territory), territory, cell))
    }
  }
}

// Whether the cells and the rim are the territory's, and the steps lead down to its base.
pub spec fn Survey.describes(self, site: Site, owners: [Int?], territory: Int) -> Bool {
  @has_room(site)
    and is_territory(site, territory)
    and owners.size == site.workloads.size
    and lists(@cells[territory], owners, territory)
    and is_rim(site, owners, territory, @rims[territory])
    and every cell in 0..owners.size {
      if owns(owners, territory, cell) { steps_down(site, owners, territory, @steps, cell) }
    }
}

// A cell on the path of a depth-first search, with what has been found from it so far.
data Visit { cell: Int, neighbors_done: Int = 0, earliest_touched: Int, work: Work }

// Makes room for the territories, and surveys none of them yet.
pub fn Survey.new(site: Site) -> Survey {
  claim result.is_ready(site)

  Survey {
    cells: List.filled(site.recipients.size, List<Int>()),
    rims: List.filled(site.recipients.size, List<Int>()),
    steps: List<Steps>.filled(site.workloads.size, 0),
    behind: List<Work>.filled(site.workloads.size, 0),
    holds_pin: List.filled(site.workloads.size, false),
    visited_at: List.filled(site.workloads.size, unseen),
  }
}

// Every update of one survey has to be given the same pins.
pub fn Survey.update(edit self, site: Site, owners: [Int?], pins: Pins, territory: Int) {
  proved require @is_ready(site) and is_territory(site, territory)
  proved require owners.size == site.workloads.size and is_connected(site, owners, territory)
  claim @is_ready(site) and @is_current(site, owners, territory)
  claim every other in 0..site.recipients.size {
    if other != territory and (old self).is_current(site, owners, other) {
      @is_current(site, owners, other)
    }
  }

  claim never panics
  claim terminates

  @measure_steps(site, owners, territory)
  @weigh_branches(site, owners, pins, territory)
  for at, cell in @cells[territory] {
    invariant every done in @cells[territory][..at] { @visited_at[done] == unseen }

    @visited_at[cell] = unseen
  }

  prove every other in 0..site.recipients.size {
    if other != territory and (old self).is_current(site, owners, other) {
      @is_current(site, owners, other)
    }
  } by {
    other_stays_current(old self, self, site, owners, territory, other)
  }
}

fn Survey.measure_steps(edit self, site: Site, owners: [Int?], territory: Int) {
  proved require @is_ready(site) and is_territory(site, territory)
  proved require owners.size == site.workloads.size and is_connected(site, owners, territory)
  claim @describes(site, owners, territory) and @leaves_others(old self, owners, territory)
  claim @behind == old @behind
  claim every time in @visited_at { time <= unseen }

  base = site.recipients[territory].base
  var cells: List<Int> = [base], rim = List<Int>(), done = 0
  @visited_at[base] = found
  @steps[base] = 0
  while done < cells.size {
    invariant @has_room(site)
      and @leaves_others(old self, owners, territory)
      and @behind == old @behind
    invariant @has_found(site, owners, territory, cells)
    invariant ownership.are_distinct(rim) and every cell in rim { cells[..done].has(cell) }
    invariant every cell in cells[..done] { is_explored(site, owners, territory, cells, rim, cell) }
    decreases site.workloads.size - done

    if cells.get(done + lookahead) is some(ahead) { @prefetch(site, owners, ahead) }
    cell = cells[done]
    done += 1
    if @explore(site, owners, territory, cell, edit cells) { rim.push(cell) }
  }

  proof ownership.spreads(site, owners, territory, cell => cells.has(cell))
  @cells[territory] = cells
  @rims[territory] = rim
}

inline fn Survey.prefetch(self, site: Site, owners: [Int?], cell: Int) {
  for next in site.neighbors(cell) {
    owners.prefetch(next)
    @visited_at.prefetch(next)
    @steps.prefetch(next)
  }

  @behind.prefetch(cell)
  site.workloads.prefetch(cell)
}

// Adds the cell's neighbors that weren't found yet, and returns whether it's on the rim.
inline fn Survey.explore(
  edit self,
  site: Site,
  owners: [Int?],
  territory: Int,
  cell: Int,
  edit cells: List<Int>,
) -> Bool {
  proved require @has_room(site) and owners.size == site.workloads.size
  proved require @has_found(site, owners, territory, cells) and cells.has(cell)
  claim @has_room(site) and @leaves_others(old self, owners, territory) and @behind == old @behind
  claim @has_found(site, owners, territory, cells) and (old cells).is_prefix_of(cells)
  claim every next in 0..owners.size {
    if site.joins(cell, next) {
      if owns(owners, territory, next) { cells.has(next) } else { result }
    }
  }

  var is_on_rim = false
  neighbors = site.neighbors(cell)
  for at, next in neighbors {
    invariant @has_found(site, owners, territory, cells) and (old cells).is_prefix_of(cells)
    invariant every seen in neighbors[..at] {
      if owns(owners, territory, seen) { @visited_at[seen] == found } else { is_on_rim }
    }

    if owners[next] != territory {
      is_on_rim = true
    } else if @visited_at[next] == unseen {
      @visited_at[next] = found
      @steps[next] = @steps[cell] + 1
      cells.push(next)
    }
  }

  is_on_rim
}

// This is Hopcroft and Tarjan's search for cut vertices. A branch hangs on its parent alone if it
// touches no cell that was visited before the parent.
fn Survey.weigh_branches(edit self, site: Site, owners: [Int?], pins: Pins, territory: Int) {
  proved require @has_room(site) and is_territory(site, territory)
  proved require owners.size == site.workloads.size and is_connected(site, owners, territory)
  proved require every time in @visited_at { time <= unseen }
  claim @has_room(site)
    and @weighs(site, owners, territory)
    and @leaves_others(old self, owners, territory)
  claim @cells == old @cells and @rims == old @rims and @steps == old @steps

  @clock = 0
  @pin_visited_at = unseen
  spec fresh = self
  var path: List<Visit> = [@begin_visit(site, pins, site.recipients[territory].base)]
  proof starts_search(fresh, self, site, owners, territory, path[0])
  while path.size > 0 {
    invariant @is_searching(site, owners, territory, path)
    decreases (site.workloads.size - @clock, path.size)

    spec before = self
    spec rest = path[..path.size - 1]
    spec latest = path[path.size - 1]
    unvisited = @next_unvisited(site, owners, territory, edit path[path.size - 1])
    proof scans(self, site, owners, territory, rest, latest, path[path.size - 1])
    if unvisited is some(next) {
      spec scanned = path
      path.push(@begin_visit(site, pins, next))
      proof descends(before, self, site, owners, territory, scanned, path[path.size - 1])
      continue
    }

    visit = path.pop() else panic("the path isn't empty")
    if path.size > 0 {
      proof finishes_branch(self, site, owners, territory, path, visit)
      @end_visit(visit, edit path[path.size - 1])
      proof retreats(before, self, site, owners, territory, rest, visit, path[path.size - 1])
    } else {
      proof ends_search(self, site, owners, territory, visit)
    }
  }
}

inline fn Survey.begin_visit(edit self, site: Site, pins: Pins, cell: Int) -> Visit {
  @clock += 1
  @visited_at[cell] = @clock
  @behind[cell] = 0
  if not pins.is_empty() {
    @holds_pin[cell] = pins.has(cell)
    if pins.has(cell) { @pin_visited_at = @clock }
  }

  Visit { cell, earliest_touched: @clock, work: site.workloads[cell] }
}

// Goes on through the cell's neighbors, as far as the first that the search hasn't come to. One
// that's beside it in memory goes first, so that a grid is searched along its rows.
inline fn Survey.next_unvisited(
  self,
  site: Site,
  owners: [Int?],
  territory: Int,
  edit visit: Visit,
) -> Int? {
  proved require @has_room(site) and owners.size == site.workloads.size
  proved require @has_scanned(site, owners, territory, visit)
  claim @has_scanned(site, owners, territory, visit) and is_further(visit, old visit)
  claim if result is some(next) {
    site.joins(visit.cell, next) and owns(owners, territory, next) and @visited_at[next] <= unseen
  } else {
    @touches_only(site, owners, territory, visit.cell, visit.earliest_touched, Int.max_value() + 1)
  }

  neighbors = site.neighbors(visit.cell)
  if visit.neighbors_done == 0 {
    for next in neighbors {
      is_beside = (Int(next) - visit.cell).abs() == 1
      if is_beside and owners[next] == territory and @visited_at[next] <= unseen {
        return Int(next)
      }
    }
  }

  while visit.neighbors_done < neighbors.size {
    next = neighbors[visit.neighbors_done]
    if owners[next] == territory {
      if @visited_at[next] <= unseen { return Int(next) }
      visit.earliest_touched = min(visit.earliest_touched, @visited_at[next])
    }

    visit.neighbors_done += 1
  }

  none
}

inline fn Survey.end_visit(edit self, visit: Visit, edit parent: Visit) {
  parent.earliest_touched = min(parent.earliest_touched, visit.earliest_touched)
  parent.work += visit.work
  if visit.earliest_touched >= @visited_at[parent.cell] {
    @behind[parent.cell] += visit.work
    if @pin_visited_at >= @visited_at[visit.cell] { @holds_pin[parent.cell] = true }
  }
}

// The work that has to move if this cell does.
pub fn Survey.parcel(self, site: Site, cell: Int) -> Work { @behind[cell] + site.workloads[cell] }

// The same, or none if the cell has to stay, since it's the base or holds a pin.
pub fn Survey.movable_parcel(self, site: Site, territory: Int, cell: Int) -> Work? {
  if cell == site.recipients[territory].base or @holds_pin[cell] { return none }
  @parcel(site, cell)
}
