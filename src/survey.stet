// Works out the shape of a territory: how far each cell is from the base, which cells lie on a
// border, and what would be cut off from the base if a cell were given away.

import ./site { Site }

// The work in some cells.
pub data Work {
  total: Int = 0,
  // The smallest workload among them, leaving out the cells that have no work.
  lightest: Int? = none,
}

pub fn Work.of(workload: Int) -> Work {
  Work { total: workload, lightest: if workload > 0 { workload } else { none } }
}

pub fn Work.plus(self, other: Work) -> Work {
  Work { total: @total + other.total, lightest: lighter(@lightest, other.lightest) }
}

pub fn lighter(a: Int?, b: Int?) -> Int? {
  first = a else return b
  second = b else return a
  min(first, second)
}

// The lists that have an item for each cell are shared by all the territories, so that surveying
// one takes time in proportion to its own size.
pub type Survey {
  // For each territory, its cells, nearest to the base first.
  pub readonly cells: List<List<Int>>,
  // For each territory, those of its cells that touch another's.
  pub readonly rims: List<List<Int>>,
  // For each cell, the fewest steps to its base through its own territory.
  pub readonly steps: List<Int>,
  // For each cell, the work in the cells that can only get to their base through it.
  pub readonly behind: List<Work>,
  // For each cell, when a search last came to it. The clock never goes back, so a search needn't
  // clear the visits of earlier ones.
  visited_at: List<Int>,
  clock: Int = 0,
}

// A cell on the path of a depth-first search, with what has been found from it so far.
data Visit { cell: Int, neighbors_done: Int = 0, earliest_touched: Int, work: Work }

// Makes room for the territories, and surveys none of them yet.
pub fn Survey.new(site: Site) -> Survey {
  Survey {
    cells: List.filled(site.recipients.size, List<Int>()),
    rims: List.filled(site.recipients.size, List<Int>()),
    steps: List.filled(site.workloads.size, 0),
    behind: List.filled(site.workloads.size, Work {}),
    visited_at: List.filled(site.workloads.size, 0),
  }
}

pub fn Survey.update(edit self, site: Site, owners: [Int?], territory: Int) {
  @measure_steps(site, owners, territory)
  @weigh_branches(site, owners, territory)
}

fn Survey.measure_steps(edit self, site: Site, owners: [Int?], territory: Int) {
  base = site.recipients[territory].base
  var cells: List<Int> = [base], rim = List<Int>(), done = 0
  @clock += 1
  @visited_at[base] = @clock
  @steps[base] = 0
  while done < cells.size {
    cell = cells[done]
    done += 1
    var is_on_rim = false
    for next in site.neighbors(cell) {
      if owners[next] != territory {
        is_on_rim = true
      } else if @visited_at[next] != @clock {
        @visited_at[next] = @clock
        @steps[next] = @steps[cell] + 1
        cells.push(next)
      }
    }

    if is_on_rim { rim.push(cell) }
  }

  @cells[territory] = cells
  @rims[territory] = rim
}

// This is Hopcroft and Tarjan's search for cut vertices. A branch hangs on its parent alone if it
// touches no cell that was visited before the parent.
fn Survey.weigh_branches(edit self, site: Site, owners: [Int?], territory: Int) {
  started_at = @clock
  var path: List<Visit> = [@begin_visit(site, site.recipients[territory].base)]
  while path.pop() is some(latest) {
    var visit = latest, unvisited: Int? = none
    for next in site.neighbors(visit.cell)[visit.neighbors_done..] {
      visit.neighbors_done += 1
      if owners[next] != territory { continue }
      if @visited_at[next] <= started_at {
        unvisited = Int(next)
        break
      }

      visit.earliest_touched = min(visit.earliest_touched, @visited_at[next])
    }

    if unvisited is some(next) {
      path.push(visit)
      path.push(@begin_visit(site, next))
    } else if not path.is_empty() {
      edit parent = path[path.size - 1]
      parent.earliest_touched = min(parent.earliest_touched, visit.earliest_touched)
      parent.work = parent.work.plus(visit.work)
      if visit.earliest_touched >= @visited_at[parent.cell] {
        @behind[parent.cell] = @behind[parent.cell].plus(visit.work)
      }
    }
  }
}

fn Survey.begin_visit(edit self, site: Site, cell: Int) -> Visit {
  @clock += 1
  @visited_at[cell] = @clock
  @behind[cell] = Work {}
  Visit { cell, earliest_touched: @clock, work: Work.of(site.workloads[cell]) }
}

// The work that has to move if this cell does.
pub fn Survey.parcel(self, site: Site, cell: Int) -> Work {
  @behind[cell].plus(Work.of(site.workloads[cell]))
}
