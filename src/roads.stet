// Finds the least work that a taker can get by way of a cell.
//
// A cell that has no work, and holds none, is just a road. A taker can follow such cells as far as
// one that has or holds some, and then has to take all of that cell's parcel.

import ./division { Division }
import ./ownership { owns }
import ./pinning { are_on_map }
import ./site { Site }
import ./survey { weighs_cell }

// What's known of one territory's roads, since the last `clear`.
pub type Roads {
  // For each cell that has been walked, the least work at any end of its road, or `no_work`. This
  // is empty until there's a road to walk.
  lightest: List<Int> = [],
  walked: List<Int> = [],
}
  claim every cell in @walked { 0 <= cell < @lightest.size }

const unwalked = 0
const no_work = -1

pub fn Roads.new() -> Roads { Roads {} }

pub fn Roads.clear(edit self) {
  for cell in @walked { @lightest[cell] = unwalked }
  @walked.clear()
}

// Returns none if the cell can't move, or leads to no work that can.
pub fn Roads.least_work(
  edit self,
  site: Site,
  division: Division,
  territory: Int,
  cell: Int,
) -> Int? {
  proved require division.is_valid(site) and division.is_current(site, territory)
  proved require owns(division.owners, territory, cell)
  claim never panics
  claim terminates

  proof weighs_cell(division.survey, site, division.owners, territory, cell)
  work = try division.survey.movable_parcel(site, territory, cell)
  if work > 0 { return work }
  @lightest.grow_to(site.workloads.size, unwalked)
  if @lightest[cell] == unwalked { @walk(site, division, territory, cell) }
  if @lightest[cell] == no_work { none } else { @lightest[cell] }
}

fn Roads.walk(edit self, site: Site, division: Division, territory: Int, start: Int) {
  proved require division.is_valid(site) and division.is_current(site, territory)
  proved require 0 <= start < site.workloads.size <= @lightest.size
  claim @lightest.size == old @lightest.size

  first = @walked.size
  var waiting: List<Int> = [start], least: Int? = none
  @lightest[start] = no_work
  @walked.push(start)
  while waiting.pop() is some(cell) {
    invariant first <= @walked.size and are_on_map(@walked, @lightest.size)
    decreases waiting.size + @lightest.count(work => work == unwalked)

    spec left = waiting.size + @lightest.count(work => work == unwalked)
    for next in site.neighbors(cell) {
      invariant waiting.size + @lightest.count(work => work == unwalked) == left

      if division.owners[next] != territory or @lightest[next] != unwalked { continue }
      proof weighs_cell(division.survey, site, division.owners, territory, next)
      work = division.survey.movable_parcel(site, territory, next) else continue
      if work > 0 {
        least = min(least else work, work)
        continue
      }

      @lightest[next] = no_work
      @walked.push(next)
      waiting.push(next)
    }
  }

  if least is some(work) {
    for cell in @walked[first..] { @lightest[cell] = work }
  }
}
