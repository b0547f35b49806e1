// Works out what moving a cell would add to the count of traded cells, which is its price.

import ./division { Division }
import ./site { Site }

// For one giver and one taker at a time. A plan without a limit never needs prices, so the lists
// are empty until the first update.
pub type Prices {
  // For each of the giver's cells, the price of moving it along with all that hangs on it.
  pub readonly of_parcel: List<Int> = [],
  // For each of the giver's cells, when the search came to it, counting from 1.
  visited_at: List<Int> = [],
  clock: Int = 0,
  // The price of all the cells that the search has come to.
  total: Int = 0,
}

pub fn Prices.new() -> Prices { Prices {} }

const unseen = 0

// A cell on the path of the search, with what has been found from it so far.
data Visit { cell: Int, neighbors_done: Size = 0, earliest_touched: Int, total_before: Int }

spec fn Prices.unseen_count(self) -> Int { @visited_at.count(time => time == unseen) }

// These limits are enough to show that nothing overflows. That the prices are right is only tested.
spec fn Prices.is_searching(self, site: Site, path: [Visit]) -> Bool {
  finished = @clock - path.size
  @of_parcel.size == site.workloads.size
    and @visited_at.size == site.workloads.size
    and @clock + @unseen_count() <= site.workloads.size
    and finished >= 0
    and -@clock <= @total <= @clock
    and every visit in path {
      0 <= visit.cell < site.workloads.size
        and -@clock <= visit.total_before <= @clock
        and -1 - finished * (1 << 31) <= @of_parcel[visit.cell] <= 1 + finished * (1 << 31)
    }
}

// This is the search that the survey weighs branches by. A price depends on the taker too, so it
// can't be kept in the survey.
pub fn Prices.update(edit self, site: Site, division: Division, giver: Int, taker: Int) {
  proved require division.is_valid(site) and division.is_current(site, giver)
  claim @of_parcel.size == site.workloads.size
  claim never panics
  claim terminates

  size = site.workloads.size
  if @of_parcel.size != size { @of_parcel = List.filled(size, 0) }
  if @visited_at.size != size { @visited_at = List.filled(size, unseen) }
  for cell in division.survey.cells[giver] { @visited_at[cell] = unseen }
  @clock = 0
  @total = 0

  var path: List<Visit> = [@begin_visit(division, site.recipients[giver].base, taker)]
  while path.size > 0 {
    invariant @is_searching(site, path)
    decreases (@unseen_count(), path.size)

    if @next_unvisited(site, division.owners, edit path[path.size - 1]) is some(next) {
      path.push(@begin_visit(division, next, taker))
      continue
    }

    visit = path.pop() else panic("the path isn't empty")
    if path.size > 0 { @end_visit(visit, edit path[path.size - 1]) }
  }
}

inline fn Prices.begin_visit(edit self, division: Division, cell: Int, taker: Int) -> Visit {
  total_before = @total
  @clock += 1
  @visited_at[cell] = @clock
  @of_parcel[cell] = division.price(cell, taker)
  @total += @of_parcel[cell]
  Visit { cell, earliest_touched: @clock, total_before }
}

// Goes on through the cell's neighbors, as far as the first that the search hasn't come to.
inline fn Prices.next_unvisited(self, site: Site, owners: [Int?], edit visit: Visit) -> Int? {
  proved require 0 <= visit.cell < owners.size
    and owners.size == site.workloads.size
    and @visited_at.size == owners.size
  claim visit.cell == old visit.cell and visit.total_before == old visit.total_before
  claim if result is some(next) { @visited_at.get(next) == unseen }

  neighbors = site.neighbors(visit.cell)
  while visit.neighbors_done < neighbors.size {
    next = neighbors[visit.neighbors_done]
    if owners[next] == owners[visit.cell] {
      if @visited_at[next] == unseen { return Int(next) }
      visit.earliest_touched = min(visit.earliest_touched, @visited_at[next])
    }

    visit.neighbors_done += 1
  }

  none
}

inline fn Prices.end_visit(edit self, visit: Visit, edit parent: Visit) {
  parent.earliest_touched = min(parent.earliest_touched, visit.earliest_touched)
  if visit.earliest_touched >= @visited_at[parent.cell] {
    @of_parcel[parent.cell] += @total - visit.total_before
  }
}
