// Plans particular days on a million cells, each of which has to take seconds and stay even.

import random
import ./support/days { Day, cells_of, even_bases, plain_day, report }

const side = 1000

fn day_with_truck(capacity: Int) -> Day {
  var day = plain_day(side)
  day.recipients[0].capacity = capacity
  day
}

fn shares_with_truck(capacity: Int) -> Bool {
  day = day_with_truck(capacity)
  day.is_planned_well("A crew with a capacity of {capacity}", 1.01 * day.mean())
}

fn holds_truck_back() -> Bool {
  (day, previous) = (day_with_truck(20), plain_day(side).plan().owners)
  result = day.in_good_time("A new truck and a limit of 0", () => day.replan(previous, 0))
    else return false
  is_unchanged =
    result.changes.is_empty() and result.plan.territories.all(territory => territory.load == 40_000)
  report("nothing changes, and it's held back", is_unchanged and result.is_held_back)
}

fn replans_after_crew_leaves(seed: u64, most_peak: F64) -> Bool {
  var rng = random.new(seed)
  workloads = cells_of(side).map(_ => 1 + rng.below(9))
  var day = Day.new(side, workloads, rng.sample(cells_of(side), 10))
  previous = day.lose_last_crew(edit rng)
  result = day.in_good_time("A crew leaves", () => day.replan(previous, 30_000)) else return false
  report("it's held back", result.is_held_back) and day.has_peak_within(result.plan, most_peak)
}

fn shares_heavy_stops() -> Bool {
  workloads = cells_of(side).map(cell => if cell % 997 == 0 { 100_000 } else { 1 })
  Day.new(side, workloads, even_bases(side, 5)).is_planned_well("Heavy stops", 1.02 * 4_101_806.0)
}

fn main() -> u8 {
  results = [
    shares_with_truck(50),
    shares_with_truck(20),
    holds_truck_back(),
    replans_after_crew_leaves(7, 1.01 * 566_748.0),
    replans_after_crew_leaves(2, 1.01 * 573_358.0),
    shares_heavy_stops(),
  ]

  if results.has(false) { 1 } else { 0 }
}
