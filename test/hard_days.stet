// Plans particular days on a million cells, each of which has to take seconds and stay even.

import ./support/checks { exit_code, has_peak_within, in_good_time, is_planned_well, report }
import ./support/days { Day, cells_of, even_bases, grid, plain_day, random_next_day }

const side = 1000

fn day_with_truck(capacity: Int) -> Day {
  var day = plain_day(side)
  day.recipients[0].capacity = capacity
  day
}

fn shares_with_truck(capacity: Int) -> Bool {
  day = day_with_truck(capacity)
  is_planned_well(day, "A crew with a capacity of {capacity}", 1.01 * day.mean())
}

fn holds_truck_back() -> Bool {
  (day, previous) = (day_with_truck(20), plain_day(side).plan().owners)
  (result, is_quick) =
    in_good_time(day, "A new truck and a limit of 0", () => day.replan(previous, 0))
  is_unchanged =
    result.changes.is_empty() and result.plan.territories.all(territory => territory.load == 40_000)
  report("nothing changes, and it's held back", is_unchanged and result.is_held_back) and is_quick
}

fn replans_after_crew_leaves(seed: u64, most_peak: F64) -> Bool {
  next = random_next_day(seed, side, crews: 10).without_last_crew()
  (result, is_quick) = in_good_time(next.today, "A crew leaves", () => next.replan(30_000))
  report("it's held back", result.is_held_back)
    and has_peak_within(next.today, result.plan, most_peak)
    and is_quick
}

fn shares_heavy_stops() -> Bool {
  workloads = cells_of(side).map(cell => if cell % 997 == 0 { 100_000 } else { 1 })
  day = Day.new(workloads, grid(side), even_bases(side, 5))
  is_planned_well(day, "Heavy stops", 1.02 * 4_101_806.0)
}

fn main() -> u8 {
  results = [
    shares_with_truck(50),
    shares_with_truck(20),
    holds_truck_back(),
    replans_after_crew_leaves(7, 1.01 * 566_748.0),
    replans_after_crew_leaves(2, 1.01 * 573_358.0),
    shares_heavy_stops(),
  ]

  exit_code(results)
}
