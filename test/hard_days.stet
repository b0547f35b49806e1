// Plans particular days on a million cells, each of which has to take seconds and stay even.

import ./support/days { Day, plain_day, report }

const side = 1000

fn day_with_truck(capacity: Int) -> Day {
  var day = plain_day(side)
  day.recipients[0].capacity = capacity
  day
}

fn shares_with_truck(capacity: Int) -> Bool {
  day = day_with_truck(capacity)
  day.is_planned_well("A crew with a capacity of {capacity}", 1.01 * day.mean())
}

fn holds_truck_back() -> Bool {
  (day, previous) = (day_with_truck(20), plain_day(side).plan().owners)
  result = day.in_good_time("A new truck and a limit of 0", () => day.replan(previous, 0))
    else return false
  is_unchanged =
    result.changes.is_empty() and result.plan.territories.all(territory => territory.load == 40_000)
  report("nothing changes, and it's held back", is_unchanged and result.is_held_back)
}

fn main() -> u8 {
  results = [shares_with_truck(50), shares_with_truck(20), holds_truck_back()]

  if results.has(false) { 1 } else { 0 }
}
