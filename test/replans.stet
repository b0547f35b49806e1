// Replans large grids, to catch territories that change too much and replans that take too long.

import random
import ./support/checks { exit_code, has_peak_near_mean, loads_of, report }
import ./support/days { NextDay, random_next_day, timed }

fn announced_day(seed: u64, side: Size, crews: Size) -> NextDay {
  day = random_next_day(seed, side, crews)
  Console.print("{side} by {side} cells among {crews} crews, with a fresh plan in {day.fresh_time}")
  day
}

fn changes_little(seed: u64) -> Bool {
  result = announced_day(seed, side: 100, crews: 20).replan()
  count = result.changes.size
  has_peak_near_mean(result.plan) and report("{count} changes are fewer than 500", count < 500)
}

// A busy machine can slow any one run, so it's enough for one of three to be quick.
fn is_quick(day: NextDay) -> Bool {
  for _ in 0..3 {
    (_, time) = timed(() => day.replan())
    if time <= day.fresh_time { return report("a replan in {time} is no slower", true) }
  }

  report("a replan is no slower", false)
}

fn spends_well(day: NextDay, limit: Int) -> Bool {
  (result, time) = timed(() => day.replan(limit))
  before = result.plan.territories.map(territory => territory.load_before_trades)
  after = loads_of(result.plan)
  traded = result.changes.count(change => change.cause == :traded)
  report("a limit of {limit} is spent, in {time}", traded == limit and result.is_held_back)
    and report(
      "the peak's excess is at least halved, from {excess(before)} to {excess(after)}",
      2 * excess(after) <= excess(before),
    )
}

// How far the highest load is above the mean.
fn excess(loads: [Int]) -> Int {
  (loads.max() else panic("there's a crew")) - loads.sum() / loads.size
}

// Pins a hundredth of the cells.
fn works_around_pins(day: NextDay) -> Bool {
  var rng = random.new(7)
  pins = rng.sample(List.filled_by(day.previous.size, cell => cell), day.previous.size / 100)
  for _ in 0..3 {
    ((_, usual_time), (result, time)) =
      (timed(() => day.replan()), timed(() => day.replan(pins: pins)))
    if time > usual_time * 2 { continue }
    are_held =
      pins.all(pin => day.previous[pin] is none or result.plan.owners[pin] == day.previous[pin])
    return report("pins hold, in {time} against {usual_time}", are_held and not result.is_held_back)
      and has_peak_near_mean(result.plan)
  }

  report("pins don't double a replan's time", false)
}

fn main() -> u8 {
  var results = List.filled_by(30, seed => changes_little(u64(seed)))
  day = announced_day(7, side: 1000, crews: 20)
  results.extend([is_quick(day), spends_well(day, limit: 200)])
  results.extend([works_around_pins(day), works_around_pins(day.without_last_crew())])
  results.push(is_quick(announced_day(7, side: 300, crews: 1000)))
  exit_code(results)
}
