// Replans large grids, to catch territories that change too much and replans that take too long.

import random
import territories { Plan, Recipient, Replan }

data Town { workloads: List<Int>, touching: List<(Int, Int)>, recipients: List<Recipient> }

fn random_town(edit rng: random.Rng, side: Size, crews: Size) -> Town {
  cells = List.filled_by(side * side, cell => cell)
  Town {
    workloads: cells.map(_ => 1 + rng.below(9)),
    touching: cells.filter(cell => cell % side > 0).map(cell => (cell - 1, cell))
      + cells[side..].map(cell => (cell - side, cell)),
    recipients: rng.sample(cells, crews).map(base => Recipient { base, capacity: 1 }),
  }
}

// Today's town, with yesterday's owners and the time that their fresh plan took.
data NextDay { town: Town, previous: List<Int?>, fresh_time: Duration }

// Makes a fresh plan, and then redraws a twentieth of the workloads.
fn NextDay.new(seed: u64, side: Size, crews: Size) -> NextDay {
  var rng = random.new(seed)
  var town = random_town(edit rng, side, crews)
  start = Clock.monotonic()
  previous = territories.divide(town.workloads, town.touching, town.recipients).owners
  fresh_time = Clock.monotonic() - start
  Console.print("{side} by {side} cells among {crews} crews, with a fresh plan in {fresh_time}")
  for cell in rng.sample(List.filled_by(previous.size, cell => cell), previous.size / 20) {
    town.workloads[cell] = 1 + rng.below(9)
  }

  NextDay { town, previous, fresh_time }
}

fn NextDay.replan(self, limit: Int? = none, pins: [Int] = []) -> (Replan, Duration) {
  start = Clock.monotonic()
  result =
    territories.replan(@town.workloads, @town.touching, @town.recipients, @previous, limit, pins)
  (result, Clock.monotonic() - start)
}

// Prints whether the rule holds, and returns that.
fn report(rule: Str, holds: Bool) -> Bool {
  Console.print("  {if holds { "ok" } else { "FAILED" }}: {rule}")
  holds
}

fn is_even(plan: Plan) -> Bool {
  loads = plan.territories.map(territory => territory.load).sorted()
  (mean, highest) = (loads.sum() / loads.size, loads[loads.size - 1])
  report("the highest load of {highest} is within 1% of {mean}", highest - mean <= mean / 100)
}

fn changes_little(seed: u64) -> Bool {
  (result, _) = NextDay.new(seed, side: 100, crews: 20).replan()
  count = result.changes.size
  is_even(result.plan) and report("{count} changes are fewer than 500", count < 500)
}

// A busy machine can slow any one run, so it's enough for one of three to be quick.
fn NextDay.is_quick(self) -> Bool {
  for _ in 0..3 {
    (_, time) = @replan()
    if time <= @fresh_time { return report("a replan in {time} is no slower", true) }
  }

  report("a replan is no slower", false)
}

fn NextDay.spends_well(self, limit: Int) -> Bool {
  (result, time) = @replan(limit)
  before = result.plan.territories.map(territory => territory.load_before_trades)
  after = result.plan.territories.map(territory => territory.load)
  traded = result.changes.count(change => change.cause == :traded)
  report("a limit of {limit} is spent, in {time}", traded == limit and result.is_held_back)
    and report(
      "the peak's excess is at least halved, from {excess(before)} to {excess(after)}",
      2 * excess(after) <= excess(before),
    )
}

// How far the highest load is above the mean.
fn excess(loads: [Int]) -> Int {
  (loads.max() else panic("there's a crew")) - loads.sum() / loads.size
}

fn NextDay.without_last_crew(take self) -> NextDay {
  last = @town.recipients.size - 1
  @town.recipients.truncate(last)
  @previous = @previous.map(owner => if owner == last { none } else { owner })
  self
}

// Pins a hundredth of the cells.
fn NextDay.works_around_pins(self) -> Bool {
  var rng = random.new(7)
  pins = rng.sample(List.filled_by(@previous.size, cell => cell), @previous.size / 100)
  for _ in 0..3 {
    ((_, usual_time), (result, time)) = (@replan(), @replan(pins: pins))
    if time > usual_time * 2 { continue }
    are_held = pins.all(pin => @previous[pin] is none or result.plan.owners[pin] == @previous[pin])
    return report("pins hold, in {time} against {usual_time}", are_held and not result.is_held_back)
      and is_even(result.plan)
  }

  report("pins don't double a replan's time", false)
}

fn main() -> u8 {
  var results = List.filled_by(30, seed => changes_little(u64(seed)))
  city = NextDay.new(7, side: 1000, crews: 20)
  results.extend([city.is_quick(), city.spends_well(limit: 200)])
  results.extend([city.works_around_pins(), city.without_last_crew().works_around_pins()])
  results.push(NextDay.new(7, side: 300, crews: 1000).is_quick())
  if results.has(false) { 1 } else { 0 }
}
