// Replans large grids, to catch territories that change too much and replans that take too long.

import random
import territories { Plan, Recipient, Replan }

data Town { workloads: List<Int>, touching: List<(Int, Int)>, recipients: List<Recipient> }

fn random_town(edit rng: random.Rng, side: Size, crews: Size) -> Town {
  cells = List.filled_by(side * side, cell => cell)
  Town {
    workloads: cells.map(_ => 1 + rng.below(9)),
    touching: cells.filter(cell => cell % side > 0).map(cell => (cell - 1, cell))
      + cells[side..].map(cell => (cell - side, cell)),
    recipients: rng.sample(cells, crews).map(base => Recipient { base, capacity: 1 }),
  }
}

// Today's town, with yesterday's owners and the time that their fresh plan took.
data NextDay { town: Town, previous: List<Int?>, fresh_time: Duration }

// Makes a fresh plan, and then redraws a twentieth of the workloads.
fn NextDay.new(seed: u64, side: Size, crews: Size) -> NextDay {
  var rng = random.new(seed)
  var town = random_town(edit rng, side, crews)
  start = Clock.monotonic()
  previous = territories.divide(town.workloads, town.touching, town.recipients).owners
  fresh_time = Clock.monotonic() - start
  Console.print("{side} by {side} cells among {crews} crews, with a fresh plan in {fresh_time}")
  for cell in rng.sample(List.filled_by(previous.size, cell => cell), previous.size / 20) {
    town.workloads[cell] = 1 + rng.below(9)
  }

  NextDay { town, previous, fresh_time }
}

fn NextDay.replan(self) -> (Replan, Duration) {
  start = Clock.monotonic()
  result = territories.replan(@town.workloads, @town.touching, @town.recipients, @previous)
  (result, Clock.monotonic() - start)
}

// Prints whether the rule holds, and returns that.
fn report(rule: Str, holds: Bool) -> Bool {
  Console.print("  {if holds { "ok" } else { "FAILED" }}: {rule}")
  holds
}

fn is_even(plan: Plan) -> Bool {
  loads = plan.territories.map(territory => territory.load).sorted()
  (mean, highest) = (loads.sum() / loads.size, loads[loads.size - 1])
  report("the highest load of {highest} is within 1% of {mean}", highest - mean <= mean / 100)
}

fn changes_little(seed: u64) -> Bool {
  (result, _) = NextDay.new(seed, side: 100, crews: 20).replan()
  count = result.changes.size
  is_even(result.plan) and report("{count} changes are fewer than 500", count < 500)
}

fn is_quick(side: Size, crews: Size) -> Bool {
  day = NextDay.new(7, side, crews)
  (_, time) = day.replan()
  report("a replan in {time} is no slower", time <= day.fresh_time)
}

fn main() -> u8 {
  results = List.filled_by(30, seed => changes_little(u64(seed))) + [
    is_quick(side: 1000, crews: 20),
    is_quick(side: 1000, crews: 100),
    is_quick(side: 300, crews: 1000),
  ]

  if results.has(false) { 1 } else { 0 }
}
