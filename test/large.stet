// Divides large maps, to catch work that grows too fast with size, balancing that stops early and
// territories that sprawl.

import random
import territories { Plan, Recipient }

data Town {
  side: Size,
  crews: Size,
  heaviest: Int = 9,
  idle_share: F64 = 0.0,
  wall_share: F64 = 0.0,
}

// Prints whether the rule holds, and returns that.
fn report(rule: Str, holds: Bool) -> Bool {
  Console.print("  {if holds { "ok" } else { "FAILED" }}: {rule}")
  holds
}

fn timed_plan(name: Str, workloads: [Int], touching: [(Int, Int)], bases: [Int]) -> Plan {
  recipients = bases.map(base => Recipient { base, capacity: 1 })
  start = Clock.monotonic()
  plan = territories.divide(workloads, touching, recipients)
  Console.print("{name}, in {Clock.monotonic() - start}")
  plan
}

fn loads_of(plan: Plan) -> List<Int> { plan.territories.map(territory => territory.load) }

fn is_even(plan: Plan) -> Bool {
  loads = loads_of(plan).sorted()
  (lowest, mean, highest) = (loads[0], loads.sum() / loads.size, loads[loads.size - 1])
  is_close = mean - lowest <= mean / 100 and highest - mean <= mean / 100
  report("loads from {lowest} to {highest} are within 1% of the mean", is_close)
}

// Compares the borders with those of as many equal squares.
fn is_compact(town: Town, touching: [(Int, Int)], plan: Plan, most_sprawl: F64) -> Bool {
  border = touching.count(((a, b)) => plan.owners[a] != plan.owners[b])
  sprawl = F64(border) / (2.0 * F64(town.side) * (F64(town.crews).sqrt() - 1.0))
  report("borders are {sprawl.to_fixed(2)} times as long as squares'", sprawl <= most_sprawl)
}

fn shares_town(town: Town, most_sprawl: F64) -> Bool {
  var rng = random.new(7), touching = List<(Int, Int)>()
  size = town.side * town.side
  for cell in 0..size {
    if cell % town.side > 0 and not rng.chance(town.wall_share) { touching.push((cell - 1, cell)) }
    if cell >= town.side and not rng.chance(town.wall_share) {
      touching.push((cell - town.side, cell))
    }
  }

  workloads = List.filled_by(size, _ => if rng.chance(town.idle_share) {
    0
  } else {
    1 + rng.below(town.heaviest)
  })

  bases = rng.sample(List.filled_by(size, cell => cell), town.crews)
  plan = timed_plan("{town}", workloads, touching, bases)
  is_even(plan) and is_compact(town, touching, plan, most_sprawl)
}

// The first cell is heavy, and some of its work has to be passed on to every territory.
fn shares_street() -> Bool {
  workloads = List.filled_by(200_000, cell => if cell == 0 { 401 } else { 1 })
  touching = List.filled_by(199_999, cell => (cell, cell + 1))
  bases = List.filled_by(200, crew => crew * 1000 + 500)
  plan = timed_plan("A street of 200,000 cells", workloads, touching, bases)
  report("every load is 1002", loads_of(plan).all(load => load == 1002))
}

// Whoever has the hub has all but the other bases, so the hub is in the way of each of them.
fn shares_star() -> Bool {
  touching = List.filled_by(199_999, cell => (0, cell + 1))
  bases = List.filled_by(30, crew => crew + 1)
  plan = timed_plan("A star of 200,000 cells", List.filled(200_000, 1), touching, bases)
  is_blocked = plan.passages.size == 29 and plan.passages.all(passage => passage.cell == 0)
  report("the hub blocks 29 crews", is_blocked and loads_of(plan).max() == 200_000 - 29)
}

fn shares_dense_map() -> Bool {
  var rng = random.new(7), touching = List<(Int, Int)>()
  for cell in 0..1500 {
    for other in 0..cell {
      if rng.chance(0.5) { touching.push((other, cell)) }
    }
  }

  workloads = List.filled_by(1500, _ => rng.below(1_000_000))
  bases = List.filled_by(30, crew => crew)
  is_even(timed_plan("1,500 cells that each touch half of the rest", workloads, touching, bases))
}

fn main() -> u8 {
  // The spec sets no limit on sprawl, so each is about a tenth above what was measured.
  results = [
    shares_town(Town { side: 1000, crews: 100 }, most_sprawl: 2.8),
    shares_town(Town { side: 300, crews: 300 }, most_sprawl: 3.4),
    shares_town(Town { side: 300, crews: 30, idle_share: 0.9, wall_share: 0.2 }, most_sprawl: 2.3),
    shares_town(
      Town { side: 300, crews: 30, heaviest: Int.max_value() / 90_000 },
      most_sprawl: 3.0,
    ),
    shares_street(),
    shares_star(),
    shares_dense_map(),
  ]

  if results.has(false) { 1 } else { 0 }
}
