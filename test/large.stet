// Divides large maps, to catch work that grows too fast with size, balancing that stops early and
// territories that sprawl.

import random
import territories { Plan }
import ./support/checks { exit_code, has_all_loads_near_mean, loads_of, report }
import ./support/days { Day, cells_of, grid, street, timed }

fn timed_plan(name: Str, day: Day) -> Plan {
  (plan, time) = timed(() => day.plan())
  Console.print("{name}, in {time}")
  plan
}

// Compares the borders with those of as many equal squares.
fn is_compact(day: Day, plan: Plan, most_sprawl: F64) -> Bool {
  border = day.touching.count(((a, b)) => plan.owners[a] != plan.owners[b])
  side = F64(day.workloads.size).sqrt()
  sprawl = F64(border) / (2.0 * side * (F64(day.recipients.size).sqrt() - 1.0))
  report("borders are {sprawl.to_fixed(2)} times as long as squares'", sprawl <= most_sprawl)
}

fn shares_grid(
  side: Size,
  crews: Size,
  most_sprawl: F64,
  heaviest: Int = 9,
  idle_share: F64 = 0.0,
  wall_share: F64 = 0.0,
) -> Bool {
  var rng = random.new(7), touching = grid(side)
  touching.retain(_ => not rng.chance(wall_share))
  workloads = cells_of(side).map(_ => {
    if rng.chance(idle_share) { 0 } else { 1 + rng.below(heaviest) }
  })

  day = Day.new(workloads, touching, rng.sample(cells_of(side), crews))
  plan = timed_plan("{side} by {side} cells of up to {heaviest} among {crews} crews", day)
  has_all_loads_near_mean(plan) and is_compact(day, plan, most_sprawl)
}

// The first cell is heavy, and some of its work has to be passed on to every territory.
fn shares_street() -> Bool {
  workloads = List.filled_by(200_000, cell => if cell == 0 { 401 } else { 1 })
  bases = List.filled_by(200, crew => crew * 1000 + 500)
  plan = timed_plan("A street of 200,000 cells", Day.new(workloads, street(200_000), bases))
  report("every load is 1002", loads_of(plan).all(load => load == 1002))
}

// Whoever has the hub has all but the other bases, so the hub is in the way of each of them.
fn shares_star() -> Bool {
  touching = List.filled_by(199_999, cell => (0, cell + 1))
  bases = List.filled_by(30, crew => crew + 1)
  plan = timed_plan("A star of 200,000 cells", Day.new(List.filled(200_000, 1), touching, bases))
  is_blocked = plan.passages.size == 29 and plan.passages.all(passage => passage.cell == 0)
  report("the hub blocks 29 crews", is_blocked and loads_of(plan).max() == 200_000 - 29)
}

fn shares_dense_map() -> Bool {
  var rng = random.new(7), touching = List<(Int, Int)>()
  for cell in 0..1500 {
    for other in 0..cell {
      if rng.chance(0.5) { touching.push((other, cell)) }
    }
  }

  workloads = List.filled_by(1500, _ => rng.below(1_000_000))
  bases = List.filled_by(30, crew => crew)
  day = Day.new(workloads, touching, bases)
  has_all_loads_near_mean(timed_plan("1,500 cells that each touch half of the rest", day))
}

fn main() -> u8 {
  // The spec sets no limit on sprawl, so each is about a tenth above what was measured.
  results = [
    shares_grid(side: 1000, crews: 100, most_sprawl: 2.8),
    shares_grid(side: 300, crews: 300, most_sprawl: 3.4),
    shares_grid(side: 300, crews: 30, most_sprawl: 2.3, idle_share: 0.9, wall_share: 0.2),
    shares_grid(side: 300, crews: 30, most_sprawl: 3.0, heaviest: Int.max_value() / 90_000),
    shares_street(),
    shares_star(),
    shares_dense_map(),
  ]

  exit_code(results)
}
