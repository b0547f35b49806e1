// Large square grids, and ways to time and judge their plans.

import random
import territories { Plan, Recipient, Replan }

pub data Day {
  side: Size,
  workloads: List<Int>,
  touching: List<(Int, Int)>,
  recipients: List<Recipient>,
  // How many times as long as a plain day it may take. On a million cells, 40 is about 20 s.
  most_slowdown: Int = 40,
}

// The capacities start as 1.
pub fn Day.new(side: Size, workloads: [Int], bases: [Int]) -> Day {
  cells = cells_of(side)
  Day {
    side,
    workloads,
    touching: cells.filter(cell => cell % side > 0).map(cell => (cell - 1, cell))
      + cells[side..].map(cell => (cell - side, cell)),
    recipients: bases.map(base => Recipient { base, capacity: 1 }),
  }
}

pub fn cells_of(side: Size) -> List<Int> { List.filled_by(side * side, cell => cell) }

// The middles of equal squares, row by row.
pub fn even_bases(side: Size, per_row: Size) -> List<Int> {
  step = side / per_row
  List.filled_by(per_row * per_row, at => {
    (at / per_row * step + step / 2) * side + at % per_row * step + step / 2
  })
}

// Workloads of 1 among 25 evenly spaced crews, which needs next to no trading.
pub fn plain_day(side: Size) -> Day {
  Day.new(side, List.filled(side * side, 1), even_bases(side, 5))
}

pub fn Day.plan(self) -> Plan { territories.divide(@workloads, @touching, @recipients) }

pub fn Day.replan(self, previous: [Int?], limit: Int) -> Replan {
  territories.replan(@workloads, @touching, @recipients, previous, limit)
}

// Makes a fresh plan. Then it redraws a twentieth of the workloads as 1 to 9, and the last crew
// leaves. Returns the previous owners.
pub fn Day.lose_last_crew(edit self, edit rng: random.Rng) -> List<Int?> {
  owners = @plan().owners
  for cell in rng.sample(cells_of(@side), owners.size / 20) { @workloads[cell] = 1 + rng.below(9) }
  last = @recipients.size - 1
  @recipients.truncate(last)
  owners.map(owner => if owner == last { none } else { owner })
}

// Prints whether the rule holds, and returns that.
pub fn report(rule: Str, holds: Bool) -> Bool {
  Console.print("  {if holds { "ok" } else { "FAILED" }}: {rule}")
  holds
}

// Returns the call's answer, unless it's too slow beside a plain day of the same size. A busy
// machine can slow any one run, so a near miss has up to three tries.
pub fn Day.in_good_time<T>(self, name: Str, call: fn() -> T fails territories.Problem) -> T? {
  plain = plain_day(@side)
  for _ in 0..3 {
    start = Clock.monotonic()
    _ = plain.plan()
    middle = Clock.monotonic()
    answer = call()
    (allowed, time) = ((middle - start) * @most_slowdown, Clock.monotonic() - middle)
    Console.print("{name} takes {time}, against {middle - start} for a plain day")
    if time <= allowed { return answer }
    if time > allowed * 2 { break }
  }

  Console.print("  FAILED: that's more than {@most_slowdown} times as long")
  none
}

// The total work, relative to the total capacity.
pub fn Day.mean(self) -> F64 {
  F64(@workloads.sum()) / F64(@recipients.sum(recipient => recipient.capacity))
}

// Whether no load, relative to its capacity, is above `most`.
pub fn Day.has_peak_within(self, plan: Plan, most: F64) -> Bool {
  var peak = 0.0
  for crew, territory in plan.territories {
    peak = max(peak, F64(territory.load) / F64(@recipients[crew].capacity))
  }

  report("the highest load of {peak.to_fixed(0)} is at most {most.to_fixed(0)}", peak <= most)
}

pub fn Day.is_planned_well(self, name: Str, most_peak: F64) -> Bool {
  plan = @in_good_time(name, () => @plan()) else return false
  @has_peak_within(plan, most_peak)
}
