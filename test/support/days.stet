// Large maps for the scripts to plan and replan.

import random
import territories { Plan, Problem, Recipient, Replan }

pub data Day { workloads: List<Int>, touching: List<(Int, Int)>, recipients: List<Recipient> }

// The capacities start as 1.
pub fn Day.new(workloads: [Int], touching: [(Int, Int)], bases: [Int]) -> Day {
  Day { workloads, touching, recipients: bases.map(base => Recipient { base, capacity: 1 }) }
}

pub fn Day.plan(self) -> Plan { territories.divide(@workloads, @touching, @recipients) }

pub fn Day.replan(self, previous: [Int?], limit: Int?, pins: [Int] = []) -> Replan {
  territories.replan(@workloads, @touching, @recipients, previous, limit, pins)
}

// The total work, relative to the total capacity.
pub fn Day.mean(self) -> F64 {
  F64(@workloads.sum()) / F64(@recipients.sum(recipient => recipient.capacity))
}

// The pairs of a row of cells, each touching the next.
pub fn street(size: Int) -> List<(Int, Int)> { List.filled_by(size - 1, cell => (cell, cell + 1)) }

// The pairs of a square grid, numbered row by row.
pub fn grid(side: Size) -> List<(Int, Int)> {
  var touching = List<(Int, Int)>()
  for cell in 0..side * side {
    if cell % side > 0 { touching.push((cell - 1, cell)) }
    if cell >= side { touching.push((cell - side, cell)) }
  }

  touching
}

pub fn cells_of(side: Size) -> List<Int> { List.filled_by(side * side, cell => cell) }

// The middles of equal squares, row by row.
pub fn even_bases(side: Size, per_row: Size) -> List<Int> {
  step = side / per_row
  List.filled_by(per_row * per_row, at => {
    (at / per_row * step + step / 2) * side + at % per_row * step + step / 2
  })
}

// An ordinary cell has from 1 to 9.
pub fn draw_workload(edit rng: random.Rng) -> Int { 1 + rng.below(9) }

// Workloads of 1 among 25 evenly spaced crews, which needs next to no trading.
pub fn plain_day(side: Size) -> Day {
  Day.new(List.filled(side * side, 1), grid(side), even_bases(side, 5))
}

pub fn timed<T>(call: fn() -> T fails Problem) -> (T, Duration) {
  start = Clock.monotonic()
  answer = call()
  (answer, Clock.monotonic() - start)
}

// Today's map, with yesterday's owners and the time that their fresh plan took.
pub data NextDay { today: Day, previous: List<Int?>, fresh_time: Duration }

// Makes a fresh plan, and then redraws a twentieth of the workloads.
pub fn Day.next(take self, edit rng: random.Rng) -> NextDay {
  (plan, fresh_time) = timed(() => @plan())
  cells = List.filled_by(@workloads.size, cell => cell)
  for cell in rng.sample(cells, cells.size / 20) { @workloads[cell] = draw_workload(edit rng) }
  NextDay { today: self, previous: plan.owners, fresh_time }
}

// The day after one on a grid of ordinary cells, with bases anywhere.
pub fn random_next_day(seed: u64, side: Size, crews: Size) -> NextDay {
  var rng = random.new(seed)
  workloads = cells_of(side).map(_ => draw_workload(edit rng))
  yesterday = Day.new(workloads, grid(side), rng.sample(cells_of(side), crews))
  yesterday.next(edit rng)
}

pub fn NextDay.without_last_crew(take self) -> NextDay {
  last = @today.recipients.size - 1
  @today.recipients.truncate(last)
  @previous = @previous.map(owner => if owner == last { none } else { owner })
  self
}

pub fn NextDay.replan(self, limit: Int? = none, pins: [Int] = []) -> Replan {
  @today.replan(@previous, limit, pins)
}
