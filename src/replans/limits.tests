// How a replan spends its limit, and when it's held back.

import random
import /territories { Plan }
import ../keeping
import ../samples { Sample, Shape, corridor, equals_at, grid, random_sample }
import ./helpers { loads, traded }

test "a limit holds trades back, and that makes no passage" {
  sample = corridor([1; 6], equals_at([0, 5]))
  (frozen, tight) = (sample.replan([0, 0, 0, 0, 0, 1], 0), sample.replan([0, 0, 0, 0, 0, 1], 1))
  expect frozen.changes.is_empty() and frozen.plan.passages.is_empty() and frozen.is_held_back
  expect tight.plan.owners == [0, 0, 0, 0, 1, 1]
  expect tight.changes == [traded(4, 0, 1)] and tight.is_held_back
}

test "each cell along a chain counts" {
  sample = corridor([1; 9], equals_at([0, 5, 8]))
  previous: List<Int?> = [0, 0, 0, 0, 1, 1, 1, 2, 2]
  (short, enough) = (sample.replan(previous, 1), sample.replan(previous, 2))
  expect short.changes.is_empty() and short.is_held_back
  expect enough.plan.owners == [0, 0, 0, 1, 1, 1, 2, 2, 2]
  expect enough.changes == [traded(3, 0, 1), traded(6, 1, 2)] and not enough.is_held_back
}

test "each cell of a branch counts, even without work" {
  touching = [(1, 0), (1, 2), (1, 3), (1, 4)]
  sample = Sample { workloads: [3, 1, 0, 0, 1], touching, recipients: equals_at([0, 4]) }
  (short, enough) = (sample.replan([0, 0, 0, 0, 1], 2), sample.replan([0, 0, 0, 0, 1], 3))
  expect short.changes.is_empty() and short.plan.passages.is_empty() and short.is_held_back
  expect enough.changes == [1, 2, 3].map(cell => traded(cell, 0, 1)) and loads(enough) == [3, 2]
}

test "a tight limit is shared among the most loaded crews" {
  var sample = corridor([1; 16], equals_at([0, 7, 8, 15]))
  sample.touching.retain(pair => pair != (7, 8))
  result = sample.replan([0, 0, 0, 0, 0, 0, 0, 1, 2, 2, 2, 2, 2, 2, 2, 3], 2)
  expect result.changes == [traded(6, 0, 1), traded(14, 2, 3)]
  expect loads(result) == [6, 2, 6, 2] and result.is_held_back
}

test "a crew sheds by its shorter idle road, so that another can shed too" {
  // On each street, the middle crew could relieve itself with four cells to the left, or two to the
  // right.
  street: List<Int> = [0, 0, 0, 0, 1, 5, 1, 0, 1]
  var sample = corridor(street + street, equals_at([0, 5, 8, 9, 14, 17]))
  sample.touching.retain(pair => pair != (8, 9))
  result = sample.replan([0, 1, 1, 1, 1, 1, 1, 1, 2, 3, 4, 4, 4, 4, 4, 4, 4, 5], 4)
  expect loads(result) == [0, 6, 2, 0, 6, 2]
}

test "a limit of one cell is spent on the border cell that does the most good" {
  touching = [(0, 1), (0, 2), (0, 3), (1, 4), (2, 4), (3, 4)]
  sample = Sample { workloads: [1, 1, 9, 15, 8], touching, recipients: equals_at([0, 4]) }
  expect loads(sample.replan([0, 0, 0, 0, 1], 1)) == [17, 17]
}

// Adds a separate street of four light cells, with a crew at each end.
fn Sample.beside_quiet_street(take self) -> Sample {
  first = @workloads.size
  @workloads.grow_by(4, 1)
  @touching.extend(List.filled_by(3, at => (first + at, first + at + 1)))
  @recipients.append(equals_at([first, first + 3]))
  self
}

test "a limit goes back to the most loaded crew once its neighbor has made room" {
  sample =
    grid(3, [10, 70, 80, 80, 40, 70, 60, 20, 80], equals_at([1, 4, 7, 8])).beside_quiet_street()
  previous: List<Int?> = [0, 0, 0, 1, 1, 1, 2, 2, 3, 4, 4, 4, 5]
  (short, enough) = (sample.replan(previous, 2), sample.replan(previous, 3))
  expect short.changes == [traded(0, 0, 1), traded(5, 1, 3)]
  expect loads(short) == [150, 130, 80, 150, 3, 1] and short.is_held_back
  expect enough.changes == [traded(0, 0, 1), traded(5, 1, 3), traded(11, 4, 5)]
  expect loads(enough) == [150, 130, 80, 150, 2, 2] and not enough.is_held_back
}

test "a limit goes on to whoever a trade has left the most loaded" {
  sample = grid(2, [30, 10, 80, 10, 90, 70], equals_at([1, 2, 4])).beside_quiet_street()
  result = sample.replan([0, 0, 1, 1, 2, 2, 3, 3, 3, 4], 3)
  expect result.plan.owners == [1, 0, 1, 0, 2, 0, 3, 3, 3, 4]
  expect loads(result) == [90, 110, 90, 3, 1] and result.is_held_back
}

// The fewest traded cells that there'd be after a useful move of a border cell and its branch.
fn Sample.cheapest_useful_move(self, kept: [Int?], held: [Int], plan: Plan) -> Int? {
  @useful_moves(plan, held)
    .map(move => samples.count_traded(kept, @with_parcel_moved(plan.owners, move.cell, move.taker)))
    .min()
}

test "no border cell is left that could usefully move within the limit and the pins" (seed: u64) {
  (sample, limit) = (random_sample(seed, each(Shape.all)), each(0, 1, 3, 8))
  previous = sample.random_previous(seed)
  pins = sample.each_pins(seed)
  held = sample.held_pins(previous, pins)
  (kept, plan) = (keeping.keep(sample.site(), previous), sample.replan(previous, limit, pins).plan)
  if sample.cheapest_useful_move(kept, held, plan) is some(count) { expect count > limit }
}

// Every crew on the grid is more loaded than those on the street. So whatever the street got has to
// be too little to relieve any of them.
test "a limit only goes to lightly loaded crews if the others can't use it" (seed: u64) {
  var rng = random.new(seed)
  for _ in 0..50 {
    width = 2 + rng.below(4)
    cells = List.filled_by(width * (3 + rng.below(3)), cell => cell)
    bases = rng.sample(cells, min(3 + rng.below(10), cells.size / 2))
    busy = grid(width, cells.map(_ => 10 + 10 * rng.below(9)), equals_at(bases))
    (sample, limit) = (busy.beside_quiet_street(), 1 + rng.below(8))
    street = [0, 0, 0, 1].map(crew => some(bases.size + crew))
    previous = busy.sprawl(edit rng, passes: 50) + street
    plan = sample.replan(previous, limit).plan
    if plan.owners[cells.size..] == street { continue }
    if sample.cheapest_useful_move(previous, [], plan) is some(count) { expect count - 1 > limit }
  }
}

// Each street has a crew at each end, and the first had all but the other's base.
test "on separate streets, a limit buys the lowest peak that it can" (seed: u64) {
  var rng = random.new(seed), bases = List<Int>(), previous = List<Int?>()
  lengths = List.filled_by(1 + rng.below(6), _ => 40 + rng.below(20))
  for length in lengths {
    bases.extend([previous.size, previous.size + length - 1])
    previous.grow_by(length - 1, bases.size - 2)
    previous.push(bases.size - 1)
  }

  (limit, workload) = (rng.below(30 * lengths.size), each(1, 7))
  var sample = corridor(List.filled(previous.size, workload), equals_at(bases))
  sample.touching.retain(((a, b)) => not (bases.has(a) and bases.has(b)))
  peak = (loads(sample.replan(previous, limit)).max() else 0) / workload
  is_even = lengths.any(length => length.ceil_div(2) == peak)
  expect is_even or lengths.sum(length => max(length - peak, 0)) > limit
}

fn expect_limit_is_to_blame(seed: u64, shape: Shape, limit: Int) {
  sample = random_sample(seed, shape)
  previous = sample.random_previous(seed)
  (kept, first) = (keeping.keep(sample.site(), previous), sample.replan(previous, limit))
  if first.is_held_back and samples.count_traded(kept, first.plan.owners) < limit {
    expect samples.count_traded(kept, sample.replan(first.plan.owners).plan.owners) > limit
  }
}

test "a replan isn't held back if what's unspent would pay for all the trades that are left" (
  seed: u64,
) {
  expect_limit_is_to_blame(seed, each(Shape.all), each(1, 3, 8))
}

test "a chain that the cheapest cells would miss is still made if the limit has room for it" {
  expect_limit_is_to_blame(293452690580572, :hubs, 8)
}
