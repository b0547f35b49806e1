// What a pin holds, and what it leaves free to move.

import ../trading
import ../samples { Sample, Shape, corridor, equals_at, random_sample }
import ./helpers {
  each_limit, forced, loads, loads_before_trades, lopsided_street, no_owners,
  street_with_heavy_cell, traded,
}

test "trading stops at a pinned cell, which uses none of the limit and is no passage" {
  result = lopsided_street([3], each(none, some(1)))
  expect result.plan.owners == [0, 0, 0, 0, 1, 1] and result.changes == [traded(4, 0, 1)]
  expect loads_before_trades(result) == [5, 1] and loads(result) == [4, 2]
  expect result.plan.passages.is_empty() and not result.is_held_back
}

test "a limit holds back a trade that the pins allow" {
  result = lopsided_street([3], 0)
  expect result.changes.is_empty() and result.is_held_back
}

test "a replan that only a pin stops isn't held back" {
  result = lopsided_street([4], each(none, some(0)))
  expect result.changes.is_empty() and result.plan.passages.is_empty() and not result.is_held_back
}

test "a large territory is traded as far as its pin, or the limit if that comes first" {
  sample = corridor(List.filled(1000, 1), equals_at([0, 999]))
  previous = List<Int?>.filled_by(1000, cell => Int(cell >= 900))
  enough = sample.replan(previous, each(none, some(199)), pins: [700])
  expect enough.changes == List.filled_by(199, at => traded(701 + at, 0, 1))
  expect loads(enough) == [701, 299] and not enough.is_held_back

  short = sample.replan(previous, 198, pins: [700])
  expect short.changes == List.filled_by(198, at => traded(702 + at, 0, 1)) and short.is_held_back
}

test "pins that are out of the way change nothing" {
  result = if each(true, false) { lopsided_street([2, 5, 0, 2]) } else { lopsided_street([]) }
  expect result.plan.owners == [0, 0, 0, 1, 1, 1]
  expect result.changes == [traded(3, 0, 1), traded(4, 0, 1)]
}

test "in a ring, work goes whichever way the pins leave open" {
  var ring = corridor([1; 6], equals_at([0, 3]))
  ring.touching.push((5, 0))
  previous: List<Int?> = [0, 0, 0, 1, 0, 0]
  expect ring.replan(previous, pins: [2]).plan.owners == [0, 0, 0, 1, 1, 1]
  expect ring.replan(previous, pins: [4]).plan.owners == [0, 1, 1, 1, 0, 0]
  expect ring.replan(previous, pins: [1, 5]).plan.owners == [0, 0, 1, 1, 1, 0]
}

test "a pin stops a whole chain" {
  result = corridor([1; 9], equals_at([0, 5, 8])).replan([0, 0, 0, 0, 1, 1, 1, 2, 2], pins: [6])
  expect result.changes.is_empty() and loads(result) == [4, 3, 2] and not result.is_held_back
}

test "a pin on a cell with no previous owner does nothing" {
  result = street_with_heavy_cell().replan(no_owners(12), pins: List.filled_by(12, cell => cell))
  expect result.plan == street_with_heavy_cell().plan()
  expect loads_before_trades(result) == [51, 4, 3, 2] and loads(result) == [51, 3, 3, 3]
}

test "a pin on a new cell doesn't hold it, even beside one that does hold" {
  sample = corridor([9, 0, 0, 1, 0, 2, 2], equals_at([3, 6]))
  previous: List<Int?> = [none, none, none, 0, 0, none, 1]
  result = sample.replan(previous, each_limit(), pins: [4, 5])
  expect loads_before_trades(result) == [12, 2] and loads(result) == [10, 4]
}

test "a pinned cell is forced to move if it's another crew's base, or is cut off by one" {
  result = corridor([1; 6], equals_at([0, 2])).replan([0, 0, 0, 0, 0, 0], pins: [2, 4])
  expect result.changes == [2, 3, 4, 5].map(cell => forced(cell, 0, 1))
}

test "a pinned cell that no base can reach has no owner" {
  sample = Sample { workloads: [1; 3], touching: [(0, 1)], recipients: equals_at([0]) }
  result = sample.replan([0, 0, 0], pins: [2])
  expect result.changes == [forced(2, 0, none)] and result.plan.unreachable == [2]
}

test "a pin holds a cell that wasn't kept, if growth gives it back to its crew" {
  sample = corridor([9, 0, 0, 1, 0, 2, 2], equals_at([3, 6]))
  previous: List<Int?> = [none, none, none, 0, none, 0, 1]
  expect sample.replan(previous).plan.owners == [0, 0, 0, 0, 0, 1, 1]
  expect sample.replan(previous, pins: [5]).plan.owners == [0, 0, 0, 0, 0, 0, 1]
}

test "a pinned cell that would be in the way without its pin is still a passage" {
  result = corridor([1, 1, 50, 9], equals_at([0, 3])).replan([0, 0, 0, 1], pins: [2])
  expect result.plan.passages.map(passage => (passage.cell, passage.obstacle)) == [(2, :too_heavy)]
}

test "a pinned cell is never traded, and the order and repeats of pins don't matter" (seed: u64) {
  (sample, limit) = (random_sample(seed, each(Shape.all)), each_limit())
  (previous, pins) = (sample.random_previous(seed), sample.random_pins(seed))
  result = sample.replan(previous, limit, pins)
  expect result.changes.all(change => change.cause == :forced or not pins.has(change.cell))
  expect sample.held_pins(previous, pins).all(pin => result.plan.owners[pin] == previous[pin])
  expect result == sample.replan(previous, limit, pins.reversed() + pins)
}

// The loads are 4, 3 and 2. The middle crew can pass on cell 4 or cell 6. The search tries cell 4,
// without which that crew can't take cell 3, so it only finds the chain if cell 4 is pinned.
fn map_with_hidden_chain() -> (Sample, List<Int?>) {
  var sample = corridor([1; 9], equals_at([0, 5, 8]))
  sample.touching.push((4, 7))
  (sample, [0, 0, 0, 0, 1, 1, 1, 2, 2])
}

test "pinning a cell of a finished plan moves no other" {
  (sample, previous) = map_with_hidden_chain()
  expect sample.replan(previous).changes.is_empty()
  expect trading.can_trade(sample.site(), previous, sample.pin([4]))
  result = sample.replan(previous, pins: [4])
  expect result.changes.is_empty() and not result.is_held_back
}

test "with no limit, a replan isn't held back by a chain that a loose pin would lead to" {
  (seed, shape) = each((u64(5393), Shape.walled_grid), (43746, :hubs), (39525, :long_chain))
  sample = random_sample(seed, shape)
  pins = sample.random_pins(seed)
  first = sample.replan(sample.random_previous(seed), none, pins)
  expect not first.is_held_back and sample.replan(first.plan.owners, none, pins).changes.is_empty()
}
