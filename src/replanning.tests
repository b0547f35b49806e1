import random
import ../territories { Change, Plan, Recipient, Replan }
import ./growth
import ./keeping
import ./prices
import ./samples { Sample, Shape, cells_of, corridor, equals_at, grid, random_sample }

fn Sample.replan(self, previous: [Int?], limit: Int? = none, pins: [Int] = []) -> Replan {
  territories.replan(@workloads, @touching, @recipients, previous, limit, pins)
}

fn traded(cell: Int, from: Int, to: Int) -> Change { Change { cell, from, to, cause: :traded } }

fn forced(cell: Int, from: Int?, to: Int?) -> Change { Change { cell, from, to, cause: :forced } }

fn loads(result: Replan) -> List<Int> { result.plan.territories.map(territory => territory.load) }

fn loads_before_trades(result: Replan) -> List<Int> {
  result.plan.territories.map(territory => territory.load_before_trades)
}

test "a replan trades from the previous territories" {
  result = corridor([1; 6], equals_at([0, 5]))
    .replan([0, 0, 0, 0, 0, 1], each(none, some(2), some(Int.max_value())))
  expect loads_before_trades(result) == [5, 1]
  expect result.plan.owners == [0, 0, 0, 1, 1, 1]
  expect result.changes == [traded(3, 0, 1), traded(4, 0, 1)] and not result.is_held_back
}

test "a limit holds trades back, and that makes no passage" {
  sample = corridor([1; 6], equals_at([0, 5]))
  (frozen, tight) = (sample.replan([0, 0, 0, 0, 0, 1], 0), sample.replan([0, 0, 0, 0, 0, 1], 1))
  expect frozen.changes.is_empty() and frozen.plan.passages.is_empty() and frozen.is_held_back
  expect tight.plan.owners == [0, 0, 0, 0, 1, 1]
  expect tight.changes == [traded(4, 0, 1)] and tight.is_held_back
}

test "a tight limit is shared among the most loaded crews" {
  var sample = corridor([1; 16], equals_at([0, 7, 8, 15]))
  sample.touching.retain(pair => pair != (7, 8))
  result = sample.replan([0, 0, 0, 0, 0, 0, 0, 1, 2, 2, 2, 2, 2, 2, 2, 3], 2)
  expect result.changes == [traded(6, 0, 1), traded(14, 2, 3)]
  expect loads(result) == [6, 2, 6, 2] and result.is_held_back
}

test "a crew sheds by its shorter idle road, so that another can shed too" {
  // On each street, the middle crew could relieve itself with four cells to the left, or two to the
  // right.
  street: List<Int> = [0, 0, 0, 0, 1, 5, 1, 0, 1]
  var sample = corridor(street + street, equals_at([0, 5, 8, 9, 14, 17]))
  sample.touching.retain(pair => pair != (8, 9))
  result = sample.replan([0, 1, 1, 1, 1, 1, 1, 1, 2, 3, 4, 4, 4, 4, 4, 4, 4, 5], 4)
  expect loads(result) == [0, 6, 2, 0, 6, 2]
}

test "a limit of one cell is spent on the border cell that does the most good" {
  touching = [(0, 1), (0, 2), (0, 3), (1, 4), (2, 4), (3, 4)]
  sample = Sample { workloads: [1, 1, 9, 15, 8], touching, recipients: equals_at([0, 4]) }
  expect loads(sample.replan([0, 0, 0, 0, 1], 1)) == [17, 17]
}

// Adds a separate street of four light cells, with a crew at each end.
fn Sample.beside_quiet_street(take self) -> Sample {
  first = @workloads.size
  @workloads.grow_by(4, 1)
  @touching.extend(List.filled_by(3, at => (first + at, first + at + 1)))
  @recipients.append(equals_at([first, first + 3]))
  self
}

test "a limit goes back to the most loaded crew once its neighbor has made room" {
  sample =
    grid(3, [10, 70, 80, 80, 40, 70, 60, 20, 80], equals_at([1, 4, 7, 8])).beside_quiet_street()
  previous: List<Int?> = [0, 0, 0, 1, 1, 1, 2, 2, 3, 4, 4, 4, 5]
  (short, enough) = (sample.replan(previous, 2), sample.replan(previous, 3))
  expect short.changes == [traded(0, 0, 1), traded(5, 1, 3)]
  expect loads(short) == [150, 130, 80, 150, 3, 1] and short.is_held_back
  expect enough.changes == [traded(0, 0, 1), traded(5, 1, 3), traded(11, 4, 5)]
  expect loads(enough) == [150, 130, 80, 150, 2, 2] and not enough.is_held_back
}

test "a limit goes on to whoever a trade has left the most loaded" {
  sample = grid(2, [30, 10, 80, 10, 90, 70], equals_at([1, 2, 4])).beside_quiet_street()
  result = sample.replan([0, 0, 1, 1, 2, 2, 3, 3, 3, 4], 3)
  expect result.plan.owners == [1, 0, 1, 0, 2, 0, 3, 3, 3, 4]
  expect loads(result) == [90, 110, 90, 3, 1] and result.is_held_back
}

test "each cell along a chain counts" {
  sample = corridor([1; 9], equals_at([0, 5, 8]))
  previous: List<Int?> = [0, 0, 0, 0, 1, 1, 1, 2, 2]
  (short, enough) = (sample.replan(previous, 1), sample.replan(previous, 2))
  expect short.changes.is_empty() and short.is_held_back
  expect enough.plan.owners == [0, 0, 0, 1, 1, 1, 2, 2, 2]
  expect enough.changes == [traded(3, 0, 1), traded(6, 1, 2)] and not enough.is_held_back
}

test "each cell of a branch counts, even without work" {
  touching = [(1, 0), (1, 2), (1, 3), (1, 4)]
  sample = Sample { workloads: [3, 1, 0, 0, 1], touching, recipients: equals_at([0, 4]) }
  (short, enough) = (sample.replan([0, 0, 0, 0, 1], 2), sample.replan([0, 0, 0, 0, 1], 3))
  expect short.changes.is_empty() and short.plan.passages.is_empty() and short.is_held_back
  expect enough.changes == [1, 2, 3].map(cell => traded(cell, 0, 1)) and loads(enough) == [3, 2]
}

test "the cells of a crew that has left are shared out" {
  result = corridor([1; 8], equals_at([0, 7])).replan([0, 0, 0, none, none, none, 1, 1], 0)
  expect result.plan.owners == [0, 0, 0, 0, 1, 1, 1, 1]
  expect loads_before_trades(result) == [4, 4] and loads(result) == [4, 4]
  expect result.changes == [forced(3, none, 0), forced(4, none, 1), forced(5, none, 1)]
  expect not result.is_held_back
}

test "a crew that joins gets its base, and the cells that it cuts off" {
  result = corridor([1; 6], equals_at([0, 2])).replan([0, 0, 0, 0, 0, 0], 0)
  expect result.plan.owners == [0, 0, 1, 1, 1, 1]
  expect result.changes == [2, 3, 4, 5].map(cell => forced(cell, 0, 1)) and not result.is_held_back
  expect result.plan.passages
    == [territories.Passage { owner: 1, neighbor: 0, cell: 2, obstacle: :base, room: 1 }]
}

test "closed roads force cells to another owner, or to none" {
  sample = Sample {
    workloads: [1; 6],
    touching: [(0, 1), (3, 4), (4, 5)],
    recipients: equals_at([0, 5]),
  }

  result = sample.replan([0, 0, 0, 0, 1, 1], 0)
  expect result.plan.owners == [0, 0, none, 1, 1, 1] and result.plan.unreachable == [2]
  expect result.changes == [forced(2, 0, none), forced(3, 0, 1)]
}

fn street_with_heavy_cell() -> Sample {
  corridor([0, 1, 50, 2, 1, 1, 1, 1, 1, 1, 1, 0], equals_at([1, 4, 7, 10]))
}

fn no_owners(size: Int) -> List<Int?> { List<Int?>.filled(size, none) }

test "cells that had no owner are forced, even if they move in a trade" {
  result = street_with_heavy_cell().replan(no_owners(12), 0)
  expect result.plan == street_with_heavy_cell().plan() and not result.is_held_back
  expect loads_before_trades(result) == [51, 4, 3, 2] and loads(result) == [51, 3, 3, 3]
  expect result.changes == List.filled_by(12, cell => forced(cell, none, result.plan.owners[cell]))
}

test "each cell needs a previous owner that's a recipient or none" {
  sample = street_with_heavy_cell()
  expect sample.replan(no_owners(each(0, 11, 13))) fails :wrong_owner_count
  var previous = no_owners(12)
  previous[5] = each(4, -1)
  expect sample.replan(previous) fails :unknown_owner(5)
}

test "a limit can't be negative" {
  expect street_with_heavy_cell()
    .replan(no_owners(12), each(-1, Int.min_value())) fails :negative_limit
}

test "the first of several problems is the one that's reported" {
  expect corridor([1, -1, 1], equals_at([0])).replan([7], -1) fails :negative_workload(1)
  expect corridor([1, 1, 1], equals_at([0])).replan([7], -1) fails :wrong_owner_count
  expect corridor([1, 1, 1], equals_at([0])).replan([0, 7, 7], -1) fails :unknown_owner(1)
}

fn lopsided_street(pins: [Int], limit: Int? = none) -> Replan {
  corridor([1; 6], equals_at([0, 5])).replan([0, 0, 0, 0, 0, 1], limit, pins)
}

test "trading stops at a pinned cell, which uses none of the limit and is no passage" {
  result = lopsided_street([3], each(none, some(1)))
  expect result.plan.owners == [0, 0, 0, 0, 1, 1] and result.changes == [traded(4, 0, 1)]
  expect loads_before_trades(result) == [5, 1] and loads(result) == [4, 2]
  expect result.plan.passages.is_empty() and not result.is_held_back
}

test "a limit holds back a trade that the pins allow" {
  result = lopsided_street([3], 0)
  expect result.changes.is_empty() and result.is_held_back
}

test "a replan that only a pin stops isn't held back" {
  result = lopsided_street([4], each(none, some(0)))
  expect result.changes.is_empty() and result.plan.passages.is_empty() and not result.is_held_back
}

test "pins that are out of the way change nothing" {
  result = if each(true, false) { lopsided_street([2, 5, 0, 2]) } else { lopsided_street([]) }
  expect result.plan.owners == [0, 0, 0, 1, 1, 1]
  expect result.changes == [traded(3, 0, 1), traded(4, 0, 1)]
}

test "in a ring, work goes whichever way the pins leave open" {
  var ring = corridor([1; 6], equals_at([0, 3]))
  ring.touching.push((5, 0))
  previous: List<Int?> = [0, 0, 0, 1, 0, 0]
  expect ring.replan(previous, pins: [2]).plan.owners == [0, 0, 0, 1, 1, 1]
  expect ring.replan(previous, pins: [4]).plan.owners == [0, 1, 1, 1, 0, 0]
  expect ring.replan(previous, pins: [1, 5]).plan.owners == [0, 0, 1, 1, 1, 0]
}

test "a pin stops a whole chain" {
  result = corridor([1; 9], equals_at([0, 5, 8])).replan([0, 0, 0, 0, 1, 1, 1, 2, 2], pins: [6])
  expect result.changes.is_empty() and loads(result) == [4, 3, 2] and not result.is_held_back
}

test "a pin on a cell with no previous owner does nothing" {
  result = street_with_heavy_cell().replan(no_owners(12), pins: List.filled_by(12, cell => cell))
  expect result.plan == street_with_heavy_cell().plan()
  expect loads_before_trades(result) == [51, 4, 3, 2] and loads(result) == [51, 3, 3, 3]
}

test "the first pin that isn't on the map is refused, after any other problem" {
  expect lopsided_street([2, 6, -1]) fails :unknown_pin(1)
  expect lopsided_street([each(-1, Int.min_value(), Int.max_value())]) fails :unknown_pin(0)
  expect lopsided_street([6], -1) fails :negative_limit
}

test "a pinned cell is forced to move if it's another crew's base, or is cut off by one" {
  result = corridor([1; 6], equals_at([0, 2])).replan([0, 0, 0, 0, 0, 0], pins: [2, 4])
  expect result.changes == [2, 3, 4, 5].map(cell => forced(cell, 0, 1))
}

test "a pinned cell that no base can reach has no owner" {
  sample = Sample { workloads: [1; 3], touching: [(0, 1)], recipients: equals_at([0]) }
  result = sample.replan([0, 0, 0], pins: [2])
  expect result.changes == [forced(2, 0, none)] and result.plan.unreachable == [2]
}

test "a pin holds a cell that wasn't kept, if growth gives it back to its crew" {
  sample = corridor([9, 0, 0, 1, 0, 2, 2], equals_at([3, 6]))
  previous: List<Int?> = [none, none, none, 0, none, 0, 1]
  expect sample.replan(previous).plan.owners == [0, 0, 0, 0, 0, 1, 1]
  expect sample.replan(previous, pins: [5]).plan.owners == [0, 0, 0, 0, 0, 0, 1]
}

test "a pinned cell that would be in the way without its pin is still a passage" {
  result = corridor([1, 1, 50, 9], equals_at([0, 3])).replan([0, 0, 0, 1], pins: [2])
  expect result.plan.passages.map(passage => (passage.cell, passage.obstacle)) == [(2, :too_heavy)]
}

fn each_limit() -> Int? { each(none, some(0), some(1), some(3), some(8)) }

fn Sample.held_pins(self, previous: [Int?], pins: [Int]) -> List<Int> {
  grown = growth.grow_from(@site(), keeping.keep(@site(), previous))
  pins.filter(pin => previous[pin] is not none and grown[pin] == previous[pin])
}

test "a replan needs no recipients and no cells" {
  expect corridor([1, 1], []).replan(no_owners(2), each_limit()).plan.unreachable == [0, 1]
  expect territories.replan([], [], [], [], each_limit()).changes.is_empty()
}

test "with no previous owners, a replan is a fresh plan" (seed: u64) {
  sample = random_sample(seed, each(Shape.all))
  expect sample.replan(no_owners(sample.workloads.size), each_limit(), sample.each_pins(seed)).plan
    == sample.plan()
}

test "the changes lead from the previous owners to the new ones, within the limit" (seed: u64) {
  sample = random_sample(seed, each(Shape.all))
  var owners = sample.random_previous(seed)
  limit = each_limit()
  (kept, result) =
    (keeping.keep(sample.site(), owners), sample.replan(owners, limit, sample.each_pins(seed)))
  if limit is some(most) {
    expect samples.count_traded(kept, result.plan.owners) <= most
  }

  expect result.changes.map(change => change.cell).is_sorted()
  for change in result.changes {
    expect owners[change.cell] == change.from and change.from != change.to
    was_kept = change.from is not none and kept[change.cell] == change.from
    expect (change.cause == :traded) == was_kept
    owners[change.cell] = change.to
  }

  expect owners == result.plan.owners
}

test "a replan's trades never raise the highest load that growth left" (seed: u64) {
  sample = random_sample(seed, each(Shape.all))
  previous = sample.random_previous(seed)
  grown = growth.grow_from(sample.site(), keeping.keep(sample.site(), previous))
  result = sample.replan(previous, each_limit(), sample.each_pins(seed))
  indexes = List.filled_by(sample.recipients.size, index => index)
  before = indexes.map(index => sample.work_in(cells_of(grown, index)))
  expect loads_before_trades(result) == before
  for index, load in loads(result) {
    expect indexes.any(other => not sample.is_below(other, before[other], index, load))
  }
}

test "if nothing has changed since a fresh plan, replanning moves no cell" (seed: u64) {
  sample = random_sample(seed, each(Shape.all))
  expect sample.replan(sample.plan().owners, each_limit(), sample.each_pins(seed)).changes
    .is_empty()
}

test "a replan is held back exactly when replanning with no limit would move a cell" (seed: u64) {
  (sample, limit) = (random_sample(seed, each(Shape.all)), each_limit())
  pins = sample.each_pins(seed)
  first = sample.replan(sample.random_previous(seed), limit, pins)
  expect first.is_held_back == (sample.replan(first.plan.owners, none, pins).changes.size > 0)
  if first.is_held_back {
    expect limit is not none
  } else {
    expect sample.replan(first.plan.owners, limit, pins).changes.is_empty()
  }
}

// The fewest traded cells that there'd be after a useful move of a border cell and its branch.
fn Sample.cheapest_useful_move(self, kept: [Int?], held: [Int], plan: Plan) -> Int? {
  @useful_moves(plan, held)
    .map(move => samples.count_traded(kept, @with_parcel_moved(plan.owners, move.cell, move.taker)))
    .min()
}

test "no border cell is left that could usefully move within the limit and the pins" (seed: u64) {
  (sample, limit) = (random_sample(seed, each(Shape.all)), each(0, 1, 3, 8))
  previous = sample.random_previous(seed)
  pins = sample.each_pins(seed)
  held = sample.held_pins(previous, pins)
  (kept, plan) = (keeping.keep(sample.site(), previous), sample.replan(previous, limit, pins).plan)
  if sample.cheapest_useful_move(kept, held, plan) is some(count) { expect count > limit }
}

// Every crew on the grid is more loaded than those on the street. So whatever the street got has to
// be too little to relieve any of them.
test "a limit only goes to lightly loaded crews if the others can't use it" (seed: u64) {
  var rng = random.new(seed)
  for _ in 0..50 {
    width = 2 + rng.below(4)
    cells = List.filled_by(width * (3 + rng.below(3)), cell => cell)
    bases = rng.sample(cells, min(3 + rng.below(10), cells.size / 2))
    busy = grid(width, cells.map(_ => 10 + 10 * rng.below(9)), equals_at(bases))
    (sample, limit) = (busy.beside_quiet_street(), 1 + rng.below(8))
    street = [0, 0, 0, 1].map(crew => some(bases.size + crew))
    previous = busy.sprawl(edit rng, passes: 50) + street
    plan = sample.replan(previous, limit).plan
    if plan.owners[cells.size..] == street { continue }
    if sample.cheapest_useful_move(previous, [], plan) is some(count) { expect count - 1 > limit }
  }
}

// Large territories are traded by surveys that are out of date, which mustn't show in the end.
test "on a large map, a replan ends with no useful cell left, and knows if it's held back" {
  seed = u64(each(0..60))
  (sample, limit) = (samples.large_sample(seed), each(none, some(3), some(100)))
  checked = sample.site()
  previous = Sample { ..sample, workloads: sample.workloads.reversed() }.plan().owners
  pins = if seed % 2 == 0 { List<Int>() } else { sample.random_pins(seed) }
  first = sample.replan(previous, limit, pins)
  expect first.is_held_back == (sample.replan(first.plan.owners, none, pins).changes.size > 0)
  expect limit is not none or not first.is_held_back

  var state = Division.new(checked, first.plan.owners, previous, sample.pin(pins))
  var tolls = prices.Prices.new()
  state.refresh_all(checked)
  for giver, recipient in sample.recipients {
    for taker in 0..sample.recipients.size {
      tolls.update(checked, state, giver, taker)
      for cell in state.survey.rims[giver] {
        work = state.survey.parcel(checked, cell).total
        is_useful = work > 0
          and cell != recipient.base
          and not state.survey.holds_pin[cell]
          and state.territories_across(checked, cell).has(taker)
          and sample.is_below(taker, state.loads[taker] + work, giver, state.loads[giver])
        expect not is_useful or not is_within(state.traded + tolls.of_parcel[cell], limit)
      }
    }
  }
}

// Each street has a crew at each end, and the first had all but the other's base.
test "on separate streets, a limit buys the lowest peak that it can" (seed: u64) {
  var rng = random.new(seed), bases = List<Int>(), previous = List<Int?>()
  lengths = List.filled_by(1 + rng.below(6), _ => 40 + rng.below(20))
  for length in lengths {
    bases.extend([previous.size, previous.size + length - 1])
    previous.grow_by(length - 1, bases.size - 2)
    previous.push(bases.size - 1)
  }

  (limit, workload) = (rng.below(30 * lengths.size), each(1, 7))
  var sample = corridor(List.filled(previous.size, workload), equals_at(bases))
  sample.touching.retain(((a, b)) => not (bases.has(a) and bases.has(b)))
  peak = (loads(sample.replan(previous, limit)).max() else 0) / workload
  is_even = lengths.any(length => length.ceil_div(2) == peak)
  expect is_even or lengths.sum(length => max(length - peak, 0)) > limit
}

fn expect_limit_is_to_blame(seed: u64, shape: Shape, limit: Int) {
  sample = random_sample(seed, shape)
  previous = sample.random_previous(seed)
  (kept, first) = (keeping.keep(sample.site(), previous), sample.replan(previous, limit))
  if first.is_held_back and samples.count_traded(kept, first.plan.owners) < limit {
    expect samples.count_traded(kept, sample.replan(first.plan.owners).plan.owners) > limit
  }
}

test "a replan isn't held back if what's unspent would pay for all the trades that are left" (
  seed: u64,
) {
  expect_limit_is_to_blame(seed, each(Shape.all), each(1, 3, 8))
}

test "a chain that the cheapest cells would miss is still made if the limit has room for it" {
  expect_limit_is_to_blame(293452690580572, :hubs, 8)
}

test "a pinned cell is never traded, and the order and repeats of pins don't matter" (seed: u64) {
  (sample, limit) = (random_sample(seed, each(Shape.all)), each_limit())
  (previous, pins) = (sample.random_previous(seed), sample.random_pins(seed))
  result = sample.replan(previous, limit, pins)
  expect result.changes.all(change => change.cause == :forced or not pins.has(change.cell))
  expect sample.held_pins(previous, pins).all(pin => result.plan.owners[pin] == previous[pin])
  expect result == sample.replan(previous, limit, pins.reversed() + pins)
}

// The loads are 4, 3 and 2. The middle crew can pass on cell 4 or cell 6. The search tries cell 4,
// without which that crew can't take cell 3, so it only finds the chain if cell 4 is pinned.
fn map_with_hidden_chain() -> (Sample, List<Int?>) {
  var sample = corridor([1; 9], equals_at([0, 5, 8]))
  sample.touching.push((4, 7))
  (sample, [0, 0, 0, 0, 1, 1, 1, 2, 2])
}

test "pinning a cell of a finished plan moves no other" {
  (sample, previous) = map_with_hidden_chain()
  expect sample.replan(previous).changes.is_empty()
  expect trading.can_trade(sample.site(), previous, sample.pin([4]))
  result = sample.replan(previous, pins: [4])
  expect result.changes.is_empty() and not result.is_held_back
}

test "with no limit, a replan isn't held back by a chain that a loose pin would lead to" {
  (seed, shape) = each((u64(5393), Shape.walled_grid), (43746, :hubs), (39525, :long_chain))
  sample = random_sample(seed, shape)
  pins = sample.random_pins(seed)
  first = sample.replan(sample.random_previous(seed), none, pins)
  expect not first.is_held_back and sample.replan(first.plan.owners, none, pins).changes.is_empty()
}

test "a pin on a new cell doesn't hold it, even beside one that does hold" {
  sample = corridor([9, 0, 0, 1, 0, 2, 2], equals_at([3, 6]))
  previous: List<Int?> = [none, none, none, 0, 0, none, 1]
  result = sample.replan(previous, each_limit(), pins: [4, 5])
  expect loads_before_trades(result) == [12, 2] and loads(result) == [10, 4]
}

// This shows when a change alters any of 2,000 answers, or the samples. If that's meant, renew the
// number, and say how many answers changed and how many peaks rose or fell.
test "small replans give their recorded answers" {
  var checksum = 0
  for shape in Shape.all {
    for seed in 0..200 {
      sample = random_sample(u64(seed), shape)
      for limit in [none, some(seed % 9)] {
        result = sample.replan(sample.random_previous(u64(seed)), limit)
        for owner in result.plan.owners { checksum = checksum *% 31 +% (owner else -1) }
        checksum = checksum *% 31 +% Int(result.is_held_back)
      }
    }
  }

  expect checksum == 5863898399643433699
}
