// What any replan keeps, forces and reports. Limits, pins, refusals and the recorded answers have
// their own files in replans/.

import ../territories { Recipient }
import ./growth
import ./keeping
import ./prices
import ./replans/helpers {
  each_limit, forced, loads, loads_before_trades, no_owners, street_with_heavy_cell, traded,
}
import ./samples { Sample, Shape, cells_of, corridor, equals_at, random_sample }

test "a replan trades from the previous territories" {
  result = corridor([1; 6], equals_at([0, 5]))
    .replan([0, 0, 0, 0, 0, 1], each(none, some(2), some(Int.max_value())))
  expect loads_before_trades(result) == [5, 1]
  expect result.plan.owners == [0, 0, 0, 1, 1, 1]
  expect result.changes == [traded(3, 0, 1), traded(4, 0, 1)] and not result.is_held_back
}

test "the cells of a crew that has left are shared out" {
  result = corridor([1; 8], equals_at([0, 7])).replan([0, 0, 0, none, none, none, 1, 1], 0)
  expect result.plan.owners == [0, 0, 0, 0, 1, 1, 1, 1]
  expect loads_before_trades(result) == [4, 4] and loads(result) == [4, 4]
  expect result.changes == [forced(3, none, 0), forced(4, none, 1), forced(5, none, 1)]
  expect not result.is_held_back
}

test "a crew that joins gets its base, and the cells that it cuts off" {
  result = corridor([1; 6], equals_at([0, 2])).replan([0, 0, 0, 0, 0, 0], 0)
  expect result.plan.owners == [0, 0, 1, 1, 1, 1]
  expect result.changes == [2, 3, 4, 5].map(cell => forced(cell, 0, 1)) and not result.is_held_back
  expect result.plan.passages
    == [territories.Passage { owner: 1, neighbor: 0, cell: 2, obstacle: :base, room: 1 }]
}

test "crews that swap bases swap territories, whatever the limit" {
  result = corridor([1; 6], equals_at([5, 0])).replan([0, 0, 0, 1, 1, 1], each_limit())
  expect result.plan.owners == [1, 1, 1, 0, 0, 0] and not result.is_held_back
  expect result.changes
    == [0, 1, 2].map(cell => forced(cell, 0, 1)) + [3, 4, 5].map(cell => forced(cell, 1, 0))
}

test "a crew whose capacity rises is traded its share, in any unit of capacity" {
  unit = each(1, 100)
  recipients = [Recipient { base: 0, capacity: 3 * unit }, Recipient { base: 7, capacity: unit }]
  sample = corridor([1; 8], recipients)
  previous: List<Int?> = [0, 0, 0, 0, 1, 1, 1, 1]
  (unlimited, tight) = (sample.replan(previous), sample.replan(previous, 1))
  expect unlimited.changes == [traded(4, 1, 0), traded(5, 1, 0)] and loads(unlimited) == [6, 2]
  expect tight.changes == [traded(4, 1, 0)] and tight.is_held_back
}

test "on a day with no work, nothing changes" {
  result = corridor([0; 6], equals_at([0, 5])).replan([0, 0, 0, 0, 0, 1])
  expect result.changes.is_empty() and not result.is_held_back
}

test "closed roads force cells to another owner, or to none" {
  sample = Sample {
    workloads: [1; 6],
    touching: [(0, 1), (3, 4), (4, 5)],
    recipients: equals_at([0, 5]),
  }

  result = sample.replan([0, 0, 0, 0, 1, 1], 0)
  expect result.plan.owners == [0, 0, none, 1, 1, 1] and result.plan.unreachable == [2]
  expect result.changes == [forced(2, 0, none), forced(3, 0, 1)]
}

test "cells that had no owner are forced, even if they move in a trade" {
  result = street_with_heavy_cell().replan(no_owners(12), 0)
  expect result.plan == street_with_heavy_cell().plan() and not result.is_held_back
  expect loads_before_trades(result) == [51, 4, 3, 2] and loads(result) == [51, 3, 3, 3]
  expect result.changes == List.filled_by(12, cell => forced(cell, none, result.plan.owners[cell]))
}

test "a replan needs no recipients and no cells" {
  expect corridor([1, 1], []).replan(no_owners(2), each_limit()).plan.unreachable == [0, 1]
  expect territories.replan([], [], [], [], each_limit()).changes.is_empty()
}

test "with no previous owners, a replan is a fresh plan" (seed: u64) {
  sample = random_sample(seed, each(Shape.all))
  expect sample.replan(no_owners(sample.workloads.size), each_limit(), sample.each_pins(seed)).plan
    == sample.plan()
}

test "the changes lead from the previous owners to the new ones, within the limit" (seed: u64) {
  sample = random_sample(seed, each(Shape.all))
  var owners = sample.random_previous(seed)
  limit = each_limit()
  (kept, result) =
    (keeping.keep(sample.site(), owners), sample.replan(owners, limit, sample.each_pins(seed)))
  if limit is some(most) {
    expect samples.count_traded(kept, result.plan.owners) <= most
  }

  expect result.changes.map(change => change.cell).is_sorted()
  for change in result.changes {
    expect owners[change.cell] == change.from and change.from != change.to
    was_kept = change.from is not none and kept[change.cell] == change.from
    expect (change.cause == :traded) == was_kept
    owners[change.cell] = change.to
  }

  expect owners == result.plan.owners
}

test "a replan's trades never raise the highest load that growth left" (seed: u64) {
  sample = random_sample(seed, each(Shape.all))
  previous = sample.random_previous(seed)
  grown = growth.grow_from(sample.site(), keeping.keep(sample.site(), previous))
  result = sample.replan(previous, each_limit(), sample.each_pins(seed))
  indexes = List.filled_by(sample.recipients.size, index => index)
  before = indexes.map(index => sample.work_in(cells_of(grown, index)))
  expect loads_before_trades(result) == before
  for index, load in loads(result) {
    expect indexes.any(other => not sample.is_below(other, before[other], index, load))
  }
}

test "if nothing has changed since a fresh plan, replanning moves no cell" (seed: u64) {
  sample = random_sample(seed, each(Shape.all))
  expect sample.replan(sample.plan().owners, each_limit(), sample.each_pins(seed)).changes
    .is_empty()
}

test "a replan is held back exactly when replanning with no limit would move a cell" (seed: u64) {
  (sample, limit) = (random_sample(seed, each(Shape.all)), each_limit())
  pins = sample.each_pins(seed)
  first = sample.replan(sample.random_previous(seed), limit, pins)
  expect first.is_held_back == (sample.replan(first.plan.owners, none, pins).changes.size > 0)
  if first.is_held_back {
    expect limit is not none
  } else {
    expect sample.replan(first.plan.owners, limit, pins).changes.is_empty()
  }
}

// Large territories are traded by surveys that are out of date, which mustn't show in the end.
test "on a large map, a replan ends with no useful cell left, and knows if it's held back" {
  seed = u64(each(0..60))
  (sample, limit) = (samples.large_sample(seed), each(none, some(3), some(100)))
  checked = sample.site()
  previous = Sample { ..sample, workloads: sample.workloads.reversed() }.plan().owners
  pins = if seed % 2 == 0 { List<Int>() } else { sample.random_pins(seed) }
  first = sample.replan(previous, limit, pins)
  expect first.is_held_back == (sample.replan(first.plan.owners, none, pins).changes.size > 0)
  expect limit is not none or not first.is_held_back

  var state = Division.new(checked, first.plan.owners, previous, sample.pin(pins))
  var tolls = prices.Prices.new()
  state.refresh_all(checked)
  for giver, recipient in sample.recipients {
    for taker in 0..sample.recipients.size {
      tolls.update(checked, state, giver, taker)
      for cell in state.survey.rims[giver] {
        work = state.survey.parcel(checked, cell)
        is_useful = work > 0
          and cell != recipient.base
          and not state.survey.holds_pin[cell]
          and state.territories_across(checked, cell).has(taker)
          and sample.is_below(taker, state.loads[taker] + work, giver, state.loads[giver])
        expect not is_useful or not is_within(state.traded + tolls.of_parcel[cell], limit)
      }
    }
  }
}
