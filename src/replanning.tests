import ../territories { Change, Plan, Replan }
import ./growth
import ./keeping
import ./samples { Sample, Shape, cells_of, corridor, equals_at, random_sample }

fn Sample.fresh_plan(self) -> Plan { territories.divide(@workloads, @touching, @recipients) }

fn Sample.replan(self, previous: [Int?]) -> Replan {
  territories.replan(@workloads, @touching, @recipients, previous)
}

fn traded(cell: Int, from: Int, to: Int) -> Change { Change { cell, from, to, cause: :traded } }

fn forced(cell: Int, from: Int?, to: Int?) -> Change { Change { cell, from, to, cause: :forced } }

fn loads(result: Replan) -> List<Int> { result.plan.territories.map(territory => territory.load) }

fn loads_before_trades(result: Replan) -> List<Int> {
  result.plan.territories.map(territory => territory.load_before_trades)
}

test "a replan trades from the previous territories" {
  result = corridor([1; 6], equals_at([0, 5])).replan([0, 0, 0, 0, 0, 1])
  expect loads_before_trades(result) == [5, 1]
  expect result.plan.owners == [0, 0, 0, 1, 1, 1]
  expect result.changes == [traded(3, 0, 1), traded(4, 0, 1)]
}

test "the cells of a crew that has left are shared out" {
  result = corridor([1; 8], equals_at([0, 7])).replan([0, 0, 0, none, none, none, 1, 1])
  expect result.plan.owners == [0, 0, 0, 0, 1, 1, 1, 1]
  expect loads_before_trades(result) == [4, 4] and loads(result) == [4, 4]
  expect result.changes == [forced(3, none, 0), forced(4, none, 1), forced(5, none, 1)]
}

test "a crew that joins gets its base, and the cells that it cuts off" {
  result = corridor([1; 6], equals_at([0, 2])).replan([0, 0, 0, 0, 0, 0])
  expect result.plan.owners == [0, 0, 1, 1, 1, 1]
  expect result.changes == [2, 3, 4, 5].map(cell => forced(cell, 0, 1))
  expect result.plan.passages
    == [territories.Passage { owner: 1, neighbor: 0, cell: 2, obstacle: :base, room: 1 }]
}

test "closed roads force cells to another owner, or to none" {
  sample = Sample {
    workloads: [1; 6],
    touching: [(0, 1), (3, 4), (4, 5)],
    recipients: equals_at([0, 5]),
  }

  result = sample.replan([0, 0, 0, 0, 1, 1])
  expect result.plan.owners == [0, 0, none, 1, 1, 1] and result.plan.unreachable == [2]
  expect result.changes == [forced(2, 0, none), forced(3, 0, 1)]
}

fn street_with_heavy_cell() -> Sample {
  corridor([0, 1, 50, 2, 1, 1, 1, 1, 1, 1, 1, 0], equals_at([1, 4, 7, 10]))
}

fn no_owners(size: Int) -> List<Int?> { List<Int?>.filled(size, none) }

test "cells that had no owner are forced, even if they move in a trade" {
  result = street_with_heavy_cell().replan(no_owners(12))
  expect result.plan == street_with_heavy_cell().fresh_plan()
  expect loads_before_trades(result) == [51, 4, 3, 2] and loads(result) == [51, 3, 3, 3]
  expect result.changes == List.filled_by(12, cell => forced(cell, none, result.plan.owners[cell]))
}

test "each cell needs a previous owner that's a recipient or none" {
  sample = street_with_heavy_cell()
  expect sample.replan(no_owners(each(0, 11, 13))) fails :wrong_owner_count
  var previous = no_owners(12)
  previous[5] = each(4, -1)
  expect sample.replan(previous) fails :unknown_owner(5)
}

test "the first of several problems is the one that's reported" {
  expect corridor([1, -1, 1], equals_at([0])).replan([7]) fails :negative_workload(1)
  expect corridor([1, 1, 1], equals_at([0])).replan([7]) fails :wrong_owner_count
  expect corridor([1, 1, 1], equals_at([0])).replan([0, 7, 7]) fails :unknown_owner(1)
}

test "a replan needs no recipients and no cells" {
  expect corridor([1, 1], []).replan(no_owners(2)).plan.unreachable == [0, 1]
  expect territories.replan([], [], [], []).changes.is_empty()
}

test "with no previous owners, a replan is a fresh plan" (seed: u64) {
  sample = random_sample(seed, each(Shape.all))
  expect sample.replan(no_owners(sample.workloads.size)).plan == sample.fresh_plan()
}

test "the changes lead from the previous owners to the new ones" (seed: u64) {
  sample = random_sample(seed, each(Shape.all))
  var owners = sample.random_previous(seed)
  (kept, result) = (keeping.keep(sample.site(), owners), sample.replan(owners))
  expect result.changes.map(change => change.cell).is_sorted()
  for change in result.changes {
    expect owners[change.cell] == change.from and change.from != change.to
    was_kept = change.from is not none and kept[change.cell] == change.from
    expect (change.cause == :traded) == was_kept
    owners[change.cell] = change.to
  }

  expect owners == result.plan.owners
}

test "a replan's trades never raise the highest load that growth left" (seed: u64) {
  sample = random_sample(seed, each(Shape.all))
  previous = sample.random_previous(seed)
  grown = growth.grow_from(sample.site(), keeping.keep(sample.site(), previous))
  result = sample.replan(previous)
  indexes = List.filled_by(sample.recipients.size, index => index)
  before = indexes.map(index => sample.work_in(cells_of(grown, index)))
  expect loads_before_trades(result) == before
  for index, load in loads(result) {
    expect indexes.any(other => not sample.is_below(other, before[other], index, load))
  }
}

test "if nothing has changed since a fresh plan, replanning moves no cell" (seed: u64) {
  sample = random_sample(seed, each(Shape.all))
  expect sample.replan(sample.fresh_plan().owners).changes.is_empty()
}

test "if nothing has changed since a replan, replanning moves no cell" (seed: u64) {
  sample = random_sample(seed, each(Shape.all))
  first = sample.replan(sample.random_previous(seed))
  expect sample.replan(first.plan.owners).changes.is_empty()
}
