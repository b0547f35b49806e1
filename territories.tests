import ./src/growth
import ./src/samples { Sample, Shape, cells_of, corridor, equals_at, random_sample }

// Runs the test on a fresh plan, and on a replan.
fn Sample.each_plan(self, seed: u64, limit: Int? = none, pins: [Int] = []) -> Plan {
  if each(true, false) { return @plan() }
  @replan(@random_previous(seed), limit, pins).plan
}

test "a plan has each territory's cells and load, and the cells that are out of reach" {
  result = divide([2, 3, 4, 1, 7], [(0, 1), (1, 2), (2, 3)], equals_at([3, 0]))
  expect result.territories.map(territory => territory.cells) == [[2, 3], [0, 1]]
  expect result.territories.map(territory => territory.load) == [5, 5]
  expect result.owners == [1, 1, 0, 0, none]
  expect result.unreachable == [4]
}

test "with no recipients, no cell can be reached" {
  expect corridor([1, 1], []).plan().unreachable == [0, 1]
  expect divide([], [], []).owners.is_empty()
}

test "bad input is refused" {
  expect divide([1], [], equals_at([1])) fails :unknown_base(0)
}

test "a bad workload is reported before a bad pair, and that before a bad base" {
  expect divide([1, -1], [(0, 5)], equals_at([9])) fails :negative_workload(1)
  expect divide([1, 1], [(0, 5)], equals_at([9])) fails :unknown_cell_in_pair(0)
  expect divide([1, 1], [(0, 1)], equals_at([9])) fails :unknown_base(0)
}

test "every territory is connected and holds its base" (seed: u64) {
  sample = random_sample(seed, each(Shape.all))
  result = sample.each_plan(seed, each(none, some(2)), sample.each_pins(seed))
  for index, territory in result.territories {
    base = sample.recipients[index].base
    expect territory.cells.has(base)
    expect sample.walk(base, territory.cells) == territory.cells
    expect territory.load == sample.work_in(territory.cells)
  }
}

test "a cell has one owner if a base can reach it, and is listed if not" (seed: u64) {
  sample = random_sample(seed, each(Shape.all))
  result = sample.each_plan(seed, each(none, some(2)), sample.each_pins(seed))
  all_cells = List.filled_by(sample.workloads.size, cell => cell)
  reachable = sample.recipients.flat_map(recipient => sample.walk(recipient.base, all_cells))
  expect result.unreachable == all_cells.filter(cell => not reachable.has(cell))
  expect result.unreachable == cells_of(result.owners, none)
  for index, territory in result.territories {
    expect territory.cells == cells_of(result.owners, index)
  }

  listed = result.territories.flat_map(territory => territory.cells) + result.unreachable
  expect listed.sorted() == all_cells
}

test "the order, direction and repeats of the pairs make no difference" (seed: u64) {
  sample = random_sample(seed, each(Shape.all))
  touching = sample.touching.reversed().map(((a, b)) => (b, a)) + sample.touching + [(0, 0)]
  expect Sample { ..sample, touching }.plan() == sample.plan()
}

test "trades never raise the highest load relative to capacity" (seed: u64) {
  sample = random_sample(seed, each(Shape.all))
  grown = growth.grow(sample.site())
  territories = sample.plan().territories
  indexes = List.filled_by(territories.size, index => index)
  before = indexes.map(index => sample.work_in(cells_of(grown, index)))
  expect territories.map(territory => territory.load_before_trades) == before
  for index, territory in territories {
    expect indexes.any(other => not sample.is_below(other, before[other], index, territory.load))
  }
}

test "no border cell is left that could usefully move, with all that hangs on it" (seed: u64) {
  sample = random_sample(seed, each(Shape.all))
  expect sample.useful_moves(sample.each_plan(seed)).is_empty()
}

test "a crew with a cell that's too heavy to move doesn't keep the others from evening out" {
  result = corridor([0, 1, 50, 2, 1, 1, 1, 1, 1, 1, 1, 0], equals_at([1, 4, 7, 10])).plan()
  expect result.territories.map(territory => territory.load_before_trades) == [51, 4, 3, 2]
  expect result.territories.map(territory => territory.load) == [51, 3, 3, 3]
}

test "workloads and capacities can be as large as an Int" {
  most = Int.max_value()
  recipients = [Recipient { base: 0, capacity: 1 }, Recipient { base: 3, capacity: most }]
  result = corridor([0, most - 2, 1, 1], recipients).plan()
  expect result.territories.map(territory => territory.load_before_trades) == [most - 2, 2]
  expect result.territories.map(territory => territory.load) == [0, most]
}

test "a plan names the base that shuts another recipient in" {
  result = corridor([1; 6], equals_at([0, 1])).plan()
  expect result.territories.map(territory => territory.load) == [1, 5]
  expect result.passages == [Passage { owner: 1, neighbor: 0, cell: 1, obstacle: :base, room: 3 }]
}

test "a cell that blocks two neighbors is a passage for each" {
  touching = List.filled_by(6, at => (0, at + 1))
  result = divide([1; 7], touching, equals_at([1, 2, 3]))
  expect result.owners == [0, 0, 1, 2, 0, 0, 0]
  expect result.passages == [1, 2].map(neighbor => {
    Passage { owner: 0, neighbor, cell: 0, obstacle: :holds_a_branch, room: 3 }
  })
}
