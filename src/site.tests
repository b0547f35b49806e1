fn at(base: Int, capacity: Int = 1) -> Recipient { Recipient { base, capacity } }

test "a pair joins its cells both ways, however the pairs are ordered or repeated" {
  site = Site.new([1, 1, 1, 1], [(1, 3), (2, 1), (1, 0), (3, 1), (1, 1)], [at(0)])
  expect site.neighbors(1) == [0, 2, 3]
  expect site.neighbors(3) == [1]
}

test "workloads can't be negative, and their total has to fit" {
  expect Site.new([0, -1], [], []) fails :negative_workload(1)
  expect Site.new([Int.max_value(), 1], [], []) fails :too_much_work
  expect Site.new([Int.max_value(), 0], [], []).workloads.size == 2
}

test "a pair has to name cells on the map" {
  stray = each(-1, 2, Int.max_value())
  expect Site.new([1, 1], [(0, 1), (stray, 0)], []) fails :unknown_cell_in_pair(1)
  expect Site.new([1, 1], [(0, stray)], []) fails :unknown_cell_in_pair(0)
}

test "each recipient needs a base of its own and some capacity" {
  expect Site.new([1, 1], [], [at(0), at(each(-1, 2))]) fails :unknown_base(1)
  expect Site.new([1, 1], [], [at(1), at(0), at(1)]) fails :shared_base(0, 2)
  expect Site.new([1, 1], [], [at(0, each(0, -5))]) fails :no_capacity(0)
}

test "each problem says what's wrong, and where" {
  expect "{Problem.negative_workload(3)}" == "cell 3 has a negative workload"
  expect "{Problem.too_much_work}" == "the workloads add up to more than 9223372036854775807"
  expect "{Problem.unknown_cell_in_pair(4)}" == "pair 4 names a cell that isn't on the map"
  expect "{Problem.unknown_base(1)}" == "the base of recipient 1 isn't on the map"
  expect "{Problem.shared_base(0, 2)}" == "recipients 0 and 2 have the same base"
  expect "{Problem.no_capacity(5)}" == "the capacity of recipient 5 is less than 1"
  expect "{Problem.too_large}" == "a map can have at most 1073741824 cells and 536870912 pairs"
  expect "{Problem.wrong_owner_count}" == "the previous owners aren't one for each cell"
  expect "{Problem.unknown_owner(5)}" == "the previous owner of cell 5 isn't a recipient"
  expect "{Problem.negative_limit}" == "the limit on traded cells is negative"
  expect "{Problem.unknown_pin(2)}" == "pin 2 names a cell that isn't on the map"
}
