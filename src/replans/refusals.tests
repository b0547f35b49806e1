// The input that a replan refuses, and which problem it reports.

import ../samples { corridor, equals_at }
import ./helpers { lopsided_street, no_owners, street_with_heavy_cell }

test "each cell needs a previous owner that's a recipient or none" {
  sample = street_with_heavy_cell()
  expect sample.replan(no_owners(each(0, 11, 13))) fails :wrong_owner_count
  var previous = no_owners(12)
  previous[5] = each(4, -1)
  expect sample.replan(previous) fails :unknown_owner(5)
}

test "a limit can't be negative" {
  expect street_with_heavy_cell()
    .replan(no_owners(12), each(-1, Int.min_value())) fails :negative_limit
}

test "the first of several problems is the one that's reported" {
  expect corridor([1, -1, 1], equals_at([0])).replan([7], -1) fails :negative_workload(1)
  expect corridor([1, 1, 1], equals_at([0])).replan([7], -1) fails :wrong_owner_count
  expect corridor([1, 1, 1], equals_at([0])).replan([0, 7, 7], -1) fails :unknown_owner(1)
}

test "the first pin that isn't on the map is refused, after any other problem" {
  expect lopsided_street([2, 6, -1]) fails :unknown_pin(1)
  expect lopsided_street([each(-1, Int.min_value(), Int.max_value())]) fails :unknown_pin(0)
  expect lopsided_street([6], -1) fails :negative_limit
}
