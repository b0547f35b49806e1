fn strain(load: Int, capacity: Int) -> Strain { Strain { load, capacity } }

expect strain(5, 2).is_below(strain(3, 1))
expect not strain(6, 2).is_below(strain(3, 1))

test "strains that a float couldn't tell apart" {
  most = Int.max_value()
  expect strain(most - 2, most - 1).is_below(strain(most - 1, most))
}

expect strain(3, 1).most_load_below(2) == 5
expect strain(1, 9).most_load_below(2) == 0
expect strain(Int.max_value(), 1).most_load_below(5) == Int.max_value()
