import ./samples { Sample, Shape, cells_of, corridor, equals_at, random_sample }

test "a base goes to its recipient, and cuts off the cells behind it" {
  sample = corridor([1; 5], equals_at([0, 2]))
  expect keep(sample.site(), [0, 0, 0, 0, 0]) == [0, 0, 1, none, none]
}

test "a recipient whose base has moved keeps the previous cells that it can get to" {
  sample = corridor([1; 6], equals_at([3, 5]))
  expect keep(sample.site(), [0, none, 0, 1, 1, 1]) == [none, none, 0, 0, 1, 1]
}

test "keeping matches a plain version" (seed: u64) {
  sample = random_sample(seed, each(Shape.all))
  previous = sample.random_previous(seed)
  kept = keep(sample.site(), previous)
  bases = sample.recipients.map(recipient => recipient.base)
  for territory, base in bases {
    allowed = cells_of(previous, territory).filter(cell => not bases.has(cell)) + [base]
    expect cells_of(kept, territory) == sample.walk(base, allowed)
  }
}
