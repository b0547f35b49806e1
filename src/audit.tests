import ./samples { corridor, equals_at }

// Audits a corridor of four cells that has a base at each end.
fn passes(owners: [Int?], steps: [Int]) -> Bool {
  sample = corridor([1; 4], equals_at([0, 3]))
  proposed = plan.describe(sample.site(), owners, owners, [])
  has_sound_territories(proposed, sample.touching, sample.recipients, steps)
}

expect passes([0, 0, 1, 1], [0, 1, 1, 0])

test "no evidence gets a split territory through" {
  expect not passes([0, 1, 0, 1], [0, each(-1..3), each(-1..3), 0])
}

test "a lost base or a forgotten cell is caught" {
  expect not passes([0, 0, 0, 0], [0, 1, 2, 3])
  expect not passes([0, 0, none, 1], [0, 1, 0, 0])
}

fn with_loads(before: Int, after: Int) -> Territory {
  Territory { cells: [], load: after, load_before_trades: before }
}

test "the peak is judged relative to capacity" {
  recipients = [Recipient { base: 0, capacity: 1 }, Recipient { base: 1, capacity: 2 }]
  expect has_no_higher_peak([with_loads(4, 1), with_loads(5, 8)], recipients)
  expect not has_no_higher_peak([with_loads(4, 0), with_loads(5, 9)], recipients)
  expect not has_no_higher_peak([with_loads(4, 5), with_loads(5, 4)], recipients)
}
