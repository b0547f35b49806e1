import ./growth
import ./samples { Sample, corridor, equals_at, grid }
import ./site { Recipient }

fn traded(sample: Sample, owners: [Int?]) -> Division { balance(sample.site(), owners) }

test "neighbors even out their loads" {
  sample = corridor([1; 6], equals_at([0, 5]))
  expect traded(sample, [0, 0, 0, 0, 0, 1]).owners == [0, 0, 0, 1, 1, 1]
}

test "a trade that would only swap two loads isn't made" {
  sample = corridor([1; 3], equals_at([0, 2]))
  expect traded(sample, [0, 0, 1]).owners == [0, 0, 1]
}

test "a territory that was boxed in while it grew gets its share" {
  recipients = [Recipient { base: 0, capacity: 2 }, Recipient { base: 13, capacity: 1 }]
  sample = grid(12, [1; 144], recipients)
  expect traded(sample, growth.grow(sample.site())).loads == [96, 48]
}

test "work passes through a neighbor that has no room for it" {
  sample = corridor([1; 6], equals_at([0, 3, 5]))
  expect traded(sample, [0, 0, 0, 1, 1, 2]).owners == [0, 0, 1, 1, 2, 2]
}

test "work passes down a long and gentle slope" {
  // The loads start as 5, 4, 4, 4, 4 and 3, so no two neighbors can gain by a trade.
  bases = [0, 5, 9, 13, 17, 21]
  owners: List<Int?> = List.filled_by(24, cell => some(bases.count(base => base <= cell) - 1))
  expect traded(corridor([1; 24], equals_at(bases)), owners).loads == [4, 4, 4, 4, 4, 4]
}

test "a chain that breaks halfway leaves no trace" {
  // The middle territory only touches the first through cell 3, which it would have to pass on.
  touching = [(0, 1), (1, 2), (2, 3), (3, 4), (3, 5)]
  sample = Sample { workloads: [1; 6], touching, recipients: equals_at([0, 4, 5]) }
  expect traded(sample, [0, 0, 0, 1, 1, 2]).owners == [0, 0, 0, 1, 1, 2]
}

test "crowded bases end up with equal shares of an open field" {
  sample = grid(30, [1; 900], equals_at([93, 99, 186, 273, 279, 465]))
  expect traded(sample, growth.grow(sample.site())).loads == [150, 150, 150, 150, 150, 150]
}
