import ./growth
import ./samples { Sample, corridor, equals_at, grid }
import ./site { Recipient }

fn traded(sample: Sample, owners: [Int?]) -> Division { balance(sample.site(), owners) }

test "neighbors even out their loads" {
  sample = corridor([1; 6], equals_at([0, 5]))
  expect traded(sample, [0, 0, 0, 0, 0, 1]).owners == [0, 0, 0, 1, 1, 1]
}

test "a trade that would only swap two loads isn't made" {
  sample = corridor([1; 3], equals_at([0, 2]))
  expect traded(sample, [0, 0, 1]).owners == [0, 0, 1]
}

test "a territory that was boxed in while it grew gets its share" {
  recipients = [Recipient { base: 0, capacity: 2 }, Recipient { base: 13, capacity: 1 }]
  sample = grid(12, [1; 144], recipients)
  expect traded(sample, growth.grow(sample.site())).loads == [96, 48]
}
