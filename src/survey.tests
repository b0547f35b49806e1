import ./growth
import ./samples { Sample, Shape, cells_of, corridor, equals_at, random_sample }

fn surveyed(sample: Sample, owners: [Int?], pins: [Int] = []) -> Survey {
  checked = sample.site()
  var survey = Survey.new(checked)
  for territory in 0..sample.recipients.size {
    survey.update(checked, owners, sample.pin(pins), territory)
  }

  survey
}

test "in a corridor, all that's farther from the base hangs on each cell" {
  survey = surveyed(corridor([1, 2, 0, 4, 8], equals_at([1, 4])), [0, 0, 0, 0, 1])
  expect survey.steps == [1, 0, 1, 2, 0]
  expect survey.behind == [0, 5, 4, 0, 0]
  expect survey.rims == [[3], [4]]
}

test "in a ring, nothing hangs on any cell but the base" {
  var ring = corridor([1, 1, 1, 1], equals_at([0]))
  ring.touching.push((3, 0))
  survey = surveyed(ring, [0, 0, 0, 0])
  expect survey.steps == [0, 1, 2, 1]
  expect survey.behind == [3, 0, 0, 0]
}

test "what's behind a cell is what's cut off without it" (seed: u64) {
  sample = random_sample(seed, each(Shape.all))
  owners = growth.grow(sample.site())
  survey = surveyed(sample, owners)
  for territory, cells in survey.cells {
    expect cells.sorted() == cells_of(owners, territory)
    for cell in cells {
      expect survey.behind[cell] == sample.work_in(sample.cut_off_by(owners, territory, cell))
    }
  }
}

test "a cell holds a pin if it's pinned, or a pinned cell is cut off without it" (seed: u64) {
  sample = random_sample(seed, each(Shape.all))
  (owners, pins) = (growth.grow(sample.site()), sample.random_pins(seed))
  survey = surveyed(sample, owners, pins)
  for cells in survey.cells {
    for cell in cells {
      expect survey.holds_pin[cell] == sample.holds_pin(owners, pins, cell)
    }
  }
}
