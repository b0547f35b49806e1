import random
import ./samples { Sample, Shape, cells_of, corridor, equals_at, random_sample }
import ./site { Recipient }

test "the least loaded territory claims the next cell" {
  expect grow(corridor([1, 5, 1, 1, 1, 1], equals_at([0, 5])).site()) == [0, 0, 1, 1, 1, 1]
}

test "a load counts relative to its capacity" {
  recipients = [Recipient { base: 0, capacity: 1 }, Recipient { base: 7, capacity: 3 }]
  expect grow(corridor([1; 8], recipients).site()) == [0, 0, 1, 1, 1, 1, 1, 1]
}

test "cells without work are shared out too" {
  expect grow(corridor([0; 6], equals_at([0, 5])).site()) == [0, 0, 0, 1, 1, 1]
}

test "a cell that no base can reach has no owner" {
  sample = Sample { workloads: [1, 1, 1], touching: [(1, 2)], recipients: equals_at([2]) }
  expect grow(sample.site()) == [none, 0, 0]
}

test "growth goes on from the loads and the cell counts that territories already have" {
  sample = corridor(List.filled(8, each(0, 1)), equals_at([0, 7]))
  expect grow_from(sample.site(), [0, 0, 0, none, none, none, 1, 1]) == [0, 0, 0, 0, 1, 1, 1, 1]
}

test "a claimed cell can be a shorter way to the cells that a territory began with" {
  // Once cell 5 is claimed, cell 7 is three steps from base 0, and cell 6 is still four.
  var sample = corridor([0, 0, 0, 0, 0, 0], equals_at([0, 8]))
  sample.workloads.extend([5, 5, 1])
  sample.touching.extend([(0, 5), (3, 6), (4, 7), (6, 8), (7, 8)])
  expect grow_from(sample.site(), [0, 0, 0, 0, 0, none, none, none, 1])[5..] == [0, 1, 0, 1]
}

// Searches afresh from the base, through the territory's own cells, for the first free cell.
fn plain_nearest_free(sample: Sample, owners: [Int?], territory: Int) -> Int? {
  var seen: List<Int> = [sample.recipients[territory].base], at = 0
  while at < seen.size {
    for cell in 0..owners.size {
      if not sample.touches(seen[at], cell) { continue }
      if owners[cell] is none { return cell }
      if owners[cell] == territory { seen.push_unique(cell) }
    }

    at += 1
  }

  none
}

data Offer { territory: Int, cell: Int, load: Int, cell_count: Int }

fn plain_grow(sample: Sample) -> List<Int?> {
  var owners = List<Int?>.filled(sample.workloads.size, none)
  for territory, recipient in sample.recipients { owners[recipient.base] = territory }
  plain_grow_from(sample, owners)
}

fn plain_grow_from(sample: Sample, take owners: List<Int?>) -> List<Int?> {
  loop {
    var offers = List<Offer>()
    for territory in 0..sample.recipients.size {
      cell = plain_nearest_free(sample, owners, territory) else continue
      cells = cells_of(owners, territory)
      offers.push(Offer { territory, cell, load: sample.work_in(cells), cell_count: cells.size })
    }

    least_loaded = offers.filter(offer => {
      not offers.any(
        other => sample.is_below(other.territory, other.load, offer.territory, offer.load)
      )
    })

    first = least_loaded.min_by(offer => (offer.cell_count, offer.territory)) else return owners
    owners[first.cell] = first.territory
  }
}

test "growth matches a plain version" (seed: u64) {
  sample = random_sample(seed, each(Shape.all))
  expect grow(sample.site()) == plain_grow(sample)
}

test "growth from territories of any shape matches a plain version" (seed: u64) {
  sample = random_sample(seed, each(Shape.all))
  var rng = random.new(seed)
  start = sample.sprawl(edit rng, passes: each(1, 4))
  expect grow_from(sample.site(), start) == plain_grow_from(sample, start)
}
