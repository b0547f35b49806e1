import random
import ./growth
import ./samples { Sample, Shape, cells_of, corridor, equals_at, grid, random_sample }
import ./site { Recipient }

fn traded(sample: Sample, owners: [Int?]) -> Division { balance(sample.site(), owners) }

test "neighbors even out their loads" {
  sample = corridor([1; 6], equals_at([0, 5]))
  expect traded(sample, [0, 0, 0, 0, 0, 1]).owners == [0, 0, 0, 1, 1, 1]
}

test "a trade that would only swap two loads isn't made" {
  sample = corridor([1; 3], equals_at([0, 2]))
  expect traded(sample, [0, 0, 1]).owners == [0, 0, 1]
}

test "a territory that was boxed in while it grew gets its share" {
  recipients = [Recipient { base: 0, capacity: 2 }, Recipient { base: 13, capacity: 1 }]
  sample = grid(12, [1; 144], recipients)
  expect traded(sample, growth.grow(sample.site())).loads == [96, 48]
}

test "work passes through a neighbor that has no room for it" {
  sample = corridor([1; 6], equals_at([0, 3, 5]))
  expect traded(sample, [0, 0, 0, 1, 1, 2]).owners == [0, 0, 1, 1, 2, 2]
}

test "work passes down a long and gentle slope" {
  // The loads start as 5, 4, 4, 4, 4 and 3, so no two neighbors can gain by a trade.
  bases = [0, 5, 9, 13, 17, 21]
  owners: List<Int?> = List.filled_by(24, cell => some(bases.count(base => base <= cell) - 1))
  expect traded(corridor([1; 24], equals_at(bases)), owners).loads == [4, 4, 4, 4, 4, 4]
}

test "a chain that breaks halfway leaves no trace" {
  // The middle territory only touches the first through cell 3, which it would have to pass on.
  touching = [(0, 1), (1, 2), (2, 3), (3, 4), (3, 5)]
  sample = Sample { workloads: [1; 6], touching, recipients: equals_at([0, 4, 5]) }
  expect traded(sample, [0, 0, 0, 1, 1, 2]).owners == [0, 0, 0, 1, 1, 2]
}

test "crowded bases end up with equal shares of an open field" {
  sample = grid(30, [1; 900], equals_at([93, 99, 186, 273, 279, 465]))
  expect traded(sample, growth.grow(sample.site())).loads == [150, 150, 150, 150, 150, 150]
}

fn loads_of(sample: Sample, owners: [Int?]) -> List<Int> {
  List.filled_by(sample.recipients.size, territory => sample.work_in(cells_of(owners, territory)))
}

// Judges one trade by nothing but the owners before and after it.
fn expect_fair_trade(sample: Sample, source: Int, before: [Int?], after: [Int?]) {
  (old_loads, loads) = (loads_of(sample, before), loads_of(sample, after))
  expect loads[source] < old_loads[source]
  expect cells_of(after, none) == cells_of(before, none)
  for territory, recipient in sample.recipients {
    if loads[territory] > old_loads[territory] {
      expect sample.is_below(territory, loads[territory], source, old_loads[source])
    }

    cells = cells_of(after, territory)
    expect cells.has(recipient.base) and sample.walk(recipient.base, cells) == cells
  }
}

// Chains get turns of their own, since a trade with a neighbor would usually come first.
test "each trade relieves its source at no one's cost, or leaves no trace" (seed: u64) {
  sample = random_sample(seed, each(Shape.all))
  checked = sample.site()
  var market = Market.new(checked, growth.grow(checked)), rng = random.new(seed)
  for _ in 0..40 {
    source = rng.below(sample.recipients.size)
    before = copy market.division.owners
    load = market.division.loads[source]
    if load == 0 { continue }
    amount = max(load >> rng.below(8), 1)
    var failures = Failures.new()
    has_traded = if rng.chance(0.5) {
      market.shed(checked, source, amount, Terms {}, edit failures)
    } else {
      market.trade_along_chain(checked, source, amount, Terms {}, edit failures)
    }

    after = market.division.owners
    if has_traded {
      expect_fair_trade(sample, source, before, after)
    } else {
      expect after == before
    }

    expect market.division.loads == loads_of(sample, after)
    expect market.division.pending.is_empty()
    for territory, is_fresh in copy market.borders.is_fresh {
      var afresh = Market.new(checked, market.division.owners)
      afresh.borders.refresh(checked, edit afresh.division, territory)
      if is_fresh {
        expect market.borders.of[territory] == afresh.borders.of[territory]
      }
    }
  }
}

// Whether a row of cells can be cut into one stretch around each base, of at most `most` cells.
fn can_split_row(size: Int, bases: [Int], most: Int) -> Bool {
  var start = 0
  for index, base in bases {
    if base >= start + most { return false }
    start = min(start + most, bases.get(index + 1) else size)
  }

  start == size
}

// `loads` are those of a row's crews, in cells.
fn expect_lowest_peak(size: Int, bases: [Int], loads: [Int]) {
  peak = loads.max() else panic("there's a base")
  expect can_split_row(size, bases.sorted(), peak)
  expect not can_split_row(size, bases.sorted(), peak - 1)
}

fn row_loads(size: Int, bases: [Int], workload: Int) -> List<Int> {
  sample = corridor(List.filled(size, workload), equals_at(bases))
  traded(sample, growth.grow(sample.site())).loads.map(load => load / workload)
}

test "along a row of equal cells, chains find the lowest peak that there is" (seed: u64) {
  var rng = random.new(seed)
  size = 2 + rng.below(120)
  bases = rng.sample(List.filled_by(size, cell => cell), 1 + rng.below(min(size, 20)))
  expect_lowest_peak(size, bases, row_loads(size, bases, each(1, 7, 1_000_000)))
}

// Each side street has a heavy cell, and then its crew's base. Anyone who took the heavy cell would
// be as loaded as that crew is, so all of its chains have to fail.
test "crews that can't be helped don't keep a row from its lowest peak" (seed: u64) {
  var rng = random.new(seed)
  size = 2 + rng.below(120)
  bases = rng.sample(List.filled_by(size, cell => cell), 1 + rng.below(min(size, 20)))
  var sample = corridor(List.filled(size, 1), equals_at(bases))
  var owners = growth.grow(sample.site())
  for _ in 0..=rng.below(8) {
    (heavy, crew) = (sample.workloads.size, sample.recipients.size)
    sample.workloads.extend([size + rng.below(1000), 1])
    sample.touching.extend([(rng.below(size), heavy), (heavy, heavy + 1)])
    sample.recipients.push(Recipient { base: heavy + 1, capacity: 1 })
    owners.grow_by(2, crew)
  }

  expect_lowest_peak(size, bases, traded(sample, owners).loads[..bases.size])
}

// Bases that are nearly evenly spaced seldom block a chain, so searches get long.
test "dead ends hide no chain that would lower the peak of a long row" (seed: u64) {
  var rng = random.new(seed)
  (crews, spacing) = (long_search + rng.below(150), 6 + rng.below(6))
  bases = List.filled_by(crews, crew => crew * spacing + spacing / 2 + rng.below(2))
  size = crews * spacing + rng.below(3)
  expect_lowest_peak(size, bases, row_loads(size, bases, each(1, 7)))
}

// The first crew's heavy cell fits nowhere. The second's extra work has to go to the very last.
test "a dead end for heavy work isn't one for light work" {
  crews = 2 * long_search
  var workloads = List.filled(crews * 3, 1)
  var recipients = equals_at(List.filled_by(crews, crew => crew * 3 + 1))
  recipients[0].capacity = 1000
  workloads[2] = 5000
  workloads[3] = 2
  workloads[crews * 3 - 1] = 0
  owners = List<Int?>.filled_by(crews * 3, cell => cell / 3)
  expect traded(corridor(workloads, recipients), owners).loads[1..].all(load => load == 3)
}

// If each crew searched the whole street for room, this would take far too long.
test "thousands of crews whose loads are already even are left as they are" {
  sample =
    corridor(List.filled(200_000, 1), equals_at(List.filled_by(40_000, crew => crew * 5 + 2)))
  grown = growth.grow(sample.site())
  expect traded(sample, grown).owners == grown
}
