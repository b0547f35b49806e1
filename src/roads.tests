import ./growth
import ./samples { Sample, Shape, cells_of, corridor, equals_at, random_sample }

// For each of a territory's cells, in rising order.
fn least_works(sample: Sample, owners: [Int?], territory: Int, edit roads: Roads) -> List<Int?> {
  checked = sample.site()
  var state = Division.new(checked, owners)
  state.refresh_all(checked)
  roads.clear()
  cells_of(owners, territory).map(cell => roads.least_work(checked, state, territory, cell))
}

test "a road leads to the work at its end, and not to the lighter work behind that" {
  var roads = Roads.new()
  sample = corridor([0, 1, 5, 0, 0, 0], equals_at([0, 5]))
  expect least_works(sample, [0, 0, 0, 0, 0, 1], 0, edit roads) == [none, 6, 5, 5, 5]
}

test "the least work by way of a cell is the lightest parcel that idle cells lead to" (seed: u64) {
  sample = random_sample(seed, each(Shape.all))
  owners = growth.grow(sample.site())
  var roads = Roads.new()
  for territory, recipient in sample.recipients {
    cells = cells_of(owners, territory)
    parcels = Map.of(cells.filter(cell => cell != recipient.base), cell => {
      (cell, sample.work_in(sample.cut_off_by(owners, territory, cell) + [cell]))
    })

    idle = cells.filter(cell => parcels.get(cell) == 0)
    expect least_works(sample, owners, territory, edit roads) == cells.map(cell => {
      if not idle.has(cell) { return parcels.get(cell) }
      road = sample.walk(cell, idle)
      ends = cells.filter(end => not idle.has(end) and road.any(last => sample.touches(last, end)))
      ends.filter_map(end => parcels.get(end)).min()
    })
  }
}
