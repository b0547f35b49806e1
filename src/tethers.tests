import ./growth
import ./samples { Sample, Shape, cells_of, equals_at, grid, random_sample }

// For each territory that growth leaves, the cells of its tethers.
fn tethered(sample: Sample, pins: [Int]) -> List<List<Int>> {
  checked = sample.site()
  var state = Division.new(checked, growth.grow(checked), pins: sample.pin(pins))
  var tethers = Tethers.new()
  state.refresh_all(checked)
  List.filled_by(sample.recipients.size, territory => {
    tethers.update(checked, state, territory)
    cells_of(state.owners, territory).filter(cell => tethers.has(cell))
  })
}

test "a tether goes by another pin, if that's on a shortest way to the base" {
  sample = grid(3, [1; 9], equals_at([0]))
  expect tethered(sample, [8, 6]) == [[0, 3, 6, 7, 8]]
  expect tethered(sample, [8, 2]) == [[0, 1, 2, 5, 8]]
}

test "tethers join each pin to its base" (seed: u64) {
  sample = random_sample(seed, each(Shape.all))
  (owners, pins) = (growth.grow(sample.site()), sample.each_pins(seed))
  for territory, cells in tethered(sample, pins) {
    own_pins = pins.filter(pin => owners[pin] == territory)
    expect own_pins.all(pin => cells.has(pin)) and cells.is_empty() == own_pins.is_empty()
    expect sample.walk(sample.recipients[territory].base, cells) == cells
  }
}
