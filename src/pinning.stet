// The cells that no trade may move.

// This has an item for each cell, unless there are no pins.
pub type Pins { is_pinned: List<Bool> }

pub const no_pins = Pins { is_pinned: [] }

pub spec fn are_on_map(cells: [Int], cell_count: Int) -> Bool {
  every cell in cells { 0 <= cell < cell_count }
}

pub fn Pins.new(cells: [Int], cell_count: Size) -> Pins {
  proved require are_on_map(cells, cell_count)
  claim every cell in 0..cell_count { result.has(cell) == cells.has(cell) }

  if cells.is_empty() { return no_pins }
  var is_pinned = List.filled(cell_count, false)
  for cell in cells { is_pinned[cell] = true }
  Pins { is_pinned }
}

pub fn Pins.has(self, cell: Int) -> Bool { @is_pinned.get(cell) == true }

pub fn Pins.is_empty(self) -> Bool { @is_pinned.is_empty() }

// Each pinned cell has the same owner as before.
pub spec fn Pins.have_held(self, before: [Int?], after: [Int?]) -> Bool {
  after.size == before.size and every cell, owner in after {
    if @has(cell) { owner == before[cell] }
  }
}

pub spec fn Pins.has_none_of(self, cells: [Int]) -> Bool {
  every cell in cells { not @has(cell) }
}
