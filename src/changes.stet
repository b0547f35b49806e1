// What a replan did to the previous owners.

pub type Cause =
  // The previous owner could have kept the cell, but gave it up to even out the loads.
  | traded
  // The previous owner couldn't keep it, or there was none.
  | forced

// `from` is the cell's previous owner, and `to` is its owner now.
pub data Change { cell: Int, from: Int?, to: Int?, cause: Cause }

// The cell was kept, and has another owner now.
pub spec fn is_traded(kept: [Int?], owners: [Int?], cell: Int) -> Bool {
  0 <= cell < kept.size
    and cell < owners.size
    and kept[cell] is not none
    and owners[cell] != kept[cell]
}

pub spec fn traded_count(kept: [Int?], owners: [Int?]) -> Int {
  opaque

  claim 0 <= result <= kept.size

  range_list(0, kept.size).count(cell => is_traded(kept, owners, cell))
}

// What giving a cell to `taker` adds to that count.
pub spec fn price_of(kept: [Int?], owners: [Int?], cell: Int, taker: Int) -> Int {
  Int(kept.get(cell) is some(some(keeper)) and keeper != taker) - Int(is_traded(kept, owners, cell))
}

// Each cell whose owner differs is listed once, in rising order, and no other cell is.
pub spec fn are_exact(changes: [Change], previous: [Int?], kept: [Int?], owners: [Int?]) -> Bool {
  previous.size == owners.size
    and (every at in 1..changes.size { changes[at - 1].cell < changes[at].cell })
    and (every cell, owner in owners {
      owner == previous[cell] or any change in changes { change.cell == cell }
    })
    and every change in changes { change.is_true(previous, kept, owners) }
}

spec fn Change.is_true(self, previous: [Int?], kept: [Int?], owners: [Int?]) -> Bool {
  previous.get(@cell) == some(@from)
    and owners.get(@cell) == some(@to)
    and @from != @to
    and (@cause == :traded) == is_traded(kept, owners, @cell)
}

pub fn list(previous: [Int?], kept: [Int?], owners: [Int?]) -> List<Change> {
  proved require previous.size == owners.size and kept.size == owners.size
  claim are_exact(result, previous, kept, owners)
  claim result.count(change => change.cause == :traded) <= traded_count(kept, owners)
  claim never panics
  claim terminates

  var changes = List<Change>()
  for cell, owner in owners {
    invariant every change in changes {
      change.cell < cell and change.is_true(previous, kept, owners)
    }

    invariant changes.count(change => change.cause == :traded)
      <= range_list(0, cell).count(done => is_traded(kept, owners, done))

    if owner == previous[cell] { continue }
    cause: Cause = if is_away(kept[cell], owner) { :traded } else { :forced }
    changes.push(Change { cell, from: previous[cell], to: owner, cause })
  }

  changes
}

// Whether a cell that `keeper` kept counts as traded while `owner` has it.
pub fn is_away(keeper: Int?, owner: Int?) -> Bool { keeper is not none and owner != keeper }

pub fn count_traded(kept: [Int?], owners: [Int?]) -> Size {
  proved require kept.size <= owners.size
  claim result == traded_count(kept, owners)

  var count = 0
  for cell, keeper in kept {
    if is_away(keeper, owners[cell]) { count += 1 }
  }

  count
}

pub fn is_within(traded: Int, limit: Int?) -> Bool {
  most = limit else return true
  traded <= most
}

// How giving one cell to `taker` changes the count.
pub proof fn count_follows_cell(kept: [Int?], owners: [Int?], cell: Int, taker: Int) {
  require 0 <= cell < owners.size

  spec after = owners.with_item_at(cell, some(taker))
  claim traded_count(kept, after)
    == traded_count(kept, owners) + price_of(kept, owners, cell, taker)

  spec cells = range_list(0, kept.size)
  if cell < kept.size {
    count_differs_at(
      cells,
      cell,
      each => is_traded(kept, owners, each),
      each => is_traded(kept, after, each),
    )
  }
}
