// What a replan did to the previous owners.

pub type Cause =
  // The previous owner could have kept the cell, but gave it up to even out the loads.
  | traded
  // The previous owner couldn't keep it, or there was none.
  | forced

// `from` is the cell's previous owner, and `to` is its owner now.
pub data Change { cell: Int, from: Int?, to: Int?, cause: Cause }

// The cell was kept, and has another owner now.
pub spec fn is_traded(kept: [Int?], owners: [Int?], cell: Int) -> Bool {
  0 <= cell < kept.size
    and cell < owners.size
    and kept[cell] is not none
    and owners[cell] != kept[cell]
}

// Each cell whose owner differs is listed once, in rising order, and no other cell is.
pub spec fn are_exact(changes: [Change], previous: [Int?], kept: [Int?], owners: [Int?]) -> Bool {
  previous.size == owners.size
    and (every at in 1..changes.size { changes[at - 1].cell < changes[at].cell })
    and (every cell, owner in owners {
      owner == previous[cell] or any change in changes { change.cell == cell }
    })
    and every change in changes { change.is_true(previous, kept, owners) }
}

spec fn Change.is_true(self, previous: [Int?], kept: [Int?], owners: [Int?]) -> Bool {
  previous.get(@cell) == some(@from)
    and owners.get(@cell) == some(@to)
    and @from != @to
    and (@cause == :traded) == is_traded(kept, owners, @cell)
}

pub fn list(previous: [Int?], kept: [Int?], owners: [Int?]) -> List<Change> {
  proved require previous.size == owners.size and kept.size == owners.size
  claim are_exact(result, previous, kept, owners)
  claim never panics
  claim terminates

  var changes = List<Change>()
  for cell, owner in owners {
    if owner == previous[cell] { continue }
    cause: Cause = if kept[cell] is none or kept[cell] == owner { :forced } else { :traded }
    changes.push(Change { cell, from: previous[cell], to: owner, cause })
  }

  changes
}
