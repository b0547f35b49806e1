// What's true of the frontiers and the turns while the territories grow.

part of growth

spec fn free_count(owners: [Int?]) -> Int { owners.count(owner => owner is none) }

spec fn is_queued(frontier: [u32], cell: Int) -> Bool {
  any each in frontier { each == cell }
}

// Each of these cells touches the territory, and they include every free cell that does.
spec fn is_frontier(site: Site, owners: [Int?], territory: Int, frontier: [u32]) -> Bool {
  (every cell in frontier { ownership.borders(site, owners, territory, cell) })
    and every cell in 0..owners.size {
      if owners[cell] is none and ownership.borders(site, owners, territory, cell) {
        is_queued(frontier, cell)
      }
    }
}

spec fn has_turn(turns: [Turn], territory: Int) -> Bool {
  any turn in turns { turn.territory == territory }
}

// These limits are enough to show that a turn's numbers don't overflow.
spec fn is_valid_turn(site: Site, owners: [Int?], turn: Turn) -> Bool {
  is_territory(site, turn.territory)
    and turn.strain.load <= load_of(site, owners, turn.territory)
    and turn.cell_count + free_count(owners) <= owners.size
}

proof fn can_claim(site: Site, owners: [Int?], territory: Int, cell: Int) {
  require are_connected(site, owners) and is_territory(site, territory)
  require 0 <= cell < owners.size
    and owners[cell] is none
    and ownership.borders(site, owners, territory, cell)

  spec after = owners.with_item_at(cell, some(territory))
  claim are_connected(site, after)

  prove every other in 0..site.recipients.size { is_connected(site, after, other) } by {
    ownership.keeps_routes(site, owners, after, other)
    prove every own in 0..owners.size {
      if other == territory and owns(owners, territory, own) and site.joins(own, cell) {
        reaches(site, after, territory, cell)
      }
    } by {
      ownership.reaches_next(site, after, territory, own, cell)
    }
  }
}

proof fn is_full_without_frontiers(site: Site, owners: [Int?]) {
  require fits(site, owners)
  require every territory in 0..site.recipients.size { is_frontier(site, owners, territory, []) }
  claim is_full(site, owners)

  prove every a in 0..owners.size {
    every b in 0..owners.size {
      if site.joins(a, b) and owners[a] is not none { owners[b] is not none }
    }
  } by {
    if owners[a] is some(territory) { prove ownership.borders(site, owners, territory, b) }
  }
}
