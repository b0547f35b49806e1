// What's true of the frontiers and the turns while the territories grow.

part of growth

pub spec fn free_count(owners: [Int?]) -> Int { owners.count(owner => owner is none) }

spec fn is_queued(frontier: [u32], cell: Int) -> Bool {
  any each in frontier { each == cell }
}

// A walk only passes cells that have an owner by then.
spec fn walks_fit(owners: [Int?], is_walked: [Bool]) -> Bool {
  is_walked.size == owners.size
    and every cell, owner in owners { owner is not none or not is_walked[cell] }
}

// Each of these cells is in the territory or touches it. They include every cell ahead that touches
// one which its walk has passed, and the base if the walk hasn't begun.
spec fn is_frontier(
  site: Site,
  owners: [Int?],
  is_walked: [Bool],
  territory: Int,
  frontier: [u32],
) -> Bool {
  base = base_of(site, territory)
  is_walked.size == owners.size
    and (every cell in frontier {
      owns(owners, territory, cell) or ownership.borders(site, owners, territory, cell)
    })
    and (is_walked.get(base) == true or is_queued(frontier, base))
    and every cell in 0..owners.size {
      every next in 0..owners.size {
        if site.joins(cell, next)
            and owners[cell] == territory
            and is_walked[cell]
            and not is_walked[next]
            and (owners[next] is none or owners[next] == territory) {
          is_queued(frontier, next)
        }
      }
    }
}

// At most this territory has claimed or passed any more cells.
spec fn is_advance(
  territory: Int,
  old_owners: [Int?],
  was_walked: [Bool],
  owners: [Int?],
  is_walked: [Bool],
) -> Bool {
  adds_to(old_owners, owners)
    and was_walked.size == owners.size
    and walks_fit(owners, is_walked)
    and every cell, owner in owners {
      owner == territory or (owner == old_owners[cell] and is_walked[cell] == was_walked[cell])
    }
}

spec fn has_turn(turns: [Turn], territory: Int) -> Bool {
  any turn in turns { turn.territory == territory }
}

// These limits are enough to show that a turn's numbers don't overflow.
spec fn is_valid_turn(site: Site, owners: [Int?], turn: Turn) -> Bool {
  is_territory(site, turn.territory)
    and turn.strain.load <= load_of(site, owners, turn.territory)
    and turn.cell_count + free_count(owners) <= owners.size
}

pub proof fn can_claim(site: Site, owners: [Int?], territory: Int, cell: Int) {
  require are_connected(site, owners) and is_territory(site, territory)
  require 0 <= cell < owners.size
    and owners[cell] is none
    and ownership.borders(site, owners, territory, cell)

  spec after = owners.with_item_at(cell, some(territory))
  claim are_connected(site, after)

  prove every other in 0..site.recipients.size { is_connected(site, after, other) } by {
    ownership.keeps_routes(site, owners, after, other)
    prove every own in 0..owners.size {
      if other == territory and owns(owners, territory, own) and site.joins(own, cell) {
        reaches(site, after, territory, cell)
      }
    } by {
      ownership.reaches_next(site, after, territory, own, cell)
    }
  }
}

proof fn is_full_without_frontiers(site: Site, owners: [Int?], is_walked: [Bool]) {
  require are_connected(site, owners) and walks_fit(owners, is_walked)
  require every territory in 0..site.recipients.size {
    is_frontier(site, owners, is_walked, territory, [])
  }

  claim is_full(site, owners)

  prove every a in 0..owners.size {
    every b in 0..owners.size {
      if site.joins(a, b) and owners[a] is not none { owners[b] is not none }
    }
  } by {
    if owners[a] is some(territory) {
      ownership.spreads(site, owners, territory, cell => is_walked.get(cell) == true)
    }
  }
}
