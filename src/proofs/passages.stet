// What's true partway through the searches for the front and its doorways.

part of passages

spec fn Gap.is_surveyed(self, site: Site, division: Division) -> Bool {
  is_territory(site, @owner)
    and @owner != @neighbor
    and division.is_valid(site)
    and division.is_current(site, @owner)
}

// The seen cells are the owner's, and include the front and all that touch the neighbor.
spec fn Gap.has_seen_border(
  self,
  site: Site,
  owners: [Int?],
  front: Set<Int>,
  seen: Set<Int>,
) -> Bool {
  (every cell in seen { owns(owners, @owner, cell) })
    and (every cell in front { seen.has(cell) })
    and every cell in 0..owners.size {
      if owns(owners, @owner, cell) and borders(site, owners, @neighbor, cell) { seen.has(cell) }
    }
}

// Each of the owner's cells that touches this one has been seen.
spec fn Gap.is_passed(self, site: Site, owners: [Int?], seen: Set<Int>, cell: Int) -> Bool {
  opaque

  every next in 0..owners.size {
    if site.joins(cell, next) and owns(owners, @owner, next) { seen.has(next) }
  }
}

// The neighbor can only get to an unseen cell of the owner's through the front.
spec fn Gap.is_sealed(self, site: Site, owners: [Int?], front: Set<Int>, seen: Set<Int>) -> Bool {
  @has_seen_border(site, owners, front, seen)
    and every cell in seen { front.has(cell) or @is_passed(site, owners, seen, cell) }
}

// The same cells have been added to `seen` and to `waiting`, and they all touch this one.
spec fn Gap.has_spread(
  self,
  site: Site,
  owners: [Int?],
  cell: Int,
  old_seen: Set<Int>,
  seen: Set<Int>,
  old_waiting: [Int],
  waiting: [Int],
) -> Bool {
  waiting.size - old_waiting.size == seen.size - old_seen.size
    and (every each in old_seen { seen.has(each) })
    and (every each in old_waiting { waiting.has(each) })
    and (every each in seen {
      old_seen.has(each)
        or (waiting.has(each) and site.joins(cell, each) and owns(owners, @owner, each))
    })
    and every each in waiting {
      old_waiting.has(each) or (seen.has(each) and not old_seen.has(each))
    }
}

spec fn has_ways_in(site: Site, front: Set<Int>, ways_in: Set<Int>, cell: Int) -> Bool {
  every next in front {
    if site.joins(cell, next) { ways_in.has(next) }
  }
}

proof fn are_few(owners: [Int?], territory: Int, cells: Set<Int>) {
  require every cell in cells { owns(owners, territory, cell) }
  claim cells.size <= owners.size

  pigeonhole_in_range(cells.keys(), cell => cell, 0, owners.size)
}

proof fn comes_to_border(site: Site, owners: [Int?], gap: Gap, cell: Int) {
  require borders(site, owners, gap.neighbor, cell)
  claim gap.comes_to(site, owners, cell)

  spec ground = gap.idle_ground(site, owners)
  prove every start in 0..owners.size {
    if owns(owners, gap.neighbor, start) { can_reach_within(site.touching, ground, start, start) }
  } by {
    prove rules.Route { cells: [start] }.leads(site.touching, start, start)
  }
}

proof fn comes_past_idle_cell(site: Site, owners: [Int?], gap: Gap, cell: Int) {
  require gap.comes_to(site, owners, cell)
    and owns(owners, gap.owner, cell)
    and work_at(site, cell) == 0
  claim every next in 0..owners.size {
    if site.joins(cell, next) { gap.comes_to(site, owners, next) }
  }

  spec ground = gap.idle_ground(site, owners)
  ownership.is_listed(owners, gap.owner, cell)
  prove every last in 0..owners.size {
    every start in 0..owners.size {
      if site.joins(last, cell) and can_reach_within(site.touching, ground, start, last) {
        can_reach_within(site.touching, ground, start, cell)
      }
    }
  } by {
    rules.extend_route(site.touching, ground, start, last, cell)
  }
}

// The region is the cells that are in `seen` and weren't in `before`.
proof fn is_only_way(
  site: Site,
  owners: [Int?],
  gap: Gap,
  front: Set<Int>,
  before: Set<Int>,
  seen: Set<Int>,
  ways_in: Set<Int>,
  doorway: Int,
  wanted: Int,
) {
  require owners.size == site.workloads.size
    and is_territory(site, gap.owner)
    and gap.owner != gap.neighbor
  require gap.is_sealed(site, owners, front, before)
    and every cell in seen { owns(owners, gap.owner, cell) }
  require every cell in seen {
    before.has(cell)
      or (gap.is_passed(site, owners, seen, cell) and has_ways_in(site, front, ways_in, cell))
  }

  require every way in ways_in { way == doorway }
  require seen.has(wanted) and not before.has(wanted) and could_help(site, gap, wanted)
  claim gap.loses_work_to(site, owners, doorway)

  spec ground = gap.ground_around(owners, doorway)
  prove every a in ground {
    a != doorway and (owns(owners, gap.neighbor, a) or owns(owners, gap.owner, a))
  }

  prove every a in ground {
    every b in ground {
      if seen.has(b) and not before.has(b) and touches(site.touching, a, b) {
        seen.has(a) and not before.has(a)
      }
    }
  } by {
    if a != b {
      prove site.joins(a, b) and site.joins(b, a)
      prove not borders(site, owners, gap.neighbor, b)
      prove owns(owners, gap.owner, a) and seen.has(a) and not front.has(a)
    }
  }

  prove every start in 0..owners.size {
    if owns(owners, gap.neighbor, start) {
      not can_reach_within(site.touching, ground, start, wanted)
    }
  } by {
    rules.stays_among(
      site.touching,
      ground,
      start,
      wanted,
      cell => not is_in_region(before, seen, cell),
    )
  }
}

spec fn is_in_region(before: Set<Int>, seen: Set<Int>, cell: Int) -> Bool {
  any each in seen { each == cell and not before.has(each) }
}
