// What's true partway through the searches for the front and its doorways.

part of passages

spec fn Gap.is_surveyed(self, site: Site, division: Division) -> Bool {
  is_territory(site, @owner)
    and @owner != @neighbor
    and division.is_valid(site)
    and division.is_current(site, @owner)
}

// These are the owner's cells that touch the neighbor.
spec fn is_border(site: Site, owners: [Int?], owner: Int, neighbor: Int, cells: [Int]) -> Bool {
  is_territory(site, neighbor)
    and neighbor != owner
    and (every cell in cells {
      owns(owners, owner, cell) and borders(site, owners, neighbor, cell)
    })
    and every cell in 0..owners.size {
      if owns(owners, owner, cell) and borders(site, owners, neighbor, cell) { cells.has(cell) }
    }
}

spec fn is_in_group(groups: Map<Int, List<Int>>, key: Int, cell: Int) -> Bool {
  groups.get(key) is some(cells) and cells.has(cell)
}

// Each of these cells is listed under just the other territories that it touches.
spec fn is_grouped(
  site: Site,
  owners: [Int?],
  owner: Int,
  cells: [Int],
  groups: Map<Int, List<Int>>,
) -> Bool {
  (every neighbor, group in groups {
    is_territory(site, neighbor) and neighbor != owner and every cell in group {
      owns(owners, owner, cell) and borders(site, owners, neighbor, cell)
    }
  })
    and every cell in cells {
      every neighbor in 0..site.recipients.size {
        if neighbor != owner and borders(site, owners, neighbor, cell) {
          is_in_group(groups, neighbor, cell)
        }
      }
    }
}

// The seen cells are the owner's, and include the front and all that touch the neighbor.
spec fn Gap.has_seen_border(
  self,
  site: Site,
  owners: [Int?],
  front: Set<Int>,
  seen: Set<Int>,
) -> Bool {
  (every cell in seen { owns(owners, @owner, cell) })
    and (every cell in front { seen.has(cell) })
    and every cell in 0..owners.size {
      if owns(owners, @owner, cell) and borders(site, owners, @neighbor, cell) { seen.has(cell) }
    }
}

// Each of the owner's cells that touches this one has been seen.
spec fn Gap.is_passed(self, site: Site, owners: [Int?], seen: Set<Int>, cell: Int) -> Bool {
  opaque

  every next in 0..owners.size {
    if site.joins(cell, next) and owns(owners, @owner, next) { seen.has(next) }
  }
}

// The neighbor can only get to an unseen cell of the owner's through the front.
spec fn Gap.is_sealed(self, site: Site, owners: [Int?], front: Set<Int>, seen: Set<Int>) -> Bool {
  @has_seen_border(site, owners, front, seen)
    and every cell in seen { front.has(cell) or @is_passed(site, owners, seen, cell) }
}

// The same cells have been added to `seen` and to `waiting`, and they all touch this one.
spec fn Gap.has_spread(
  self,
  site: Site,
  owners: [Int?],
  cell: Int,
  old_seen: Set<Int>,
  seen: Set<Int>,
  old_waiting: [Int],
  waiting: [Int],
) -> Bool {
  waiting.size - old_waiting.size == seen.size - old_seen.size
    and (every each in old_seen { seen.has(each) })
    and (every each in old_waiting { waiting.has(each) })
    and (every each in seen {
      old_seen.has(each)
        or (waiting.has(each) and site.joins(cell, each) and owns(owners, @owner, each))
    })
    and every each in waiting {
      old_waiting.has(each) or (seen.has(each) and not old_seen.has(each))
    }
}

spec fn has_ways_in(site: Site, front: Set<Int>, ways_in: Set<Int>, cell: Int) -> Bool {
  every next in front {
    if site.joins(cell, next) { ways_in.has(next) }
  }
}

// The steps of both searches have lemmas of their own. A project that imports this package proves
// it again, without proofs/found/, so no proof should need a long search.
spec fn Gap.is_advancing(
  self,
  site: Site,
  owners: [Int?],
  front: Set<Int>,
  seen: Set<Int>,
  waiting: [Int],
) -> Bool {
  opaque

  claim if result {
    (every cell in seen { owns(owners, @owner, cell) }) and every cell in waiting { seen.has(cell) }
  }

  @has_seen_border(site, owners, front, seen)
    and (every cell in waiting { seen.has(cell) })
    and every cell in seen {
      waiting.has(cell)
        or front.has(cell)
        or (@is_passed(site, owners, seen, cell) and work_at(site, cell) == 0)
    }
}

proof fn stops_at_last(
  site: Site,
  owners: [Int?],
  gap: Gap,
  old_front: Set<Int>,
  front: Set<Int>,
  seen: Set<Int>,
  waiting: [Int],
) {
  require waiting.size > 0 and gap.is_advancing(site, owners, old_front, seen, waiting)
  require every cell: Int {
    front.has(cell) == (old_front.has(cell) or cell == waiting[waiting.size - 1])
  }

  claim gap.is_advancing(site, owners, front, seen, waiting[..waiting.size - 1])
}

proof fn stay_passed(site: Site, owners: [Int?], gap: Gap, old_seen: Set<Int>, seen: Set<Int>) {
  require every cell in old_seen { seen.has(cell) }
  claim every cell in old_seen {
    if gap.is_passed(site, owners, old_seen, cell) { gap.is_passed(site, owners, seen, cell) }
  }
}

// Whether the last waiting cell has been taken off the list, and its unseen neighbors put on it.
spec fn Gap.has_passed_last(
  self,
  site: Site,
  owners: [Int?],
  old_seen: Set<Int>,
  seen: Set<Int>,
  old_waiting: [Int],
  waiting: [Int],
) -> Bool {
  cell = old_waiting.last() else return false
  @is_passed(site, owners, seen, cell)
    and @has_spread(
      site,
      owners,
      cell,
      old_seen,
      seen,
      old_waiting[..old_waiting.size - 1],
      waiting,
    )
}

proof fn goes_past_last(
  site: Site,
  owners: [Int?],
  gap: Gap,
  front: Set<Int>,
  old_seen: Set<Int>,
  seen: Set<Int>,
  old_waiting: [Int],
  waiting: [Int],
) {
  require gap.is_advancing(site, owners, front, old_seen, old_waiting)
  require gap.has_passed_last(site, owners, old_seen, seen, old_waiting, waiting)
  require work_at(site, old_waiting[old_waiting.size - 1]) == 0
  claim gap.is_advancing(site, owners, front, seen, waiting)

  stay_passed(site, owners, gap, old_seen, seen)
  prove every cell in old_waiting {
    waiting.has(cell) or (gap.is_passed(site, owners, seen, cell) and work_at(site, cell) == 0)
  }
}

// The region so far is the cells that are in `seen` and weren't in `before`.
spec fn Gap.is_exploring(
  self,
  site: Site,
  owners: [Int?],
  front: Set<Int>,
  before: Set<Int>,
  seen: Set<Int>,
  waiting: [Int],
  ways_in: Set<Int>,
) -> Bool {
  opaque

  claim if result {
    (every cell in seen { owns(owners, @owner, cell) })
      and every cell in waiting { seen.has(cell) and not before.has(cell) }
  }

  @has_seen_border(site, owners, front, seen)
    and (every cell in before { seen.has(cell) })
    and (every cell in waiting { seen.has(cell) and not before.has(cell) })
    and every cell in seen {
      before.has(cell)
        or waiting.has(cell)
        or (@is_passed(site, owners, seen, cell) and has_ways_in(site, front, ways_in, cell))
    }
}

proof fn starts_region(
  site: Site,
  owners: [Int?],
  gap: Gap,
  front: Set<Int>,
  before: Set<Int>,
  seen: Set<Int>,
  start: Int,
  ways_in: Set<Int>,
) {
  require gap.is_sealed(site, owners, front, before) and owns(owners, gap.owner, start)
  require every cell: Int { seen.has(cell) == (before.has(cell) or cell == start) }
  require seen.has(start) and not before.has(start)
  claim gap.is_exploring(site, owners, front, before, seen, [start], ways_in)
}

proof fn ends_region(
  site: Site,
  owners: [Int?],
  gap: Gap,
  front: Set<Int>,
  before: Set<Int>,
  seen: Set<Int>,
  ways_in: Set<Int>,
) {
  require gap.is_sealed(site, owners, front, before)
    and gap.is_exploring(site, owners, front, before, seen, [], ways_in)
  claim gap.is_sealed(site, owners, front, seen)
  claim every cell in seen {
    before.has(cell)
      or (gap.is_passed(site, owners, seen, cell) and has_ways_in(site, front, ways_in, cell))
  }

  stay_passed(site, owners, gap, before, seen)
}

proof fn explores_last(
  site: Site,
  owners: [Int?],
  gap: Gap,
  front: Set<Int>,
  before: Set<Int>,
  old_seen: Set<Int>,
  seen: Set<Int>,
  old_waiting: [Int],
  waiting: [Int],
  old_ways_in: Set<Int>,
  ways_in: Set<Int>,
) {
  require gap.is_exploring(site, owners, front, before, old_seen, old_waiting, old_ways_in)
  require gap.has_passed_last(site, owners, old_seen, seen, old_waiting, waiting)
  require has_ways_in(site, front, ways_in, old_waiting[old_waiting.size - 1])
    and every way in old_ways_in { ways_in.has(way) }
  claim gap.is_exploring(site, owners, front, before, seen, waiting, ways_in)

  stay_passed(site, owners, gap, old_seen, seen)
  prove every cell in old_waiting {
    waiting.has(cell) or cell == old_waiting[old_waiting.size - 1]
  }
}

proof fn are_few(owners: [Int?], territory: Int, cells: Set<Int>) {
  require every cell in cells { owns(owners, territory, cell) }
  claim cells.size <= owners.size

  pigeonhole_in_range(cells.keys(), cell => cell, 0, owners.size)
}

proof fn comes_to_border(site: Site, owners: [Int?], gap: Gap, cell: Int) {
  require borders(site, owners, gap.neighbor, cell)
  claim gap.comes_to(site, owners, cell)

  spec ground = gap.idle_ground(site, owners)
  prove every start in 0..owners.size {
    if owns(owners, gap.neighbor, start) { can_reach_within(site.touching, ground, start, start) }
  } by {
    prove rules.Route { cells: [start] }.leads(site.touching, start, start)
  }
}

proof fn comes_past_idle_cell(site: Site, owners: [Int?], gap: Gap, cell: Int) {
  require gap.comes_to(site, owners, cell)
    and owns(owners, gap.owner, cell)
    and work_at(site, cell) == 0
  claim every next in 0..owners.size {
    if site.joins(cell, next) { gap.comes_to(site, owners, next) }
  }

  spec ground = gap.idle_ground(site, owners)
  ownership.is_listed(owners, gap.owner, cell)
  prove every last in 0..owners.size {
    every start in 0..owners.size {
      if site.joins(last, cell) and can_reach_within(site.touching, ground, start, last) {
        can_reach_within(site.touching, ground, start, cell)
      }
    }
  } by {
    rules.extend_route(site.touching, ground, start, last, cell)
  }
}

// The region is the cells that are in `seen` and weren't in `before`.
proof fn is_only_way(
  site: Site,
  owners: [Int?],
  gap: Gap,
  front: Set<Int>,
  before: Set<Int>,
  seen: Set<Int>,
  ways_in: Set<Int>,
  doorway: Int,
  wanted: Int,
) {
  require owners.size == site.workloads.size
    and is_territory(site, gap.owner)
    and gap.owner != gap.neighbor
  require gap.is_sealed(site, owners, front, before)
    and every cell in seen { owns(owners, gap.owner, cell) }
  require every cell in seen {
    before.has(cell)
      or (gap.is_passed(site, owners, seen, cell) and has_ways_in(site, front, ways_in, cell))
  }

  require every way in ways_in { way == doorway }
  require seen.has(wanted) and not before.has(wanted) and could_help(site, gap, wanted)
  claim gap.loses_work_to(site, owners, doorway)

  spec ground = gap.ground_around(owners, doorway)
  prove every a in ground {
    a != doorway and (owns(owners, gap.neighbor, a) or owns(owners, gap.owner, a))
  }

  prove every a in ground {
    every b in ground {
      if seen.has(b) and not before.has(b) and touches(site.touching, a, b) {
        seen.has(a) and not before.has(a)
      }
    }
  } by {
    if a != b {
      prove site.joins(a, b) and site.joins(b, a)
      prove not borders(site, owners, gap.neighbor, b)
      prove owns(owners, gap.owner, a) and seen.has(a) and not front.has(a)
    }
  }

  prove every start in 0..owners.size {
    if owns(owners, gap.neighbor, start) {
      not can_reach_within(site.touching, ground, start, wanted)
    }
  } by {
    rules.stays_among(
      site.touching,
      ground,
      start,
      wanted,
      cell => not is_in_region(before, seen, cell),
    )
  }
}

proof fn lone_front_is_doorway(
  site: Site,
  owners: [Int?],
  gap: Gap,
  front: Set<Int>,
  seen: Set<Int>,
  wanted: Int,
) {
  require owners.size == site.workloads.size
    and is_territory(site, gap.owner)
    and gap.owner != gap.neighbor
  require gap.is_sealed(site, owners, front, seen)
    and every cell in seen { front.has(cell) or work_at(site, cell) == 0 }
  require owns(owners, gap.owner, wanted) and could_help(site, gap, wanted)
  claim if front.size == 1 {
    every cell in front { gap.loses_work_to(site, owners, cell) }
  }

  if front.size == 1 {
    spec doorway = front.keys()[0]
    if wanted != doorway {
      is_behind_lone_front(site, owners, gap, front, seen, doorway, wanted)
    }
  }
}

proof fn is_behind_lone_front(
  site: Site,
  owners: [Int?],
  gap: Gap,
  front: Set<Int>,
  seen: Set<Int>,
  doorway: Int,
  wanted: Int,
) {
  require owners.size == site.workloads.size
    and is_territory(site, gap.owner)
    and gap.owner != gap.neighbor
  require gap.is_sealed(site, owners, front, seen) and every cell in front { cell == doorway }
  require owns(owners, gap.owner, wanted) and not seen.has(wanted) and could_help(site, gap, wanted)
  claim gap.loses_work_to(site, owners, doorway)

  spec ground = gap.ground_around(owners, doorway)

  prove every a in ground {
    every b in ground {
      if not is_open(owners, gap, seen, b) and touches(site.touching, a, b) {
        not is_open(owners, gap, seen, a)
      }
    }
  } by {
    if a != b {
      prove site.joins(a, b) and site.joins(b, a)
      prove owns(owners, gap.owner, a) and not front.has(a)
    }
  }

  prove every start in 0..owners.size {
    if owns(owners, gap.neighbor, start) {
      not can_reach_within(site.touching, ground, start, wanted)
    }
  } by {
    rules.stays_among(
      site.touching,
      ground,
      start,
      wanted,
      cell => is_open(owners, gap, seen, cell),
    )
  }
}

// Whether a cell is on the neighbor's side of the front.
spec fn is_open(owners: [Int?], gap: Gap, seen: Set<Int>, cell: Int) -> Bool {
  not owns(owners, gap.owner, cell) or any each in seen { each == cell }
}

spec fn is_in_region(before: Set<Int>, seen: Set<Int>, cell: Int) -> Bool {
  any each in seen { each == cell and not before.has(each) }
}
