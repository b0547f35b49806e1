// What's true partway through the survey's two searches.

part of survey

pub spec fn Survey.has_room(self, site: Site) -> Bool {
  @cells.size == site.recipients.size
    and @rims.size == site.recipients.size
    and @steps.size == site.workloads.size
    and @behind.size == site.workloads.size
    and @holds_pin.size == site.workloads.size
    and @visited_at.size == site.workloads.size
}

// Whether all that has changed since `before` is about this territory.
spec fn Survey.leaves_others(self, before: Survey, owners: [Int?], territory: Int) -> Bool {
  (every other in 0..@cells.size {
    other == territory or @cells.get(other) == before.cells.get(other)
  })
    and (every other in 0..@rims.size {
      other == territory or @rims.get(other) == before.rims.get(other)
    })
    and every cell in 0..owners.size {
      owns(owners, territory, cell)
        or (@steps.get(cell) == before.steps.get(cell)
          and @behind.get(cell) == before.behind.get(cell)
          and @visited_at.get(cell) == before.visited_at.get(cell))
    }
}

// Whether these cells are the territory's, and include all of those that touch a cell outside it.
pub spec fn is_rim(site: Site, owners: [Int?], territory: Int, rim: [Int]) -> Bool {
  ownership.are_distinct(rim)
    and (every cell in rim { owns(owners, territory, cell) })
    and every cell in 0..owners.size {
      every next in 0..owners.size {
        if owns(owners, territory, cell)
            and site.joins(cell, next)
            and not owns(owners, territory, next) {
          rim.has(cell)
        }
      }
    }
}

// Whether the cell is the base, or touches a cell of its territory that has fewer steps.
pub spec fn steps_down(
  site: Site,
  owners: [Int?],
  territory: Int,
  steps: [Int],
  cell: Int,
) -> Bool {
  0 <= cell < steps.size
    and 0 <= steps[cell] < steps.size
    and (cell == base_of(site, territory) or any next in 0..steps.size {
      site.joins(next, cell) and owns(owners, territory, next) and steps[next] < steps[cell]
    })
}

// The breadth-first search has found these cells, and no others.
spec fn Survey.has_found(self, site: Site, owners: [Int?], territory: Int, cells: [Int]) -> Bool {
  @has_room(site)
    and ownership.are_distinct(cells)
    and cells.size + @visited_at.count(time => time == unseen) == site.workloads.size
    and (every cell in cells {
      owns(owners, territory, cell)
        and 0 <= cell < @steps.size
        and @visited_at[cell] == found
        and 0 <= @steps[cell] < cells.size
    })
    and (every cell, time in @visited_at { time == unseen or cells.has(cell) })
    and every cell in cells {
      cell == base_of(site, territory)
        or any next in cells { site.joins(next, cell) and @steps[next] < @steps[cell] }
    }
}

spec fn is_explored(
  site: Site,
  owners: [Int?],
  territory: Int,
  cells: [Int],
  rim: [Int],
  cell: Int,
) -> Bool {
  every next in 0..owners.size {
    if site.joins(cell, next) {
      if owns(owners, territory, next) { cells.has(next) } else { rim.has(cell) }
    }
  }
}

proof fn other_stays_current(
  before: Survey,
  after: Survey,
  site: Site,
  owners: [Int?],
  territory: Int,
  other: Int,
) {
  require before.is_current(site, owners, other) and other != territory
  require after.has_room(site) and after.leaves_others(before, owners, territory)
  claim after.is_current(site, owners, other)
}

// A survey of one territory doesn't depend on who has the other cells.
pub proof fn stays_current(
  survey: Survey,
  site: Site,
  before: [Int?],
  after: [Int?],
  territory: Int,
) {
  require survey.is_current(site, before, territory) and after.size == before.size
  require every cell in 0..before.size {
    owns(before, territory, cell) == owns(after, territory, cell)
  }

  claim survey.is_current(site, after, territory)

  prove owned_by(before, territory) == owned_by(after, territory) by {
    filter_same(
      range_list(0, before.size),
      cell => before.get(cell) == some(some(territory)),
      cell => after.get(cell) == some(some(territory)),
    )
  }

  prove survey.describes(site, after, territory)
}

// What callers need to know of one cell, in order to call `parcel`.
pub proof fn weighs_cell(survey: Survey, site: Site, owners: [Int?], territory: Int, cell: Int) {
  require survey.is_current(site, owners, territory) and owns(owners, territory, cell)
  claim survey.has_room(site) and owners.size == site.workloads.size
  claim survey.behind[cell]
    <= work_in(site, branch(site, owned_by(owners, territory), territory, cell))
  claim survey.behind[cell] + site.workloads[cell]
    <= ownership.load_of(site, owners, territory)
    <= Int.max_value()

  ownership.branch_is_within_load(site, owners, territory, cell)
  ownership.load_is_in_range(site, owners, territory)
}
