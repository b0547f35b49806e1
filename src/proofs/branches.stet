// Shows that the work which the depth-first search puts behind a cell really hangs on it.
//
// Each visit on the path has a span of time, from its own start until the next visit's, or until
// now for the last. The other cells that were visited in that span are finished, and touch no cell
// that was visited after the span or before `earliest_touched`.

part of survey

// The work in those of the cells that were visited in a span of time.
spec fn span_work(site: Site, cells: [Int], visited_at: [Int], from: Int, until: Int) -> Int {
  opaque

  claim 0 <= result <= work_in(site, cells)

  cells.sum(cell => if from <= (visited_at.get(cell) else unseen) < until {
    work_at(site, cell)
  } else {
    0
  })
}

proof fn spans_add_up(
  site: Site,
  cells: [Int],
  visited_at: [Int],
  from: Int,
  middle: Int,
  until: Int,
) {
  require from <= middle <= until
  claim span_work(site, cells, visited_at, from, until)
    == span_work(site, cells, visited_at, from, middle)
      + span_work(site, cells, visited_at, middle, until)
}

proof fn span_is_past(
  site: Site,
  cells: [Int],
  visited_at: [Int],
  cell: Int,
  now: Int,
  from: Int,
  until: Int,
) {
  require 0 <= cell < visited_at.size
    and visited_at[cell] < from
    and until <= now <= Int.max_value()
    and now >= 0
  claim span_work(site, cells, visited_at.with_item_at(cell, now), from, until)
    == span_work(site, cells, visited_at, from, until)
}

proof fn span_of_one(site: Site, owners: [Int?], territory: Int, visited_at: [Int], cell: Int) {
  require owns(owners, territory, cell) and visited_at.size == owners.size
  require every other, time in visited_at { other == cell or time < visited_at[cell] }

  spec now = visited_at[cell]
  claim span_work(site, owned_by(owners, territory), visited_at, now, now + 1)
    == work_at(site, cell)

  spec all = range_list(0, owners.size)
  sum_differs_at(
    all,
    cell,
    other => 0,
    other => if owners.get(other) == some(some(territory)) {
      if now <= (visited_at.get(other) else unseen) < now + 1 { work_at(site, other) } else { 0 }
    } else {
      0
    },
  )
}

// Whether all of a cell's neighbors in the territory were visited in a span of time.
spec fn Survey.touches_only(
  self,
  site: Site,
  owners: [Int?],
  territory: Int,
  cell: Int,
  from: Int,
  until: Int,
) -> Bool {
  every next, time in @visited_at {
    if site.joins(cell, next) and owns(owners, territory, next) { from <= time < until }
  }
}

spec fn Survey.has_scanned(self, site: Site, owners: [Int?], territory: Int, visit: Visit) -> Bool {
  @has_room(site)
    and 0 <= visit.cell < site.workloads.size
    and visit.earliest_touched >= 1
    and 0 <= visit.neighbors_done <= site.neighbors(visit.cell).size
    and every at in 0..visit.neighbors_done {
      next = site.neighbors(visit.cell)[at]
      if owns(owners, territory, next) { @visited_at[next] >= visit.earliest_touched }
    }
}

spec fn is_further(visit: Visit, before: Visit) -> Bool {
  visit.cell == before.cell
    and visit.work == before.work
    and visit.earliest_touched <= before.earliest_touched
}

spec fn Survey.start_of(self, visit: Visit) -> Int { @visited_at.get(visit.cell) else unseen }

spec fn Survey.is_open(
  self,
  site: Site,
  owners: [Int?],
  territory: Int,
  visit: Visit,
  until: Int,
) -> Bool {
  opaque

  claim if result {
    1 <= @start_of(visit) < until <= @clock + 1 and owns(owners, territory, visit.cell)
  }

  start = @start_of(visit)
  area = owned_by(owners, territory)
  @has_scanned(site, owners, territory, visit)
    and owns(owners, territory, visit.cell)
    and 1 <= start < until <= @clock + 1
    and visit.work == span_work(site, area, @visited_at, start, until)
    and @behind[visit.cell]
      <= span_work(site, branch(site, area, territory, visit.cell), @visited_at, start, until)
    and every cell, time in @visited_at {
      if start <= time < until and cell != visit.cell {
        @touches_only(site, owners, territory, cell, visit.earliest_touched, until)
      }
    }
}

// Whether the spans of these visits follow each other, from the start of the search to `until`.
spec fn Survey.are_open(
  self,
  site: Site,
  owners: [Int?],
  territory: Int,
  path: [Visit],
  until: Int,
) -> Bool {
  decreases path.size

  visit = path.last() else return until == 1
  @is_open(site, owners, territory, visit, until)
    and @are_open(site, owners, territory, path[..path.size - 1], @start_of(visit))
}

// What's true of the visited cells, whatever the path.
spec fn Survey.has_visited(self, site: Site, owners: [Int?], territory: Int) -> Bool {
  @has_room(site)
    and owners.size == site.workloads.size
    and @clock >= 1
    and @clock + @visited_at.count(time => time <= unseen) == site.workloads.size
    and @visited_at.get(base_of(site, territory)) == 1
    and every cell, time in @visited_at {
      if time > unseen {
        time <= @clock
          and owns(owners, territory, cell)
          and @behind[cell]
            <= work_in(site, branch(site, owned_by(owners, territory), territory, cell))
      }
    }
}

spec fn Survey.is_searching(
  self,
  site: Site,
  owners: [Int?],
  territory: Int,
  path: [Visit],
) -> Bool {
  opaque

  claim if result { @clock <= site.workloads.size }
  claim if result and path.is_empty() { @weighs(site, owners, territory) }

  @has_visited(site, owners, territory)
    and if path.is_empty() {
      @weighs(site, owners, territory)
    } else {
      @are_open(site, owners, territory, path, @clock + 1)
    }
}

spec fn Survey.has_begun(self, before: Survey, site: Site, visit: Visit) -> Bool {
  before.has_room(site)
    and @has_room(site)
    and 0 <= visit.cell < site.workloads.size
    and before.visited_at[visit.cell] <= unseen
    and @clock == before.clock + 1
    and @visited_at == before.visited_at.with_item_at(visit.cell, @clock)
    and @behind == before.behind.with_item_at(visit.cell, 0)
    and visit.neighbors_done == 0
    and visit.earliest_touched == @clock
    and visit.work == work_at(site, visit.cell)
}

proof fn starts_search(
  before: Survey,
  after: Survey,
  site: Site,
  owners: [Int?],
  territory: Int,
  visit: Visit,
) {
  require after.has_begun(before, site, visit) and before.clock == 0
  require owners.size == site.workloads.size and every time in before.visited_at { time <= unseen }
  require visit.cell == base_of(site, territory) and owns(owners, territory, visit.cell)
  claim after.is_searching(site, owners, territory, [visit])

  span_of_one(site, owners, territory, after.visited_at, visit.cell)
  prove before.visited_at.count(time => time <= unseen) == owners.size
  prove after.has_visited(site, owners, territory)
}

proof fn scans(
  survey: Survey,
  site: Site,
  owners: [Int?],
  territory: Int,
  rest: [Visit],
  before: Visit,
  visit: Visit,
) {
  require survey.is_searching(site, owners, territory, rest + [before])
  require survey.has_scanned(site, owners, territory, visit) and is_further(visit, before)
  claim survey.is_searching(site, owners, territory, rest + [visit])

  prove survey.is_open(site, owners, territory, before, survey.clock + 1)
  prove survey.is_open(site, owners, territory, visit, survey.clock + 1)
}

// A new visit changes nothing in the earlier spans.
proof fn stay_open_on_descent(
  before: Survey,
  after: Survey,
  site: Site,
  owners: [Int?],
  territory: Int,
  child: Visit,
  path: [Visit],
  until: Int,
) {
  require after.has_begun(before, site, child)
    and before.are_open(site, owners, territory, path, until)
  decreases path.size
  claim after.are_open(site, owners, territory, path, until)

  if path.last() is some(visit) {
    spec start = before.start_of(visit)
    spec area = owned_by(owners, territory)
    prove before.is_open(site, owners, territory, visit, until)
    stay_open_on_descent(
      before,
      after,
      site,
      owners,
      territory,
      child,
      path[..path.size - 1],
      start,
    )
    span_is_past(site, area, before.visited_at, child.cell, after.clock, start, until)
    span_is_past(
      site,
      branch(site, area, territory, visit.cell),
      before.visited_at,
      child.cell,
      after.clock,
      start,
      until,
    )
    prove after.is_open(site, owners, territory, visit, until)
  }
}

proof fn descends(
  before: Survey,
  after: Survey,
  site: Site,
  owners: [Int?],
  territory: Int,
  path: [Visit],
  child: Visit,
) {
  require path.size > 0 and before.is_searching(site, owners, territory, path)
  require after.has_begun(before, site, child) and owns(owners, territory, child.cell)
  claim after.is_searching(site, owners, territory, path + [child])

  prove before.has_visited(site, owners, territory)

  stay_open_on_descent(before, after, site, owners, territory, child, path, after.clock)
  span_of_one(site, owners, territory, after.visited_at, child.cell)
  prove after.has_visited(site, owners, territory)
}

spec fn Survey.is_finished(self, site: Site, owners: [Int?], territory: Int, visit: Visit) -> Bool {
  @touches_only(site, owners, territory, visit.cell, visit.earliest_touched, Int.max_value() + 1)
}

// A finished visit's work can be added to its parent's, and to what's behind the parent if it
// touches nothing earlier.
proof fn finishes_branch(
  survey: Survey,
  site: Site,
  owners: [Int?],
  territory: Int,
  rest: [Visit],
  visit: Visit,
) {
  require rest.size > 0 and survey.is_searching(site, owners, territory, rest + [visit])
  require survey.is_finished(site, owners, territory, visit)

  spec parent = rest[rest.size - 1]
  spec area = owned_by(owners, territory)
  spec hanging = branch(site, area, territory, parent.cell)
  spec from = survey.start_of(parent)
  spec middle = survey.start_of(visit)
  spec until = survey.clock + 1
  claim survey.has_visited(site, owners, territory)
    and survey.is_open(site, owners, territory, visit, until)
  claim survey.is_open(site, owners, territory, parent, middle)
    and survey.are_open(site, owners, territory, rest[..rest.size - 1], from)
  claim parent.work + visit.work == span_work(site, area, survey.visited_at, from, until)
  claim survey.behind[parent.cell] + (if visit.earliest_touched >= from { visit.work } else { 0 })
    <= span_work(site, hanging, survey.visited_at, from, until)
  claim work_in(site, hanging) <= work_in(site, area) <= Int.max_value()

  spans_add_up(site, area, survey.visited_at, from, middle, until)
  spans_add_up(site, hanging, survey.visited_at, from, middle, until)
  ownership.load_is_owned_work(site, owners, territory)
  ownership.load_is_in_range(site, owners, territory)
  ownership.branch_is_within_load(site, owners, territory, parent.cell)
  if visit.earliest_touched >= from {
    hangs_on_parent(survey, site, owners, territory, parent, visit)
  }
}

proof fn hangs_on_parent(
  survey: Survey,
  site: Site,
  owners: [Int?],
  territory: Int,
  parent: Visit,
  visit: Visit,
) {
  spec middle = survey.start_of(visit)
  spec until = survey.clock + 1
  spec area = owned_by(owners, territory)

  require survey.has_visited(site, owners, territory)
    and survey.is_finished(site, owners, territory, visit)
  require survey.is_open(site, owners, territory, visit, until)
    and survey.is_open(site, owners, territory, parent, middle)
  require visit.earliest_touched >= survey.start_of(parent)

  claim span_work(
    site,
    branch(site, area, territory, parent.cell),
    survey.visited_at,
    middle,
    until,
  ) == span_work(site, area, survey.visited_at, middle, until)

  // The branch touches nothing from before its parent. Nor does it touch one of the parent's
  // earlier branches, since those were finished before it began.
  prove every a in 0..owners.size {
    every b in 0..owners.size {
      if middle <= survey.visited_at[a] and site.joins(a, b) and owns(owners, territory, b) {
        b == parent.cell or middle <= survey.visited_at[b] < until
      }
    }
  }

  ownership.hangs_on(
    site,
    owners,
    territory,
    parent.cell,
    cell => middle <= (survey.visited_at.get(cell) else unseen) < until,
  )
}

// A change to what's behind a later cell changes nothing in the earlier spans.
proof fn stay_open_on_retreat(
  before: Survey,
  after: Survey,
  site: Site,
  owners: [Int?],
  territory: Int,
  cell: Int,
  path: [Visit],
  until: Int,
) {
  require after.differs_behind(before, site, cell) and until <= before.visited_at[cell]
  require before.are_open(site, owners, territory, path, until)
  decreases path.size
  claim after.are_open(site, owners, territory, path, until)

  if path.last() is some(visit) {
    stay_open_on_retreat(
      before,
      after,
      site,
      owners,
      territory,
      cell,
      path[..path.size - 1],
      before.start_of(visit),
    )
    prove after.is_open(site, owners, territory, visit, until)
  }
}

spec fn Survey.differs_behind(self, before: Survey, site: Site, cell: Int) -> Bool {
  before.has_room(site)
    and @has_room(site)
    and 0 <= cell < site.workloads.size
    and @clock == before.clock
    and @visited_at == before.visited_at
    and every other in 0..@behind.size { other == cell or @behind[other] == before.behind[other] }
}

proof fn retreats(
  before: Survey,
  after: Survey,
  site: Site,
  owners: [Int?],
  territory: Int,
  rest: [Visit],
  visit: Visit,
  merged: Visit,
) {
  require rest.size > 0 and before.is_searching(site, owners, territory, rest + [visit])
  require before.is_finished(site, owners, territory, visit)

  spec parent = rest[rest.size - 1]

  require after.differs_behind(before, site, parent.cell)
  require merged.cell == parent.cell and merged.neighbors_done == parent.neighbors_done
  require merged.earliest_touched == min(parent.earliest_touched, visit.earliest_touched)
  require merged.work == parent.work + visit.work
  require after.behind[parent.cell]
    == before.behind[parent.cell]
      + (if visit.earliest_touched >= before.start_of(parent) { visit.work } else { 0 })

  claim after.is_searching(site, owners, territory, rest.with_item_at(rest.size - 1, merged))

  spec until = after.clock + 1
  finishes_branch(before, site, owners, territory, rest, visit)
  stay_open_on_retreat(
    before,
    after,
    site,
    owners,
    territory,
    parent.cell,
    rest[..rest.size - 1],
    before.start_of(parent),
  )
  prove after.has_scanned(site, owners, territory, merged)
  prove every cell, time in after.visited_at {
    if after.start_of(merged) <= time < until and cell != merged.cell {
      after.touches_only(site, owners, territory, cell, merged.earliest_touched, until)
    }
  }
}

// When the base is finished, so is every cell that it leads to.
proof fn ends_search(survey: Survey, site: Site, owners: [Int?], territory: Int, visit: Visit) {
  require survey.is_searching(site, owners, territory, [visit])
    and is_connected(site, owners, territory)
  require survey.is_finished(site, owners, territory, visit)
  claim survey.is_searching(site, owners, territory, [])

  ownership.spreads(
    site,
    owners,
    territory,
    cell => (survey.visited_at.get(cell) else unseen) > unseen,
  )
}
