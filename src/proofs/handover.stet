// Shows that a batch leaves both territories connected, and moves no more work than it may.
//
// What stays is a tree of cells that grew from the giver's base. Each pick touches the taker or an
// earlier pick, and every way out of the tree crosses a pick, so the taker can reach all the rest.

part of handover

spec fn cell_count(owners: [Int?], territory: Int) -> Int {
  owners.count(owner => owner == territory)
}

// The owners once these cells have gone to the taker.
spec fn handed(owners: [Int?], cells: [Int], request: Request) -> [Int?] {
  opaque

  claim result.size == owners.size
  claim every cell, owner in result {
    owner == if cells.has(cell) { some(request.taker) } else { owners[cell] }
  }

  last = cells.last() else return owners
  rest = handed(owners, cells[..cells.size - 1], request)
  if 0 <= last < owners.size { rest.with_item_at(last, some(request.taker)) } else { rest }
}

spec fn can_move(site: Site, owners: [Int?], request: Request, cells: [Int]) -> Bool {
  are_distinct(cells)
    and (every cell in cells { owns(owners, request.giver, cell) })
    and work_in(site, cells) <= request.most_work
    and is_sound(site, handed(owners, cells, request))
}

// Whether a cell touches the taker or one of the picks.
spec fn extends(site: Site, owners: [Int?], taker: Int, picks: [Int], cell: Int) -> Bool {
  ownership.borders(site, owners, taker, cell) or any pick in picks { site.joins(pick, cell) }
}

spec fn is_run(site: Site, owners: [Int?], request: Request, picks: [Int]) -> Bool {
  are_distinct(picks) and every at, cell in picks {
    owns(owners, request.giver, cell)
      and cell != base_of(site, request.giver)
      and (ownership.borders(site, owners, request.taker, cell)
        or any earlier in 0..at { site.joins(picks[earlier], cell) })
  }
}

// Whether the giver's marks say that just these cells are picked and staying.
spec fn Courier.has_marked(self, owners: [Int?], giver: Int, picks: [Int], staying: [Int]) -> Bool {
  every cell, mark in @marks {
    if owns(owners, giver, cell) {
      (mark == :picked) == picks.has(cell) and (mark == :staying) == staying.has(cell)
    }
  }
}

spec fn Courier.has_prices(self, site: Site, request: Request) -> Bool {
  request.most_traded is none or @prices.of_parcel.size == site.workloads.size
}

spec fn Courier.unmarked_count(self) -> Int { @marks.count(mark => mark == :unmarked) }

spec fn Courier.are_queued_once(self, candidates: [Candidate]) -> Bool {
  candidates.all_distinct(each => each.cell) and every each in candidates {
    0 <= each.cell < @marks.size and @marks[each.cell] == :queued
  }
}

spec fn is_candidate(
  site: Site,
  owners: [Int?],
  request: Request,
  picks: [Int],
  candidate: Candidate,
) -> Bool {
  owns(owners, request.giver, candidate.cell)
    and extends(site, owners, request.taker, picks, candidate.cell)
    and candidate.steps_to_taker <= max_cells + 1 + picks.size
}

spec fn Courier.has_queued(
  self,
  site: Site,
  owners: [Int?],
  request: Request,
  picks: [Int],
  candidates: [Candidate],
) -> Bool {
  @are_queued_once(candidates)
    and every each in candidates { is_candidate(site, owners, request, picks, each) }
}

proof fn leaves_queue(
  courier: Courier,
  site: Site,
  owners: [Int?],
  request: Request,
  picks: [Int],
  before: [Candidate],
  after: [Candidate],
  candidate: Candidate,
) {
  require courier.has_queued(site, owners, request, picks, before)
    and is_permutation(after + [candidate], before)
  claim courier.has_queued(site, owners, request, picks, after)
    and is_candidate(site, owners, request, picks, candidate)
  claim courier.marks.get(candidate.cell) == :queued
    and every each in after { each.cell != candidate.cell }
}

proof fn joins_run(
  before: Courier,
  after: Courier,
  site: Site,
  owners: [Int?],
  request: Request,
  picks: [Int],
  candidates: [Candidate],
  candidate: Candidate,
) {
  spec cell = candidate.cell

  require before.fits(site)
    and owners.size == site.workloads.size
    and is_run(site, owners, request, picks)
  require before.has_marked(owners, request.giver, picks, [])
    and before.has_queued(site, owners, request, picks, candidates)
  require is_candidate(site, owners, request, picks, candidate)
    and cell != base_of(site, request.giver)
  require before.marks[cell] == :queued and every each in candidates { each.cell != cell }
  require after.marks == before.marks.with_item_at(cell, :picked)

  claim is_run(site, owners, request, picks + [cell]) and picks.size < owners.size
  claim after.has_marked(owners, request.giver, picks + [cell], [])
    and after.has_queued(site, owners, request, picks + [cell], candidates)
  claim after.unmarked_count() == before.unmarked_count()

  ownership.part_is_within_load(site, owners, request.giver, picks + [cell])
}

// The cells start with the base, and each of the others touches an earlier one.
spec fn is_tree(site: Site, owners: [Int?], giver: Int, cells: [Int]) -> Bool {
  cells.size > 0
    and cells[0] == base_of(site, giver)
    and are_distinct(cells)
    and every at, cell in cells {
      owns(owners, giver, cell)
        and (at == 0 or any earlier in 0..at { site.joins(cells[earlier], cell) })
    }
}

// Each of the giver's cells that touches this one is picked or staying.
spec fn is_hemmed(
  site: Site,
  owners: [Int?],
  giver: Int,
  picks: [Int],
  staying: [Int],
  cell: Int,
) -> Bool {
  every next in 0..owners.size {
    if site.joins(cell, next) and owns(owners, giver, next) { picks.has(next) or staying.has(next) }
  }
}

spec fn is_fenced(site: Site, owners: [Int?], giver: Int, picks: [Int], staying: [Int]) -> Bool {
  every cell in staying {
    not picks.has(cell) and is_hemmed(site, owners, giver, picks, staying, cell)
  }
}

proof fn tree_is_reached(site: Site, owners: [Int?], giver: Int, staying: [Int], count: Int) {
  require is_tree(site, owners, giver, staying) and 0 <= count <= staying.size
  decreases count
  claim every at in 0..count { reaches(site, owners, giver, staying[at]) }

  ownership.reaches_base(site, owners, giver)
  if count > 0 {
    tree_is_reached(site, owners, giver, staying, count - 1)
    prove every earlier in 0..count - 1 {
      if site.joins(staying[earlier], staying[count - 1]) {
        reaches(site, owners, giver, staying[count - 1])
      }
    } by {
      ownership.reaches_next(site, owners, giver, staying[earlier], staying[count - 1])
    }
  }
}

proof fn run_is_reached(
  site: Site,
  before: [Int?],
  after: [Int?],
  request: Request,
  picks: [Int],
  count: Int,
) {
  require is_run(site, before, request, picks) and 0 <= count <= picks.size
  require every cell in 0..before.size {
    if owns(before, request.taker, cell) { reaches(site, after, request.taker, cell) }
  }

  require every at in 0..count { owns(after, request.taker, picks[at]) }
  decreases count
  claim every at in 0..count { reaches(site, after, request.taker, picks[at]) }

  if count > 0 {
    spec last = picks[count - 1]
    run_is_reached(site, before, after, request, picks, count - 1)
    prove every cell in 0..before.size {
      if site.joins(cell, last) and reaches(site, after, request.taker, cell) {
        reaches(site, after, request.taker, last)
      }
    } by {
      ownership.reaches_next(site, after, request.taker, cell, last)
    }
  }
}

// The giver's cells are split between `staying` and `cells`, with the first `count` picks between
// them.
spec fn is_split(
  site: Site,
  owners: [Int?],
  request: Request,
  picks: [Int],
  count: Int,
  staying: [Int],
  cells: [Int],
) -> Bool {
  request.fits(site)
    and is_run(site, owners, request, picks)
    and 0 <= count <= picks.size
    and is_tree(site, owners, request.giver, staying)
    and is_fenced(site, owners, request.giver, picks[..count], staying)
    and (every cell in cells { owns(owners, request.giver, cell) and not staying.has(cell) })
    and every cell in 0..owners.size {
      if owns(owners, request.giver, cell) { staying.has(cell) or cells.has(cell) }
    }
}

proof fn taker_stays_connected(
  site: Site,
  owners: [Int?],
  request: Request,
  picks: [Int],
  count: Int,
  staying: [Int],
  cells: [Int],
) {
  require is_split(site, owners, request, picks, count, staying, cells)
  require is_connected(site, owners, request.giver) and is_connected(site, owners, request.taker)

  spec after = handed(owners, cells, request)
  claim is_connected(site, after, request.taker)

  ownership.keeps_routes(site, owners, after, request.taker)
  run_is_reached(site, owners, after, request, picks, count)
  prove every a in 0..owners.size {
    every b in 0..owners.size {
      if site.joins(a, b)
          and owns(owners, request.giver, b)
          and not staying.has(b)
          and (staying.has(a) or reaches(site, after, request.taker, a)) {
        reaches(site, after, request.taker, b)
      }
    }
  } by {
    if staying.has(a) {
      prove picks[..count].has(b)
    } else {
      ownership.reaches_next(site, after, request.taker, a, b)
    }
  }

  ownership.spreads(
    site,
    owners,
    request.giver,
    cell => staying.has(cell) or reaches(site, after, request.taker, cell),
  )
}

proof fn giver_stays_connected(
  site: Site,
  owners: [Int?],
  request: Request,
  picks: [Int],
  count: Int,
  staying: [Int],
  cells: [Int],
) {
  require is_split(site, owners, request, picks, count, staying, cells)

  spec after = handed(owners, cells, request)
  claim is_connected(site, after, request.giver)

  tree_is_reached(site, after, request.giver, staying, staying.size)
}

proof fn batch_can_move(
  site: Site,
  owners: [Int?],
  request: Request,
  picks: [Int],
  count: Int,
  staying: [Int],
  cells: [Int],
) {
  require is_sound(site, owners)
    and is_split(site, owners, request, picks, count, staying, cells)
    and are_distinct(cells)
  require count == 0
    or load_of(site, owners, request.giver) - work_in(site, staying) <= request.most_work
  claim can_move(site, owners, request, cells)
  claim count > 0 or cells.is_empty()

  spec after = handed(owners, cells, request)
  prove count > 0 or cells.is_empty() by {
    if count == 0 {
      ownership.spreads(site, owners, request.giver, cell => staying.has(cell))
    }
  }

  prove work_in(site, cells) <= request.most_work by {
    ownership.part_is_within_load(site, owners, request.giver, staying + cells)
  }

  prove ownership.is_full(site, after)
  taker_stays_connected(site, owners, request, picks, count, staying, cells)
  giver_stays_connected(site, owners, request, picks, count, staying, cells)
  prove every other in 0..site.recipients.size { is_connected(site, after, other) } by {
    if other != request.giver and other != request.taker {
      ownership.keeps_routes(site, owners, after, other)
    }
  }
}
