// The terms in which growth and trading describe who owns what, and lemmas about them. None of this
// is compiled.

import ./plan { owned_by }
import ./rules { Route, can_reach_within, touches }
import ./site { Site }

pub spec fn owns(owners: [Int?], territory: Int, cell: Int) -> Bool {
  0 <= cell < owners.size and owners[cell] == territory
}

pub spec fn is_territory(site: Site, territory: Int) -> Bool {
  0 <= territory < site.recipients.size
}

pub spec fn base_of(site: Site, territory: Int) -> Int {
  if is_territory(site, territory) { site.recipients[territory].base } else { -1 }
}

pub spec fn work_at(site: Site, cell: Int) -> Int { site.workloads.get(cell) else 0 }

pub spec fn work_in(site: Site, cells: [Int]) -> Int { cells.sum(cell => work_at(site, cell)) }

pub spec fn load_of(site: Site, owners: [Int?], territory: Int) -> Int {
  opaque

  range_list(0, site.workloads.size)
    .sum(cell => if owns(owners, territory, cell) { work_at(site, cell) } else { 0 })
}

// There's an item for each cell, and each owner is one of the recipients.
pub spec fn fits(site: Site, owners: [Int?]) -> Bool {
  owners.size == site.workloads.size and every owner in owners {
    if owner is some(territory) { is_territory(site, territory) }
  }
}

pub spec fn borders(site: Site, owners: [Int?], territory: Int, cell: Int) -> Bool {
  any own in 0..owners.size { owns(owners, territory, own) and site.joins(own, cell) }
}

// Whether a territory has a route from its base to this cell that stays inside it.
pub spec fn reaches(site: Site, owners: [Int?], territory: Int, cell: Int) -> Bool {
  opaque

  can_reach_within(site.touching, owned_by(owners, territory), base_of(site, territory), cell)
}

// The cells of a territory's area that hang on this one.
pub spec fn branch(site: Site, area: [Int], territory: Int, cell: Int) -> [Int] {
  opaque

  claim every other in result { other != cell and area.has(other) }

  rules.cut_off_by(site.touching, area, base_of(site, territory), cell)
}

pub spec fn is_connected(site: Site, owners: [Int?], territory: Int) -> Bool {
  opaque

  claim if result { owns(owners, territory, base_of(site, territory)) }

  owns(owners, territory, base_of(site, territory)) and every cell in 0..owners.size {
    if owns(owners, territory, cell) { reaches(site, owners, territory, cell) }
  }
}

pub spec fn are_connected(site: Site, owners: [Int?]) -> Bool {
  fits(site, owners)
    and every territory in 0..site.recipients.size { is_connected(site, owners, territory) }
}

// Each cell that had an owner has the same one.
pub spec fn adds_to(before: [Int?], after: [Int?]) -> Bool {
  after.size == before.size
    and every cell, owner in before { owner is none or after[cell] == owner }
}

// No owned cell touches a free one.
pub spec fn is_full(site: Site, owners: [Int?]) -> Bool {
  opaque

  every a in 0..owners.size {
    every b in 0..owners.size {
      if site.joins(a, b) and owners[a] is not none { owners[b] is not none }
    }
  }
}

// What growth brings about, and every handover keeps.
pub spec fn is_sound(site: Site, owners: [Int?]) -> Bool {
  fits(site, owners)
    and is_full(site, owners)
    and every territory in 0..site.recipients.size { is_connected(site, owners, territory) }
}

pub proof fn is_listed(owners: [Int?], territory: Int, cell: Int) {
  claim owned_by(owners, territory).has(cell) == owns(owners, territory, cell)
}

pub proof fn reaches_base(site: Site, owners: [Int?], territory: Int) {
  require owns(owners, territory, base_of(site, territory))
  claim reaches(site, owners, territory, base_of(site, territory))

  spec base = base_of(site, territory)
  is_listed(owners, territory, base)
  prove Route { cells: [base] }.leads(site.touching, base, base)
}

pub proof fn reaches_next(site: Site, owners: [Int?], territory: Int, cell: Int, next: Int) {
  require reaches(site, owners, territory, cell)
  require site.joins(cell, next) and owns(owners, territory, next)
  claim reaches(site, owners, territory, next)

  is_listed(owners, territory, next)
  rules.extend_route(
    site.touching,
    owned_by(owners, territory),
    base_of(site, territory),
    cell,
    next,
  )
}

// If something is true of the base, and spreads from cell to cell inside the territory, then it's
// true of the whole territory.
pub proof fn spreads(site: Site, owners: [Int?], territory: Int, holds: fn(Int) -> Bool) {
  require is_connected(site, owners, territory) and holds(base_of(site, territory))
  require every a in 0..owners.size {
    every b in 0..owners.size {
      if site.joins(a, b)
          and owns(owners, territory, a)
          and owns(owners, territory, b)
          and holds(a) {
        holds(b)
      }
    }
  }

  claim every cell in 0..owners.size {
    if owns(owners, territory, cell) { holds(cell) }
  }

  spec area = owned_by(owners, territory)
  prove every cell in 0..owners.size {
    if owns(owners, territory, cell) { holds(cell) }
  } by {
    rules.stays_among(site.touching, area, base_of(site, territory), cell, holds)
  }
}

// A territory that loses no cell can still get to all that it had.
pub proof fn keeps_routes(site: Site, before: [Int?], after: [Int?], territory: Int) {
  require is_connected(site, before, territory)
  require every cell in 0..before.size {
    if owns(before, territory, cell) { owns(after, territory, cell) }
  }

  claim every cell in 0..before.size {
    if owns(before, territory, cell) { reaches(site, after, territory, cell) }
  }

  reaches_base(site, after, territory)
  prove every a in 0..before.size {
    every b in 0..before.size {
      if site.joins(a, b) and owns(after, territory, b) and reaches(site, after, territory, a) {
        reaches(site, after, territory, b)
      }
    }
  } by {
    reaches_next(site, after, territory, a, b)
  }

  spreads(site, before, territory, cell => reaches(site, after, territory, cell))
}

pub proof fn load_is_in_range(site: Site, owners: [Int?], territory: Int) {
  claim 0 <= load_of(site, owners, territory) <= Int.max_value()

  spec cells = range_list(0, site.workloads.size)
  prove cells.sum(cell => work_at(site, cell)) == site.workloads.sum()
}

// How giving one cell to `taker` changes each load.
pub proof fn loads_follow_cell(site: Site, owners: [Int?], cell: Int, taker: Int, territory: Int) {
  require 0 <= cell < owners.size and owners.size == site.workloads.size

  spec after = owners.with_item_at(cell, some(taker))
  claim load_of(site, after, territory)
    == load_of(site, owners, territory)
      + (if territory == taker { site.workloads[cell] } else { 0 })
      - (if owners[cell] == territory { site.workloads[cell] } else { 0 })
}

pub spec fn are_distinct(cells: [Int]) -> Bool {
  every j in 0..cells.size {
    every i in 0..j { cells[i] != cells[j] }
  }
}

// Whether this has each of the territory's cells once, and no others.
pub spec fn lists(cells: [Int], owners: [Int?], territory: Int) -> Bool {
  are_distinct(cells)
    and (every cell in cells { owns(owners, territory, cell) })
    and every cell in 0..owners.size {
      if owns(owners, territory, cell) { cells.has(cell) }
    }
}

// The order in which cells are listed doesn't change their work.
pub proof fn work_in_any_order(site: Site, cells: [Int]) {
  require are_distinct(cells) and every cell in cells { 0 <= cell < site.workloads.size }
  decreases cells.size

  spec all = range_list(0, site.workloads.size)
  claim work_in(site, cells)
    == all.sum(cell => if cells.has(cell) { work_at(site, cell) } else { 0 })

  if cells.last() is some(last) {
    spec rest = cells[..cells.size - 1]
    work_in_any_order(site, rest)
    sum_differs_at(
      all,
      last,
      cell => if rest.has(cell) { work_at(site, cell) } else { 0 },
      cell => if cells.has(cell) { work_at(site, cell) } else { 0 },
    )
  }
}

pub proof fn load_is_listed_work(site: Site, owners: [Int?], territory: Int, cells: [Int]) {
  require owners.size == site.workloads.size and lists(cells, owners, territory)
  claim load_of(site, owners, territory) == work_in(site, cells)

  work_in_any_order(site, cells)
}

pub proof fn load_is_owned_work(site: Site, owners: [Int?], territory: Int) {
  require owners.size == site.workloads.size
  claim load_of(site, owners, territory) == work_in(site, owned_by(owners, territory))
}

pub proof fn branch_is_within_load(site: Site, owners: [Int?], territory: Int, cell: Int) {
  require owners.size == site.workloads.size and owns(owners, territory, cell)
  claim work_in(site, branch(site, owned_by(owners, territory), territory, cell))
      + site.workloads[cell]
    <= load_of(site, owners, territory)

  spec area = owned_by(owners, territory)
  spec rest = area.filter(other => other != cell)
  load_is_owned_work(site, owners, territory)
  is_listed(owners, territory, cell)
  prove work_in(site, rest) + site.workloads[cell] <= work_in(site, area)
  prove work_in(site, branch(site, area, territory, cell)) <= work_in(site, rest) by {
    unfold branch(site, area, territory, cell)
  }
}

// A group of cells hangs on `cell` if it doesn't have the base, and that's its only way out.
pub proof fn hangs_on(
  site: Site,
  owners: [Int?],
  territory: Int,
  cell: Int,
  is_in_group: fn(Int) -> Bool,
) {
  require owners.size == site.workloads.size
  require not is_in_group(base_of(site, territory)) and not is_in_group(cell)
  require every a in 0..owners.size {
    every b in 0..owners.size {
      if is_in_group(a) and site.joins(a, b) and owns(owners, territory, b) {
        b == cell or is_in_group(b)
      }
    }
  }

  spec area = owned_by(owners, territory)
  claim branch(site, area, territory, cell)
      .sum(other => if is_in_group(other) { work_at(site, other) } else { 0 })
    == area.sum(other => if is_in_group(other) { work_at(site, other) } else { 0 })

  spec rest = area.filter(other => other != cell)
  spec base = base_of(site, territory)

  prove every other in rest {
    if is_in_group(other) { not can_reach_within(site.touching, rest, base, other) }
  } by {
    rules.stays_among(site.touching, rest, base, other, each => not is_in_group(each))
  }

  unfold branch(site, area, territory, cell)
}

pub proof fn part_is_within_load(site: Site, owners: [Int?], territory: Int, cells: [Int]) {
  require owners.size == site.workloads.size
    and are_distinct(cells)
    and every cell in cells { owns(owners, territory, cell) }
  claim 0 <= work_in(site, cells) <= load_of(site, owners, territory) <= Int.max_value()
  claim cells.size <= owners.size

  work_in_any_order(site, cells)
  load_is_in_range(site, owners, territory)
  pigeonhole_in_range(cells, cell => cell, 0, owners.size)
}
