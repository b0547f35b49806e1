// The terms in which the package's promises are stated, and lemmas about them. None of this is
// compiled.

import ./plan { Plan, Territory }
import ./site { Recipient }

pub spec data Route { cells: List<Int> }

pub spec fn touches(touching: [(Int, Int)], a: Int, b: Int) -> Bool {
  touching.has((a, b)) or touching.has((b, a))
}

pub spec fn Route.leads(self, touching: [(Int, Int)], from: Int, to: Int) -> Bool {
  @cells.size > 0
    and @cells[0] == from
    and @cells[@cells.size - 1] == to
    and every i in 1..@cells.size { touches(touching, @cells[i - 1], @cells[i]) }
}

pub spec fn can_reach(touching: [(Int, Int)], from: Int, to: Int) -> Bool {
  any route: Route { route.leads(touching, from, to) }
}

pub spec fn can_reach_within(touching: [(Int, Int)], area: [Int], from: Int, to: Int) -> Bool {
  any route: Route {
    route.leads(touching, from, to) and every cell in route.cells { area.has(cell) }
  }
}

// The other cells of an area that would have no route to its base without this one.
pub spec fn cut_off_by(touching: [(Int, Int)], area: [Int], base: Int, cell: Int) -> [Int] {
  rest = area.filter(other => other != cell)
  rest.filter(other => not can_reach_within(touching, rest, base, other))
}

// Each territory holds its base, and has a route from there to each of its cells that stays inside.
pub spec fn are_connected(plan: Plan, touching: [(Int, Int)], recipients: [Recipient]) -> Bool {
  plan.territories.size == recipients.size and every index, territory in plan.territories {
    territory.cells.has(recipients[index].base) and every cell in territory.cells {
      can_reach_within(touching, territory.cells, recipients[index].base, cell)
    }
  }
}

// A cell belongs to one of the recipients if some base can reach it, and otherwise to nobody.
pub spec fn covers(owners: [Int?], touching: [(Int, Int)], recipients: [Recipient]) -> Bool {
  every cell, owner in owners {
    if any recipient in recipients { can_reach(touching, recipient.base, cell) } {
      owner is some(index) and 0 <= index < recipients.size
    } else {
      owner is none
    }
  }
}

// Relative to capacity, no load is higher than one that somebody had before the trades.
pub spec fn keeps_peak(territories: [Territory], recipients: [Recipient]) -> Bool {
  territories.size == recipients.size and every index, territory in territories {
    any other in 0..territories.size {
      territory.load * recipients[other].capacity
        <= territories[other].load_before_trades * recipients[index].capacity
    }
  }
}

// The source has less work than before. Whoever has more is still less loaded than the source was,
// relative to their capacities.
pub spec fn is_fair_trade(
  recipients: [Recipient],
  source: Int,
  before: [Int],
  after: [Int],
) -> Bool {
  opaque

  before.size == recipients.size
    and after.size == recipients.size
    and 0 <= source < recipients.size
    and after[source] < before[source]
    and every index, load in after {
      load <= before[index]
        or load * recipients[source].capacity < before[source] * recipients[index].capacity
    }
}

// Relative to capacity, each load is no higher than one that somebody had before.
pub spec fn is_under_peak(recipients: [Recipient], before: [Int], after: [Int]) -> Bool {
  opaque

  before.size == recipients.size and after.size == recipients.size and every index, load in after {
    any other in 0..before.size {
      load * recipients[other].capacity <= before[other] * recipients[index].capacity
    }
  }
}

pub proof fn reports_peak(
  territories: [Territory],
  recipients: [Recipient],
  before: [Int],
  after: [Int],
) {
  require is_under_peak(recipients, before, after) and territories.size == recipients.size
  require every index, territory in territories {
    before.get(index) == territory.load_before_trades and after.get(index) == territory.load
  }

  claim keeps_peak(territories, recipients)
}

pub proof fn extend_route(touching: [(Int, Int)], area: [Int], from: Int, to: Int, next: Int) {
  require can_reach_within(touching, area, from, to)
    and touches(touching, to, next)
    and area.has(next)
  claim can_reach_within(touching, area, from, next)

  prove every route: Route {
    if route.leads(touching, from, to) and every cell in route.cells { area.has(cell) } {
      can_reach_within(touching, area, from, next)
    }
  } by {
    spec longer = Route { cells: route.cells + [next] }
    prove longer.leads(touching, from, next)
    prove every cell in longer.cells { area.has(cell) }
  }
}

// A route can't leave a group of cells that has no way out within the area.
pub proof fn stays_among(
  touching: [(Int, Int)],
  area: [Int],
  from: Int,
  to: Int,
  is_among: fn(Int) -> Bool,
) {
  require not area.has(from) or is_among(from)
  require every a in area {
    every b in area {
      if is_among(a) and touches(touching, a, b) { is_among(b) }
    }
  }

  claim if can_reach_within(touching, area, from, to) { is_among(to) }

  prove every route: Route {
    if route.leads(touching, from, to) and every cell in route.cells { area.has(cell) } {
      is_among(to)
    }
  } by {
    prove every at in 0..route.cells.size { is_among(route.cells[at]) }
  }
}
