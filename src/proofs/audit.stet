// Shows that the audit's checks on single cells and pairs add up to the rules about whole routes.

part of audit

spec fn bases_are_owned(owners: [Int?], recipients: [Recipient]) -> Bool {
  every index, recipient in recipients { owners.get(recipient.base) == some(some(index)) }
}

spec fn is_owned(owners: [Int?], cell: Int) -> Bool {
  0 <= cell < owners.size and owners[cell] is not none
}

spec fn is_closed(owners: [Int?], touching: [(Int, Int)]) -> Bool {
  every pair in touching { is_owned(owners, pair.0) == is_owned(owners, pair.1) }
}

spec fn is_way_down(
  owners: [Int?],
  touching: [(Int, Int)],
  steps: [Int],
  cell: Int,
  next: Int,
) -> Bool {
  steps.size == owners.size
    and 0 <= cell < owners.size
    and 0 <= next < owners.size
    and owners[next] == owners[cell]
    and steps[next] < steps[cell]
    and touches(touching, next, cell)
}

spec fn descends_at(
  owners: [Int?],
  touching: [(Int, Int)],
  recipients: [Recipient],
  steps: [Int],
  cell: Int,
) -> Bool {
  steps.size == owners.size
    and 0 <= cell < owners.size
    and if owners[cell] is some(index) {
      0 <= index < recipients.size
        and steps[cell] >= 0
        and (cell == recipients[index].base
          or any next in 0..owners.size { is_way_down(owners, touching, steps, cell, next) })
    }
}

spec fn descends(
  owners: [Int?],
  touching: [(Int, Int)],
  recipients: [Recipient],
  steps: [Int],
) -> Bool {
  steps.size == owners.size
    and every cell in 0..owners.size { descends_at(owners, touching, recipients, steps, cell) }
}

pub spec fn has_evidence(
  owners: [Int?],
  touching: [(Int, Int)],
  recipients: [Recipient],
  steps: [Int],
) -> Bool {
  bases_are_owned(owners, recipients)
    and is_closed(owners, touching)
    and descends(owners, touching, recipients, steps)
}

// The audit never refuses what the searches make.
pub proof fn survey_is_evidence(site: Site, owners: [Int?], survey: Survey) {
  require ownership.is_sound(site, owners) and survey.has_room(site)
  require every territory in 0..site.recipients.size { survey.is_current(site, owners, territory) }
  claim has_evidence(owners, site.touching, site.recipients, survey.steps)

  prove every cell in 0..owners.size {
    descends_at(owners, site.touching, site.recipients, survey.steps, cell)
  } by {
    if owners[cell] is some(territory) { prove survey.describes(site, owners, territory) }
  }
}

proof fn strains_are_ordered(peak: Strain, earlier: Strain, later: Strain) {
  claim if not peak.is_below(earlier) and peak.is_below(later) { earlier.is_below(later) }
}

spec fn way_down_from(owners: [Int?], touching: [(Int, Int)], steps: [Int], cell: Int) -> Int? {
  range_list(0, owners.size).find_where(next => is_way_down(owners, touching, steps, cell, next))
}

// Follows the ways down from a cell, which can only end at its owner's base.
spec fn route_to(
  owners: [Int?],
  touching: [(Int, Int)],
  steps: [Int],
  base: Int,
  cell: Int,
) -> Route {
  decreases max(steps.get(cell) else 0, 0)

  if cell == base or (steps.get(cell) else 0) <= 0 { return Route { cells: [cell] } }
  next = way_down_from(owners, touching, steps, cell) else return Route { cells: [cell] }
  Route { cells: route_to(owners, touching, steps, base, next).cells + [cell] }
}

proof fn route_stays_inside(
  owners: [Int?],
  touching: [(Int, Int)],
  recipients: [Recipient],
  steps: [Int],
  index: Int,
  cell: Int,
) {
  require descends(owners, touching, recipients, steps)
  require 0 <= cell < owners.size and owners[cell] == index and 0 <= index < recipients.size
  decreases max(steps[cell], 0)

  spec route = route_to(owners, touching, steps, recipients[index].base, cell)
  claim route.leads(touching, recipients[index].base, cell)
  claim every stop in route.cells { 0 <= stop < owners.size and owners[stop] == index }

  if cell != recipients[index].base {
    if way_down_from(owners, touching, steps, cell) is some(next) {
      route_stays_inside(owners, touching, recipients, steps, index, next)
    }
  }
}

proof fn territories_are_connected(
  plan: Plan,
  touching: [(Int, Int)],
  recipients: [Recipient],
  steps: [Int],
) {
  require plan.territories.size == recipients.size
  require every index, territory in plan.territories {
    territory.cells == owned_by(plan.owners, index)
  }

  require bases_are_owned(plan.owners, recipients)
  require descends(plan.owners, touching, recipients, steps)
  claim are_connected(plan, touching, recipients)

  prove every index, territory in plan.territories {
    territory.cells.has(recipients[index].base)
  } by {
    is_listed(plan.owners, index, recipients[index].base)
  }

  prove every index, territory in plan.territories {
    every cell in territory.cells {
      can_reach_within(touching, territory.cells, recipients[index].base, cell)
    }
  } by {
    route_stays_inside(plan.owners, touching, recipients, steps, index, cell)
    spec route = route_to(plan.owners, touching, steps, recipients[index].base, cell)
    prove every stop in route.cells { territory.cells.has(stop) } by {
      is_listed(plan.owners, index, stop)
    }
  }
}

// A route that starts on an owned cell never comes to a free one.
proof fn route_is_owned(
  owners: [Int?],
  touching: [(Int, Int)],
  route: Route,
  from: Int,
  to: Int,
  at: Int,
) {
  require is_closed(owners, touching) and is_owned(owners, from)
  require route.leads(touching, from, to) and 0 <= at < route.cells.size
  decreases at
  claim is_owned(owners, route.cells[at])

  if at > 0 { route_is_owned(owners, touching, route, from, to, at - 1) }
}

proof fn reached_cell_is_owned(owners: [Int?], touching: [(Int, Int)], from: Int, to: Int) {
  require is_closed(owners, touching) and is_owned(owners, from)
  claim if can_reach(touching, from, to) { is_owned(owners, to) }

  prove every route: Route {
    if route.leads(touching, from, to) { is_owned(owners, to) }
  } by {
    route_is_owned(owners, touching, route, from, to, route.cells.size - 1)
  }
}

proof fn reachable_cells_are_covered(
  owners: [Int?],
  touching: [(Int, Int)],
  recipients: [Recipient],
  steps: [Int],
) {
  require bases_are_owned(owners, recipients) and is_closed(owners, touching)
  require descends(owners, touching, recipients, steps)
  claim covers(owners, touching, recipients)

  prove every cell, owner in owners {
    if owner is some(index) {
      0 <= index < recipients.size and can_reach(touching, recipients[index].base, cell)
    }
  } by {
    if owner is some(its_owner) {
      route_stays_inside(owners, touching, recipients, steps, its_owner, cell)
    }
  }

  prove every cell, owner in owners {
    every recipient in recipients {
      if can_reach(touching, recipient.base, cell) { owner is not none }
    }
  } by {
    reached_cell_is_owned(owners, touching, recipient.base, cell)
  }
}
