// Divides a map of weighted cells into one connected territory around each base, and trades border
// cells to even out the workloads.

pub module

import ./src/audit
import ./src/changes
import ./src/division { Division }
import ./src/growth
import ./src/keeping
import ./src/ownership
import ./src/passages
import ./src/pinning
import ./src/plan
import ./src/replanning
import ./src/rules
import ./src/site { Site }
import ./src/trading

pub type Recipient = site.Recipient
pub type Problem = site.Problem
pub type Plan = plan.Plan
pub type Territory = plan.Territory
pub type Passage = passages.Passage
pub type Obstacle = passages.Obstacle
pub type Change = changes.Change
pub type Cause = changes.Cause

pub data Replan {
  plan: Plan,
  // Each cell whose owner differs from its previous one, in rising order.
  changes: List<Change>,
  // Whether replanning from this plan, with the same pins and no limit, would move a cell.
  is_held_back: Bool,
}

// Gives each recipient a connected territory around its base. A cell's number is its position in
// `workloads`, and each pair in `touching` joins two cells both ways.
pub fn divide(workloads: [Int], touching: [(Int, Int)], recipients: [Recipient]) -> Plan
    fails Problem {
  claim succeeds == site.is_valid(workloads, touching, recipients)
  claim if succeeds {
    result.territories.size == recipients.size and result.agrees_with_owners(workloads)
  }

  claim if succeeds { rules.are_connected(result, touching, recipients) }
  claim if succeeds {
    result.owners.size == workloads.size and rules.covers(result.owners, touching, recipients)
  }

  claim if succeeds { rules.keeps_peak(result.territories, recipients) }
  claim if succeeds {
    result.starts_from(growth.grow(Site.new(workloads, touching, recipients)), workloads)
  }

  claim if succeeds {
    every passage in result.passages {
      passages.is_in_the_way(Site.new(workloads, touching, recipients), result.owners, passage)
    }
  }

  claim never panics
  claim terminates

  checked = Site.new(workloads, touching, recipients)
  grown = growth.grow(checked)
  finish(checked, touching, grown, trading.balance(checked, grown))
}

// Divides today's map, going on from earlier territories. `previous` has each cell's owner then, as
// a position among today's recipients, or none if the cell is new or its recipient has left.
// `limit` is the most cells that may be traded away from an owner who could have kept them. The
// cells in `pins` are never traded, though a change to the map or the bases can force one to move.
pub fn replan(
  workloads: [Int],
  touching: [(Int, Int)],
  recipients: [Recipient],
  previous: [Int?],
  limit: Int? = none,
  pins: [Int] = [],
) -> Replan fails Problem {
  claim succeeds
    == (site.is_valid(workloads, touching, recipients)
      and site.is_valid_replan(workloads.size, recipients.size, previous, limit, pins))
  claim if succeeds {
    today = Site.new(workloads, touching, recipients)
    keeps_rules(result.plan, today, growth.grow_from(today, keeping.keep(today, previous)))
  }

  claim if succeeds {
    today = Site.new(workloads, touching, recipients)
    changes.are_exact(result.changes, previous, keeping.keep(today, previous), result.plan.owners)
  }

  claim if succeeds and limit is some(most) {
    result.changes.count(change => change.cause == :traded) <= most
  }

  claim if succeeds {
    every change in result.changes {
      if pins.has(change.cell) { change.cause != :traded }
    }
  }

  // Whatever the changes say, only keeping and growth can take a pinned cell from its crew.
  claim if succeeds {
    today = Site.new(workloads, touching, recipients)
    grown = growth.grow_from(today, keeping.keep(today, previous))
    every pin in pins {
      if grown[pin] == previous[pin] { result.plan.owners[pin] == previous[pin] }
    }
  }

  claim if succeeds {
    result.is_held_back
      != is_finished(Site.new(workloads, touching, recipients), result.plan.owners, pins)
  }

  claim if succeeds and is_finished(Site.new(workloads, touching, recipients), previous, pins) {
    result.plan.owners == previous
  }

  claim never panics
  claim terminates

  checked = Site.new(workloads, touching, recipients)
  checked.check_replan(previous, limit, pins)
  kept = keeping.keep(checked, previous)
  grown = growth.grow_from(checked, kept)
  traded = replanning.rebalance(checked, previous, kept, grown, limit, pins)
  proof keeping.traded_was_previous(checked, previous, kept, traded.owners)
  finished = finish(checked, touching, grown, traded)
  Replan {
    changes: changes.list(previous, kept, finished.owners),
    is_held_back: replanning.would_trade(checked, finished.owners, pins),
    plan: finished,
  }
}

// These owners break no rule, and trading finds nothing to do.
spec fn is_finished(checked: Site, owners: [Int?], pins: [Int]) -> Bool {
  ownership.is_sound(checked, owners)
    and pinning.are_on_map(pins, checked.workloads.size)
    and not replanning.would_trade(checked, owners, pins)
}

// All that `divide` claims of its plan, given the owners that growth left.
spec fn keeps_rules(finished: Plan, checked: Site, grown: [Int?]) -> Bool {
  finished.territories.size == checked.recipients.size
    and finished.agrees_with_owners(checked.workloads)
    and rules.are_connected(finished, checked.touching, checked.recipients)
    and finished.owners.size == checked.workloads.size
    and rules.covers(finished.owners, checked.touching, checked.recipients)
    and rules.keeps_peak(finished.territories, checked.recipients)
    and finished.starts_from(grown, checked.workloads)
    and every passage in finished.passages {
      passages.is_in_the_way(checked, finished.owners, passage)
    }
}

// Finds the passages, writes out the plan and audits it.
fn finish(checked: Site, touching: [(Int, Int)], grown: [Int?], take traded: Division) -> Plan {
  proved require touching == checked.touching and ownership.fits(checked, grown)
  proved require traded.is_valid(checked) and ownership.is_sound(checked, traded.owners)
  spec grown_loads = Division.new(checked, grown).loads
  proved require rules.is_under_peak(checked.recipients, grown_loads, traded.loads)
  claim keeps_rules(result, checked, grown)
  claim result.owners == old traded.owners

  blocking = passages.find(checked, edit traded)
  finished = plan.describe(checked, grown, traded.owners, blocking)
  proof rules.reports_peak(finished.territories, checked.recipients, grown_loads, traded.loads)
  check_plan(checked, touching, finished, traded)
  finished
}

fn check_plan(checked: Site, touching: [(Int, Int)], finished: Plan, take traded: Division) {
  proved require touching == checked.touching and finished.owners == traded.owners
  proved require traded.is_valid(checked) and ownership.is_sound(checked, traded.owners)
  proved require finished.agrees_with_owners(checked.workloads)
  proved require rules.keeps_peak(finished.territories, checked.recipients)
  proved require every territory in finished.territories {
    territory.load >= 0 and territory.load_before_trades >= 0
  }

  claim rules.are_connected(finished, checked.touching, checked.recipients)
  claim rules.covers(finished.owners, checked.touching, checked.recipients)
  claim never panics

  // The audit takes each cell's steps from its base as evidence, so those have to be up to date.
  traded.refresh_all(checked)
  proof audit.survey_is_evidence(checked, traded.owners, traded.survey)
  is_sound = finished.owners.size == checked.workloads.size
    and audit.has_sound_territories(finished, touching, checked.recipients, traded.survey.steps)
    and audit.has_no_higher_peak(finished.territories, checked.recipients)
  if not is_sound {
    panic("the plan breaks one of this package's rules, which is a bug in the package")
  }
}
