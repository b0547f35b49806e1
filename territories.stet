// Divides a map of weighted cells into one connected territory around each base, and trades border
// cells to even out the workloads.

pub module

import ./src/audit
import ./src/growth
import ./src/passages
import ./src/plan
import ./src/rules
import ./src/site { Site }
import ./src/trading

pub type Recipient = site.Recipient
pub type Problem = site.Problem
pub type Plan = plan.Plan
pub type Territory = plan.Territory
pub type Passage = passages.Passage
pub type Obstacle = passages.Obstacle

// Gives each recipient a connected territory around its base. A cell's number is its position in
// `workloads`, and each pair in `touching` joins two cells both ways.
pub fn divide(workloads: [Int], touching: [(Int, Int)], recipients: [Recipient]) -> Plan
    fails Problem {
  claim succeeds == site.is_valid(workloads, touching, recipients)
  claim if succeeds {
    result.territories.size == recipients.size and result.agrees_with_owners(workloads)
  }

  claim if succeeds { rules.are_connected(result, touching, recipients) }
  claim if succeeds {
    result.owners.size == workloads.size and rules.covers(result.owners, touching, recipients)
  }

  claim if succeeds { rules.keeps_peak(result.territories, recipients) }
  claim if succeeds {
    result.starts_from(growth.grow(Site.new(workloads, touching, recipients)), workloads)
  }

  claim if succeeds {
    every passage in result.passages {
      passages.is_in_the_way(Site.new(workloads, touching, recipients), result.owners, passage)
    }
  }

  claim never panics
  claim terminates

  checked = Site.new(workloads, touching, recipients)
  grown = growth.grow(checked)
  var traded = trading.balance(checked, grown)
  blocking = passages.find(checked, edit traded)
  finished = plan.describe(checked, grown, traded.owners, blocking)

  // The audit takes each cell's steps from its base as evidence, so those have to be up to date.
  traded.refresh_all(checked)
  proof audit.survey_is_evidence(checked, traded.owners, traded.survey)
  prove rules.keeps_peak(finished.territories, recipients)
  is_sound = finished.owners.size == workloads.size
    and audit.has_sound_territories(finished, touching, recipients, traded.survey.steps)
    and audit.has_no_higher_peak(finished.territories, recipients)
  if not is_sound {
    panic("the plan breaks one of this package's rules, which is a bug in the package")
  }

  finished
}
