// Checks a finished plan against the caller's own lists, in linear time. The searches that make a
// plan aren't proved, but these checks are, so a bug there can't get a broken plan to the caller.

part proofs/audit

import ./ownership { is_listed }
import ./plan { Plan, Territory, owned_by }
import ./rules { Route, are_connected, can_reach, can_reach_within, covers, keeps_peak, touches }
import ./site { Recipient }
import ./strain { Strain }

// `steps` is the evidence, and needn't be trusted: each owned cell but a base has to touch a cell
// that has the same owner and fewer steps.
pub fn has_sound_territories(
  plan: Plan,
  touching: [(Int, Int)],
  recipients: [Recipient],
  steps: [Int],
) -> Bool {
  proved require plan.territories.size == recipients.size
  proved require every index, territory in plan.territories {
    territory.cells == owned_by(plan.owners, index)
  }

  claim if result { are_connected(plan, touching, recipients) }
  claim if result { covers(plan.owners, touching, recipients) }

  is_sound = owns_bases(plan.owners, recipients)
    and leaves_no_free_neighbor(plan.owners, touching)
    and descends_to_bases(plan.owners, touching, recipients, steps)
  if not is_sound { return false }
  proof territories_are_connected(plan, touching, recipients, steps)
  proof reachable_cells_are_covered(plan.owners, touching, recipients, steps)
  true
}

fn owns_bases(owners: [Int?], recipients: [Recipient]) -> Bool {
  claim result == bases_are_owned(owners, recipients)

  for index, recipient in recipients {
    if owners.get(recipient.base) != some(some(index)) { return false }
  }

  true
}

fn leaves_no_free_neighbor(owners: [Int?], touching: [(Int, Int)]) -> Bool {
  claim if result { is_closed(owners, touching) }

  touching.all(((a, b)) => (owners[a] is none) == (owners[b] is none))
}

fn descends_to_bases(
  owners: [Int?],
  touching: [(Int, Int)],
  recipients: [Recipient],
  steps: [Int],
) -> Bool {
  claim if result { descends(owners, touching, recipients, steps) }

  if steps.size != owners.size { return false }
  var way_down = List<Int?>.filled(owners.size, none)
  for (a, b) in touching {
    invariant every cell, way in way_down {
      if way is some(next) { is_way_down(owners, touching, steps, cell, next) }
    }

    if owners[a] != owners[b] { continue }
    if steps[b] < steps[a] { way_down[a] = b }
    if steps[a] < steps[b] { way_down[b] = a }
  }

  for cell, owner in owners {
    index = owner else continue
    recipient = recipients.get(index) else return false
    if steps[cell] < 0 or (cell != recipient.base and way_down[cell] is none) { return false }
  }

  true
}

pub fn has_no_higher_peak(territories: [Territory], recipients: [Recipient]) -> Bool {
  require territories.size == recipients.size
  claim if result { keeps_peak(territories, recipients) }

  before = List.filled_by(territories.size, index => {
    Strain { load: territories[index].load_before_trades, capacity: recipients[index].capacity }
  })

  var peak = 0
  for index, strain in before {
    if before[peak].is_below(strain) { peak = index }
  }

  for index, territory in territories {
    after = Strain { load: territory.load, capacity: recipients[index].capacity }
    if before[peak].is_below(after) { return false }
  }

  true
}
