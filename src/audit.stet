// Checks a finished plan against the caller's own lists, in linear time. The check is proved to
// imply the spec's rules, and the searches are proved to pass it. It stays so that a search can be
// tuned before its proof is mended, with no risk that a broken plan gets to the caller.

part proofs/audit

import ./ownership { is_listed }
import ./plan { Plan, Territory, owned_by }
import ./rules { Route, are_connected, can_reach, can_reach_within, covers, keeps_peak, touches }
import ./site { Recipient, Site, are_valid_pairs }
import ./survey { Survey }
import ./strain { Strain }

// `steps` is the evidence, and needn't be trusted: each owned cell but a base has to touch a cell
// that has the same owner and fewer steps.
pub fn has_sound_territories(
  plan: Plan,
  touching: [(Int, Int)],
  recipients: [Recipient],
  steps: [Int],
) -> Bool {
  proved require plan.territories.size == recipients.size
  proved require every index, territory in plan.territories {
    territory.cells == owned_by(plan.owners, index)
  }

  proved require are_valid_pairs(touching, plan.owners.size)
  claim result == has_evidence(plan.owners, touching, recipients, steps)
  claim if result { are_connected(plan, touching, recipients) }
  claim if result { covers(plan.owners, touching, recipients) }
  claim never panics
  claim terminates

  is_sound = owns_bases(plan.owners, recipients)
    and leaves_no_free_neighbor(plan.owners, touching)
    and descends_to_bases(plan.owners, touching, recipients, steps)
  if not is_sound { return false }
  proof territories_are_connected(plan, touching, recipients, steps)
  proof reachable_cells_are_covered(plan.owners, touching, recipients, steps)
  true
}

fn owns_bases(owners: [Int?], recipients: [Recipient]) -> Bool {
  claim result == bases_are_owned(owners, recipients)

  for index, recipient in recipients {
    if owners.get(recipient.base) != some(some(index)) { return false }
  }

  true
}

fn leaves_no_free_neighbor(owners: [Int?], touching: [(Int, Int)]) -> Bool {
  proved require are_valid_pairs(touching, owners.size)
  claim result == is_closed(owners, touching)

  touching.all(((a, b)) => (owners[a] is none) == (owners[b] is none))
}

fn descends_to_bases(
  owners: [Int?],
  touching: [(Int, Int)],
  recipients: [Recipient],
  steps: [Int],
) -> Bool {
  proved require are_valid_pairs(touching, owners.size)
  claim result == descends(owners, touching, recipients, steps)

  if steps.size != owners.size { return false }
  var way_down = List<Int?>.filled(owners.size, none)
  for at, (a, b) in touching {
    invariant every (x, y) in touching[..at] {
      if owners[x] == owners[y] {
        (steps[y] >= steps[x] or way_down[x] is not none)
          and (steps[x] >= steps[y] or way_down[y] is not none)
      }
    }

    invariant every cell, way in way_down {
      if way is some(next) { is_way_down(owners, touching, steps, cell, next) }
    }

    if owners[a] != owners[b] { continue }
    if steps[b] < steps[a] { way_down[a] = b }
    if steps[a] < steps[b] { way_down[b] = a }
  }

  for cell, owner in owners {
    index = owner else continue

    recipient = recipients.get(index) else return false
    if steps[cell] < 0 or (cell != recipient.base and way_down[cell] is none) { return false }
  }

  true
}

pub fn has_no_higher_peak(territories: [Territory], recipients: [Recipient]) -> Bool {
  require territories.size == recipients.size
  proved require every territory in territories {
    territory.load >= 0 and territory.load_before_trades >= 0
  }

  proved require every recipient in recipients { recipient.capacity >= 1 }
  claim result == keeps_peak(territories, recipients)
  claim never panics
  claim terminates

  before = List.filled_by(territories.size, index => {
    Strain { load: territories[index].load_before_trades, capacity: recipients[index].capacity }
  })

  var peak = 0
  for index, strain in before {
    invariant 0 <= peak <= index and (peak < before.size or index == 0)
    invariant every earlier in before[..index] { not before[peak].is_below(earlier) }

    prove every earlier in before[..index] {
      if before[peak].is_below(strain) { not strain.is_below(earlier) }
    } by {
      strains_are_ordered(before[peak], earlier, strain)
    }

    if before[peak].is_below(strain) { peak = index }
  }

  for index, territory in territories {
    after = Strain { load: territory.load, capacity: recipients[index].capacity }
    prove every earlier in before {
      if before[peak].is_below(after) { earlier.is_below(after) }
    } by {
      strains_are_ordered(before[peak], earlier, after)
    }

    if before[peak].is_below(after) { return false }
  }

  true
}
