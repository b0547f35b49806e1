// Who owns each cell while trading goes on, with a way to take back a trade that doesn't work out.

import ./site { Site }
import ./strain { Strain }
import ./survey { Survey }

pub data Move { cell: Int, giver: Int, taker: Int }

pub type Division {
  pub readonly owners: List<Int?>,
  pub readonly loads: List<Int>,
  // The moves that can still be undone, oldest first.
  pub readonly pending: List<Move> = [],
  // Call `refresh` before reading this for a territory.
  pub readonly survey: Survey,
  is_surveyed: List<Bool>,
}

pub fn Division.new(site: Site, take owners: List<Int?>) -> Division {
  var loads = List.filled(site.recipients.size, 0)
  for cell, owner in owners {
    if owner is some(territory) { loads[territory] += site.workloads[cell] }
  }

  is_surveyed = List.filled(site.recipients.size, false)
  Division { owners, loads, survey: Survey.new(site), is_surveyed }
}

pub fn Division.strain(self, site: Site, territory: Int) -> Strain {
  Strain { load: @loads[territory], capacity: site.recipients[territory].capacity }
}

// How much work a territory can gain and stay below a ceiling. That's 0 if it isn't below it now.
pub fn Division.room(self, site: Site, territory: Int, ceiling: Strain) -> Int {
  most = ceiling.most_load_below(site.recipients[territory].capacity)
  max(most - @loads[territory], 0)
}

// The other territories that an owned cell touches, in rising order.
pub fn Division.territories_across(self, site: Site, cell: Int) -> List<Int> {
  var across = site.neighbors(cell).filter_map(next => @owners[next])
  across.retain(territory => @owners[cell] != territory)
  across.sort()
  across.dedup()
  across
}

// Surveys a territory again if its cells have changed.
pub fn Division.refresh(edit self, site: Site, territory: Int) {
  if @is_surveyed[territory] { return }
  @survey.update(site, @owners, territory)
  @is_surveyed[territory] = true
}

pub fn Division.apply(edit self, site: Site, move: Move) {
  @reassign(site, move)
  @pending.push(move)
}

// Undoes all but the oldest `count` pending moves.
pub fn Division.roll_back(edit self, site: Site, count: Size) {
  for move in reverse @pending.split_off(count) {
    @reassign(site, Move { ..move, giver: move.taker, taker: move.giver })
  }
}

// Makes the pending moves final.
pub fn Division.commit(edit self) { @pending.clear() }

fn Division.reassign(edit self, site: Site, move: Move) {
  require @owners[move.cell] == move.giver

  @owners[move.cell] = move.taker
  @loads[move.giver] -= site.workloads[move.cell]
  @loads[move.taker] += site.workloads[move.cell]
  @is_surveyed[move.giver] = false
  @is_surveyed[move.taker] = false
}
