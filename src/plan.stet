// The answer that the caller gets.

import ./ownership { fits, load_of, work_in }
import ./passages { Passage }
import ./site { Site }

pub data Territory {
  // In rising order. The recipient's base is among them.
  cells: List<Int>,
  // The sum of those cells' workloads.
  load: Int,
  // What its load was when the growing ended.
  load_before_trades: Int,
}

pub data Plan {
  // One for each recipient, in the order that they were given.
  territories: List<Territory>,
  // For each cell, its territory's position in that list, or none if no base can reach it.
  owners: List<Int?>,
  // The cells that no base can reach, in rising order.
  unreachable: List<Int>,
  // The narrow places that block further balancing, in order of owner, neighbor and cell.
  passages: List<Passage>,
}

// The cells that have this owner, in rising order.
pub spec fn owned_by(owners: [Int?], owner: Int?) -> [Int] {
  range_list(0, owners.size).filter(cell => owners.get(cell) == some(owner))
}

pub spec fn work_owned_by(owners: [Int?], territory: Int, workloads: [Int]) -> Int {
  owned_by(owners, territory).sum(cell => workloads.get(cell) else 0)
}

// Each `load_before_trades` is the load that these owners give.
pub spec fn Plan.starts_from(self, grown: [Int?], workloads: [Int]) -> Bool {
  every index, territory in @territories {
    territory.load_before_trades == work_owned_by(grown, index, workloads)
  }
}

// The lists and the loads say the same as `owners` does.
pub spec fn Plan.agrees_with_owners(self, workloads: [Int]) -> Bool {
  @unreachable == owned_by(@owners, none) and every index, territory in @territories {
    territory.cells == owned_by(@owners, index)
      and territory.load == territory.cells.sum(cell => workloads.get(cell) else 0)
  }
}

// Describes the `traded` owners. Only the loads are kept of the `grown` ones.
pub fn describe(site: Site, grown: [Int?], traded: [Int?], passages: [Passage]) -> Plan {
  proved require fits(site, grown) and fits(site, traded)
  claim result.owners == traded
    and result.passages == passages
    and result.territories.size == site.recipients.size
  claim result.agrees_with_owners(site.workloads) and result.starts_from(grown, site.workloads)
  claim every index, territory in result.territories {
    territory.load == load_of(site, traded, index)
      and territory.load_before_trades == load_of(site, grown, index)
  }

  claim never panics
  claim terminates

  (cells_before, _) = group_cells(grown, site.recipients.size)
  (cells, unreachable) = group_cells(traded, site.recipients.size)
  var territories = List<Territory>()
  for index in 0..site.recipients.size {
    invariant territories.size == index

    load = add_up(site, proof_only(traded), index, cells[index])
    load_before_trades = add_up(site, proof_only(grown), index, cells_before[index])
    territories.push(Territory { cells: cells[index], load, load_before_trades })
  }

  Plan { territories, owners: traded, unreachable, passages }
}

// The plan's claims and trading's each have their own way to say what a load is.
spec fn is_load(site: Site, owners: [Int?], territory: Int, load: Int) -> Bool {
  load == work_owned_by(owners, territory, site.workloads)
    and load == load_of(site, owners, territory)
}

fn add_up(site: Site, owners: ProofOnly<List<Int?>>, territory: Int, cells: [Int]) -> Int {
  proved require owners.size == site.workloads.size and cells == owned_by(owners, territory)
  claim is_load(site, owners, territory, result)

  proof ownership.load_is_owned_work(site, owners, territory)
  proof ownership.load_is_in_range(site, owners, territory)
  var total = 0
  for at, cell in cells {
    invariant total == work_in(site, cells[..at]) and total >= 0

    total += site.workloads[cell]
  }

  total
}

// Returns each territory's cells, and the cells that have no owner.
fn group_cells(owners: [Int?], territory_count: Size) -> (List<List<Int>>, List<Int>) {
  proved require every owner in owners {
    if owner is some(territory) { 0 <= territory < territory_count }
  }

  claim result.0.size == territory_count
  claim every territory, cells in result.0 { cells == owned_by(owners, territory) }
  claim result.1 == owned_by(owners, none)

  var owned = List.filled(territory_count, List<Int>()), unowned = List<Int>()
  for cell, owner in owners {
    invariant owned.size == territory_count
    invariant every territory, cells in owned {
      cells
        == range_list(0, cell).filter(each_cell => owners.get(each_cell) == some(some(territory)))
    }

    invariant unowned
      == range_list(0, cell).filter(each_cell => owners.get(each_cell) == some(none))

    if owner is some(territory) { owned[territory].push(cell) } else { unowned.push(cell) }
  }

  (owned, unowned)
}
