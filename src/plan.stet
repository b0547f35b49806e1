// The answer that the caller gets.

import ./passages { Passage }

pub data Territory {
  // In rising order. The recipient's base is among them.
  cells: List<Int>,
  // The sum of those cells' workloads.
  load: Int,
  // What its load was when the growing ended.
  load_before_trades: Int,
}

pub data Plan {
  // One for each recipient, in the order that they were given.
  territories: List<Territory>,
  // For each cell, its territory's position in that list, or none if no base can reach it.
  owners: List<Int?>,
  // The cells that no base can reach, in rising order.
  unreachable: List<Int>,
  // The narrow places that block further balancing, in order of owner, neighbor and cell.
  passages: List<Passage>,
}

// The cells that have this owner, in rising order.
pub spec fn owned_by(owners: [Int?], owner: Int?) -> [Int] {
  range_list(0, owners.size).filter(cell => owners.get(cell) == some(owner))
}

pub spec fn work_owned_by(owners: [Int?], territory: Int, workloads: [Int]) -> Int {
  owned_by(owners, territory).sum(cell => workloads.get(cell) else 0)
}

// Each `load_before_trades` is the load that these owners give.
pub spec fn Plan.starts_from(self, grown: [Int?], workloads: [Int]) -> Bool {
  every index, territory in @territories {
    territory.load_before_trades == work_owned_by(grown, index, workloads)
  }
}

// The lists and the loads say the same as `owners` does.
pub spec fn Plan.agrees_with_owners(self, workloads: [Int]) -> Bool {
  @unreachable == owned_by(@owners, none) and every index, territory in @territories {
    territory.cells == owned_by(@owners, index)
      and territory.load == territory.cells.sum(cell => workloads.get(cell) else 0)
  }
}

// Describes the `traded` owners. Only the loads are kept of the `grown` ones.
pub fn Plan.of(
  workloads: [Int],
  territory_count: Size,
  grown: [Int?],
  traded: [Int?],
  passages: [Passage],
) -> Plan {
  claim result.owners == traded and result.territories.size == territory_count
  claim result.agrees_with_owners(workloads) and result.starts_from(grown, workloads)
  claim result.passages == passages

  (cells_before, _) = group_cells(grown, territory_count)
  (cells, unreachable) = group_cells(traded, territory_count)
  territories = List.filled_by(territory_count, territory => Territory {
    cells: cells[territory],
    load: cells[territory].sum(cell => workloads[cell]),
    load_before_trades: cells_before[territory].sum(cell => workloads[cell]),
  })

  Plan { territories, owners: traded, unreachable, passages }
}

// Returns each territory's cells, and the cells that have no owner.
fn group_cells(owners: [Int?], territory_count: Size) -> (List<List<Int>>, List<Int>) {
  claim result.0.size == territory_count
  claim every territory, cells in result.0 { cells == owned_by(owners, territory) }
  claim result.1 == owned_by(owners, none)

  var owned = List.filled(territory_count, List<Int>()), unowned = List<Int>()
  for cell, owner in owners {
    invariant owned.size == territory_count
    invariant every territory, cells in owned {
      cells
        == range_list(0, cell).filter(each_cell => owners.get(each_cell) == some(some(territory)))
    }

    invariant unowned
      == range_list(0, cell).filter(each_cell => owners.get(each_cell) == some(none))

    if owner is some(territory) { owned[territory].push(cell) } else { unowned.push(cell) }
  }

  (owned, unowned)
}
