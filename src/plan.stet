// The answer that the caller gets.

import ./passages { Passage }

pub data Territory {
  // In rising order. The recipient's base is among them.
  cells: List<Int>,
  // The sum of those cells' workloads.
  load: Int,
  // What its load was when the growing ended.
  load_before_trades: Int,
}

pub data Plan {
  // One for each recipient, in the order that they were given.
  territories: List<Territory>,
  // For each cell, its territory's position in that list, or none if no base can reach it.
  owners: List<Int?>,
  // The cells that no base can reach, in rising order.
  unreachable: List<Int>,
  // The narrow places that block further balancing, in order of owner, neighbor and cell.
  passages: List<Passage>,
}

// Describes the `traded` owners. Only the loads are kept of the `grown` ones.
pub fn Plan.of(
  workloads: [Int],
  territory_count: Size,
  grown: [Int?],
  traded: [Int?],
  passages: [Passage],
) -> Plan {
  (cells_before, _) = group_cells(grown, territory_count)
  (cells, unreachable) = group_cells(traded, territory_count)
  territories = List.filled_by(territory_count, territory => Territory {
    cells: cells[territory],
    load: cells[territory].sum(cell => workloads[cell]),
    load_before_trades: cells_before[territory].sum(cell => workloads[cell]),
  })

  Plan { territories, owners: traded, unreachable, passages }
}

// Returns each territory's cells, and the cells that have no owner.
fn group_cells(owners: [Int?], territory_count: Size) -> (List<List<Int>>, List<Int>) {
  var owned = List.filled(territory_count, List<Int>()), unowned = List<Int>()
  for cell, owner in owners {
    if owner is some(territory) { owned[territory].push(cell) } else { unowned.push(cell) }
  }

  (owned, unowned)
}
