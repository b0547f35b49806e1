// The answer that the caller gets.

pub data Territory {
  // In rising order. The recipient's base is among them.
  cells: List<Int>,
  // The sum of those cells' workloads.
  load: Int,
}

pub data Plan {
  // One for each recipient, in the order that they were given.
  territories: List<Territory>,
  // For each cell, its territory's position in that list, or none if no base can reach it.
  owners: List<Int?>,
  // The cells that no base can reach, in rising order.
  unreachable: List<Int>,
}

// Lists each owner's cells and adds up their work.
pub fn Plan.of(workloads: [Int], take owners: List<Int?>, territory_count: Size) -> Plan {
  var territories = List.filled(territory_count, Territory { cells: [], load: 0 })
  var unreachable = List<Int>()
  for cell, owner in owners {
    if owner is some(territory) {
      territories[territory].cells.push(cell)
      territories[territory].load += workloads[cell]
    } else {
      unreachable.push(cell)
    }
  }

  Plan { territories, owners, unreachable }
}
