// Divides a street between two crews, one of which can do three times as much.

import territories { Recipient }

fn main() {
  // Cells 0 to 4 lie along a street, and cell 5 is an island.
  workloads = [2, 1, 3, 2, 4, 7]
  touching = [(0, 1), (1, 2), (2, 3), (3, 4)]
  crews = [Recipient { base: 0, capacity: 1 }, Recipient { base: 4, capacity: 3 }]

  plan = territories.divide(workloads, touching, crews)
  for crew, territory in plan.territories {
    Console.print("crew {crew} has cells {territory.cells} and a load of {territory.load}")
  }

  Console.print("out of reach: {plan.unreachable}")
}
