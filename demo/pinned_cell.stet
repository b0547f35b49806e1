// Replans a street on which one customer has given their crew a key.

import territories { Recipient }

fn main() {
  workloads = List.filled(6, 1)
  touching = List.filled_by(5, cell => (cell, cell + 1))
  crews = [0, 5].map(base => Recipient { base, capacity: 1 })
  previous: List<Int?> = [0, 0, 0, 0, 0, 1]

  // Crew 0 has the key to cell 3. Without the pin, that cell would go to crew 1.
  today = territories.replan(workloads, touching, crews, previous, pins: [3])
  for crew, territory in today.plan.territories {
    Console.print("crew {crew} has cells {territory.cells}")
  }
}
