// Plans a street for four crews, and replans it when one of them leaves.

import territories { Recipient }

fn main() {
  workloads = List.filled(12, 1)
  touching = List.filled_by(11, cell => (cell, cell + 1))
  crews = [1, 4, 7, 10].map(base => Recipient { base, capacity: 1 })
  yesterday = territories.divide(workloads, touching, crews)

  // The crew at cell 4 leaves. An owner is a position among today's crews, so the later ones move
  // up, and the cells of the one that left have none.
  staying = crews.filter(crew => crew.base != 4)
  previous = yesterday.owners.map(owner => staying.find(crews[try owner]))

  today = territories.replan(workloads, touching, staying, previous, limit: 1)
  for change in today.changes {
    Console.print(
      "cell {change.cell} is {change.cause} from {name(change.from)} to {name(change.to)}"
    )
  }

  Console.print("loads: {today.plan.territories.map(territory => territory.load)}")
  Console.print("held back by the limit: {today.is_held_back}")
}

fn name(owner: Int?) -> Text {
  if owner is some(crew) { "crew {crew}" } else { "nobody" }
}
