// Divides large maps, to catch work that grows too fast with size and balancing that stops early.

import random
import territories { Recipient }

data Town { side: Size, crews: Size, idle_share: F64, wall_share: F64 }

// Returns whether the highest load is within 1% of the mean.
fn is_shared_evenly(town: Town) -> Bool {
  var rng = random.new(7), touching = List<(Int, Int)>()
  size = town.side * town.side
  for cell in 0..size {
    if cell % town.side > 0 and not rng.chance(town.wall_share) { touching.push((cell - 1, cell)) }
    if cell >= town.side and not rng.chance(town.wall_share) {
      touching.push((cell - town.side, cell))
    }
  }

  workloads =
    List.filled_by(size, _ => if rng.chance(town.idle_share) { 0 } else { 1 + rng.below(9) })
  bases = rng.sample(List.filled_by(size, cell => cell), town.crews)
  recipients = bases.map(base => Recipient { base, capacity: 1 })

  start = Clock.monotonic()
  loads = territories.divide(workloads, touching, recipients).territories.map(each => each.load)
  highest = loads.max() else panic("a town has crews")
  mean = loads.sum() / town.crews
  Console.print("{town}: highest {highest}, mean {mean}, in {Clock.monotonic() - start}")
  highest * 100 <= mean * 101
}

fn main() -> u8 {
  towns = [
    Town { side: 1000, crews: 100, idle_share: 0.0, wall_share: 0.0 },
    Town { side: 300, crews: 300, idle_share: 0.0, wall_share: 0.0 },
    Town { side: 300, crews: 30, idle_share: 0.9, wall_share: 0.2 },
  ]

  if towns.all(is_shared_evenly) { 0 } else { 1 }
}
