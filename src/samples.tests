// Maps for the tests to share, and plain ways to ask about them.

import random
import ./site { Recipient, Site }

pub data Sample { workloads: List<Int>, touching: List<(Int, Int)>, recipients: List<Recipient> }

pub fn Sample.site(self) -> Site { Site.new(@workloads, @touching, @recipients) }

pub fn Sample.touches(self, a: Int, b: Int) -> Bool {
  @touching.has((a, b)) or @touching.has((b, a))
}

pub fn Sample.work_in(self, cells: [Int]) -> Int { cells.sum(cell => @workloads[cell]) }

pub fn cells_of(owners: [Int?], territory: Int?) -> List<Int> {
  List.filled_by(owners.size, cell => cell).filter(cell => owners[cell] == territory)
}

// Recipients whose capacities are all the same.
pub fn equals_at(bases: [Int]) -> List<Recipient> {
  bases.map(base => Recipient { base, capacity: 1 })
}

// Cells in a row, each touching the next.
pub fn corridor(workloads: [Int], recipients: [Recipient]) -> Sample {
  touching = List.filled_by(workloads.size - 1, cell => (cell, cell + 1))
  Sample { workloads, touching, recipients }
}

// An open grid, numbered row by row.
pub fn grid(width: Int, workloads: [Int], recipients: [Recipient]) -> Sample {
  var touching = List<(Int, Int)>()
  for cell in 0..workloads.size {
    if cell % width > 0 { touching.push((cell - 1, cell)) }
    if cell >= width { touching.push((cell - width, cell)) }
  }

  Sample { workloads, touching, recipients }
}

// A grid of up to 6 by 6 cells with some walls, and a few stray pairs that may repeat or loop.
pub fn random_sample(seed: u64) -> Sample {
  var rng = random.new(seed)
  width = 1 + rng.below(6)
  size = width * (1 + rng.below(6))
  wall_share = rng.float() / 2.0
  var touching = List<(Int, Int)>()
  for cell in 0..size {
    if cell % width > 0 and not rng.chance(wall_share) { touching.push((cell - 1, cell)) }
    if cell >= width and not rng.chance(wall_share) { touching.push((cell, cell - width)) }
  }

  for _ in 0..rng.below(4) { touching.push((rng.below(size), rng.below(size))) }

  // Small limits make ties common.
  limits = [1, 2, 9, 1_000_000]
  heaviest = limits[rng.below(4)]
  largest_capacity = if rng.chance(0.5) { 1 } else { limits[rng.below(4)] }
  idle_share = if rng.chance(0.5) { 0.0 } else { rng.float() }
  workloads = List.filled_by(size, _ => {
    if rng.chance(idle_share) { 0 } else { 1 + rng.below(heaviest) }
  })

  bases = rng.sample(List.filled_by(size, cell => cell), min(size, 1 + rng.below(6)))
  recipients = bases.map(base => Recipient { base, capacity: 1 + rng.below(largest_capacity) })
  Sample { workloads, touching, recipients }
}

// The cells that can be walked to from `start` without leaving `allowed`, in rising order.
pub fn Sample.walk(self, start: Int, allowed: [Int]) -> List<Int> {
  var seen = allowed.filter(cell => cell == start), at = 0
  while at < seen.size {
    for cell in allowed {
      if @touches(seen[at], cell) { seen.push_unique(cell) }
    }

    at += 1
  }

  seen.sorted()
}

// The other cells of a territory that would lose their way to its base without this one.
pub fn Sample.cut_off_by(self, owners: [Int?], territory: Int, cell: Int) -> List<Int> {
  others = cells_of(owners, territory).filter(other => other != cell)
  kept = @walk(@recipients[territory].base, others)
  others.filter(other => not kept.has(other))
}

// Whether one recipient's load is below another's, relative to their capacities.
pub fn Sample.is_below(self, first: Int, first_load: Int, second: Int, second_load: Int) -> Bool {
  i128(first_load) * @recipients[second].capacity < i128(second_load) * @recipients[first].capacity
}
