// Maps for the tests to share, and plain ways to ask about them.

import random
import ../territories { Plan, Replan }
import ./growth
import ./keeping
import ./pinning { Pins }
import ./site { Recipient, Site }

pub data Sample { workloads: List<Int>, touching: List<(Int, Int)>, recipients: List<Recipient> }

pub fn Sample.site(self) -> Site { Site.new(@workloads, @touching, @recipients) }

pub fn Sample.plan(self) -> Plan { territories.divide(@workloads, @touching, @recipients) }

pub fn Sample.replan(self, previous: [Int?], limit: Int? = none, pins: [Int] = []) -> Replan {
  territories.replan(@workloads, @touching, @recipients, previous, limit, pins)
}

pub fn Sample.pin(self, cells: [Int]) -> Pins { Pins.new(cells, @workloads.size) }

pub fn Sample.touches(self, a: Int, b: Int) -> Bool {
  @touching.has((a, b)) or @touching.has((b, a))
}

pub fn Sample.work_in(self, cells: [Int]) -> Int { cells.sum(cell => @workloads[cell]) }

pub fn cells_of(owners: [Int?], territory: Int?) -> List<Int> {
  List.filled_by(owners.size, cell => cell).filter(cell => owners[cell] == territory)
}

// Recipients whose capacities are all the same.
pub fn equals_at(bases: [Int]) -> List<Recipient> {
  bases.map(base => Recipient { base, capacity: 1 })
}

// Cells in a row, each touching the next.
pub fn corridor(workloads: [Int], recipients: [Recipient]) -> Sample {
  touching = List.filled_by(workloads.size - 1, cell => (cell, cell + 1))
  Sample { workloads, touching, recipients }
}

// An open grid, numbered row by row.
pub fn grid(width: Int, workloads: [Int], recipients: [Recipient]) -> Sample {
  var touching = List<(Int, Int)>()
  for cell in 0..workloads.size {
    if cell % width > 0 { touching.push((cell - 1, cell)) }
    if cell >= width { touching.push((cell - width, cell)) }
  }

  Sample { workloads, touching, recipients }
}

pub table Shape | most_cells: Int | most_recipients: Int {
  // Up to 6 by 6, with some walls.
  walled_grid   | 36              | 6
  // Up to three cells that most of the others touch.
  hubs          | 30              | 8
  // Each cell touches many of the others, or all of them.
  dense         | 14              | 7
  // One long row, so that work has to pass through many territories.
  long_chain    | 48              | 16
  // Nearly every cell has others that hang on it.
  tree          | 30              | 8
}

// A map of this shape, with a few stray pairs that may repeat or loop. A quarter of the maps have
// nearly as much work as an Int holds, and some have capacities as large as that.
pub fn random_sample(seed: u64, shape: Shape) -> Sample {
  var rng = random.new(seed)
  width = 1 + rng.below(6)
  size = if shape is :walled_grid {
    width * (1 + rng.below(6))
  } else {
    1 + rng.below(shape.most_cells)
  }

  var touching = random_pairs(edit rng, shape, size, width)
  for _ in 0..rng.below(4) { touching.push((rng.below(size), rng.below(size))) }

  var workloads = random_workloads(edit rng, size)
  if rng.chance(0.25) { inflate(edit rng, edit workloads) }
  cells = List.filled_by(size, cell => cell)
  bases = rng.sample(cells, min(size, 1 + rng.below(shape.most_recipients)))
  Sample { workloads, touching, recipients: random_recipients(edit rng, bases) }
}

// A grid with a few walls, whose territories are mostly large enough to be peeled. Its work may be
// anywhere, or just in its top rows.
pub fn large_sample(seed: u64) -> Sample {
  var rng = random.new(seed)
  width = 30 + rng.below(12)
  cells = List.filled_by(width * width, cell => cell)
  var workloads = random_workloads(edit rng, cells.size)
  if rng.chance(0.25) { workloads[5 * width..].fill(0) }
  if rng.chance(0.25) { inflate(edit rng, edit workloads) }
  bases = rng.sample(cells, 2 + rng.below(4))
  var sample = grid(width, workloads, random_recipients(edit rng, bases))
  wall_share = rng.float() / 5.0
  sample.touching.retain(_ => not rng.chance(wall_share))
  sample
}

fn random_pairs(edit rng: random.Rng, shape: Shape, size: Int, width: Int) -> List<(Int, Int)> {
  var pairs = List<(Int, Int)>()
  hub_count = 1 + rng.below(3)
  gap_share = rng.float() / 2.0
  for cell in 1..size {
    match shape {
      :walled_grid => {
        if cell % width > 0 and not rng.chance(gap_share) { pairs.push((cell - 1, cell)) }
        if cell >= width and not rng.chance(gap_share) { pairs.push((cell, cell - width)) }
      }
      :hubs | :dense => for other in 0..if shape is :hubs { min(cell, hub_count) } else { cell } {
        if not rng.chance(gap_share) { pairs.push((other, cell)) }
      }
      :long_chain => pairs.push((cell - 1, cell))
      :tree => pairs.push((cell, rng.below(cell)))
    }
  }

  pairs
}

// Small limits make ties common.
const limits = [1, 2, 9, 1_000_000]

fn random_workloads(edit rng: random.Rng, size: Int) -> List<Int> {
  heaviest = limits[rng.below(4)]
  idle_share = if rng.chance(0.5) { 0.0 } else { rng.float() }
  List.filled_by(size, _ => if rng.chance(idle_share) { 0 } else { 1 + rng.below(heaviest) })
}

// Makes some or all of the workloads huge, so that they add up to exactly the largest Int.
fn inflate(edit rng: random.Rng, edit workloads: List<Int>) {
  factor = Int.max_value() / max(workloads.sum(), 1)
  huge_share = if rng.chance(0.5) { 1.0 } else { rng.float() }
  for edit workload in workloads {
    if rng.chance(huge_share) { workload *= factor }
  }

  rest = Int.max_value() - workloads.sum()
  workloads[rng.below(workloads.size)] += rest
}

fn random_recipients(edit rng: random.Rng, bases: [Int]) -> List<Recipient> {
  largest = if rng.chance(0.5) { 1 } else { limits[rng.below(4)] }
  huge_share = [0.0, 0.0, 0.0, 0.0, 0.5, 1.0][rng.below(6)]
  bases.map(base => {
    extra = rng.below(largest)
    Recipient {
      base,
      capacity: if rng.chance(huge_share) { Int.max_value() - extra } else { 1 + extra },
    }
  })
}

// Connected territories that have spread at random. The more passes, the fewer cells are left free.
pub fn Sample.sprawl(self, edit rng: random.Rng, passes: Int) -> List<Int?> {
  var owners = List<Int?>.filled(@workloads.size, none)
  for territory, recipient in @recipients { owners[recipient.base] = territory }
  for _ in 0..passes * @touching.size {
    (a, b) = @touching[rng.below(@touching.size)]
    owners[a] = owners[a] else owners[b]
    owners[b] = owners[b] else owners[a]
  }

  owners
}

// Previous owners of every kind, from whole but uneven territories to noise.
pub fn Sample.random_previous(self, seed: u64) -> List<Int?> {
  var rng = random.new(~seed)
  var owners = @sprawl(edit rng, passes: [1, 4, 50, 50][rng.below(4)])
  (lost_share, stray_share) =
    ([0.0, 0.0, 0.1][rng.below(3)], [0.0, 0.0, 0.0, 0.1, 1.0][rng.below(5)])
  for edit owner in owners {
    if rng.chance(stray_share) { owner = rng.below(@recipients.size) }
    if rng.chance(lost_share) { owner = none }
  }

  owners
}

// From one pin to more than there are cells, in any order and with repeats.
pub fn Sample.random_pins(self, seed: u64) -> List<Int> {
  var rng = random.new(seed +% 1)
  most = [2, 6, 6, 2 * @workloads.size][rng.below(4)]
  List.filled_by(1 + rng.below(most), _ => rng.below(@workloads.size))
}

// Runs the test without pins, and with some.
pub fn Sample.each_pins(self, seed: u64) -> List<Int> { each(List<Int>(), @random_pins(seed)) }

// The pins whose cells are with their previous owners when growth ends.
pub fn Sample.held_pins(self, previous: [Int?], pins: [Int]) -> List<Int> {
  grown = growth.grow_from(@site(), keeping.keep(@site(), previous))
  pins.filter(pin => previous[pin] is not none and grown[pin] == previous[pin])
}

// The cells that can be walked to from `start` without leaving `allowed`, in rising order.
pub fn Sample.walk(self, start: Int, allowed: [Int]) -> List<Int> {
  var is_open = List.filled(@workloads.size, false)
  for cell in allowed { is_open[cell] = true }
  var seen = allowed.filter(cell => cell == start), at = 0
  while at < seen.size {
    for (a, b) in @touching {
      if a == seen[at] and is_open[b] { seen.push_unique(b) }
      if b == seen[at] and is_open[a] { seen.push_unique(a) }
    }

    at += 1
  }

  seen.sorted()
}

// The other cells of a territory that would lose their way to its base without this one.
pub fn Sample.cut_off_by(self, owners: [Int?], territory: Int, cell: Int) -> List<Int> {
  others = cells_of(owners, territory).filter(other => other != cell)
  kept = @walk(@recipients[territory].base, others)
  others.filter(other => not kept.has(other))
}

// Whether an owned cell is pinned, or a pinned one hangs on it.
pub fn Sample.holds_pin(self, owners: [Int?], pins: [Int], cell: Int) -> Bool {
  owner = owners[cell] else panic("the cell has an owner")
  pins.has(cell) or @cut_off_by(owners, owner, cell).any(lost => pins.has(lost))
}

// A cell that could go to a neighbor. Its `work` includes that of all that hangs on it.
pub data BorderMove { cell: Int, taker: Int, work: Int }

// The giver's cells that touch the taker, and could carry work to it without a base or a pin.
pub fn Sample.border_moves(
  self,
  owners: [Int?],
  pins: [Int],
  giver: Int,
  taker: Int,
) -> List<BorderMove> {
  var moves = List<BorderMove>()
  for cell in cells_of(owners, giver) {
    if not cells_of(owners, taker).any(next => @touches(cell, next)) { continue }
    if cell == @recipients[giver].base or @holds_pin(owners, pins, cell) { continue }
    work = @work_in(@cut_off_by(owners, giver, cell) + [cell])
    if work > 0 { moves.push(BorderMove { cell, taker, work }) }
  }

  moves
}

// The moves that would leave the taker less loaded than the giver was.
pub fn Sample.useful_moves(self, plan: Plan, pins: [Int] = []) -> List<BorderMove> {
  var moves = List<BorderMove>()
  for giver, from in plan.territories {
    for taker, to in plan.territories {
      if taker == giver { continue }
      for move in @border_moves(plan.owners, pins, giver, taker) {
        if @is_below(taker, to.load + move.work, giver, from.load) { moves.push(move) }
      }
    }
  }

  moves
}

// The owners once a cell has gone to `taker`, with all that hangs on it.
pub fn Sample.with_parcel_moved(
  self,
  take owners: List<Int?>,
  cell: Int,
  taker: Int,
) -> List<Int?> {
  giver = owners[cell] else panic("the cell has an owner")
  for moved in @cut_off_by(owners, giver, cell) + [cell] { owners[moved] = taker }
  owners
}

pub fn count_traded(kept: [Int?], owners: [Int?]) -> Int {
  List
    .filled_by(kept.size, cell => cell)
    .count(cell => kept[cell] is not none and owners[cell] != kept[cell])
}

// Whether one recipient's load is below another's, relative to their capacities.
pub fn Sample.is_below(self, first: Int, first_load: Int, second: Int, second_load: Int) -> Bool {
  i128(first_load) * @recipients[second].capacity < i128(second_load) * @recipients[first].capacity
}
