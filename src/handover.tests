import random
import ./growth
import ./keeping
import ./samples { Sample, Shape, cells_of, corridor, count_traded, equals_at, grid, random_sample }

// Returns the work that moved, and the owners afterward.
fn handed_over(
  sample: Sample,
  owners: [Int?],
  request: Request,
  kept: [Int?] = [],
  pins: [Int] = [],
) -> (Int, List<Int?>) {
  checked = sample.site()
  var state = Division.new(checked, owners, kept, sample.pin(pins)), courier = Courier.new(checked)
  moved = courier.hand_over(checked, edit state, request)
  (moved, state.owners)
}

fn first_to_second(wanted: Int, most_work: Int) -> Request {
  Request { giver: 0, taker: 1, wanted, most_work }
}

test "cells move until there's enough work, but the base stays" {
  sample = corridor([1, 1, 1, 1, 1], equals_at([0, 4]))
  expect handed_over(sample, [0, 0, 0, 0, 1], first_to_second(2, 9)) == (2, [0, 0, 1, 1, 1])
  expect handed_over(sample, [0, 0, 0, 0, 1], first_to_second(9, 9)) == (3, [0, 1, 1, 1, 1])
}

test "a cell takes along the branch that hangs on it, or else stays" {
  touching = [(0, 1), (1, 2), (1, 3)]
  fork = Sample { workloads: [1, 1, 5, 1], touching, recipients: equals_at([0, 3]) }
  expect handed_over(fork, [0, 0, 0, 1], first_to_second(1, 6)) == (6, [0, 1, 1, 1])
  expect handed_over(fork, [0, 0, 0, 1], first_to_second(1, 5)) == (0, [0, 0, 0, 1])
}

test "idle cells move only as far as they lead to work" {
  sample = corridor([9, 0, 3, 0, 0, 0], equals_at([0, 5]))
  before: List<Int?> = [0, 0, 0, 0, 0, 1]
  expect handed_over(sample, before, first_to_second(5, 5)) == (3, [0, 0, 1, 1, 1, 1])
  expect handed_over(sample, before, first_to_second(2, 2)) == (0, before)
}

test "idle cells lead around a heavy cell, but not for less than an average cell's work" {
  // Cell 1 is heavy and on the border. Cell 2 is beyond idle cells 3 and 4.
  touching = [(0, 1), (1, 5), (0, 2), (2, 3), (3, 4), (4, 5), (0, 4)]
  sample = Sample { workloads: [0, 9, 1, 0, 0, 0], touching, recipients: equals_at([0, 5]) }
  before: List<Int?> = [0, 0, 0, 0, 0, 1]
  expect handed_over(sample, before, first_to_second(1, 5)) == (1, [0, 0, 1, 1, 1, 1])
  expect handed_over(sample, before, first_to_second(1, 4)) == (0, before)
}

test "an idle cell doesn't spoil a trade that's possible without it" {
  // Cell 3 is heavy, and can get to the base through idle cell 2 or through cell 1.
  touching = [(0, 1), (0, 5), (5, 2), (1, 3), (2, 3), (1, 4), (2, 4)]
  sample = Sample { workloads: [0, 1, 0, 9, 0, 0], touching, recipients: equals_at([0, 4]) }
  expect handed_over(sample, [0, 0, 0, 0, 1, 0], first_to_second(1, 1)) == (1, [0, 1, 0, 0, 1, 0])
}

// The giver has to keep one side, to get to its heavy last cell. With one batch for each cell, this
// would take far too long.
test "a taker runs down one side of a long lane" {
  workloads = List.filled_by(80_000, cell => if cell == 79_999 { 1_000_000 } else { 1 })
  sample = grid(2, workloads, equals_at([1, 79_998]))
  before = List<Int?>.filled_by(80_000, cell => if cell == 79_998 { 1 } else { 0 })
  expect handed_over(sample, before, first_to_second(30_000, 30_000)).0 == 30_000
}

test "a handover stays within its request and breaks nothing" (seed: u64, wanted: u8, slack: u8) {
  sample = random_sample(seed, each(Shape.all))
  before = growth.grow(sample.site())
  for giver in 0..sample.recipients.size {
    for taker in 0..sample.recipients.size {
      if giver == taker { continue }
      most_work = 1 + Int(wanted) + slack
      request = Request { giver, taker, wanted: 1 + Int(wanted), most_work }
      (moved, after) = handed_over(sample, before, request)
      changed = cells_of(before, giver).filter(cell => after[cell] == taker)
      expect after == List.filled_by(before.size, cell => {
        if changed.has(cell) { some(taker) } else { before[cell] }
      })

      expect moved == sample.work_in(changed) and moved <= most_work
      for territory in [giver, taker] {
        cells = cells_of(after, territory)
        base = sample.recipients[territory].base
        expect cells.has(base) and sample.walk(base, cells) == cells
      }
    }
  }
}

fn within(most_traded: Int) -> Request { Request { ..first_to_second(9, 9), most_traded } }

test "only kept cells count toward the most that may be traded" {
  sample = corridor([1; 6], equals_at([0, 5]))
  before: List<Int?> = [0, 0, 0, 0, 0, 1]
  kept: List<Int?> = [0, 0, 0, none, none, 1]
  expect handed_over(sample, before, within(0), kept) == (2, [0, 0, 0, 1, 1, 1])
  expect handed_over(sample, before, within(1), kept) == (3, [0, 0, 1, 1, 1, 1])
}

test "a cell that goes home pays for another in its branch" {
  touching = [(0, 1), (1, 2), (1, 3)]
  fork = Sample { workloads: [1; 4], touching, recipients: equals_at([0, 3]) }
  expect handed_over(fork, [0, 0, 0, 1], within(1), kept: [0, 0, 1, 1]) == (2, [0, 1, 1, 1])
}

test "cells that are cheap alone don't move together if they'd cut off too many" {
  // Cells 1 and 2 both touch the taker, and cell 3 can get to its base through either.
  touching = [(0, 1), (0, 2), (1, 3), (2, 3), (1, 4), (2, 4)]
  ring = Sample { workloads: [1; 5], touching, recipients: equals_at([0, 4]) }
  before: List<Int?> = [0, 0, 0, 0, 1]
  expect handed_over(ring, before, within(2), before) == (2, [0, 1, 0, 1, 1])
}

test "a pinned cell stays, and so does a cell that it hangs on" {
  touching = [(0, 1), (1, 2), (1, 3)]
  fork = Sample { workloads: [1, 1, 0, 1], touching, recipients: equals_at([0, 3]) }
  before: List<Int?> = [0, 0, 0, 1]
  expect handed_over(fork, before, first_to_second(9, 9), pins: [each(1, 2)]) == (0, before)
}

test "a giver gives up one of its two ways to a pinned cell, but not both" {
  touching = [(0, 1), (0, 2), (1, 3), (2, 3), (1, 4), (2, 4)]
  ring = Sample { workloads: [1; 5], touching, recipients: equals_at([0, 4]) }
  expect handed_over(ring, [0, 0, 0, 0, 1], first_to_second(9, 9), pins: [3])
    == (1, [0, 1, 0, 0, 1])
}

test "a handover trades no more cells than it may, and moves work if one parcel can" (seed: u64) {
  sample = random_sample(seed, each(Shape.all))
  var rng = random.new(seed)
  kept = keeping.keep(sample.site(), sample.random_previous(seed))
  before = growth.grow_from(sample.site(), sample.sprawl(edit rng, passes: 4))
  pins = sample.each_pins(seed)
  for giver in 0..sample.recipients.size {
    for taker in 0..sample.recipients.size {
      if giver == taker { continue }
      (wanted, most_traded) = (1 + rng.below(20), count_traded(kept, before) + rng.below(3))
      request = Request { giver, taker, wanted, most_work: wanted << rng.below(22), most_traded }
      (moved, after) = handed_over(sample, before, request, kept, pins)
      expect pins.all(pin => after[pin] == before[pin])
      expect count_traded(kept, after) <= most_traded
      if moved > 0 { continue }
      for move in sample.border_moves(before, pins, giver, taker) {
        traded = count_traded(kept, sample.with_parcel_moved(before, move.cell, taker))
        expect move.work > request.most_work or traded > most_traded
      }
    }
  }
}

test "peeling takes the cell that sticks out, and leaves one that others hang on" {
  sample = grid(4, [1; 12], equals_at([0, 3]))
  before: List<Int?> = [0, 0, 1, 1, 0, 0, 0, 1, 0, 0, 1, 1]
  var state = Division.new(sample.site(), before)
  state.refresh_all(sample.site())
  expect peel(sample.site(), edit state, first_to_second(1, 1), most_tries: 9) == 1
  expect state.owners == [0, 0, 1, 1, 0, 0, 1, 1, 0, 0, 1, 1]

  fork = Sample {
    workloads: [1; 4],
    touching: [(0, 1), (1, 2), (1, 3)],
    recipients: equals_at([0, 3]),
  }

  state = Division.new(fork.site(), [0, 0, 0, 1])
  state.refresh_all(fork.site())
  expect peel(fork.site(), edit state, first_to_second(1, 9), most_tries: 9) == 0
}

// There's only one survey, so it gets more and more out of date.
test "peeling keeps to its request and the pins, and breaks nothing" (seed: u64) {
  sample = random_sample(seed, each(Shape.all))
  (checked, pins) = (sample.site(), sample.each_pins(seed))
  kept = keeping.keep(checked, sample.random_previous(seed))
  var state = Division.new(checked, growth.grow_from(checked, kept), kept, sample.pin(pins))
  var rng = random.new(seed)
  state.refresh_all(checked)
  for _ in 0..20 {
    (giver, taker) = (rng.below(sample.recipients.size), rng.below(sample.recipients.size))
    if giver == taker { continue }
    (before, wanted) = (copy state.owners, 1 + rng.below(9))
    most_traded = state.traded + rng.below(4)
    request = Request { giver, taker, wanted, most_work: wanted << rng.below(22), most_traded }
    moved = peel(checked, edit state, request, most_tries: rng.below(9))
    changed = cells_of(before, giver).filter(cell => state.owners[cell] != giver)
    expect moved == sample.work_in(changed) and moved <= request.most_work
    expect moved > 0 or state.owners == before
    expect changed.all(cell => not pins.has(cell))
      and count_traded(kept, state.owners) <= most_traded
    for territory, recipient in sample.recipients {
      cells = cells_of(state.owners, territory)
      expect cells.has(recipient.base) and sample.walk(recipient.base, cells) == cells
    }
  }
}

test "a taker that widens its road gets the idle cells that the giver can spare" {
  sample = grid(3, [0, 0, 0, 0, 0, 0, 1, 1, 0], equals_at([0, 8]))
  before: List<Int?> = [0, 0, 0, 0, 0, 0, 0, 0, 1]
  widening = Request { ..first_to_second(1, 1), widens_road: true }
  expect handed_over(sample, before, first_to_second(1, 1)).1 == [0, 0, 0, 0, 0, 1, 0, 1, 1]
  expect handed_over(sample, before, widening).1 == [0, 1, 1, 0, 1, 1, 0, 1, 1]
}
