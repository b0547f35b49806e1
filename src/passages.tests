import ./growth
import ./samples { Sample, Shape, cells_of, corridor, equals_at, grid, random_sample }
import ./site { Recipient }
import ./trading

fn found(sample: Sample, owners: [Int?]) -> List<Passage> {
  checked = sample.site()
  var state = Division.new(checked, owners)
  find(checked, edit state)
}

fn first_blocks_second(cell: Int, obstacle: Obstacle, room: Int) -> List<Passage> {
  [Passage { owner: 0, neighbor: 1, cell, obstacle, room }]
}

test "a junction that holds a heavy branch is a passage" {
  touching = [(0, 1), (1, 2), (1, 3)]
  fork = Sample { workloads: [1, 1, 5, 1], touching, recipients: equals_at([0, 3]) }
  expect found(fork, [0, 0, 0, 1]) == first_blocks_second(1, :holds_a_branch, 5)
}

test "a heavy doorway is a passage, even at the end of an idle road" {
  sample = corridor([1, 1, 50, 0, 0, 9], equals_at([0, 5]))
  expect found(sample, [0, 0, 0, 0, 0, 1]) == first_blocks_second(2, :too_heavy, 42)
}

test "nothing blocks loads that are as even as their cells allow" {
  expect found(corridor([1; 3], equals_at([0, 1])), [0, 1, 1]).is_empty()
  expect found(corridor([0; 5], equals_at([0, 1])), [0, 1, 1, 1, 1]).is_empty()
}

test "a base that there's a way around isn't a passage" {
  sample = grid(3, [1, 1, 0, 1, 1, 0], equals_at([1, 2]))
  expect found(sample, [0, 0, 1, 0, 0, 1]).is_empty()
}

// Tries one cell against the README's description, by taking cells away and walking the rest.
fn plain_obstacle(
  sample: Sample,
  owners: [Int?],
  owner: Int,
  neighbor: Int,
  cell: Int,
) -> Obstacle? {
  (ours, theirs) = (cells_of(owners, owner), cells_of(owners, neighbor))
  (base, their_base) = (sample.recipients[owner].base, sample.recipients[neighbor].base)
  obstacle: Obstacle = if cell == base {
    :base
  } else if not has_room(sample, owners, owner, neighbor, [cell]) {
    :too_heavy
  } else if not has_room(sample, owners, owner, neighbor, parcel(sample, owners, owner, cell)) {
    :holds_a_branch
  } else {
    return none
  }

  spare =
    ours.filter(own => own != base and sample.work_in(parcel(sample, owners, owner, own)) == 0)
  if spare.has(cell) or not sample.walk(their_base, theirs + spare + [cell]).has(cell) {
    return none
  }

  open = sample.walk(their_base, theirs + ours.filter(own => own != cell))
  would_help = ours.any(own => {
    not open.has(own)
      and own != base
      and sample.workloads[own] > 0
      and has_room(sample, owners, owner, neighbor, [own])
  })

  if would_help { obstacle } else { none }
}

fn parcel(sample: Sample, owners: [Int?], owner: Int, cell: Int) -> List<Int> {
  sample.cut_off_by(owners, owner, cell) + [cell]
}

fn has_room(sample: Sample, owners: [Int?], owner: Int, neighbor: Int, cells: [Int]) -> Bool {
  load = sample.work_in(cells_of(owners, neighbor) + cells)
  sample.is_below(neighbor, load, owner, sample.work_in(cells_of(owners, owner)))
}

test "the passages are those that a plain search finds" (seed: u64, is_traded: Bool) {
  sample = random_sample(seed, each(Shape.all))
  grown = growth.grow(sample.site())
  owners = if is_traded { trading.balance(sample.site(), grown).owners } else { grown }
  var expected = List<(Int, Int, Int, Obstacle)>()
  for owner in 0..sample.recipients.size {
    for neighbor in 0..sample.recipients.size {
      if owner == neighbor { continue }
      for cell in cells_of(owners, owner) {
        obstacle = plain_obstacle(sample, owners, owner, neighbor, cell) else continue
        expected.push((owner, neighbor, cell, obstacle))
      }
    }
  }

  actual = found(sample, owners)
  expect actual.map(one => (one.owner, one.neighbor, one.cell, one.obstacle)) == expected
  for passage in actual {
    owner_load = sample.work_in(cells_of(owners, passage.owner))
    most = sample.work_in(cells_of(owners, passage.neighbor)) + passage.room
    expect sample.is_below(passage.neighbor, most, passage.owner, owner_load)
    if most < Int.max_value() {
      expect not sample.is_below(passage.neighbor, most + 1, passage.owner, owner_load)
    }
  }
}

test "a neighbor's room stops where its load would be the largest Int" {
  most = Int.max_value()
  recipients = [Recipient { base: 1, capacity: 1 }, Recipient { base: 2, capacity: most }]
  expect found(corridor([1, 1, 5], recipients), [0, 0, 1])
    == first_blocks_second(1, :base, most - 5)
}

// If the hub's territory were searched once for each neighbor, this would take far too long.
test "a hub blocks each of thousands of neighbors" {
  (size, crews) = (100_000, 10_000)
  workloads = List.filled_by(size, cell => min(cell, 1))
  touching = List.filled_by(size - 1, cell => (0, cell + 1))
  star = Sample {
    workloads,
    touching,
    recipients: equals_at(List.filled_by(crews, crew => size - 1 - crew)),
  }

  passages = found(star, growth.grow(star.site()))
  expect passages.size == crews - 1
  expect passages.all(passage => passage.cell == 0 and passage.obstacle == :holds_a_branch)
}
