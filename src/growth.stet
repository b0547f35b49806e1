// Grows the territories from their bases, one cell at a time.

part proofs/growth

import ./division
import ./ownership {
  adds_to, are_connected, base_of, fits, is_connected, is_full, is_sound, is_territory, load_of,
  owns, reaches,
}
import ./site { Site }
import ./strain { Strain }

// A territory that's waiting to claim a cell.
data Turn { territory: Int, strain: Strain, cell_count: Int }

// Returns each cell's owner, or none for a cell that no base can reach.
pub fn grow(site: Site) -> List<Int?> {
  claim is_sound(site, result)
  claim never panics
  claim terminates

  grow_from(site, own_bases(site))
}

// Goes on from territories that already have some cells.
pub fn grow_from(site: Site, take owners: List<Int?>) -> List<Int?> {
  proved require are_connected(site, owners)
  claim is_sound(site, result) and adds_to(old owners, result)
  claim if is_full(site, old owners) { result == old owners }
  claim never panics
  claim terminates

  var turns = Heap<Turn>(), frontiers = List<Deque<u32>>()
  var is_walked = List.filled(owners.size, false)
  for territory, turn in first_turns(site, owners) {
    invariant frontiers.size == territory and turns.size == territory

    add_turn(edit turns, turn)
    var frontier = Deque<u32>()
    frontier.push_back(u32(site.recipients[territory].base))
    frontiers.push(frontier)
  }

  while turns.size > 0 {
    invariant are_connected(site, owners) and frontiers.size == site.recipients.size
    invariant every territory, frontier in frontiers {
      is_frontier(site, owners, is_walked, territory, frontier.items())
    }

    invariant every territory, frontier in frontiers {
      frontier.is_empty() or has_turn(turns.items(), territory)
    }

    invariant every turn in turns.items() { is_valid_turn(site, owners, turn) }
    decreases turns.size + free_count(owners)

    turn = next_turn(edit turns)
    edit frontier = frontiers[turn.territory]

    // A territory that's boxed in stays so, and gets no more turns.
    cell =
      claim_nearest(site, edit owners, turn.territory, edit frontier, edit is_walked) else continue
    proof ownership.load_is_in_range(site, owners, turn.territory)
    strain = Strain { ..turn.strain, load: turn.strain.load + site.workloads[cell] }
    add_turn(edit turns, Turn { ..turn, strain, cell_count: turn.cell_count + 1 })
  }

  proof is_full_without_frontiers(site, owners, is_walked)
  owners
}

pub fn own_bases(site: Site) -> List<Int?> {
  claim are_connected(site, result)
  claim every cell, owner in result {
    if owner is some(territory) { cell == base_of(site, territory) }
  }

  var owners = List<Int?>.filled(site.workloads.size, none)
  for territory, recipient in site.recipients {
    invariant every cell, owner in owners {
      if owner is some(its) { cell == base_of(site, its) }
    }

    owners[recipient.base] = territory
  }

  prove every territory in 0..site.recipients.size { is_connected(site, owners, territory) } by {
    ownership.reaches_base(site, owners, territory)
  }

  owners
}

fn first_turns(site: Site, owners: [Int?]) -> List<Turn> {
  proved require fits(site, owners)
  claim result.size == site.recipients.size
  claim every territory, turn in result {
    turn.territory == territory and is_valid_turn(site, owners, turn)
  }

  loads = division.add_up_loads(site, owners)
  var cell_counts = List.filled(site.recipients.size, 0)
  for cell, owner in owners {
    invariant every count in cell_counts { 0 <= count <= cell - free_count(owners[..cell]) }

    if owner is some(territory) { cell_counts[territory] += 1 }
  }

  List.filled_by(site.recipients.size, territory => {
    strain = Strain { load: loads[territory], capacity: site.recipients[territory].capacity }
    Turn { territory, strain, cell_count: cell_counts[territory] }
  })
}

fn add_turn(edit turns: Heap<Turn>, turn: Turn) {
  claim turns.size == old turns.size + 1
  claim has_turn(turns.items(), turn.territory)
  claim every each in (old turns).items() { has_turn(turns.items(), each.territory) }
  claim every each in turns.items() { each == turn or (old turns).items().has(each) }

  turns.push(turn, goes_first)
}

fn next_turn(edit turns: Heap<Turn>) -> Turn {
  require turns.size > 0
  claim turns.size == old turns.size - 1 and (old turns).items().has(result)
  claim every each in (old turns).items() {
    each == result or has_turn(turns.items(), each.territory)
  }

  claim every each in turns.items() { (old turns).items().has(each) }

  turns.pop(goes_first) else panic("there's a turn")
}

// Returns the cell that was claimed, or none if the territory is boxed in.
fn claim_nearest(
  site: Site,
  edit owners: List<Int?>,
  territory: Int,
  edit frontier: Deque<u32>,
  edit is_walked: List<Bool>,
) -> Int? {
  proved require are_connected(site, owners) and is_territory(site, territory)
  proved require is_frontier(site, owners, is_walked, territory, frontier.items())
  claim are_connected(site, owners)
    and is_frontier(site, owners, is_walked, territory, frontier.items())
  proved require walks_fit(owners, is_walked)
  claim is_advance(territory, old owners, old is_walked, owners, is_walked)
  claim if result is some(cell) {
    0 <= cell < owners.size
      and not is_full(site, old owners)
      and free_count(owners) == free_count(old owners) - 1
      and load_of(site, owners, territory)
        == load_of(site, old owners, territory) + site.workloads[cell]
      and (old owners)[cell] is none
      and owners == (old owners).with_item_at(cell, some(territory))
  } else {
    owners == old owners and frontier.is_empty()
  }

  claim every other in 0..site.recipients.size {
    load_of(site, owners, other) >= load_of(site, old owners, other)
  }

  // Cells join a frontier in order of their steps from the base, so the first free one is nearest.
  // The cells that the territory began with wait their turn too, since a cell that's claimed in the
  // meantime may be a shorter way to them.
  while frontier.pop_front() is some(cell) {
    invariant owners == old owners
      and is_advance(territory, owners, old is_walked, owners, is_walked)
    invariant is_frontier(site, owners, is_walked, territory, frontier.items())
    decreases (is_walked.count(each => not each), frontier.size)

    if not is_ahead(owners, is_walked, territory, cell) { continue }
    is_walked[cell] = true
    widen(edit frontier, site, owners, is_walked, territory, cell)
    if owners[cell] is none {
      proof can_claim(site, owners, territory, cell)
      proof ownership.loads_follow_cell(site, owners, cell, territory, territory)
      owners[cell] = territory
      return Int(cell)
    }
  }

  none
}

// Whether a cell is free or the territory's own, and its walk from the base has yet to pass there.
fn is_ahead(owners: [Int?], is_walked: [Bool], territory: Int, cell: Int) -> Bool {
  not is_walked[cell] and (owners[cell] is none or owners[cell] == territory)
}

// Adds the cells ahead that touch this one.
fn widen(
  edit frontier: Deque<u32>,
  site: Site,
  owners: [Int?],
  is_walked: [Bool],
  territory: Int,
  cell: Int,
) {
  proved require 0 <= cell < owners.size and owners.size == site.workloads.size
  proved require is_walked.size == owners.size
  claim every next in frontier.items() {
    (old frontier).items().has(next) or site.joins(cell, next)
  }

  claim every next in (old frontier).items() { frontier.items().has(next) }
  claim every other in 0..owners.size {
    if site.joins(cell, other) and is_ahead(owners, is_walked, territory, other) {
      is_queued(frontier.items(), other)
    }
  }

  neighbors = site.neighbors(cell)
  for next in neighbors {
    if is_ahead(owners, is_walked, territory, next) { frontier.push_back(next) }
  }
}

// Counting cells on a tie keeps one territory from taking all of an area that has no work in it.
fn goes_first(a: Turn, b: Turn) -> Bool {
  if a.strain.is_below(b.strain) { return true }
  if b.strain.is_below(a.strain) { return false }
  (a.cell_count, a.territory) < (b.cell_count, b.territory)
}
