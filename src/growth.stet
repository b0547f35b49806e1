// Grows the territories from their bases, one cell at a time.

import ./site { Site }
import ./strain { Strain }

// A territory that's waiting to claim a cell.
data Turn { territory: Int, strain: Strain, cell_count: Int }

// Returns each cell's owner, or none for a cell that no base can reach.
pub fn grow(site: Site) -> List<Int?> {
  var owners = List<Int?>.filled(site.workloads.size, none)
  var turns = Heap<Turn>(), frontiers = List<Deque<u32>>()
  for territory, recipient in site.recipients {
    owners[recipient.base] = territory
    strain = Strain { load: site.workloads[recipient.base], capacity: recipient.capacity }
    turns.push(Turn { territory, strain, cell_count: 1 }, goes_first)
    frontiers.push(Deque())
    for cell in site.neighbors(recipient.base) { frontiers[territory].push_back(cell) }
  }

  while turns.pop(goes_first) is some(turn) {
    edit frontier = frontiers[turn.territory]

    // A territory that's boxed in stays so, and gets no more turns.
    cell = nearest_free(edit frontier, owners) else continue
    owners[cell] = turn.territory
    for next in site.neighbors(cell) {
      if owners[next] is none { frontier.push_back(next) }
    }

    strain = Strain { ..turn.strain, load: turn.strain.load + site.workloads[cell] }
    turns.push(Turn { ..turn, strain, cell_count: turn.cell_count + 1 }, goes_first)
  }

  owners
}

// Counting cells on a tie keeps one territory from taking all of an area that has no work in it.
fn goes_first(a: Turn, b: Turn) -> Bool {
  if a.strain.is_below(b.strain) { return true }
  if b.strain.is_below(a.strain) { return false }
  (a.cell_count, a.territory) < (b.cell_count, b.territory)
}

// Cells join a frontier in order of their steps from the base, so the first free one is nearest.
fn nearest_free(edit frontier: Deque<u32>, owners: [Int?]) -> Int? {
  while frontier.pop_front() is some(cell) {
    if owners[cell] is none { return Int(cell) }
  }

  none
}
