// Moves work across one border, and leaves both territories connected.
//
// Testing each cell to see whether the giver could spare it would take a search for each. Instead
// the taker picks a run of cells, and one flood from the giver's base shows what each prefix of
// that run would cut off. Whatever is cut off touches a picked cell, so it can go to the taker too.

import ./division { Division, Move }
import ./site { Site }

// How many links to follow in looking for a way around a cell. It rules out no trade, since a cell
// that's passed over gets another chance in the next batch.
const detour_budget = 200

// Asks for `wanted` work to be moved. Less will do, and so will more, up to `limit`.
pub data Request { giver: Int, taker: Int, wanted: Int, limit: Int } where 1 <= wanted <= limit

type Mark = unmarked | queued | picked | kept

// Scratch space, with a mark for each cell.
pub type Courier { marks: List<Mark> }

data Candidate { cell: Int, steps_to_giver: Int, steps_to_taker: Int }

pub fn Courier.new(site: Site) -> Courier {
  Courier { marks: List.filled(site.workloads.size, Mark.unmarked) }
}

// Leaves its moves pending, and returns the work that moved. If that's 0, then no cell moved, and
// there's no border cell that has some work to carry and could move within the limit.
pub fn Courier.hand_over(edit self, site: Site, edit division: Division, request: Request) -> Int {
  moved = @move_batches(site, edit division, request, crosses_idle_cells: true)
  if moved > 0 { return moved }

  // Taking idle cells can leave too much hanging on a cell that could have moved by itself.
  @move_batches(site, edit division, request, crosses_idle_cells: false)
}

fn Courier.move_batches(
  edit self,
  site: Site,
  edit division: Division,
  request: Request,
  crosses_idle_cells: Bool,
) -> Int {
  var moved = 0, useful_moves = division.pending.size, is_careful = false
  while moved < request.wanted {
    rest = Request { ..request, wanted: request.wanted - moved, limit: request.limit - moved }
    division.refresh(site, request.giver)
    division.refresh(site, request.taker)
    picks = @pick(site, division, rest, crosses_idle_cells, is_careful)
    if picks.is_empty() and not is_careful { break }

    // A batch ends where it would cut off too much, which in a lane two cells wide is at once. So
    // every other batch cuts off nothing, and can run the length of the lane.
    is_careful = not is_careful
    if picks.is_empty() { continue }
    for cell in @batch(site, division, rest, picks) {
      division.apply(site, Move { cell, giver: request.giver, taker: request.taker })
      moved += site.workloads[cell]
    }

    if moved > request.wanted - rest.wanted { useful_moves = division.pending.size }
  }

  // Idle cells only move if they lead to work.
  division.roll_back(site, useful_moves)
  moved
}

// Returns a run of the giver's cells, each of which touches the taker or an earlier one. Any one of
// them could move within the limit, though together they may cut off more than that.
fn Courier.pick(
  edit self,
  site: Site,
  division: Division,
  request: Request,
  crosses_idle_cells: Bool,
  is_careful: Bool,
) -> List<Int> {
  survey = division.survey
  for cell in survey.cells[request.giver] { @marks[cell] = :unmarked }
  var candidates = Heap.of(border_candidates(site, division, request), goes_first)
  for candidate in candidates.unordered() { @marks[candidate.cell] = :queued }

  working_cells = survey.cells[request.giver].count(cell => site.workloads[cell] > 0)
  if working_cells == 0 { return [] }
  average_workload = division.loads[request.giver] / working_cells

  var picks = List<Int>(), work = 0, takes_idle_cells = crosses_idle_cells
  while work < request.wanted and candidates.pop(goes_first) is some(candidate) {
    cell = candidate.cell
    parcel = survey.parcel(site, cell).total
    if cell == site.recipients[request.giver].base { continue }
    if parcel == 0 and not takes_idle_cells { continue }
    if parcel > request.limit - work {
      // Going around most of the work in search of a crumb would leave the giver in threads.
      if request.limit - work < average_workload { takes_idle_cells = false }
      continue
    }

    if is_careful and not @has_short_detour(site, division.owners, cell) { continue }
    @marks[cell] = :picked
    picks.push(cell)
    work += site.workloads[cell]
    for next in site.neighbors(cell) {
      if division.owners[next] != request.giver or @marks[next] != :unmarked { continue }
      @marks[next] = :queued
      steps_to_taker = candidate.steps_to_taker + 1
      candidates.push(
        Candidate { cell: next, steps_to_giver: survey.steps[next], steps_to_taker },
        goes_first,
      )
    }
  }

  picks
}

// Whether the giver's unpicked cells next to this one are joined to each other nearby without it.
fn Courier.has_short_detour(self, site: Site, owners: [Int?], cell: Int) -> Bool {
  sides = site.neighbors(cell).filter(next => @remains_without(owners, cell, next))
  var seen: List<u32> = [sides.first() else return true], done = 0, links = 0
  while not sides.all(side => seen.has(side)) {
    from = seen.get(done) else return false
    done += 1
    links += site.neighbors(from).size
    if links > detour_budget { return false }
    for next in site.neighbors(from) {
      if @remains_without(owners, cell, next) { seen.push_unique(next) }
    }
  }

  true
}

// Whether the giver would still have `other` if `cell` were picked.
fn Courier.remains_without(self, owners: [Int?], cell: Int, other: Int) -> Bool {
  other != cell and owners[other] == owners[cell] and @marks[other] != :picked
}

fn border_candidates(site: Site, division: Division, request: Request) -> List<Candidate> {
  steps = division.survey.steps
  division.survey.rims[request.giver].filter_map(cell => {
    across = site.neighbors(cell).filter(next => division.owners[next] == request.taker)
    nearest = try across.map(next => steps[next]).min()
    Candidate { cell, steps_to_giver: steps[cell], steps_to_taker: nearest + 1 }
  })
}

// The cell whose way to a base would shrink the most goes first, which keeps territories compact.
fn goes_first(a: Candidate, b: Candidate) -> Bool {
  (a.steps_to_taker - a.steps_to_giver, a.steps_to_taker, a.cell)
    < (b.steps_to_taker - b.steps_to_giver, b.steps_to_taker, b.cell)
}

// Returns the cells to move: the shortest prefix of `picks` that comes closest to the request,
// along with all that it cuts off. It starts from the whole run and puts picks back, last first, so
// the flood only ever grows.
fn Courier.batch(
  edit self,
  site: Site,
  division: Division,
  request: Request,
  picks: [Int],
) -> List<Int> {
  base = site.recipients[request.giver].base
  var kept = List<Int>()
  var moving = division.loads[request.giver] - @flood(site, division.owners, base, edit kept)
  for cell in reverse picks {
    kept_before = kept.size
    @marks[cell] = :unmarked
    is_rejoined = site.neighbors(cell).any(next => {
      division.owners[next] == request.giver and @marks[next] == :kept
    })

    regained = if is_rejoined { @flood(site, division.owners, cell, edit kept) } else { 0 }
    is_spare = moving - regained >= request.wanted or (regained == 0 and moving > 0)
    if moving <= request.limit and not is_spare {
      for needed in kept[kept_before..] { @marks[needed] = :unmarked }
      break
    }

    moving -= regained
  }

  division.survey.cells[request.giver].filter(cell => @marks[cell] != :kept)
}

// Keeps `start`, and all of its territory that it leads to without crossing a picked cell. Adds the
// newly kept cells to `kept`, and returns their work.
fn Courier.flood(edit self, site: Site, owners: [Int?], start: Int, edit kept: List<Int>) -> Int {
  var work = 0, done = kept.size
  @marks[start] = :kept
  kept.push(start)
  while done < kept.size {
    cell = kept[done]
    done += 1
    work += site.workloads[cell]
    for next in site.neighbors(cell) {
      if owners[next] == owners[start] and @marks[next] is :unmarked | :queued {
        @marks[next] = :kept
        kept.push(next)
      }
    }
  }

  work
}
