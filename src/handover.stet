// Moves work across one border, and leaves both territories connected.
//
// There are two ways to do that. Peeling, in peeling.stet, takes single cells that the giver can
// plainly spare, and only looks along the border. It's tried first on a large giver. Batches are
// slower, since they search the whole giver, but they can move branches too. They serve small
// givers, and large ones when peeling falls short or a road is to be widened.
//
// For a batch, the taker picks a run of cells, and one flood from the giver's base shows what each
// prefix of that run would cut off, which saves a search for each cell. Whatever is cut off touches
// a picked cell, so it can go to the taker too.

part peeling, proofs/handover

import ./changes
import ./detours
import ./division { Division, Move }
import ./large
import ./ownership {
  are_distinct, base_of, is_connected, is_sound, is_territory, load_of, owns, reaches, work_in,
}
import ./prices { Prices }
import ./site { Site, max_cells }
import ./survey { weighs_cell }
import ./tethers { Tethers }

// Asks for `wanted` work to be moved. Less will do, and so will more, up to `most_work`.
pub data Request {
  giver: Int,
  taker: Int,
  wanted: Int,
  most_work: Int,
  // The most traded cells that the whole division may have afterward.
  most_traded: Int? = none,
  // Whether the taker is to get all the idle cells that it can, before any work.
  widens_road: Bool = false,
  // Whether a large giver is only to be peeled, which is quick, but may miss work that could move.
  only_peels: Bool = false,
} where 1 <= wanted <= most_work

fn Request.allows(self, traded: Int) -> Bool { changes.is_within(traded, @most_traded) }

// A cell is `staying` with the giver once a batch's flood has come to it.
type Mark = unmarked | queued | picked | staying

// Scratch space, with a mark for each cell.
pub type Courier { marks: List<Mark>, prices: Prices, tethers: Tethers }

pub spec fn Courier.fits(self, site: Site) -> Bool { @marks.size == site.workloads.size }

pub spec fn Request.fits(self, site: Site) -> Bool {
  is_territory(site, @giver) and is_territory(site, @taker) and @giver != @taker
}

// Whether `work` has gone from the giver to the taker as the request allows, by moves that are
// pending and have broken no territory. Without work, no cell has moved.
pub spec fn is_handover(
  site: Site,
  before: Division,
  after: Division,
  request: Request,
  work: Int,
) -> Bool {
  after.is_valid(site)
    and is_sound(site, after.owners)
    and before.history.is_prefix_of(after.history)
    and 0 <= work <= request.most_work
    and after.has_shifted(before, request.giver, request.taker, work)
    and after.has_same_start(before)
    and (after.traded <= before.traded or request.allows(after.traded))
    and (work > 0 or after.history == before.history)
}

data Candidate { cell: Int, price: Int, priority: Int, steps_to_giver: Size, steps_to_taker: Size }

pub fn Courier.new(site: Site) -> Courier {
  Courier {
    marks: List.filled(site.workloads.size, Mark.unmarked),
    prices: Prices.new(),
    tethers: Tethers.new(),
  }
}

// Leaves its moves pending, and returns the work that moved. If that's 0, then no cell moved, and
// there's no border cell that has some work to carry and could move as the request allows,
// without a pinned cell, unless the request `only_peels`.
pub fn Courier.hand_over(edit self, site: Site, edit division: Division, request: Request) -> Int {
  proved require @fits(site)
    and request.fits(site)
    and division.is_valid(site)
    and is_sound(site, division.owners)
  claim @fits(site) and is_handover(site, old division, division, request, result)
  claim never panics
  claim terminates

  if large.is_peeled(division, request) {
    division.refresh_roughly(site, request.giver)
    peeled = peel(site, edit division, request, large.peeling_tries(division, request))
    if peeled > 0 or request.only_peels { return peeled }
  }

  moved = @move_batches(site, edit division, request, crosses_idle_cells: true)
  if moved > 0 { return moved }

  // Taking idle cells can leave too much hanging on a cell that could have moved by itself.
  @move_batches(site, edit division, request, crosses_idle_cells: false)
}

fn Courier.move_batches(
  edit self,
  site: Site,
  edit division: Division,
  request: Request,
  crosses_idle_cells: Bool,
) -> Int {
  proved require @fits(site)
    and request.fits(site)
    and division.is_valid(site)
    and is_sound(site, division.owners)
  claim @fits(site) and is_handover(site, old division, division, request, result)

  var moved = 0, useful_moves = division.pending.size, is_careful = false
  while moved < request.wanted {
    invariant old division.pending.size <= useful_moves <= division.pending.size
      and (moved > 0 or useful_moves == old division.pending.size)

    // Only idle cells have moved since the last useful batch, so it's safe to go back to that.
    invariant is_sound(site, division.history[useful_moves])
    invariant every territory, load in division.loads {
      load == load_of(site, division.history[useful_moves], territory)
    }

    invariant useful_moves == old division.pending.size
      or request.allows(changes.traded_count(division.kept, division.history[useful_moves]))
    decreases (cell_count(division.owners, request.giver), Int(is_careful))

    rest = Request {
      ..request,
      wanted: request.wanted - moved,
      most_work: request.most_work - moved,
    }

    division.refresh_roughly(site, request.taker)
    division.refresh(site, request.giver)
    cells = @next_batch(site, division, rest, crosses_idle_cells, is_careful)
    if cells.is_empty() and not is_careful { break }

    // A batch ends where it would cut off too much, which in a lane two cells wide is at once. So
    // every other batch cuts off nothing, and can run the length of the lane.
    is_careful = not is_careful
    if cells.is_empty() { continue }
    work = move_all(site, edit division, rest, cells)
    moved += work
    if work > 0 { useful_moves = division.pending.size }
  }

  // Idle cells only move if they lead to work.
  division.roll_back(site, useful_moves)
  moved
}

// Returns cells that can move together, or an empty list.
fn Courier.next_batch(
  edit self,
  site: Site,
  division: Division,
  request: Request,
  crosses_idle_cells: Bool,
  is_careful: Bool,
) -> List<Int> {
  proved require @fits(site)
    and request.fits(site)
    and division.is_valid(site)
    and is_sound(site, division.owners)
  proved require division.is_current(site, request.giver)
  claim @fits(site)
  claim if result.size > 0 {
    can_move(site, division.owners, request, result)
      and division.pins.has_none_of(result)
      and request.allows(division.traded_after(result, request.taker))
  }

  if request.most_traded is not none {
    @prices.update(site, division, request.giver, request.taker)
  }

  if not is_careful { @tethers.update(site, division, request.giver) }

  // Together, picks may cut off more kept cells than can be afforded. One alone never does.
  var most_picks = site.workloads.size
  while most_picks > 0 {
    decreases most_picks

    picks = @pick(site, division, request, crosses_idle_cells, is_careful, most_picks)
    if picks.is_empty() { break }
    cells = @batch(site, division, request, picks)
    if request.allows(division.traded_after(cells, request.taker)) { return cells }
    most_picks = picks.size / 2
  }

  []
}

// Returns the cells' work.
fn move_all(site: Site, edit division: Division, request: Request, cells: [Int]) -> Int {
  proved require request.fits(site)
    and division.is_valid(site)
    and can_move(site, division.owners, request, cells)
    and division.pins.has_none_of(cells)
  claim division.is_valid(site)
    and is_sound(site, division.owners)
    and (old division).history.is_prefix_of(division.history)
  claim 0 <= result <= request.most_work
    and division.has_shifted(old division, request.giver, request.taker, result)
  claim cell_count(division.owners, request.giver)
    == cell_count(old division.owners, request.giver) - cells.size
  claim division.has_same_start(old division)
    and division.traded == (old division).traded_after(cells, request.taker)

  var work = 0
  for at, cell in cells {
    invariant work == work_in(site, cells[..at])
      and work >= 0
      and division.has_shifted(old division, request.giver, request.taker, work)
    invariant every each, owner in division.owners {
      owner == if cells[..at].has(each) { some(request.taker) } else { (old division).owners[each] }
    }

    invariant cell_count(division.owners, request.giver)
      == cell_count(old division.owners, request.giver) - at
    invariant division.traded
      == old division.traded + cells[..at].sum(
        done => changes.price_of(old division.kept, old division.owners, done, request.taker)
      )

    division.apply(site, Move { cell, giver: request.giver, taker: request.taker })
    work += site.workloads[cell]
  }

  work
}

// Returns a run of the giver's cells, each of which touches the taker or an earlier one. Any one of
// them could move as the request allows, though together they may cut off too much, or a pin.
fn Courier.pick(
  edit self,
  site: Site,
  division: Division,
  request: Request,
  crosses_idle_cells: Bool,
  is_careful: Bool,
  most_picks: Size,
) -> List<Int> {
  proved require @fits(site) and request.fits(site) and division.is_valid(site)
  proved require division.is_current(site, request.giver)
  proved require @has_prices(site, request)
  claim @fits(site) and is_run(site, division.owners, request, result) and result.size <= most_picks
  claim @has_marked(division.owners, request.giver, result, [])

  survey = division.survey
  var candidates = @queue_border(site, division, request)
  working_cells = survey.cells[request.giver].count(cell => site.workloads[cell] > 0)
  if working_cells == 0 { return [] }
  average_workload = division.loads[request.giver] / working_cells

  var picks = List<Int>(), work = 0, takes_idle_cells = crosses_idle_cells
  var traded: Int = division.traded
  while work < request.wanted and candidates.size > 0 and picks.size < most_picks {
    // The picks are a run, which any of the candidates could extend.
    invariant @fits(site)
      and is_run(site, division.owners, request, picks)
      and 0 <= work <= request.most_work
      and @has_queued(site, division.owners, request, picks, candidates.items())
    invariant picks.size <= most_picks and -picks.size <= traded <= division.traded + picks.size
    decreases candidates.size + @unmarked_count()

    spec waiting = candidates.items()
    candidate = candidates.pop(goes_first) else panic("there's a candidate")
    proof leaves_queue(
      self,
      site,
      division.owners,
      request,
      picks,
      waiting,
      candidates.items(),
      candidate,
    )
    cell = candidate.cell
    proof weighs_cell(survey, site, division.owners, request.giver, cell)
    parcel = survey.movable_parcel(site, request.giver, cell) else continue
    if parcel == 0 and not takes_idle_cells { continue }
    if parcel > request.most_work - work {
      // Going around most of the work in search of a crumb would leave the giver in threads.
      if request.most_work - work < average_workload { takes_idle_cells = false }
      continue
    }

    if request.most_traded is some(most) and i128(traded) + candidate.price > most { continue }

    // The first pick may cut a tether, so that tethers rule out no trade.
    if not is_careful and picks.size > 0 and @tethers.has(cell) { continue }
    if is_careful and not @has_short_detour(site, division.owners, cell) { continue }
    spec before = self
    @marks[cell] = :picked
    proof joins_run(
      before,
      self,
      site,
      division.owners,
      request,
      picks,
      candidates.items(),
      candidate,
    )
    picks.push(cell)
    work += site.workloads[cell]
    traded += division.price(cell, request.taker)
    @queue_beyond(site, division, request, candidate, proof_only(picks), edit candidates)
  }

  picks
}

// Clears the giver's marks, and queues its cells that touch the taker.
fn Courier.queue_border(
  edit self,
  site: Site,
  division: Division,
  request: Request,
) -> Heap<Candidate> {
  proved require @fits(site) and request.fits(site) and division.is_valid(site)
  proved require division.is_current(site, request.giver)
  proved require @has_prices(site, request)
  claim @fits(site) and @has_marked(division.owners, request.giver, [], [])
  claim @has_queued(site, division.owners, request, [], result.items())

  prove division.survey.describes(site, division.owners, request.giver)
  cells = division.survey.cells[request.giver]
  for at, cell in cells {
    invariant @fits(site) and every done in cells[..at] { @marks[done] == :unmarked }

    @marks[cell] = :unmarked
  }

  var candidates = Heap<Candidate>()
  rim = division.survey.rims[request.giver]
  for at, cell in rim {
    invariant every later in at..rim.size { @marks[rim[later]] == :unmarked }

    nearest = steps_across(site, division, request.taker, cell) else continue
    @queue(@candidate(site, division, request, cell, nearest + 1), edit candidates)
  }

  candidates
}

// The fewest steps to the taker's base from one of its cells that touches this one, as last
// surveyed.
fn steps_across(site: Site, division: Division, taker: Int, cell: Int) -> Int? {
  proved require division.is_valid(site) and 0 <= cell < site.workloads.size
  claim if result is some(steps) {
    0 <= steps <= max_cells and ownership.borders(site, division.owners, taker, cell)
  }

  across = site.neighbors(cell).filter(next => division.owners[next] == taker)

  across.map(next => division.survey.steps[next]).min()
}

// Queues the giver's cells that touch one that has just been picked.
fn Courier.queue_beyond(
  edit self,
  site: Site,
  division: Division,
  request: Request,
  picked: Candidate,
  picks: ProofOnly<List<Int>>,
  edit candidates: Heap<Candidate>,
) {
  proved require @fits(site) and division.is_valid(site) and 0 <= picked.cell < site.workloads.size
  proved require division.survey.describes(site, division.owners, request.giver)
  proved require @has_prices(site, request)
  proved require picks.has(picked.cell)
    and 0 <= picked.steps_to_taker <= max_cells + picks.size
    and picks.size <= site.workloads.size
  proved require @has_marked(division.owners, request.giver, picks, [])
    and @has_queued(site, division.owners, request, picks, candidates.items())
  claim @fits(site)
    and @has_marked(division.owners, request.giver, picks, [])
    and @has_queued(site, division.owners, request, picks, candidates.items())
  claim candidates.size + @unmarked_count() == old candidates.size + (old self).unmarked_count()

  for next in site.neighbors(picked.cell) {
    if division.owners[next] != request.giver or @marks[next] != :unmarked { continue }
    @queue(@candidate(site, division, request, next, picked.steps_to_taker + 1), edit candidates)
  }
}

fn Courier.candidate(
  self,
  site: Site,
  division: Division,
  request: Request,
  cell: Int,
  steps_to_taker: Size,
) -> Candidate {
  price = @price(request, cell)
  Candidate {
    cell,
    price,
    priority: request.priority(site.workloads[cell], price),
    steps_to_giver: division.survey.steps[cell],
    steps_to_taker,
  }
}

// What a cell and its branch would add to the traded cells. With no limit on those, all are free.
fn Courier.price(self, request: Request, cell: Int) -> Int {
  if request.most_traded is none { 0 } else { @prices.of_parcel[cell] }
}

// Of cells with the same price, those with the highest priority go first. To widen a road, that's
// the idle ones.
fn Request.priority(self, work: Int, price: Int) -> Int {
  if @widens_road { Int(work == 0) } else { @relief(work, price) }
}

// Ranks the cells by how much good they'd do, when just one is to be paid for. Beyond half of
// `most_work`, more work does less good, since it makes the taker the more loaded of the two.
// Choosing many cells in this way would leave the borders up to three times as long.
fn Request.relief(self, work: Int, price: Int) -> Int {
  if @wanted > 1 or price <= 0 { 0 } else { min(work - 1, @most_work - work) }
}

fn Courier.queue(edit self, candidate: Candidate, edit candidates: Heap<Candidate>) {
  proved require 0 <= candidate.cell < @marks.size and @marks[candidate.cell] == :unmarked
  proved require @are_queued_once(candidates.items())
  claim @marks == (old @marks).with_item_at(candidate.cell, :queued)
    and @are_queued_once(candidates.items())
  claim candidates.size == old candidates.size + 1
  claim every each in candidates.items() { each == candidate or (old candidates).items().has(each) }

  @marks[candidate.cell] = :queued
  candidates.push(candidate, goes_first)
}

// Whether the giver's unpicked cells next to this one are joined to each other nearby without it.
fn Courier.has_short_detour(self, site: Site, owners: [Int?], cell: Int) -> Bool {
  proved require owners.size == site.workloads.size and 0 <= cell < owners.size
  proved require owners[cell] is not none

  detours.has_short_detour(site, owners, cell, other => @marks.get(other) == :picked)
}

// Of the cheapest cells, the one whose way to a base would shrink the most goes first, which keeps
// territories compact.
fn goes_first(a: Candidate, b: Candidate) -> Bool {
  if a.price != b.price { return a.price < b.price }
  if a.priority != b.priority { return a.priority > b.priority }
  (a.steps_to_taker - a.steps_to_giver, a.steps_to_taker, a.cell)
    < (b.steps_to_taker - b.steps_to_giver, b.steps_to_taker, b.cell)
}

// Returns the cells to move: the shortest prefix of `picks` that comes closest to the request,
// along with all that it cuts off, which is never a pinned cell. It starts from the whole run and
// puts picks back, last first, so the flood only ever grows.
fn Courier.batch(
  edit self,
  site: Site,
  division: Division,
  request: Request,
  picks: [Int],
) -> List<Int> {
  proved require @fits(site)
    and request.fits(site)
    and division.is_valid(site)
    and is_sound(site, division.owners)
  proved require division.is_current(site, request.giver)
    and is_run(site, division.owners, request, picks)
  proved require @has_marked(division.owners, request.giver, picks, [])
  claim @fits(site) and can_move(site, division.owners, request, result)
  claim division.pins.has_none_of(result)

  spec owners = division.owners
  base = site.recipients[request.giver].base
  var staying = List<Int>()
  var moving = division.loads[request.giver]
    - @flood(site, division.owners, base, proof_only(picks), edit staying)
  var count = picks.size, stranded = division.pinned_cells(proof_only(site), request.giver)
  while count > 0 {
    invariant @fits(site)
      and 0 <= count <= picks.size
      and @has_marked(owners, request.giver, picks[..count], staying)
    invariant moving == division.loads[request.giver] - work_in(site, staying)

    // What stays with the giver is connected, and only picks part it from the rest.
    invariant is_tree(site, owners, request.giver, staying)
      and is_fenced(site, owners, request.giver, picks[..count], staying)
    invariant every each in division.survey.cells[request.giver] {
      if division.pins.has(each) { staying.has(each) or stranded.has(each) }
    }

    @drop_staying(edit stranded)
    cell = picks[count - 1]
    staying_before = staying.size
    regained = @put_back(
      site,
      division.owners,
      request.giver,
      cell,
      proof_only(picks[..count - 1]),
      edit staying,
    )
    proof ownership.part_is_within_load(site, owners, request.giver, staying)
    is_spare = moving - regained >= request.wanted or (regained == 0 and moving > 0)
    if moving <= request.most_work and not is_spare and stranded.is_empty() {
      @release(division.owners, request.giver, edit staying, staying_before)
      break
    }

    moving -= regained
    count -= 1
  }

  prove count == 0 or every cell in division.survey.cells[request.giver] {
    if division.pins.has(cell) { staying.has(cell) }
  }

  cells = division.survey.cells[request.giver].filter(cell => @marks[cell] != :staying)
  prove ownership.are_distinct(cells)
  prove every cell in 0..owners.size {
    if owns(owners, request.giver, cell) { staying.has(cell) or cells.has(cell) }
  }

  proof batch_can_move(site, owners, request, picks, count, staying, cells)
  cells
}

// Drops cells from the end, as far as one that isn't staying. So none is left just when all stay.
fn Courier.drop_staying(self, edit cells: List<Int>) {
  proved require every cell in cells { 0 <= cell < @marks.size }
  claim cells.is_prefix_of(old cells)
  claim every cell in old cells { cells.has(cell) or @marks[cell] == :staying }

  while cells.last() is some(cell) and @marks[cell] == :staying { _ = cells.pop() }
}

// Takes back the last pick, and returns the work that's joined to the base again.
fn Courier.put_back(
  edit self,
  site: Site,
  owners: [Int?],
  giver: Int,
  cell: Int,
  picks: ProofOnly<List<Int>>,
  edit staying: List<Int>,
) -> Int {
  proved require @fits(site)
    and owners.size == site.workloads.size
    and owns(owners, giver, cell)
    and not picks.has(cell)
  proved require @has_marked(owners, giver, picks + [cell], staying)
  proved require is_tree(site, owners, giver, staying)
    and is_fenced(site, owners, giver, picks + [cell], staying)
  claim @fits(site)
    and @has_marked(owners, giver, picks, staying)
    and (old staying).is_prefix_of(staying)
  claim is_tree(site, owners, giver, staying) and is_fenced(site, owners, giver, picks, staying)
  claim result == work_in(site, staying) - work_in(site, old staying) and result >= 0

  @marks[cell] = :unmarked
  is_rejoined = site.neighbors(cell).any(next => owners[next] == giver and @marks[next] == :staying)
  if is_rejoined { @flood(site, owners, cell, picks, edit staying) } else { 0 }
}

// Lets all but the first `count` cells go again.
fn Courier.release(edit self, owners: [Int?], giver: Int, edit staying: List<Int>, count: Size) {
  proved require @marks.size == owners.size
    and count <= staying.size
    and are_distinct(staying)
    and every cell in staying { owns(owners, giver, cell) }
  proved require every cell, mark in @marks {
    if owns(owners, giver, cell) { (mark == :staying) == staying.has(cell) }
  }

  claim @marks.size == owners.size and staying == (old staying)[..count]
  claim every cell, mark in @marks {
    if owns(owners, giver, cell) { (mark == :staying) == staying.has(cell) }
  }

  while staying.size > count {
    cell = staying.pop() else panic("there are more than `count`")
    @marks[cell] = :unmarked
  }
}

// Adds `start` to `staying`, with all of its territory that it leads to without crossing a picked
// cell. Returns the work in the cells that it added.
fn Courier.flood(
  edit self,
  site: Site,
  owners: [Int?],
  start: Int,
  picks: ProofOnly<List<Int>>,
  edit staying: List<Int>,
) -> Int {
  proved require @fits(site) and owners.size == site.workloads.size and 0 <= start < owners.size
  spec giver = owners[start] else -1
  proved require owns(owners, giver, start)
    and not picks.has(start)
    and @has_marked(owners, giver, picks, staying)
  proved require is_tree(site, owners, giver, staying + [start])
    and is_fenced(site, owners, giver, picks + [start], staying)
  claim @fits(site)
    and @has_marked(owners, giver, picks, staying)
    and (old staying).is_prefix_of(staying)
  claim is_tree(site, owners, giver, staying) and is_fenced(site, owners, giver, picks, staying)
  claim result == work_in(site, staying) - work_in(site, old staying) and result >= 0

  var work = 0, done = staying.size
  @marks[start] = :staying
  staying.push(start)
  while done < staying.size {
    invariant @fits(site)
      and @has_marked(owners, giver, picks, staying)
      and (old staying).is_prefix_of(staying)
    invariant is_tree(site, owners, giver, staying) and old staying.size <= done <= staying.size
    invariant every each in staying[..done] { is_hemmed(site, owners, giver, picks, staying, each) }
    invariant work == work_in(site, staying[..done]) - work_in(site, old staying) and work >= 0
    decreases site.workloads.size - done

    proof ownership.part_is_within_load(site, owners, giver, staying[..done + 1])
    cell = staying[done]
    done += 1
    work += site.workloads[cell]
    @flood_around(site, owners, cell, picks, edit staying)
  }

  work
}

inline fn Courier.flood_around(
  edit self,
  site: Site,
  owners: [Int?],
  cell: Int,
  picks: ProofOnly<List<Int>>,
  edit staying: List<Int>,
) {
  proved require @fits(site)
    and owners.size == site.workloads.size
    and 0 <= cell < owners.size
    and staying.has(cell)
  spec giver = owners[cell] else -1
  proved require @has_marked(owners, giver, picks, staying)
    and is_tree(site, owners, giver, staying)
  claim @fits(site)
    and @has_marked(owners, giver, picks, staying)
    and (old staying).is_prefix_of(staying)
  claim is_tree(site, owners, giver, staying)
    and is_hemmed(site, owners, giver, picks, staying, cell)

  neighbors = site.neighbors(cell)
  for next in neighbors {
    if owners[next] == owners[cell] and @marks[next] is :unmarked | :queued {
      @marks[next] = :staying
      staying.push(next)
    }
  }
}
