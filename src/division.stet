// Who owns each cell while trading goes on, with a way to take back a trade that doesn't work out.

import ./changes { is_away, price_of, traded_count }
import ./ownership { fits, is_connected, is_territory, load_of, owns, work_in }
import ./pinning { Pins, no_pins }
import ./site { Site }
import ./strain { Strain }
import ./survey { Survey }

// A territory with fewer cells than this is quick to survey.
const large_size = 256

// A large territory's survey is a fair guide until it has had a move for this many of its cells.
const cells_per_drift = 32

pub data Move { cell: Int, giver: Int, taker: Int }

pub type Division {
  pub readonly owners: List<Int?>,
  pub readonly loads: List<Int>,
  // Who kept each cell in a replan. This is empty if traded cells needn't be counted.
  pub readonly kept: List<Int?>,
  // How many kept cells have another owner now.
  pub readonly traded: Size,
  pub readonly pins: Pins,
  // The moves that can still be undone, oldest first.
  pub readonly pending: List<Move> = [],
  // Call `refresh` before reading this for a territory.
  pub readonly survey: Survey,
  pub readonly is_surveyed: List<Bool>,
  // For each territory, the cells that have joined or left it since its last survey.
  pub readonly drift: List<List<Int>>,
  // How many cells have been surveyed in large territories, which is where the time goes.
  pub readonly effort: Int = 0,
  // The owners before each pending move, and then the owners now.
  pub readonly history: ProofOnly<List<List<Int?>>>,
  // The owners before any trade.
  pub readonly first_owners: ProofOnly<List<Int?>>,
}

// The loads are the owners', no survey is stale, no pinned cell has moved, and the pending moves
// can be undone.
pub spec fn Division.is_valid(self, site: Site) -> Bool {
  opaque

  claim if result {
    fits(site, @owners) and @has_true_loads(site) and @survey.has_room(site)
  }

  claim if result { @traded == traded_count(@kept, @owners) }
  claim if result { @pins.have_held(@first_owners, @owners) }

  claim if result {
    @history.size == @pending.size + 1 and @history[@pending.size] == @owners
  }

  claim if result {
    @has_drift(site) and @is_surveyed.size == site.recipients.size
  }

  claim if result {
    every move in @pending { move.fits(site) }
  }

  @has_true_caches(site)
    and @pins.have_held(@first_owners, @owners)
    and (every move in @pending { not @pins.has(move.cell) })
    and is_history(site, @history, @pending)
    and @history[@pending.size] == @owners
}

pub spec fn Division.has_true_loads(self, site: Site) -> Bool {
  @loads.size == site.recipients.size
    and every territory, load in @loads { load == load_of(site, @owners, territory) and load >= 0 }
}

pub spec fn Division.has_drift(self, site: Site) -> Bool {
  @drift.size == site.recipients.size
    and every cells in @drift { pinning.are_on_map(cells, site.workloads.size) }
}

spec fn Division.has_true_caches(self, site: Site) -> Bool {
  fits(site, @owners)
    and @has_true_loads(site)
    and @traded == traded_count(@kept, @owners)
    and @survey.is_ready(site)
    and @has_drift(site)
    and @is_surveyed.size == site.recipients.size
    and every territory, is_surveyed in @is_surveyed {
      if is_surveyed { @is_current(site, territory) }
    }
}

pub spec fn Division.is_current(self, site: Site, territory: Int) -> Bool {
  @survey.is_current(site, @owners, territory)
}

pub spec fn Division.has_same_start(self, before: Division) -> Bool {
  @kept == before.kept and @pins == before.pins and @first_owners == before.first_owners
}

// Whether at most the survey has changed since `before`.
pub spec fn Division.is_unmoved(self, before: Division) -> Bool {
  @owners == before.owners
    and @loads == before.loads
    and @has_same_start(before)
    and @pending == before.pending
    and @history == before.history
}

pub spec fn Move.fits(self, site: Site) -> Bool {
  0 <= @cell < site.workloads.size and is_territory(site, @giver) and is_territory(site, @taker)
}

spec fn is_history(site: Site, history: [List<Int?>], moves: [Move]) -> Bool {
  history.size == moves.size + 1 and every at, move in moves {
    move.fits(site)
      and owns(history[at], move.giver, move.cell)
      and history[at + 1] == history[at].with_item_at(move.cell, some(move.taker))
  }
}

pub fn Division.new(
  site: Site,
  take owners: List<Int?>,
  kept: [Int?] = [],
  pins: Pins = no_pins,
) -> Division {
  proved require fits(site, owners) and kept.size <= owners.size
  claim result.kept == kept and result.pins == pins and result.first_owners == old owners
  claim result.is_valid(site) and result.owners == old owners and result.pending.is_empty()
  claim never panics
  claim terminates

  loads = add_up_loads(site, owners)
  traded = changes.count_traded(kept, owners)
  is_surveyed = List.filled(site.recipients.size, false)
  history: ProofOnly<List<List<Int?>>> = proof_only([owners])
  first_owners: ProofOnly<List<Int?>> = proof_only(owners)
  Division {
    owners,
    loads,
    kept,
    traded,
    pins,
    survey: Survey.new(site),
    is_surveyed,
    drift: List.filled(site.recipients.size, List<Int>()),
    history,
    first_owners,
  }
}

pub fn add_up_loads(site: Site, owners: [Int?]) -> List<Int> {
  proved require fits(site, owners)
  claim result.size == site.recipients.size
  claim every territory, load in result { load == load_of(site, owners, territory) and load >= 0 }

  var loads = List.filled(site.recipients.size, 0)
  for cell, owner in owners {
    invariant every territory, load in loads {
      load >= 0
        and load == range_list(0, cell).sum(done => if owns(owners, territory, done) {
          ownership.work_at(site, done)
        } else {
          0
        })
    }

    invariant every load in loads { load <= site.workloads[..cell].sum() }

    if owner is some(territory) { loads[territory] += site.workloads[cell] }
  }

  prove every territory, load in loads { load == load_of(site, owners, territory) }
  loads
}

pub fn Division.strain(self, site: Site, territory: Int) -> Strain {
  Strain { load: @loads[territory], capacity: site.recipients[territory].capacity }
}

// How much work a territory can gain and stay below a ceiling. That's 0 if it isn't below it now.
pub fn Division.room(self, site: Site, territory: Int, ceiling: Strain) -> Int {
  most = ceiling.most_load_below(site.recipients[territory].capacity)
  max(most - @loads[territory], 0)
}

pub fn Division.keeper(self, cell: Int) -> Int? { try @kept.get(cell) }

pub fn Division.pinned_cells(self, site: ProofOnly<Site>, territory: Int) -> List<Int> {
  proved require @survey.describes(site, @owners, territory)
  claim every cell in result { owns(@owners, territory, cell) }
  claim every cell in @survey.cells[territory] {
    if @pins.has(cell) { result.has(cell) }
  }

  if @pins.is_empty() { return [] }
  @survey.cells[territory].filter(cell => @pins.has(cell))
}

// What giving this one cell to `taker` would add to the count of traded cells: 1, 0 or -1.
pub fn Division.price(self, cell: Int, taker: Int) -> Int {
  proved require 0 <= cell < @owners.size
  claim result == price_of(@kept, @owners, cell, taker)

  keeper = @keeper(cell)
  Int(is_away(keeper, taker)) - Int(is_away(keeper, @owners[cell]))
}

// What the count of traded cells would be if `taker` had these.
pub fn Division.traded_after(self, cells: [Int], taker: Int) -> Int {
  proved require every cell in cells { 0 <= cell < @owners.size }
  claim result == @traded + cells.sum(cell => price_of(@kept, @owners, cell, taker))

  var traded: Int = @traded
  for cell in cells { traded += @price(cell, taker) }

  traded
}

// The other territories that an owned cell touches, in rising order.
pub fn Division.territories_across(self, site: Site, cell: Int) -> List<Int> {
  proved require fits(site, @owners) and 0 <= cell < @owners.size
  claim every territory in result { is_territory(site, territory) and @owners[cell] != territory }
  claim every territory in 0..site.recipients.size {
    result.has(territory)
      == (@owners[cell] != territory and ownership.borders(site, @owners, territory, cell))
  }

  claim never panics
  claim terminates

  var across = site.neighbors(cell).filter_map(next => @owners[next])
  across.retain(territory => @owners[cell] != territory)

  // Without these two steps the proof needs a saved search, which an importer wouldn't have.
  prove every territory in across { is_territory(site, territory) and @owners[cell] != territory }
  across.sort()

  // This is the second.
  prove every territory in across { is_territory(site, territory) and @owners[cell] != territory }
  across.dedup()
  across
}

// Surveys a territory again if its cells have changed.
pub fn Division.refresh(edit self, site: Site, territory: Int) {
  proved require @is_valid(site)
    and is_territory(site, territory)
    and is_connected(site, @owners, territory)
  claim @is_valid(site) and @is_unmoved(old self) and @is_current(site, territory)
  claim every other in 0..site.recipients.size {
    if (old self).is_current(site, other) { @is_current(site, other) }
  }

  claim never panics
  claim terminates

  if @is_surveyed[territory] { return }
  @survey.update(site, @owners, @pins, territory)
  @is_surveyed[territory] = true
  @drift[territory].clear()
  if @is_large(territory) {
    @effort = @effort.saturating_add(@survey.cells[territory].size)
  }
}

// This goes by the last survey, so it's false before the first. large.stet says what it changes.
pub fn Division.is_large(self, territory: Int) -> Bool {
  @survey.cells[territory].size >= large_size
}

// How many moves a territory's survey is a fair guide for.
pub fn Division.most_drift(self, territory: Int) -> Int {
  if @is_large(territory) { @survey.cells[territory].size / cells_per_drift } else { 0 }
}

// Surveys a territory again if its last survey is no longer a fair guide.
pub fn Division.refresh_roughly(edit self, site: Site, territory: Int) {
  proved require @is_valid(site)
    and is_territory(site, territory)
    and is_connected(site, @owners, territory)
  claim @is_valid(site) and @is_unmoved(old self)
  claim if @is_surveyed[territory] { @is_current(site, territory) }
  claim never panics
  claim terminates

  if @drift[territory].size >= @most_drift(territory) { @refresh(site, territory) }
}

pub fn Division.refresh_all(edit self, site: Site) {
  proved require @is_valid(site) and ownership.is_sound(site, @owners)
  claim @is_valid(site)
    and @is_unmoved(old self)
    and every territory in 0..site.recipients.size { @is_current(site, territory) }
  claim never panics
  claim terminates

  for territory in 0..site.recipients.size { @refresh(site, territory) }
}

pub fn Division.apply(edit self, site: Site, move: Move) {
  proved require @is_valid(site) and move.fits(site) and owns(@owners, move.giver, move.cell)
  proved require not @pins.has(move.cell)
  claim @is_valid(site) and @has_made(old self, site, move)
  claim @history == old @history + [@owners]
  claim never panics
  claim terminates

  @reassign(site, move)
  @pending.push(move)
  @history = proof_only(@history + [@owners])
}

// Undoes all but the oldest `count` pending moves.
pub fn Division.roll_back(edit self, site: Site, count: Size) {
  proved require @is_valid(site) and count <= @pending.size
  claim @is_valid(site) and @history == (old @history)[..count + 1]
  claim never panics
  claim terminates

  while @pending.size > count { @undo_last(site) }
}

fn Division.undo_last(edit self, site: Site) {
  proved require @is_valid(site) and @pending.size > 0
  claim @is_valid(site) and @history == (old @history)[..old @pending.size]

  move = @pending.pop() else panic("a move is pending")
  @reassign(site, Move { ..move, giver: move.taker, taker: move.giver })
  @history = proof_only(@history[..@pending.size + 1])
}

// Makes the pending moves final.
pub fn Division.commit(edit self, site: ProofOnly<Site>) {
  claim if (old self).is_valid(site) { @is_valid(site) }
  claim @pending.is_empty() and @owners == old @owners and @loads == old @loads

  @pending.clear()
  @history = proof_only([@owners])
}

pub spec fn Division.has_made(self, before: Division, site: Site, move: Move) -> Bool {
  work = ownership.work_at(site, move.cell)
  0 <= move.cell < before.owners.size
    and @owners == before.owners.with_item_at(move.cell, some(move.taker))
    and @has_same_start(before)
    and @traded == before.traded + price_of(@kept, before.owners, move.cell, move.taker)
    and @has_shifted(before, move.giver, move.taker, work)
}

// Whether this much work has gone from one load to another, and the rest are as they were.
pub spec fn Division.has_shifted(
  self,
  before: Division,
  giver: Int,
  taker: Int,
  work: Int,
) -> Bool {
  @loads.size == before.loads.size and every territory, load in @loads {
    load
      == before.loads[territory]
        + (if territory == taker { work } else { 0 })
        - (if territory == giver { work } else { 0 })
  }
}

fn Division.reassign(edit self, site: Site, move: Move) {
  require @owners[move.cell] == move.giver
  proved require @has_true_caches(site) and move.fits(site)
  claim @has_true_caches(site) and @has_made(old self, site, move)
  claim @pending == old @pending and @history == old @history

  spec before = @owners
  proof changes.count_follows_cell(@kept, before, move.cell, move.taker)
  @traded += @price(move.cell, move.taker)
  @owners[move.cell] = move.taker
  prove every territory, load in @loads {
    load_of(site, @owners, territory)
        == load
          + (if territory == move.taker { site.workloads[move.cell] } else { 0 })
          - (if territory == move.giver { site.workloads[move.cell] } else { 0 })
      and 0 <= load_of(site, @owners, territory) <= Int.max_value()
  } by {
    ownership.loads_follow_cell(site, before, move.cell, move.taker, territory)
    ownership.load_is_in_range(site, @owners, territory)
  }

  @loads[move.giver] -= site.workloads[move.cell]
  @loads[move.taker] += site.workloads[move.cell]
  @is_surveyed[move.giver] = false
  @is_surveyed[move.taker] = false
  note_drift(edit @drift[move.giver], move.cell)
  note_drift(edit @drift[move.taker], move.cell)
  prove every territory, is_surveyed in @is_surveyed {
    if is_surveyed { @is_current(site, territory) }
  } by {
    survey.stays_current(@survey, site, before, @owners, territory)
  }
}

// A move that's taken back leaves no drift.
fn note_drift(edit drift: List<Int>, cell: Int) {
  claim every each in drift { each == cell or (old drift).has(each) }

  if drift.last() == cell { _ = drift.pop() } else { drift.push(cell) }
}
