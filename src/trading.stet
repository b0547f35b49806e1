// Evens out the loads by trading border cells.
//
// A trade lowers the strain of one territory, its source, and raises no other's as high as the
// source's was. So the highest strain never rises. And since the strains, sorted from highest to
// lowest, come earlier in dictionary order after each trade, trading ends. `tension` turns that
// order into a number.

part rationing, proofs/trading

import ./changes
import ./division { Division }
import ./handover { Courier, Request }
import ./ownership { base_of, is_sound, is_territory, load_of, owns }
import ./pinning { Pins, no_pins }
import ./roads { Roads }
import ./rules { is_fair_trade, is_under_peak }
import ./site { Site }
import ./strain { Strain }

// Only a failed search that came to this many territories leaves dead ends. A shorter one is cheap
// to repeat, and from another side it may find a chain after all.
const long_search = 100

// Once large territories have been surveyed this many times over, chains only peel them. Ordinary
// maps are even long before that.
const chain_surveys = 25

// A link that may have to move more cells than this is only tried for a gain to match.
const many_cells = 256

// No trade across a border can move less work than `lightest`. If it `has_toll`, then none can do
// so without adding to the traded cells.
data Border { neighbor: Int, lightest: Int, has_toll: Bool }

// One step of a chain, in which `taker` is to get about `amount` of work. `previous` is the
// position of the link that brings work to the giver, or none if the giver is the source.
data Link { giver: Int, taker: Int, amount: Int, previous: Int? }

// A search brought `amount` of work to a territory, and found no room for it below `ceiling`, there
// or farther on.
data DeadEnd { amount: Int, ceiling: Strain }

// A border isn't to be asked for this amount again, or more. That's 0 if the giver has failed to
// move anything across it for itself.
data Failure { amount: Int, was_costly: Bool }

// What a handover may spend, and what has been found not to work for that much.
data Terms {
  // Under a limit, the most that one handover may add to the traded cells.
  allowance: Int = Int.max_value(),
  // Whether a more careful search comes after this one. If so, a chain's failure can rule out more,
  // even trades with neighbors, and still no useful cell is missed.
  has_fallback: Bool = false,
  // Whether chains only peel large territories.
  chains_only_peel: Bool = false,
  // In a round, the territory that had the highest strain at its start.
  most_strained: Int? = none,
  // By giver and taker. A round forgets those that were cheap to find.
  failures: Map<(Int, Int), Failure> = Map(),
  // By territory, for this round. Without them, every source would search the same ground again.
  dead_ends: Map<Int, DeadEnd> = Map(),
} where allowance >= 0

fn Terms.is_too_much(self, giver: Int, taker: Int, amount: Int) -> Bool {
  @failures.get((giver, taker)) is some(failure) and amount >= failure.amount
}

// A link that carried less than its amount.
data Shortfall { link: Link, carried: Int } where 0 <= carried < link.amount

fn Terms.note(edit self, shortfall: Shortfall, is_large: Bool, was_costly: Bool) {
  link = shortfall.link
  amount = if @has_fallback and is_large { shortfall.carried + 1 } else { link.amount }
  @failures[(link.giver, link.taker)] = Failure { amount, was_costly }
}

type Market {
  division: Division,
  courier: Courier,
  roads: Roads,
  // For each territory, the borders that it may have work to send across.
  borders: List<List<Border>>,
  has_fresh_borders: List<Bool>,
  // For each territory, whether a trade has moved one of its cells, or one that touches them. Only
  // `spend` reads this, and clears it.
  is_disturbed: List<Bool>,
  // For each territory, the position of its link in the last search that came to it. This is never
  // cleared, so that a search costs nothing for the territories that it doesn't come to.
  link_to: List<Size>,
  // The most traded cells that there may be.
  limit: Int?,
  terms: Terms = Terms {},
  // Whether a large territory has been in a trade in this round.
  has_large_trade: Bool = false,
}

fn Market.new(
  site: Site,
  owners: [Int?],
  pins: Pins = no_pins,
  kept: [Int?] = [],
  limit: Int? = none,
) -> Market {
  proved require is_sound(site, owners) and kept.size <= owners.size
  proved require changes.is_within(changes.traded_count(kept, owners), limit)
  claim result.division.kept == kept and result.limit == limit
  claim result.division.pins == pins and result.division.first_owners == owners
  claim result.is_settled(site) and result.division.owners == owners

  Market {
    division: Division.new(site, owners, kept, pins),
    courier: Courier.new(site),
    roads: Roads.new(),
    borders: List.filled(site.recipients.size, List<Border>()),
    has_fresh_borders: List.filled(site.recipients.size, false),
    is_disturbed: List.filled(site.recipients.size, false),
    link_to: List<Size>.filled(site.recipients.size, 0),
    limit,
  }
}

// Trades until no more trades can be found.
pub fn balance(site: Site, owners: [Int?], pins: Pins = no_pins) -> Division {
  proved require is_sound(site, owners)
  claim result.is_valid(site) and is_sound(site, result.owners)
  claim is_under_peak(site.recipients, Division.new(site, owners).loads, result.loads)
  claim is_calmer(site, Division.new(site, owners).loads, result.loads)
  claim pins.have_held(owners, result.owners)
  claim never panics
  claim terminates

  var market = Market.new(site, owners, pins)
  spec start = market.division.loads
  _ = market.run_rounds(site)
  proof calmer_is_under_peak(site, start, market.division.loads)
  market.division
}

// Whether the last round of `balance` would find a trade to make.
pub fn can_trade(site: Site, owners: [Int?], pins: Pins) -> Bool {
  proved require is_sound(site, owners)
  claim never panics
  claim terminates

  trade_once(site, owners, pins) is not none
}

// Makes that trade, if there is one.
pub fn trade_once(site: Site, owners: [Int?], pins: Pins) -> Division? {
  proved require is_sound(site, owners)
  spec start = Division.new(site, owners).loads
  claim if result is some(traded) {
    traded.is_valid(site)
      and is_sound(site, traded.owners)
      and pins.have_held(owners, traded.owners)
      and is_calmer(site, start, traded.loads)
      and tension(site, traded.loads) < tension(site, start)
  }

  claim never panics
  claim terminates

  var market = Market.new(site, owners, pins)
  market.start_afresh(site)
  sources = market.start_round(site)
  for source in sources {
    invariant market.is_settled(site) and market.division.loads == start

    if market.division.loads[source] > 0 and market.shed(site, source, 1) {
      proof trade_calms(site, source, start, market.division.loads)
      return market.division
    }
  }

  none
}

// This starts by moving large amounts, and halves the amount from time to time. Returns
// whether it made a trade.
fn Market.run_rounds(edit self, site: Site) -> Bool {
  proved require @is_settled(site)
  claim @has_calmed(old self, site, result)

  var has_traded = @spread(site)
  var amount = @division.loads.max() else 0
  while amount > 0 {
    @take_stock(site)
    if @repeat_round(site, amount) { has_traded = true }
    amount /= 2
  }

  loop {
    invariant @has_calmed(old self, site, has_traded)
    decreases tension(site, @division.loads)

    @start_afresh(site)
    if not @run_round(site, 1) { break }
    has_traded = true
    _ = @repeat_round(site, 1)
  }

  has_traded
}

// Has each large territory give a third of its work to any neighbor with room for that. So crews
// that are far from the work get their roads to it, before other trades have narrowed the way.
fn Market.spread(edit self, site: Site) -> Bool {
  proved require @is_settled(site)
  claim @has_calmed(old self, site, result)

  @take_stock(site)
  @terms.has_fallback = true
  var has_traded = false
  while @spread_once(site) {
    decreases tension(site, @division.loads)

    has_traded = true
  }

  has_traded
}

fn Market.spread_once(edit self, site: Site) -> Bool {
  proved require @is_settled(site)
  claim @has_calmed(old self, site, result)

  sources = @most_strained_first(site)
  var has_traded = false
  for source in sources {
    invariant @has_calmed(old self, site, has_traded)

    spec before = @division.loads
    amount = @division.loads[source] / 3
    if amount > 0 and @division.is_large(source) and @trade_with_neighbor(site, source, amount) {
      proof trade_calms(site, source, before, @division.loads)
      has_traded = true
    }
  }

  has_traded
}

// Runs a round, and more while large territories trade. Returns whether any made a trade. Those
// may have much more to move, which would be slow a little at a time. So the amount doubles after
// such a round, and halves after any other.
fn Market.repeat_round(edit self, site: Site, least_amount: Int) -> Bool {
  proved require @is_settled(site) and least_amount >= 1
  claim @has_calmed(old self, site, result)

  var amount = least_amount, has_traded = false
  @terms.has_fallback = true
  while amount >= least_amount {
    decreases (tension(site, @division.loads), amount)

    @terms.chains_only_peel = @division.effort > chain_surveys * site.workloads.size
    is_fruitful = @run_round(site, amount)
    if is_fruitful { has_traded = true }
    amount = if is_fruitful and @has_large_trade { amount.saturating_mul(2) } else { amount / 2 }
  }

  has_traded
}

// Trading ends when a round for an amount of 1 makes no trade after this. Such a round relies on
// nothing from earlier ones, so `can_trade` gives the same answer.
fn Market.start_afresh(edit self, site: Site) {
  proved require @is_settled(site)
  claim @is_settled(site) and @division.is_unmoved(old @division) and @limit == old @limit

  @take_stock(site)
  @terms = Terms { allowance: @terms.allowance, chains_only_peel: true }
}

// Gives each territory a turn to shed work, the most strained first. Returns whether any did.
fn Market.run_round(edit self, site: Site, least_amount: Int) -> Bool {
  proved require @is_settled(site) and least_amount >= 1
  claim @has_calmed(old self, site, result)

  sources = @start_round(site)
  var has_traded = false
  for source in sources {
    if @take_turn(site, source, least_amount) { has_traded = true }
  }

  has_traded
}

// Returns the territories in the order of their turns.
inline fn Market.start_round(edit self, site: Site) -> List<Int> {
  sources = @most_strained_first(site)
  @has_large_trade = false
  @terms.most_strained = sources.first()
  @terms.failures.retain((_, failure) => failure.was_costly)
  @terms.dead_ends.clear()
  sources
}

fn Market.most_strained_first(self, site: Site) -> List<Int> {
  proved require @is_valid(site)
  claim are_territories(site, result)

  var territories = List.filled_by(site.recipients.size, territory => territory)
  sort_by_strain(site, @division, edit territories)
  territories
}

// The most strained goes first.
fn sort_by_strain(site: Site, division: Division, edit territories: List<Int>) {
  proved require division.is_valid(site) and are_territories(site, territories)
  claim are_territories(site, territories) and territories.size == old territories.size

  territories.sort_with((a, b) => division.strain(site, b).is_below(division.strain(site, a)))
}

// Sheds work for as long as the source can. Returns whether it shed any.
fn Market.take_turn(edit self, site: Site, source: Int, least_amount: Int) -> Bool {
  proved require @is_settled(site) and is_territory(site, source) and least_amount >= 1
  claim @has_calmed(old self, site, result)

  var amount = least_amount, has_traded = false
  while amount <= @division.loads[source] {
    decreases tension(site, @division.loads)

    spec before = @division.loads
    if not @shed(site, source, amount) { break }
    proof trade_calms(site, source, before, @division.loads)
    has_traded = true

    // One trade can open the way to much more, which would be slow to move a little at a time.
    if amount <= @division.loads[source] / 2 { amount *= 2 }
  }

  has_traded
}

// Makes one trade, or else changes no cell's owner.
fn Market.shed(edit self, site: Site, source: Int, amount: Int) -> Bool {
  proved require @can_shed(site, source, amount)
  claim @has_shed(old self, site, source, result)
  claim if result {
    is_under_peak(site.recipients, old @division.loads, @division.loads)
  }

  has_traded =
    @trade_with_neighbor(site, source, amount) or @trade_along_chain(site, source, amount)

  has_traded
}

fn Market.trade_with_neighbor(edit self, site: Site, source: Int, amount: Int) -> Bool {
  proved require @can_shed(site, source, amount)
  claim @has_shed(old self, site, source, result)

  @refresh_borders(site, source)
  var borders = copy @borders[source]
  borders.sort_with((a, b) => {
    @division.strain(site, a.neighbor).is_below(@division.strain(site, b.neighbor))
  })

  for border in borders {
    invariant @has_shed(old self, site, source, false)

    if @trade_across(site, source, border, amount) { return true }
  }

  false
}

fn Market.trade_across(edit self, site: Site, source: Int, border: Border, amount: Int) -> Bool {
  proved require @can_shed(site, source, amount) and are_borders(site, source, [border])
  claim @has_shed(old self, site, source, result)

  (taker, least) = (border.neighbor, max(amount, border.lightest))
  ceiling = @ceiling(site, source, amount)
  room = @division.room(site, taker, ceiling)
  if room < least or not @can_pay(border) { return false }

  // A chain's failure may not have been this border's fault.
  trusts_chains = @terms.has_fallback and @division.is_large(source)
  if @terms.is_too_much(source, taker, if trusts_chains { least } else { 0 }) { return false }
  request = @request(proof_only(site), source, taker, amount, room)
  effort = @division.effort
  if @courier.hand_over(site, edit @division, request) == 0 {
    if @division.is_large(source) {
      @terms.failures[(source, taker)] = Failure {
        amount: 0,
        was_costly: @division.effort > effort,
      }
    }

    return false
  }

  proof is_fair_below_ceiling(site, source, ceiling, old @division.loads, @division.loads)
  _ = @terms.failures.swap_remove((source, taker))
  @commit(site)
  true
}

// Passes work through neighbors that have too little room, to a territory that has enough.
fn Market.trade_along_chain(edit self, site: Site, source: Int, amount: Int) -> Bool {
  proved require @can_shed(site, source, amount)
  claim @has_shed(old self, site, source, result)

  ceiling = @ceiling(site, source, amount)

  // The givers and takers that have let this attempt down. It doesn't ask them again, even for
  // less.
  var stuck = Set<(Int, Int)>()

  // Dead ends only decide whether to look. The chains that go around them are long and slow.
  is_hopeless = not @terms.dead_ends.is_empty()
    and @find_chain(site, source, amount, ceiling, stuck, avoids_dead_ends: true) is none
  if is_hopeless { return false }
  while @find_chain(site, source, amount, ceiling, stuck) is some(chain) {
    invariant @is_settled(site)
      and @division.owners == old @division.owners
      and @division.loads == old @division.loads
    decreases open_pairs(site, stuck)

    effort = @division.effort
    shortfall = @pass_along(site, chain, ceiling) else {
      for link in chain { _ = @terms.failures.swap_remove((link.giver, link.taker)) }
      @commit(site)
      return true
    }

    @division.roll_back(site, 0)
    weak = shortfall.link
    @terms.note(shortfall, @division.is_large(weak.giver), was_costly: @division.effort > effort)
    spec before = stuck
    stuck.add((weak.giver, weak.taker))
    proof closes_pair(site, before, stuck, weak)
  }

  false
}

// Searches breadth first, and returns the chain's links from its far end back to the source. Each
// territory on the way keeps what it has room for, and passes on the rest.
fn Market.find_chain(
  edit self,
  site: Site,
  source: Int,
  amount: Int,
  ceiling: Strain,
  stuck: Set<(Int, Int)>,
  avoids_dead_ends: Bool = false,
) -> List<Link>? {
  proved require @is_settled(site)
    and is_territory(site, source)
    and amount >= 1
    and ceiling.load >= 1
  claim @is_settled(site) and @division.is_unmoved(old @division)
  claim if result is some(chain) {
    is_chain(site, chain)
      and chain[chain.size - 1].giver == source
      and @division.room(site, chain[0].taker, ceiling) >= 1
      and every link in chain { not stuck.has((link.giver, link.taker)) }
  }

  var links = List<Link>(), giver = source, surplus = amount, previous: Int? = none
  loop {
    invariant has_reached(site, source, links, @link_to)
      and gets_work(links, source, previous, giver)
      and surplus >= 1
    invariant every link in links {
      not stuck.has((link.giver, link.taker))
        and link.amount > @division.room(site, link.taker, ceiling)
    }

    decreases site.recipients.size - (previous else -1)

    @refresh_borders(site, giver)
    for border in @borders[giver] {
      invariant has_reached(site, source, links, @link_to)
        and gets_work(links, source, previous, giver)
      invariant every link in links {
        not stuck.has((link.giver, link.taker))
          and link.amount > @division.room(site, link.taker, ceiling)
      }

      taker = border.neighbor
      is_reached = taker == source or links.get(@link_to[taker])?.taker == taker
      if is_reached or not @can_pay(border) or stuck.has((giver, taker)) { continue }
      link = Link { giver, taker, amount: max(surplus, border.lightest), previous }
      if @terms.is_too_much(giver, taker, link.amount) { continue }
      if previous is not none and @is_long_shot(source, amount, link, border) { continue }
      if avoids_dead_ends and @is_dead_end(link, ceiling) { continue }
      proof adds_link(site, source, links, @link_to, link)
      @link_to[taker] = links.size
      links.push(link)
      if link.amount <= @division.room(site, taker, ceiling) {
        return trace_back(proof_only(site), proof_only(source), links)
      }
    }

    next = if previous is some(done) { done + 1 } else { 0 }
    link = links.get(next) else {
      if links.size >= long_search { note_dead_ends(edit @terms.dead_ends, links, ceiling) }
      return none
    }

    giver = link.taker
    surplus = link.amount - @division.room(site, giver, ceiling)
    previous = next
  }
}

// Whether a link in the middle of a chain would have to move much of a large territory. That's
// slow, and it usually takes away the cells by which the link before it would have come in.
fn Market.is_long_shot(self, source: Int, amount: Int, link: Link, border: Border) -> Bool {
  if not @division.is_large(link.giver) { return false }
  load = @division.loads[link.giver]
  if link.amount > load - load / 10 { return true }

  // Making room for a heavy cell is worth it for a gain to match, or to lower the peak.
  is_for_small_gain = link.amount / 2 > amount and (@terms.most_strained else source) != source
  is_for_small_gain and link.amount / many_cells > border.lightest
}

fn note_dead_ends(edit dead_ends: Map<Int, DeadEnd>, links: [Link], ceiling: Strain) {
  for link in links {
    dead_ends[link.taker] = DeadEnd { amount: link.amount, ceiling }
  }
}

// Whether a search has failed beyond this link with no more work, and no less room.
fn Market.is_dead_end(self, link: Link, ceiling: Strain) -> Bool {
  known = @terms.dead_ends.get(link.taker) else return false
  known.amount <= link.amount and not known.ceiling.is_below(ceiling)
}

// Returns the last link, and those that bring it work.
fn trace_back(site: ProofOnly<Site>, source: ProofOnly<Int>, links: [Link]) -> List<Link> {
  proved require links.size > 0 and are_links(site, source, links)
  claim is_chain(site, result)
    and result[0] == links[links.size - 1]
    and result[result.size - 1].giver == source
  claim every link in result { links.has(link) }

  var at = links.size - 1
  var chain: List<Link> = [links[at]]
  while links[at].previous is some(previous) {
    invariant chain[0] == links[links.size - 1] and chain[chain.size - 1] == links[at]
    invariant every link in chain {
      any later in at..links.size { links[later] == link }
    }

    decreases at

    at = previous
    prove every link in chain + [links[at]] { link.taker != links[at].giver }
    chain.push(links[at])
  }

  chain
}

// Starts at the far end, so that each territory has made room before it takes anything. Returns
// none if the source shed some work, and otherwise the first link that fell short.
fn Market.pass_along(edit self, site: Site, chain: [Link], ceiling: Strain) -> Shortfall? {
  proved require @is_valid(site) and is_chain(site, chain) and ceiling.load >= 1
  proved require @division.room(site, chain[0].taker, ceiling) >= 1
  spec source = chain[chain.size - 1].giver
  claim @is_valid(site) and @division.history[0] == (old @division).history[0]
  claim if result is some(weak) {
    chain.has(weak.link)
  } else {
    @division.loads[source] < (old @division).loads[source]
      and stay_below(site, ceiling, old @division.loads, @division.loads)
  }

  var weak: Shortfall? = none, passed_on = 0
  rooms = chain.map(link => @division.room(site, link.taker, ceiling))
  for index, link in chain {
    invariant @is_valid(site) and @division.history[0] == (old @division).history[0]
    invariant if weak is some(earlier) { chain.has(earlier.link) }
    invariant stay_below(site, ceiling, old @division.loads, @division.loads)
    invariant every later in index..chain.size {
      @division.loads[chain[later].giver] == (old @division).loads[chain[later].giver]
    }

    invariant if index == 0 {
      passed_on == 0 and @division.loads == old @division.loads
    } else {
      passed_on >= 1
        and @division.loads[chain[index - 1].giver]
          == (old @division).loads[chain[index - 1].giver] - passed_on
    }

    prove every later in index + 1..chain.size {
      chain[later].giver != link.giver and chain[later].giver != link.taker
    }

    room = rooms[index] + passed_on
    usual = @request(proof_only(site), link.giver, link.taker, min(link.amount, room), room)
    request = Request { ..usual, only_peels: @terms.chains_only_peel }
    passed_on = @courier.hand_over(site, edit @division, request)
    if passed_on < link.amount and weak is none { weak = Shortfall { link, carried: passed_on } }
    if passed_on == 0 { return weak }
  }

  none
}

// The strain that the others have to stay below, which is the source's just before it has shed the
// whole amount. A higher one would let a large trade swap two territories' places for little gain.
fn Market.ceiling(self, site: Site, source: Int, amount: Int) -> Strain {
  strain = @division.strain(site, source)
  Strain { ..strain, load: strain.load - amount + 1 }
}

// A crew with no work can only get to some along a neighbor's idle road, and only if that's more
// than one cell wide. So such a crew and its neighbors take all the road that they can.
fn Market.request(
  self,
  site: ProofOnly<Site>,
  giver: Int,
  taker: Int,
  wanted: Int,
  most_work: Int,
) -> Request {
  proved require @is_valid(site) and is_territory(site, giver) and is_territory(site, taker)
  proved require 1 <= wanted <= most_work
  claim result.giver == giver and result.taker == taker and result.most_work == most_work
  claim result.most_traded == @most_traded()

  widens_road = @limit is none
    and @division.is_large(giver)
    and (@division.loads[taker] == 0
      or @borders[taker].any(border => @division.loads[border.neighbor] == 0))
  Request { giver, taker, wanted, most_work, most_traded: @most_traded(), widens_road }
}

// The most traded cells that the next handover may leave.
fn Market.most_traded(self) -> Int? {
  limit = try @limit
  @division.traded + min(@terms.allowance, limit - @division.traded)
}

// This only saves time, since a handover that can't pay moves nothing.
fn Market.can_pay(self, border: Border) -> Bool {
  not border.has_toll or @most_traded() != @division.traded
}

// Brings every survey and border up to date.
fn Market.take_stock(edit self, site: Site) {
  proved require @is_settled(site)
  claim @is_settled(site) and @division.is_unmoved(old @division) and @limit == old @limit

  for territory in 0..site.recipients.size {
    @division.refresh(site, territory)
    @refresh_borders(site, territory)
  }
}

// A large territory that has changed only a little since its survey keeps its old borders.
fn Market.refresh_borders(edit self, site: Site, territory: Int) {
  proved require @is_settled(site) and is_territory(site, territory)
  claim @is_settled(site) and @division.is_unmoved(old @division)
  claim @link_to == old @link_to

  if @has_fresh_borders[territory] { return }
  @division.refresh_roughly(site, territory)
  if not @division.is_surveyed[territory] { return }
  @borders[territory] = find_borders(site, @division, territory, edit @roads)
  @has_fresh_borders[territory] = true
}

fn find_borders(site: Site, division: Division, territory: Int, edit roads: Roads) -> List<Border> {
  proved require division.is_valid(site) and division.is_current(site, territory)
  claim are_borders(site, territory, result)

  prove division.survey.describes(site, division.owners, territory)
  if division.survey.behind[site.recipients[territory].base] == 0 { return [] }
  var lightest_to = Map<Int, Int>()
  roads.clear()
  for cell in division.survey.rims[territory] {
    invariant every neighbor, _ in lightest_to {
      is_territory(site, neighbor) and neighbor != territory
    }

    work = roads.least_work(site, division, territory, cell) else continue
    for neighbor in division.territories_across(site, cell) {
      invariant every each, _ in lightest_to { is_territory(site, each) and each != territory }

      edit lightest = lightest_to.get_or_insert(neighbor, work)
      lightest = min(lightest, work)
    }
  }

  is_limited = not division.kept.is_empty()
  free = if is_limited { free_takers(site, division, territory) } else { Set<Int>() }
  lightest_to.map((neighbor, lightest) => {
    Border { neighbor, lightest, has_toll: is_limited and not free.has(neighbor) }
  })
}

fn Market.commit(edit self, site: Site) {
  proved require @is_valid(site)
  claim @is_settled(site) and @division.loads == old @division.loads

  for move in @division.pending {
    if @division.is_large(move.giver) or @division.is_large(move.taker) { @has_large_trade = true }
    var territories = @division.territories_across(site, move.cell)
    territories.extend([move.giver, move.taker])
    for territory in territories {
      @has_fresh_borders[territory] = false
      @is_disturbed[territory] = true
    }
  }

  @division.commit(proof_only(site))
}
