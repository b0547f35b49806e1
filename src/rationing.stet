// Trades under a limit on traded cells that's too tight to even out all the loads.
//
// The trades are the usual ones, in another order. In a round, each source sheds all that it can,
// so the first would use up the limit. Here the most strained one sheds a little, and then the turn
// goes to whoever is the most strained after that.

part of trading

// Each quote takes a search of the whole territory, so one with many neighbors only compares a few.
const most_comparisons = 8

// A search for a chain may come to every territory. So after each trade, only this many of those
// that were passed over look for one.
const most_searches = 8

// Some terms, and what has been found not to work on them.
data Tier { terms: Terms, failures: Failures = Failures.new() }

// The tiers that a source tries, in this order, so that it pays little more than it has to.
data Tiers { free: Tier, cheap: Tier, dear: Tier }

// A cheap handover may trade `share` cells, and at least one. Each tier can also make the trades of
// those before it, so those can take more shortcuts.
fn Tiers.new(share: Int) -> Tiers {
  shortcuts = Shortcuts { trusts_chains: true }
  free = Terms { allowance: 0, shortcuts: Shortcuts { ..shortcuts, keeps_failures: true } }
  cheap = Terms { allowance: max(share, 1), shortcuts }
  Tiers { free: Tier { terms: free }, cheap: Tier { terms: cheap }, dear: Tier { terms: Terms {} } }
}

// Some work can cross this border for `price` more traded cells.
data Quote { border: Border, price: Size }

// A territory that couldn't be relieved, and how much of the limit was left then.
data PassedOver { source: Int, unspent: Int }

// Trades until no more trades can be found within the limit.
pub fn balance_within(
  site: Site,
  owners: [Int?],
  pins: Pins,
  kept: [Int?],
  limit: Int,
) -> Division {
  proved require is_sound(site, owners) and kept.size == owners.size
  proved require changes.traded_count(kept, owners) <= limit
  claim result.is_valid(site) and is_sound(site, result.owners)
  claim is_calmer(site, Division.new(site, owners).loads, result.loads)
  claim changes.traded_count(kept, result.owners) <= limit
  claim pins.have_held(owners, result.owners)
  claim never panics
  claim terminates

  var market = Market.new(site, owners, pins, kept, limit)
  spec start = market.division.loads
  loop {
    invariant market.is_settled(site) and is_calmer(site, start, market.division.loads)
    decreases tension(site, market.division.loads)

    if market.spend(site) { continue }

    // Free trades can go in the usual order. They may send cells home, which leaves more to spend.
    if not market.run_rounds(site, allowance: 0) or market.unspent() == 0 { break }
  }

  market.division
}

// How many more cells may be traded.
fn Market.unspent(self) -> Int { (@limit else Int.max_value()) - @division.traded }

// Relieves the most strained territories, and returns whether it made a trade. It stops at half of
// what's unspent, so that the steps get smaller as the limit runs out.
fn Market.spend(edit self, site: Site) -> Bool {
  proved require @is_settled(site)
  claim @has_calmed(old self, site, result)

  @take_stock(site)
  reserve = @unspent() / 2
  var waiting = @most_strained_first(site), has_traded = false
  if waiting.is_empty() { return false }

  // A step moves about this many cells, which leaves enough for all the others to catch up.
  share = reserve / waiting.size
  var tiers = Tiers.new(share)
  var passed_over = List<PassedOver>()
  while @unspent() > reserve and waiting.size > 0 {
    // Each pass either lowers the tension or passes over a territory, which is why the loop ends.
    invariant @has_calmed(old self, site, has_traded)
    invariant are_territories(site, waiting)
    decreases (tension(site, @division.loads), waiting.size)

    if @relieve(site, waiting[0], share, edit tiers) {
      has_traded = true
      waiting.append(@recall(site, edit passed_over, edit tiers))
      sort_by_strain(site, @division, edit waiting)
    } else {
      passed_over.push(PassedOver { source: waiting.remove(0), unspent: @unspent() })
    }
  }

  has_traded
}

// Forgets the failures that the last trades may have overturned. Returns the territories that are
// worth another try, which are no longer passed over.
fn Market.recall(
  edit self,
  site: Site,
  edit passed_over: List<PassedOver>,
  edit tiers: Tiers,
) -> List<Int> {
  proved require @is_settled(site)
  proved require every each in passed_over { is_territory(site, each.source) }
  claim @is_settled(site) and @has_same_start(old self) and @division.loads == old @division.loads
  claim are_territories(site, result)
  claim every each in passed_over { is_territory(site, each.source) }

  @forget_failures(edit tiers.free)
  @forget_failures(edit tiers.cheap)
  @forget_failures(edit tiers.dear)
  var recalled = List<Int>(), rest = List<PassedOver>()
  for each in passed_over {
    has_hope = @unspent() > each.unspent
      or @is_disturbed[each.source]
      or @borders.of[each.source].any(border => @is_disturbed[border.neighbor])
      or (rest.size < most_searches and @has_chain_on(site, each.source, edit tiers.dear))
    if has_hope { recalled.push(each.source) } else { rest.push(each) }
  }

  passed_over = rest
  @is_disturbed.fill(false)
  recalled
}

fn Market.forget_failures(self, edit tier: Tier) {
  tier.failures.forget_unless((giver, taker) => {
    sides = [giver, taker].count(side => @is_disturbed.get(side) == true)
    tier.terms.shortcuts.upholds_failure(@division, giver, sides)
  })
}

fn Market.has_chain_on(edit self, site: Site, source: Int, edit tier: Tier) -> Bool {
  proved require @is_settled(site) and is_territory(site, source)
  claim @has_shed(old self, site, source, false)

  if @division.loads[source] == 0 { return false }
  chain =
    @find_chain(site, source, 1, @ceiling(site, source, 1), Set(), tier.terms, edit tier.failures)
  chain is not none
}

// Sheds the work of up to about `share` cells, or more if that's free. Returns whether it shed any.
fn Market.relieve(edit self, site: Site, source: Int, share: Int, edit tiers: Tiers) -> Bool {
  proved require @is_settled(site) and is_territory(site, source) and share >= 0
  claim @has_calmed(old self, site, result)

  load = @division.loads[source]
  if load == 0 { return false }
  @division.refresh_roughly(site, source)
  var amount = work_of_some(load, share, @division.survey.cells[source].size)
  while amount > 0 {
    invariant @has_calmed(old self, site, false) and amount <= load

    if @take_turn(site, source, amount, tiers.free.terms, edit tiers.free.failures) { return true }
    if @shed_on(site, source, amount, edit tiers.cheap) { return true }
    amount /= 2
  }

  if @best_quote(site, source) is some(quote) {
    var quoted = Tier { terms: Terms { allowance: quote.price } }
    if @trade_across(site, source, quote.border, 1, quoted.terms, edit quoted.failures) {
      proof trade_calms(site, source, old @division.loads, @division.loads)
      return true
    }
  }

  @shed_on(site, source, 1, edit tiers.dear)
}

// The average work in `count` of a territory's cells, and at least 1.
fn work_of_some(load: Int, count: Int, cell_count: Size) -> Int {
  proved require load >= 1 and count >= 0
  claim 1 <= result <= load

  if count >= cell_count { load } else { max(Int(i128(load) * count / cell_count), 1) }
}

fn Market.shed_on(edit self, site: Site, source: Int, amount: Int, edit tier: Tier) -> Bool {
  proved require @can_shed(site, source, amount)
  claim @has_calmed(old self, site, result)

  has_traded = @shed(site, source, amount, tier.terms, edit tier.failures)
  if has_traded {
    proof trade_calms(site, source, old @division.loads, @division.loads)
  }

  has_traded
}

// The lowest price found for moving some work to a neighbor, by a branch or over an idle road.
fn Market.best_quote(edit self, site: Site, source: Int) -> Quote? {
  proved require @can_shed(site, source, 1)
  claim if result is some(quote) { are_borders(site, source, [quote.border]) }
  claim @has_shed(old self, site, source, false)

  @division.refresh(site, source)
  @borders.refresh(site, edit @division, source)
  var best: Quote? = none, comparisons = 0
  for border in copy @borders.of[source] {
    invariant @has_shed(old self, site, source, false)

    room = @division.room(site, border.neighbor, @division.strain(site, source))
    if room < max(border.lightest, 1) { continue }
    request = Request { giver: source, taker: border.neighbor, wanted: 1, most_work: room }
    while @quote_below(site, request, best?.price) is some(price) {
      decreases best?.price else Int.max_value()

      best = Quote { border, price }
    }

    if best is not none { comparisons += 1 }
    if comparisons >= most_comparisons { break }
  }

  best
}

// Tries a handover and takes it back. Returns its price, if it can be had for less than `best`.
fn Market.quote_below(edit self, site: Site, request: Request, best: Size?) -> Size? {
  proved require @is_settled(site) and request.fits(site)
  claim @has_shed(old self, site, request.giver, false)
  claim if result is some(price) { price < (best else Int.max_value()) }

  if best == 0 { return none }
  before = @division.traded
  most_traded = if best is some(price) { some(before + price - 1) } else { @limit }
  work = @courier.hand_over(site, edit @division, Request { ..request, most_traded })
  paid = max(@division.traded - before, 0)
  @division.roll_back(site, 0)
  if work > 0 { paid } else { none }
}
