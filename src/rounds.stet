// Decides whose turn it is to shed work, and how much, when there's no limit to ration.

part of trading

// Trades until no more trades can be found.
pub fn balance(site: Site, owners: [Int?], pins: Pins = no_pins) -> Division {
  proved require is_sound(site, owners)
  claim result.is_valid(site) and is_sound(site, result.owners)
  claim is_under_peak(site.recipients, Division.new(site, owners).loads, result.loads)
  claim is_calmer(site, Division.new(site, owners).loads, result.loads)
  claim pins.have_held(owners, result.owners)
  claim never panics
  claim terminates

  var market = Market.new(site, owners, pins)
  spec start = market.division.loads
  _ = market.run_rounds(site)
  proof calmer_is_under_peak(site, start, market.division.loads)
  market.division
}

// Whether the last round of `balance` would find a trade to make.
pub fn can_trade(site: Site, owners: [Int?], pins: Pins) -> Bool {
  proved require is_sound(site, owners)
  claim never panics
  claim terminates

  trade_once(site, owners, pins) is not none
}

// Makes that trade, if there is one.
pub fn trade_once(site: Site, owners: [Int?], pins: Pins) -> Division? {
  proved require is_sound(site, owners)
  spec start = Division.new(site, owners).loads
  claim if result is some(traded) {
    traded.is_valid(site)
      and is_sound(site, traded.owners)
      and pins.have_held(owners, traded.owners)
      and is_calmer(site, start, traded.loads)
      and tension(site, traded.loads) < tension(site, start)
  }

  claim never panics
  claim terminates

  var market = Market.new(site, owners, pins)
  market.take_stock(site)
  var failures = Failures.new()
  sources = market.start_round(site, edit failures)
  terms = closing_terms().for_round(sources)
  for source in sources {
    invariant market.is_settled(site) and market.division.loads == start

    if market.division.loads[source] > 0 and market.shed(site, source, 1, terms, edit failures) {
      proof trade_calms(site, source, start, market.division.loads)
      return market.division
    }
  }

  none
}

// This starts by moving large amounts, and halves the amount from time to time. Returns
// whether it made a trade.
fn Market.run_rounds(edit self, site: Site, allowance: Allowance = Int.max_value()) -> Bool {
  proved require @is_settled(site)
  claim @has_calmed(old self, site, result)

  var failures = Failures.new()
  var has_traded = @spread(site, allowance, edit failures)
  var amount = @division.loads.max() else 0
  while amount > 0 {
    @take_stock(site)
    if @repeat_round(site, amount, allowance, edit failures) { has_traded = true }
    amount /= 2
  }

  loop {
    invariant @has_calmed(old self, site, has_traded)
    decreases tension(site, @division.loads)

    // This round relies on nothing from earlier ones, so `can_trade` gives the same answer.
    @take_stock(site)
    failures = Failures.new()
    if not @run_round(site, 1, closing_terms(allowance), edit failures) { break }
    has_traded = true
    _ = @repeat_round(site, 1, allowance, edit failures)
  }

  has_traded
}

// Trading ends when a round on these terms, for an amount of 1, makes no trade.
fn closing_terms(allowance: Allowance = Int.max_value()) -> Terms {
  Terms { allowance, shortcuts: Shortcuts { chains_only_peel: true } }
}

// Has large territories spread their work to neighbors, for as long as any has room.
fn Market.spread(edit self, site: Site, allowance: Allowance, edit failures: Failures) -> Bool {
  proved require @is_settled(site)
  claim @has_calmed(old self, site, result)

  @take_stock(site)
  terms = Terms { allowance, shortcuts: Shortcuts { trusts_chains: true } }
  var has_traded = false
  while @spread_once(site, terms, edit failures) {
    decreases tension(site, @division.loads)

    has_traded = true
  }

  has_traded
}

fn Market.spread_once(edit self, site: Site, terms: Terms, edit failures: Failures) -> Bool {
  proved require @is_settled(site)
  claim @has_calmed(old self, site, result)

  sources = @most_strained_first(site)
  var has_traded = false
  for source in sources {
    invariant @has_calmed(old self, site, has_traded)

    spec before = @division.loads
    amount = large.work_to_spread(@division, source)
    if amount > 0 and @trade_with_neighbor(site, source, amount, terms, edit failures) {
      proof trade_calms(site, source, before, @division.loads)
      has_traded = true
    }
  }

  has_traded
}

// Runs a round, and more while large territories trade. Returns whether any made a trade. Those
// may have much more to move, which would be slow a little at a time. So the amount doubles after
// such a round, and halves after any other.
fn Market.repeat_round(
  edit self,
  site: Site,
  least_amount: Int,
  allowance: Allowance,
  edit failures: Failures,
) -> Bool {
  proved require @is_settled(site) and least_amount >= 1
  claim @has_calmed(old self, site, result)

  var amount = least_amount, has_traded = false
  while amount >= least_amount {
    decreases (tension(site, @division.loads), amount)

    chains_only_peel = large.has_used_up_surveys(site, @division)
    terms = Terms { allowance, shortcuts: Shortcuts { trusts_chains: true, chains_only_peel } }
    is_fruitful = @run_round(site, amount, terms, edit failures)
    if is_fruitful { has_traded = true }
    amount = if is_fruitful and @has_large_trade { amount.saturating_mul(2) } else { amount / 2 }
  }

  has_traded
}

// Gives each territory a turn to shed work, the most strained first. Returns whether any did.
fn Market.run_round(
  edit self,
  site: Site,
  least_amount: Int,
  terms: Terms,
  edit failures: Failures,
) -> Bool {
  proved require @is_settled(site) and least_amount >= 1
  claim @has_calmed(old self, site, result)

  sources = @start_round(site, edit failures)
  round_terms = terms.for_round(sources)
  var has_traded = false
  for source in sources {
    if @take_turn(site, source, least_amount, round_terms, edit failures) { has_traded = true }
  }

  has_traded
}

// Returns the territories in the order of their turns.
inline fn Market.start_round(edit self, site: Site, edit failures: Failures) -> List<Int> {
  sources = @most_strained_first(site)
  @has_large_trade = false
  failures.forget_cheap()
  sources
}

fn Terms.for_round(self, sources: [Int]) -> Terms {
  Terms { ..self, shortcuts: Shortcuts { ..@shortcuts, most_strained: sources.first() } }
}

fn Market.most_strained_first(self, site: Site) -> List<Int> {
  proved require @is_valid(site)
  claim are_territories(site, result)

  var territories = List.filled_by(site.recipients.size, territory => territory)
  sort_by_strain(site, @division, edit territories)
  territories
}

// The most strained goes first.
fn sort_by_strain(site: Site, division: Division, edit territories: List<Int>) {
  proved require division.is_valid(site) and are_territories(site, territories)
  claim are_territories(site, territories) and territories.size == old territories.size

  territories.sort_with((a, b) => division.strain(site, b).is_below(division.strain(site, a)))
}

// Sheds work for as long as the source can. Returns whether it shed any.
fn Market.take_turn(
  edit self,
  site: Site,
  source: Int,
  least_amount: Int,
  terms: Terms,
  edit failures: Failures,
) -> Bool {
  proved require @is_settled(site) and is_territory(site, source) and least_amount >= 1
  claim @has_calmed(old self, site, result)

  var amount = least_amount, has_traded = false
  while amount <= @division.loads[source] {
    decreases tension(site, @division.loads)

    spec before = @division.loads
    if not @shed(site, source, amount, terms, edit failures) { break }
    proof trade_calms(site, source, before, @division.loads)
    has_traded = true

    // One trade can open the way to much more, which would be slow to move a little at a time.
    if amount <= @division.loads[source] / 2 { amount *= 2 }
  }

  has_traded
}
