// Evens out the loads by trading border cells.
//
// A trade lowers the strain of one territory, its source, and raises no other's as high as the
// source's was. So the highest strain never rises. And since the strains, sorted from highest to
// lowest, come earlier in dictionary order after each trade, trading ends.

import ./division { Division }
import ./handover { Courier, Request }
import ./site { Site }
import ./strain { Strain }

// No trade across a border can move less work than `lightest`.
data Border { neighbor: Int, lightest: Int }

// One step of a chain, in which `taker` is to get about `amount` of work. `previous` is the
// position of the link that brings work to the giver, or none if the giver is the source.
data Link { giver: Int, taker: Int, amount: Int, previous: Int? }

type Market {
  division: Division,
  courier: Courier,
  // For each territory, the borders that it may have work to send across.
  borders: List<List<Border>>,
  has_fresh_borders: List<Bool>,
  // The givers and takers that have let a chain down in this round. Later chains avoid them.
  stuck: Set<(Int, Int)> = Set(),
}

fn Market.new(site: Site, owners: [Int?]) -> Market {
  Market {
    division: Division.new(site, owners),
    courier: Courier.new(site),
    borders: List.filled(site.recipients.size, List<Border>()),
    has_fresh_borders: List.filled(site.recipients.size, false),
  }
}

// Trades until no more trades can be found. A trade has to survey whole territories, so it starts
// by moving large amounts, and halves the amount after each round.
pub fn balance(site: Site, owners: [Int?]) -> Division {
  var market = Market.new(site, owners)
  var amount = market.division.loads.max() else 0
  while amount > 1 {
    _ = market.run_round(site, amount)
    amount /= 2
  }

  while market.run_round(site, 1) {}

  market.division
}

// Gives each territory a turn to shed work, the most strained first. Returns whether any did.
fn Market.run_round(edit self, site: Site, least_amount: Int) -> Bool {
  var sources = List.filled_by(site.recipients.size, territory => territory), has_traded = false
  sources.sort_with((a, b) => @division.strain(site, b).is_below(@division.strain(site, a)))
  @stuck.clear()
  for source in sources {
    var amount = least_amount
    while amount <= @division.loads[source] and @shed(site, source, amount) {
      has_traded = true

      // One trade can open the way to much more, which would be slow to move a little at a time.
      if amount <= @division.loads[source] / 2 { amount *= 2 }
    }
  }

  has_traded
}

fn Market.shed(edit self, site: Site, source: Int, amount: Int) -> Bool {
  @trade_with_neighbor(site, source, amount) or @trade_along_chain(site, source, amount)
}

fn Market.trade_with_neighbor(edit self, site: Site, source: Int, amount: Int) -> Bool {
  ceiling = @ceiling(site, source, amount)
  @refresh_borders(site, source)
  var borders = copy @borders[source]
  borders.sort_with((a, b) => {
    @division.strain(site, a.neighbor).is_below(@division.strain(site, b.neighbor))
  })

  for border in borders {
    limit = @division.room(site, border.neighbor, ceiling)
    if limit < max(amount, border.lightest) { continue }
    request = Request { giver: source, taker: border.neighbor, wanted: amount, limit }
    if @courier.hand_over(site, edit @division, request) > 0 {
      @commit(site)
      return true
    }
  }

  false
}

// Passes work through neighbors that have too little room, to a territory that has enough.
fn Market.trade_along_chain(edit self, site: Site, source: Int, amount: Int) -> Bool {
  ceiling = @ceiling(site, source, amount)
  while @find_chain(site, source, amount, ceiling) is some(chain) {
    weak = @pass_along(site, chain, ceiling) else {
      @commit(site)
      return true
    }

    @division.roll_back(site, 0)
    @stuck.add((weak.giver, weak.taker))
  }

  false
}

// Searches breadth first, and returns the chain's links from its far end back to the source. Each
// territory on the way keeps what it has room for, and passes on the rest.
fn Market.find_chain(
  edit self,
  site: Site,
  source: Int,
  amount: Int,
  ceiling: Strain,
) -> List<Link>? {
  var links = List<Link>(), is_reached = List.filled(site.recipients.size, false)
  is_reached[source] = true
  var giver = source, surplus = amount, previous: Int? = none
  loop {
    @refresh_borders(site, giver)
    for border in @borders[giver] {
      taker = border.neighbor
      if is_reached[taker] or @stuck.has((giver, taker)) { continue }
      link = Link { giver, taker, amount: max(surplus, border.lightest), previous }
      if link.amount <= @division.room(site, taker, ceiling) { return trace_back(links, link) }
      is_reached[taker] = true
      links.push(link)
    }

    next = if previous is some(done) { done + 1 } else { 0 }
    link = try links.get(next)
    giver = link.taker
    surplus = link.amount - @division.room(site, giver, ceiling)
    previous = next
  }
}

fn trace_back(links: [Link], last: Link) -> List<Link> {
  var chain: List<Link> = [last]
  while chain[chain.size - 1].previous is some(previous) { chain.push(links[previous]) }
  chain
}

// Starts at the far end, so that each territory has made room before it takes anything. Returns
// none if the source shed some work, and otherwise the first link that fell short.
fn Market.pass_along(edit self, site: Site, chain: [Link], ceiling: Strain) -> Link? {
  var weak: Link? = none, passed_on = 0
  rooms = chain.map(link => @division.room(site, link.taker, ceiling))
  for index, link in chain {
    limit = rooms[index] + passed_on
    request = Request {
      giver: link.giver,
      taker: link.taker,
      wanted: min(link.amount, limit),
      limit,
    }

    passed_on = @courier.hand_over(site, edit @division, request)
    if passed_on < link.amount and weak is none { weak = link }
    if passed_on == 0 { return weak }
  }

  none
}

// The strain that the others have to stay below, which is the source's just before it has shed the
// whole amount. A higher one would let a large trade swap two territories' places for little gain.
fn Market.ceiling(self, site: Site, source: Int, amount: Int) -> Strain {
  strain = @division.strain(site, source)
  Strain { ..strain, load: strain.load - amount + 1 }
}

fn Market.refresh_borders(edit self, site: Site, territory: Int) {
  if @has_fresh_borders[territory] { return }
  @division.refresh(site, territory)
  @borders[territory] = find_borders(site, @division, territory)
  @has_fresh_borders[territory] = true
}

fn find_borders(site: Site, division: Division, territory: Int) -> List<Border> {
  base = site.recipients[territory].base
  lightest_cell = division.survey.behind[base].lightest else return []
  var lightest_to = Map<Int, Int>()
  for cell in division.survey.rims[territory] {
    if cell == base { continue }

    // Beyond an idle cell there may be any of the territory's work.
    parcel = max(division.survey.parcel(site, cell).total, lightest_cell)
    for neighbor in division.territories_across(site, cell) {
      edit lightest = lightest_to.get_or_insert(neighbor, parcel)
      lightest = min(lightest, parcel)
    }
  }

  lightest_to.map((neighbor, lightest) => Border { neighbor, lightest })
}

fn Market.commit(edit self, site: Site) {
  for move in @division.pending {
    @has_fresh_borders[move.giver] = false
    @has_fresh_borders[move.taker] = false
    for neighbor in @division.territories_across(site, move.cell) {
      @has_fresh_borders[neighbor] = false
    }
  }

  @division.commit()
}
