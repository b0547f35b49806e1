// Evens out the loads by trading border cells.
//
// A trade lowers the strain of one territory, its source, and raises no other's as high as the
// source's was. So the highest strain never rises. And since the strains, sorted from highest to
// lowest, come earlier in dictionary order after each trade, trading ends.

import ./division { Division }
import ./handover { Courier, Request }
import ./site { Site }
import ./strain { Strain }

// No trade across a border can move less work than `lightest`.
data Border { neighbor: Int, lightest: Int }

type Market {
  division: Division,
  courier: Courier,
  // For each territory, the borders that it may have work to send across, or none if a trade has
  // changed them since they were listed.
  borders: List<List<Border>?>,
}

// Trades until no more trades can be found. A trade has to survey whole territories, so it starts
// by moving large amounts, and halves the amount whenever those run out.
pub fn balance(site: Site, owners: [Int?]) -> Division {
  var market = Market {
    division: Division.new(site, owners),
    courier: Courier.new(site),
    borders: List<List<Border>?>.filled(site.recipients.size, none),
  }

  var amount = market.division.loads.max() else 0
  while amount > 0 {
    if not market.run_round(site, amount) { amount /= 2 }
  }

  market.division
}

// Gives each territory a turn to shed work, the most strained first. Returns whether any did.
fn Market.run_round(edit self, site: Site, least_amount: Int) -> Bool {
  var sources = List.filled_by(site.recipients.size, territory => territory), has_traded = false
  sources.sort_with((a, b) => @division.strain(site, b).is_below(@division.strain(site, a)))
  for source in sources {
    var amount = least_amount
    while amount <= @division.loads[source] and @trade_with_neighbor(site, source, amount) {
      has_traded = true

      // One trade can open the way to much more, which would be slow to move a little at a time.
      if amount <= @division.loads[source] / 2 { amount *= 2 }
    }
  }

  has_traded
}

fn Market.trade_with_neighbor(edit self, site: Site, source: Int, amount: Int) -> Bool {
  ceiling = @ceiling(site, source, amount)
  var borders = @borders_of(site, source)
  borders.sort_with((a, b) => {
    @division.strain(site, a.neighbor).is_below(@division.strain(site, b.neighbor))
  })

  for border in borders {
    limit = @room(site, border.neighbor, ceiling)
    if limit < max(amount, border.lightest) { continue }
    request = Request { giver: source, taker: border.neighbor, wanted: amount, limit }
    if @courier.hand_over(site, edit @division, request) > 0 {
      @commit(site)
      return true
    }
  }

  false
}

// The strain that the others have to stay below, which is the source's just before it has shed the
// whole amount. A higher one would let a large trade swap two territories' places for little gain.
fn Market.ceiling(self, site: Site, source: Int, amount: Int) -> Strain {
  strain = @division.strain(site, source)
  Strain { ..strain, load: strain.load - amount + 1 }
}

// How much work a territory may gain. One that's already at the ceiling or above may gain none.
fn Market.room(self, site: Site, territory: Int, ceiling: Strain) -> Int {
  most = ceiling.most_load_below(site.recipients[territory].capacity)
  max(most - @division.loads[territory], 0)
}

fn Market.borders_of(edit self, site: Site, territory: Int) -> List<Border> {
  if @borders[territory] is some(known) { return known }
  @division.refresh(site, territory)
  borders = find_borders(site, @division, territory)
  @borders[territory] = borders
  borders
}

fn find_borders(site: Site, division: Division, territory: Int) -> List<Border> {
  base = site.recipients[territory].base
  lightest_cell = division.survey.behind[base].lightest else return []
  var lightest_to = Map<Int, Int>()
  for cell in division.survey.rims[territory] {
    if cell == base { continue }

    // Beyond an idle cell there may be any of the territory's work.
    parcel = max(division.survey.parcel(site, cell).total, lightest_cell)
    for neighbor in division.territories_across(site, cell) {
      edit lightest = lightest_to.get_or_insert(neighbor, parcel)
      lightest = min(lightest, parcel)
    }
  }

  lightest_to.map((neighbor, lightest) => Border { neighbor, lightest })
}

fn Market.commit(edit self, site: Site) {
  for move in @division.pending {
    @borders[move.giver] = none
    @borders[move.taker] = none
    for neighbor in @division.territories_across(site, move.cell) { @borders[neighbor] = none }
  }

  @division.commit()
}
