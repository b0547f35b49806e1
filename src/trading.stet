// Evens out the loads by trading border cells.
//
// A trade lowers the strain of one territory, its source, and raises no other's as high as the
// source's was. So the highest strain never rises. And since the strains, sorted from highest to
// lowest, come earlier in dictionary order after each trade, trading ends. `tension` turns that
// order into a number.
//
// This file makes a single trade, with a neighbor or else by way of chains.stet. rounds.stet
// decides which trades to try, and rationing.stet does so under a tight limit. large.stet says how
// large territories differ.

part chains, rounds, rationing, proofs/trading

import ./borders { Border, Borders, are_borders }
import ./changes
import ./division { Division }
import ./failures { Failures }
import ./handover { Courier, Request }
import ./large { Shortcuts }
import ./ownership { base_of, is_sound, is_territory, load_of, owns }
import ./pinning { Pins, no_pins }
import ./rules { is_fair_trade, is_under_peak }
import ./site { Site }
import ./strain { Strain }

// Under a limit, the most that one handover may add to the traded cells.
type Allowance = Int where it >= 0

// What a trade may spend, and how hard to look for it. What fails on one allowance may work on
// another, so each allowance needs its own `Failures`.
data Terms { allowance: Allowance = Int.max_value(), shortcuts: Shortcuts = Shortcuts {} }

type Market {
  division: Division,
  courier: Courier,
  borders: Borders,
  // For each territory, whether a trade has moved one of its cells, or one that touches them. Only
  // `spend` reads this, and clears it.
  is_disturbed: List<Bool>,
  // For each territory, the position of its link in the last search that came to it. This is never
  // cleared, so that a search costs nothing for the territories that it doesn't come to.
  link_to: List<Size>,
  // The most traded cells that there may be.
  limit: Int?,
  // Whether a large territory has been in a trade in this round.
  has_large_trade: Bool = false,
}

fn Market.new(
  site: Site,
  owners: [Int?],
  pins: Pins = no_pins,
  kept: [Int?] = [],
  limit: Int? = none,
) -> Market {
  proved require is_sound(site, owners) and kept.size <= owners.size
  proved require changes.is_within(changes.traded_count(kept, owners), limit)
  claim result.division.kept == kept and result.limit == limit
  claim result.division.pins == pins and result.division.first_owners == owners
  claim result.is_settled(site) and result.division.owners == owners

  Market {
    division: Division.new(site, owners, kept, pins),
    courier: Courier.new(site),
    borders: Borders.new(site),
    is_disturbed: List.filled(site.recipients.size, false),
    link_to: List<Size>.filled(site.recipients.size, 0),
    limit,
  }
}

// Makes one trade, or else changes no cell's owner.
fn Market.shed(
  edit self,
  site: Site,
  source: Int,
  amount: Int,
  terms: Terms,
  edit failures: Failures,
) -> Bool {
  proved require @can_shed(site, source, amount)
  claim @has_shed(old self, site, source, result)
  claim if result {
    is_under_peak(site.recipients, old @division.loads, @division.loads)
  }

  has_traded = @trade_with_neighbor(site, source, amount, terms, edit failures)
    or @trade_along_chain(site, source, amount, terms, edit failures)

  has_traded
}

fn Market.trade_with_neighbor(
  edit self,
  site: Site,
  source: Int,
  amount: Int,
  terms: Terms,
  edit failures: Failures,
) -> Bool {
  proved require @can_shed(site, source, amount)
  claim @has_shed(old self, site, source, result)

  @borders.refresh(site, edit @division, source)
  var borders = copy @borders.of[source]
  borders.sort_with((a, b) => {
    @division.strain(site, a.neighbor).is_below(@division.strain(site, b.neighbor))
  })

  for border in borders {
    invariant @has_shed(old self, site, source, false)

    if @trade_across(site, source, border, amount, terms, edit failures) { return true }
  }

  false
}

fn Market.trade_across(
  edit self,
  site: Site,
  source: Int,
  border: Border,
  amount: Int,
  terms: Terms,
  edit failures: Failures,
) -> Bool {
  proved require @can_shed(site, source, amount) and are_borders(site, source, [border])
  claim @has_shed(old self, site, source, result)

  (taker, least) = (border.neighbor, max(amount, border.lightest))
  ceiling = @ceiling(site, source, amount)
  room = @division.room(site, taker, ceiling)
  if room < least or not @can_pay(border, terms) or failures.is_closed(source, taker) {
    return false
  }

  is_blamed = terms.shortcuts.blames_border(@division, source)
  if is_blamed and failures.rules_out(source, taker, least) { return false }
  request = @request(proof_only(site), source, taker, amount, room, terms)
  effort = @division.effort
  if @courier.hand_over(site, edit @division, request) == 0 {
    if large.closes_borders(@division, source) {
      failures.note(source, taker, :closed, was_costly: @division.effort > effort)
    }

    return false
  }

  proof is_fair_below_ceiling(site, source, ceiling, old @division.loads, @division.loads)
  failures.note_crossing(source, taker)
  @commit(site)
  true
}

// The strain that the others have to stay below, which is the source's just before it has shed the
// whole amount. A higher one would let a large trade swap two territories' places for little gain.
fn Market.ceiling(self, site: Site, source: Int, amount: Int) -> Strain {
  strain = @division.strain(site, source)
  Strain { ..strain, load: strain.load - amount + 1 }
}

fn Market.request(
  self,
  site: ProofOnly<Site>,
  giver: Int,
  taker: Int,
  wanted: Int,
  most_work: Int,
  terms: Terms,
) -> Request {
  proved require @is_valid(site) and is_territory(site, giver) and is_territory(site, taker)
  proved require 1 <= wanted <= most_work
  claim result.giver == giver and result.taker == taker and result.most_work == most_work
  claim result.most_traded == @most_traded(terms)

  widens_road = @limit is none and large.widens_road(@division, @borders, giver, taker)
  Request { giver, taker, wanted, most_work, most_traded: @most_traded(terms), widens_road }
}

// The most traded cells that the next handover may leave.
fn Market.most_traded(self, terms: Terms) -> Int? {
  limit = try @limit
  @division.traded + min(terms.allowance, limit - @division.traded)
}

// This only saves time, since a handover that can't pay moves nothing.
fn Market.can_pay(self, border: Border, terms: Terms) -> Bool {
  not border.has_toll or @most_traded(terms) != @division.traded
}

// Brings every survey and border up to date.
fn Market.take_stock(edit self, site: Site) {
  proved require @is_settled(site)
  claim @is_settled(site) and @division.is_unmoved(old @division) and @limit == old @limit

  for territory in 0..site.recipients.size {
    @division.refresh(site, territory)
    @borders.refresh(site, edit @division, territory)
  }
}

fn Market.commit(edit self, site: Site) {
  proved require @is_valid(site)
  claim @is_settled(site) and @division.loads == old @division.loads

  if large.calls_for_repeat(@division) { @has_large_trade = true }
  for move in @division.pending {
    var territories = @division.territories_across(site, move.cell)
    territories.extend([move.giver, move.taker])
    for territory in territories {
      @borders.mark_stale(territory)
      @is_disturbed[territory] = true
    }
  }

  @division.commit(proof_only(site))
}
