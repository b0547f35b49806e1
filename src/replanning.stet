// Decides which trades a replan makes.

import ./changes { count_traded, is_within, traded_count }
import ./division { Division }
import ./ownership { is_sound }
import ./pinning { Pins, no_pins }
import ./rules { is_under_peak }
import ./site { Site }
import ./trading

// Whether a replan that keeps all of these owners would make a trade, given no limit.
pub fn would_trade(site: Site, owners: [Int?], pins: [Int]) -> Bool {
  proved require is_sound(site, owners) and pinning.are_on_map(pins, site.workloads.size)
  claim never panics
  claim terminates

  // A pin can steer the search to a chain that it had missed, but mustn't stir up a finished plan.
  trading.can_trade(site, owners, Pins.new(pins, site.workloads.size))
    and (pins.is_empty() or trading.can_trade(site, owners, no_pins))
}

pub fn rebalance(
  site: Site,
  previous: [Int?],
  kept: [Int?],
  grown: [Int?],
  limit: Int?,
  pins: [Int],
) -> Division {
  proved require is_sound(site, grown) and ownership.adds_to(kept, grown) and is_within(0, limit)
  proved require previous.size == grown.size and pinning.are_on_map(pins, grown.size)
  claim every pin in pins {
    if grown[pin] == previous[pin] { result.owners[pin] == previous[pin] }
  }

  claim is_within(traded_count(kept, result.owners), limit)
  claim result.is_valid(site) and is_sound(site, result.owners)
  claim is_under_peak(site.recipients, Division.new(site, grown).loads, result.loads)
  claim if grown == previous and not would_trade(site, grown, pins) { result.owners == grown }
  claim never panics
  claim terminates

  // Trading ends with the smallest amounts. If it began again with large ones, it might find a way
  // to change a finished plan.
  if grown == previous and not would_trade(site, grown, pins) { return Division.new(site, grown) }

  held = held_pins(pins, previous, grown)
  unlimited = balance_fully(site, grown, held, pins)
  spec start = Division.new(site, grown).loads
  prove trading.are_loads(site, start)
  proof trading.calmer_is_under_peak(site, start, unlimited.loads)
  most = limit else return unlimited
  if count_traded(kept, unlimited.owners) <= most { return unlimited }

  rationed = trading.balance_within(site, grown, held, kept, most)
  proof trading.calmer_is_under_peak(site, start, rationed.loads)
  if rationed.traded == most or not trading.can_trade(site, rationed.owners, held) {
    return rationed
  }

  // Moving the cheapest cells first can miss a chain that what's unspent would have paid for.
  completed = balance_fully(site, rationed.owners, held, pins)
  prove Division.new(site, rationed.owners).loads == rationed.loads
  proof trading.stays_calmer(site, start, rationed.loads, completed.loads)
  proof trading.calmer_is_under_peak(site, start, completed.loads)
  prove held.have_held(grown, completed.owners)
  if count_traded(kept, completed.owners) <= most { completed } else { rationed }
}

// The other pins are loose: their cells had no owner, or have been forced away from it.
fn held_pins(pins: [Int], previous: [Int?], grown: [Int?]) -> Pins {
  proved require previous.size == grown.size and pinning.are_on_map(pins, grown.size)
  claim every cell, owner in grown {
    result.has(cell) == (pins.has(cell) and owner == previous[cell])
  }

  Pins.new(pins.filter(cell => grown[cell] == previous[cell]), grown.size)
}

// Trades with no limit. All of `pins` will hold in the next replan, which could steer it to a chain
// that this one has missed, so any such chain is made now.
fn balance_fully(site: Site, owners: [Int?], held: Pins, pins: [Int]) -> Division {
  proved require is_sound(site, owners) and pinning.are_on_map(pins, site.workloads.size)
  proved require every cell in 0..owners.size {
    if held.has(cell) { pins.has(cell) }
  }

  spec start = Division.new(site, owners).loads
  claim result.is_valid(site) and is_sound(site, result.owners)
  claim trading.is_calmer(site, start, result.loads) and held.have_held(owners, result.owners)
  claim never panics
  claim terminates

  all = Pins.new(pins, site.workloads.size)
  var division = trading.balance(site, owners, held)
  while all != held and would_trade(site, division.owners, pins) {
    invariant division.is_valid(site) and is_sound(site, division.owners)
    decreases trading.tension(site, division.loads)

    traded = trading.trade_once(site, division.owners, all) else panic("there's a trade to make")
    prove Division.new(site, division.owners).loads == division.loads
    prove Division.new(site, traded.owners).loads == traded.loads
    proof trading.stays_calmer(site, start, division.loads, traded.loads)
    division = trading.balance(site, traded.owners, held)
  }

  division
}
