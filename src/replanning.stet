// Decides which trades a replan makes.

import ./division { Division }
import ./ownership { is_sound }
import ./rules { is_under_peak }
import ./site { Site }
import ./trading

pub fn rebalance(site: Site, previous: [Int?], grown: [Int?]) -> Division {
  proved require is_sound(site, grown)
  claim result.is_valid(site) and is_sound(site, result.owners)
  claim is_under_peak(site.recipients, Division.new(site, grown).loads, result.loads)
  claim never panics
  claim terminates

  // Trading ends with the smallest amounts. If it began again with large ones, it might find a way
  // to change a finished plan.
  is_finished = grown == previous and not trading.can_trade(site, grown)
  if is_finished { Division.new(site, grown) } else { trading.balance(site, grown) }
}
