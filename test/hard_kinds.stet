// Plans days that need much trading, to catch time that's out of proportion to the map.

import ./support/kinds

fn main() -> u8 {
  if kinds.are_planned_well(side: 400, days_per_kind: 5) { 0 } else { 1 }
}
