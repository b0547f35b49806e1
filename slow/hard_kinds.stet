// Does what test/hard_kinds.stet does on a million cells, which takes a few minutes.

import ../test/support/kinds

fn main() -> u8 {
  if kinds.are_planned_well(side: 1000, days_per_kind: 8) { 0 } else { 1 }
}
