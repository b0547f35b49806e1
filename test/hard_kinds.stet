// Plans days that need much trading, to catch time that's out of proportion to the map.

import ./support/checks { exit_code }
import ./support/kinds

fn main() -> u8 { exit_code(kinds.plan_days(side: 400, days_per_kind: 5)) }
