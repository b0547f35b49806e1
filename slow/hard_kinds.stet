// Does what test/hard_kinds.stet does on a million cells, which takes 10 to 15 minutes.

import ../test/support/checks { exit_code }
import ../test/support/kinds { Leeway }

// These days take more than the usual 40 times as long as a plain one, which the owner accepts.
// Each is allowed about a quarter more than the most that was measured.
//
// Two also end with a load that's more than one stop's work above the mean, where no border cell
// can relieve it. Their `most_peak` is the exact load that they have.
const leeways: List<Leeway> = [
  Leeway { kind: :town, seed: 2, most_slowdown: 100 },
  Leeway { kind: :heavy_stops, seed: 1, most_slowdown: 85, most_peak: 9_095_331.0 },
  Leeway { kind: :heavy_stops, seed: 2, most_slowdown: 75 },
  Leeway { kind: :heavy_stops, seed: 3, most_slowdown: 95 },
  Leeway { kind: :heavy_stops, seed: 4, most_slowdown: 75 },
  Leeway { kind: :heavy_stops, seed: 5, most_slowdown: 90 },
  Leeway { kind: :heavy_stops, seed: 6, most_slowdown: 250, most_peak: 7_567_652.0 },
  Leeway { kind: :heavy_stops, seed: 7, most_slowdown: 70 },
]

fn main() -> u8 {
  exit_code(kinds.plan_days(side: 1000, days_per_kind: 8, leeways: leeways))
}
