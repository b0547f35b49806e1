// Plans a million cells whose work is all in a town, which has to take seconds and stay even.

import ../test/support/checks { exit_code, is_planned_well }
import ../test/support/days { Day, cells_of, even_bases, grid }

const side = 1000

fn main() -> u8 {
  workloads = cells_of(side).map(cell => {
    if 400 <= cell % side < 600 and 400 <= cell / side < 600 { 1 + cell % 9 } else { 0 }
  })

  day = Day.new(workloads, grid(side), even_bases(side, 10))
  exit_code([is_planned_well(day, "A town", 1.02 * 2294.0)])
}
