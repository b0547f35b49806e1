// Plans a million cells whose work is all in a town, which has to take seconds and stay even.

import ../test/support/days { Day, cells_of, even_bases }

const side = 1000

fn main() -> u8 {
  workloads = cells_of(side).map(cell => {
    if 400 <= cell % side < 600 and 400 <= cell / side < 600 { 1 + cell % 9 } else { 0 }
  })

  day = Day.new(side, workloads, even_bases(side, 10))
  if day.is_planned_well("A town", 1.02 * 2294.0) { 0 } else { 1 }
}
