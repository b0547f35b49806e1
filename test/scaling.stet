// Divides each kind of map at two sizes, with more crews on the larger one, to catch time that
// grows with the square of either. None of these maps needs more than a few trades for each crew.

import ./support/checks { exit_code, report }
import ./support/days { Day, cells_of, grid, street, timed }

// The large map has 16 times the cells and crews. That takes 20 to 40 times as long, since it
// doesn't fit in the processor's caches, and would take 256 times as long if it were squared.
const most_slowdown = 100

// The small map has side * side cells, which is enough for its time to be measured.
table Kind      | side: Int {
  islands       | 200
  even_street   | 100
  uneven_street | 100
  even_field    | 100
  star          | 100
  main_street   | 100
}

fn day_of(kind: Kind, side: Int) -> Day {
  size = side * side
  cells = cells_of(side)
  ones = List.filled(size, 1)
  match kind {
    :islands => Day.new(ones, touching: [], bases: cells)
    :even_street =>
      Day.new(workloads: ones, touching: street(size), bases: cells.filter(cell => cell % 10 == 5))
    // The first two crews have a little room, so all the others have a reason to search.
    :uneven_street => Day.new(
      workloads: cells.map(cell => if cell < 15 { 90 } else { 100 }),
      touching: street(size),
      bases: cells.filter(cell => cell % 10 == 5),
    )
    :even_field => Day.new(
      workloads: ones,
      touching: grid(side),
      bases: cells.filter(cell => cell % 5 == 2 and cell / side % 5 == 2),
    )
    // One crew gets the hub, which is in the way of all the rest.
    :star => Day.new(
      workloads: cells.map(cell => min(cell, 1)),
      touching: cells[1..].map(cell => (0, cell)),
      bases: cells[size - size / 100..],
    )
    :main_street => main_street(size, side_streets: size / 100)
  }
}

// Each side street is one heavy base, so the first crew gets all of the main street. Its far end is
// heavier still, so each of the other crews is blocked at a junction of its own.
fn main_street(size: Int, side_streets: Int) -> Day {
  length = size - side_streets
  bases = List.filled_by(side_streets, crew => length + crew)
  Day.new(
    workloads: List.filled(length - 1, 1) + [10 * size] + List.filled(side_streets, size),
    touching: street(length) + bases.map(base => (base, (base - length) * length / side_streets)),
    bases: [0] + bases,
  )
}

// A busy machine can slow any one run, so it's enough for one of three to be in proportion.
fn scales(kind: Kind) -> Bool {
  (small_map, large_map) = (day_of(kind, kind.side), day_of(kind, 4 * kind.side))
  for _ in 0..3 {
    (small, large) = (timed(() => small_map.plan()).1, timed(() => large_map.plan()).1)
    Console.print("{kind.name} takes {small} when it's small, and {large} when it's large")
    if large <= small * most_slowdown { return true }
  }

  report("that's at most {most_slowdown} times as long", false)
}

fn main() -> u8 { exit_code(Kind.all.map(kind => scales(kind))) }
