// Divides each kind of map at two sizes, with more crews on the larger one, to catch time that
// grows with the square of either. None of these maps needs more than a few trades for each crew.

import territories { Recipient }

// The large map has 16 times the cells and crews. That takes 20 to 40 times as long, since it
// doesn't fit in the processor's caches, and would take 256 times as long if it were squared.
const most_slowdown = 100

// The small map has side * side cells, which is enough for its time to be measured.
table Kind      | side: Int {
  islands       | 200
  even_street   | 100
  uneven_street | 100
  even_field    | 100
  star          | 100
  main_street   | 100
}

data Town { workloads: List<Int>, touching: List<(Int, Int)>, bases: List<Int> }

fn street(size: Int) -> List<(Int, Int)> { List.filled_by(size - 1, cell => (cell, cell + 1)) }

fn field(side: Int) -> List<(Int, Int)> {
  street(side * side).filter(((_, cell)) => cell % side > 0)
    + List.filled_by(side * (side - 1), cell => (cell, cell + side))
}

fn town(kind: Kind, side: Int) -> Town {
  size = side * side
  cells = List.filled_by(size, cell => cell)
  ones = List.filled(size, 1)
  match kind {
    :islands => Town { workloads: ones, touching: [], bases: cells }
    :even_street => Town {
      workloads: ones,
      touching: street(size),
      bases: cells.filter(cell => cell % 10 == 5),
    }
    // The first two crews have a little room, so all the others have a reason to search.
    :uneven_street => Town {
      workloads: cells.map(cell => if cell < 15 { 90 } else { 100 }),
      touching: street(size),
      bases: cells.filter(cell => cell % 10 == 5),
    }
    :even_field => Town {
      workloads: ones,
      touching: field(side),
      bases: cells.filter(cell => cell % 5 == 2 and cell / side % 5 == 2),
    }
    // One crew gets the hub, which is in the way of all the rest.
    :star => Town {
      workloads: cells.map(cell => min(cell, 1)),
      touching: cells[1..].map(cell => (0, cell)),
      bases: cells[size - size / 100..],
    }
    :main_street => main_street(size, side_streets: size / 100)
  }
}

// Each side street is one heavy base, so the first crew gets all of the main street. Its far end is
// heavier still, so each of the other crews is blocked at a junction of its own.
fn main_street(size: Int, side_streets: Int) -> Town {
  length = size - side_streets
  bases = List.filled_by(side_streets, crew => length + crew)
  Town {
    workloads: List.filled(length - 1, 1) + [10 * size] + List.filled(side_streets, size),
    touching: street(length) + bases.map(base => (base, (base - length) * length / side_streets)),
    bases: [0] + bases,
  }
}

fn time_to_divide(map: Town) -> Duration {
  recipients = map.bases.map(base => Recipient { base, capacity: 1 })
  start = Clock.monotonic()
  _ = territories.divide(map.workloads, map.touching, recipients)
  Clock.monotonic() - start
}

// A busy machine can slow any one run, so it's enough for one of three to be in proportion.
fn scales(kind: Kind) -> Bool {
  (small_map, large_map) = (town(kind, kind.side), town(kind, 4 * kind.side))
  for _ in 0..3 {
    (small, large) = (time_to_divide(small_map), time_to_divide(large_map))
    Console.print("{kind.name} takes {small} when it's small, and {large} when it's large")
    if large <= small * most_slowdown { return true }
  }

  Console.print("  FAILED: that's more than {most_slowdown} times as long")
  false
}

fn main() -> u8 {
  if Kind.all.map(kind => scales(kind)).has(false) { 1 } else { 0 }
}
