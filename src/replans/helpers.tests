// What the tests of replans share.

import /territories { Change, Replan }
import ../samples { Sample, corridor, equals_at }

pub fn traded(cell: Int, from: Int, to: Int) -> Change { Change { cell, from, to, cause: :traded } }

pub fn forced(cell: Int, from: Int?, to: Int?) -> Change {
  Change { cell, from, to, cause: :forced }
}

pub fn loads(result: Replan) -> List<Int> {
  result.plan.territories.map(territory => territory.load)
}

pub fn loads_before_trades(result: Replan) -> List<Int> {
  result.plan.territories.map(territory => territory.load_before_trades)
}

pub fn no_owners(size: Int) -> List<Int?> { List<Int?>.filled(size, none) }

pub fn each_limit() -> Int? { each(none, some(0), some(1), some(3), some(8)) }

pub fn street_with_heavy_cell() -> Sample {
  corridor([0, 1, 50, 2, 1, 1, 1, 1, 1, 1, 1, 0], equals_at([1, 4, 7, 10]))
}

pub fn lopsided_street(pins: [Int], limit: Int? = none) -> Replan {
  corridor([1; 6], equals_at([0, 5])).replan([0, 0, 0, 0, 0, 1], limit, pins)
}
