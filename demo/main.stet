// Shares a floor among four cleaning robots, and draws who cleans what.

import territories { Plan, Recipient }

// A digit is a cell's minutes of work, and # is a wall. A letter is a robot's dock, with no work.
const floor_plan = """
  111111111111#222222222#1111111
  111111111111#222222222#1111111
  11A111111111122222222211111111
  1111B1111111#222222222#1111111
  111111111111#222222222#111C111
  ######11##########1###########
  111111111111111111111111D#1111
  3333333333111111111111111#1111
  3333333333111111111111111#1111
  """

const robots = "ABCD"

// Robot B works twice as fast as the others.
const capacities = [1, 2, 1, 1]

// A place on the floor, as its row and column.
type Spot = (Int, Int)

// Numbers the spots that aren't walls, in reading order.
fn number_cells(rows: [Str]) -> Map<Spot, Int> {
  var cells = Map<Spot, Int>()
  for y, row in rows {
    for x, symbol in row.bytes {
      if symbol != '#' { cells[(y, x)] = cells.size }
    }
  }

  cells
}

fn share_floor(rows: [Str], cells: Map<Spot, Int>) -> Plan {
  var workloads = List<Int>(), touching = List<(Int, Int)>(), recipients = List<Recipient>()
  for (y, x), cell in cells {
    symbol = rows[y][x]
    workloads.push(if symbol.is_digit() { symbol - '0' } else { 0 })
    for beside in [(y, x + 1), (y + 1, x)] {
      if cells.get(beside) is some(other) { touching.push((cell, other)) }
    }
  }

  for robot, letter in robots.bytes {
    dock = cells.keys().find_where(((y, x)) => rows[y][x] == letter) else panic("each has a dock")
    recipients.push(Recipient { base: dock, capacity: capacities[robot] })
  }

  territories.divide(workloads, touching, recipients)
}

fn draw(rows: [Str], cells: Map<Spot, Int>, plan: Plan) {
  var canvas = rows.map(row => copy row.bytes)
  for (y, x), cell in cells {
    if not rows[y][x].is_digit() { continue }
    canvas[y][x] = if plan.owners[cell] is some(robot) { robots[robot].lower_ascii() } else { '.' }
    if plan.passages.any(passage => passage.cell == cell) { canvas[y][x] = '*' }
  }

  for line in canvas { Console.print(line.utf8_lossy()) }
}

fn name(robot: Int) -> Char { Char(robots[robot]) }

fn main() {
  rows = floor_plan.lines()
  cells = number_cells(rows)
  plan = share_floor(rows, cells)
  draw(rows, cells, plan)
  for robot, territory in plan.territories {
    before = territory.load_before_trades
    Console.print(
      "{name(robot)} has {territory.load} minutes of work, and had {before} before trades"
    )
  }

  Console.print("{plan.unreachable.size} cells can't be reached")
  for (owner, neighbor), passages in plan.passages.group_by(one => (one.owner, one.neighbor)) {
    Console.print(
      "{passages.size} narrow cells (*) keep {name(neighbor)} from helping {name(owner)}"
    )
  }
}
