// Chooses a way from each of a territory's pinned cells to its base, which is that cell's tether.
//
// A batch has to end where it would cut off a pin. One that leaves the tethers alone can go past
// any number of pins. This only saves time, and no rule depends on it.

import ./division { Division }
import ./site { Site }

// For one territory at a time. The list is empty until an update that has pins.
pub type Tethers { ways: List<Way> = [] }

// Of a cell's shortest ways to the base, the one that comes soonest to a pin. So tethers join up,
// and take few cells.
data Way {
  next: Int,
  // How many steps that pin is from the base, or 0 if no such way has a pin.
  pin_steps: Int = 0,
  is_tether: Bool = false,
}

pub fn Tethers.new() -> Tethers { Tethers {} }

pub fn Tethers.has(self, cell: Int) -> Bool { @ways.get(cell)?.is_tether == true }

spec fn Tethers.has_ways(self, site: Site, cells: [Int]) -> Bool {
  site.workloads.size <= @ways.size and every cell in cells {
    0 <= cell < site.workloads.size and 0 <= @ways[cell].next < site.workloads.size
  }
}

pub fn Tethers.update(edit self, site: Site, division: Division, territory: Int) {
  proved require division.is_valid(site) and division.is_current(site, territory)
  claim never panics
  claim terminates

  if division.pins.is_empty() { return }
  @ways.grow_to(site.workloads.size, Way { next: 0 })
  cells = division.survey.cells[territory]
  for at, cell in cells {
    invariant @has_ways(site, cells[..at])

    @ways[cell] = @way_from(site, division, cell)
  }

  for _, cell in reverse cells {
    if @ways[cell].is_tether { @ways[@ways[cell].next].is_tether = true }
  }
}

// The cells that are nearer to the base have their ways already. The base's leads to itself.
fn Tethers.way_from(self, site: Site, division: Division, cell: Int) -> Way {
  proved require division.is_valid(site) and 0 <= cell < site.workloads.size <= @ways.size
  claim 0 <= result.next < site.workloads.size

  var way = Way { next: cell }
  for next in site.neighbors(cell) {
    is_nearer = division.survey.steps[next] < division.survey.steps[cell]
      and division.owners[next] == division.owners[cell]
    if not is_nearer { continue }
    pin_steps = @ways[next].pin_steps
    if way.next == cell or pin_steps > way.pin_steps { way = Way { next, pin_steps } }
  }

  if not division.pins.has(cell) { return way }
  Way { next: way.next, pin_steps: division.survey.steps[cell], is_tether: true }
}
