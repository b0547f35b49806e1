// Remembers which neighbors each territory may have work for, so that a search needn't look along
// every border again.

import ./division { Division }
import ./ownership { is_sound, is_territory }
import ./roads { Roads }
import ./site { Site }

// No trade across a border can move less work than `lightest`. If it `has_toll`, then none can do
// so without adding to the traded cells.
pub data Border { neighbor: Int, lightest: Int, has_toll: Bool }

pub type Borders {
  // For each territory, the borders that it may have work to send across.
  pub readonly of: List<List<Border>>,
  pub readonly is_fresh: List<Bool>,
  roads: Roads,
}

pub spec fn Borders.fits(self, site: Site) -> Bool {
  @of.size == site.recipients.size
    and @is_fresh.size == site.recipients.size
    and every territory, borders in @of { are_borders(site, territory, borders) }
}

pub spec fn are_borders(site: Site, territory: Int, borders: [Border]) -> Bool {
  every border in borders {
    is_territory(site, border.neighbor) and border.neighbor != territory
  }
}

pub fn Borders.new(site: Site) -> Borders {
  Borders {
    of: List.filled(site.recipients.size, List<Border>()),
    is_fresh: List.filled(site.recipients.size, false),
    roads: Roads.new(),
  }
}

// Call this when a trade has moved one of the territory's cells, or one that touches them.
pub fn Borders.mark_stale(edit self, territory: Int) { @is_fresh[territory] = false }

// A large territory that has changed only a little since its survey keeps its old borders.
pub fn Borders.refresh(edit self, site: Site, edit division: Division, territory: Int) {
  proved require @fits(site) and is_territory(site, territory)
  proved require division.is_valid(site) and is_sound(site, division.owners)
  claim @fits(site) and division.is_valid(site) and division.is_unmoved(old division)
  claim never panics
  claim terminates

  if @is_fresh[territory] { return }
  division.refresh_roughly(site, territory)
  if not division.is_surveyed[territory] { return }
  @of[territory] = find_borders(site, division, territory, edit @roads)
  @is_fresh[territory] = true
}

fn find_borders(site: Site, division: Division, territory: Int, edit roads: Roads) -> List<Border> {
  proved require division.is_valid(site) and division.is_current(site, territory)
  claim are_borders(site, territory, result)

  prove division.survey.describes(site, division.owners, territory)
  if division.survey.behind[site.recipients[territory].base] == 0 { return [] }
  var lightest_to = Map<Int, Int>()
  roads.clear()
  for cell in division.survey.rims[territory] {
    invariant every neighbor, _ in lightest_to {
      is_territory(site, neighbor) and neighbor != territory
    }

    work = roads.least_work(site, division, territory, cell) else continue
    for neighbor in division.territories_across(site, cell) {
      invariant every each, _ in lightest_to { is_territory(site, each) and each != territory }

      edit lightest = lightest_to.get_or_insert(neighbor, work)
      lightest = min(lightest, work)
    }
  }

  is_limited = not division.kept.is_empty()
  free = if is_limited { free_takers(site, division, territory) } else { Set<Int>() }
  lightest_to.map((neighbor, lightest) => {
    Border { neighbor, lightest, has_toll: is_limited and not free.has(neighbor) }
  })
}

// The territories that may be able to take work from this one for nothing. Each touches a cell that
// the giver has but didn't keep, or else kept that cell itself.
fn free_takers(site: Site, division: Division, giver: Int) -> Set<Int> {
  proved require division.is_valid(site) and division.survey.describes(site, division.owners, giver)

  var takers = Set<Int>()
  for cell in division.survey.cells[giver] {
    keeper = division.keeper(cell)
    if keeper == giver { continue }
    if keeper is some(home) { takers.add(home) }
    for next in site.neighbors(cell) {
      if division.owners[next] is some(owner) and owner != giver { takers.add(owner) }
    }
  }

  takers
}
