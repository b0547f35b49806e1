// How trading treats a large territory differently.
//
// A survey searches a whole territory, so surveys of large ones are where the time goes. To spare
// them, a large territory:
// - goes by its last survey until enough of its cells have moved (`Division.refresh_roughly`)
// - is peeled before a batch is tried, and sometimes only peeled
// - has its failures rule out more, and for longer
// - is left out of chains that would move much of it
//
// It also has far more to move. So it gets extra rounds, and gives wide roads to crews that have no
// work.
//
// Outside division.stet, only this module asks whether a territory is large.

import ./borders { Borders }
import ./division { Division }
import ./handover { Request }
import ./site { Site }

// Once large territories have been surveyed this many times over, chains only peel them. Ordinary
// maps are even long before that.
const chain_surveys = 25

// A link that may have to move more cells than this is only tried for a gain to match.
const many_cells = 256

// The shortcuts that depend on the stage of trading. None of them affects a small territory.
pub data Shortcuts {
  // Whether a chain's failure rules out all that it didn't carry, even in trades with neighbors. So
  // that no useful cell is missed, a search without this has to come afterward.
  trusts_chains: Bool = false,
  chains_only_peel: Bool = false,
  // Whether a failure stands even when both sides of its border have changed.
  keeps_failures: Bool = false,
  // In a round, the territory that had the highest strain at its start. Only its chains may move
  // many cells for a small gain. Outside a round, any source's may.
  most_strained: Int? = none,
}

// Whether a handover begins by peeling. It takes a batch to widen a road.
pub fn is_peeled(division: Division, request: Request) -> Bool {
  division.is_large(request.giver) and (request.only_peels or not request.widens_road)
}

// Under a limit, a batch takes over sooner, since it can weigh the prices of whole branches.
pub fn peeling_tries(division: Division, request: Request) -> Int {
  drift = division.most_drift(request.giver)
  if request.most_traded is none or request.only_peels { drift } else { drift / 2 }
}

pub fn has_used_up_surveys(site: Site, division: Division) -> Bool {
  division.effort > chain_surveys * site.workloads.size
}

// Whether a failed trade with a neighbor closes that border. A small giver is quick to ask again.
pub fn closes_borders(division: Division, giver: Int) -> Bool { division.is_large(giver) }

// Whether a chain's failure is held against the giver's border, though it may not be at fault.
pub fn Shortcuts.blames_border(self, division: Division, giver: Int) -> Bool {
  @trusts_chains and division.is_large(giver)
}

// Whether a failure stands once a trade has disturbed this many sides of its border. It's slow to
// find a large giver's failures again, so one side isn't enough to overturn those.
pub fn Shortcuts.upholds_failure(self, division: Division, giver: Int, sides: Int) -> Bool {
  is_large = 0 <= giver < division.survey.cells.size and division.is_large(giver)
  sides == 0 or (is_large and (@keeps_failures or sides == 1))
}

// Whether a giver in the middle of a chain would have to move much of a large territory to pass on
// `amount`, in parcels of at least `lightest`, so that the source can shed `gain`. That's slow, and
// it usually takes away the cells by which the link before it would have come in.
pub fn Shortcuts.is_long_shot(
  self,
  division: Division,
  source: Int,
  gain: Int,
  giver: Int,
  amount: Int,
  lightest: Int,
) -> Bool {
  if not division.is_large(giver) { return false }
  load = division.loads[giver]
  if amount > load - load / 10 { return true }

  // Making room for a heavy cell is worth it for a gain to match, or to lower the peak.
  is_for_small_gain = amount / 2 > gain and (@most_strained else source) != source
  is_for_small_gain and amount / many_cells > lightest
}

// What a territory offers its neighbors before the first round, which is a third of a large one's
// work. So crews that are far from the work get their roads to it, before other trades have
// narrowed the way.
pub fn work_to_spread(division: Division, territory: Int) -> Int {
  if division.is_large(territory) { division.loads[territory] / 3 } else { 0 }
}

// Whether the pending moves are a reason to run the round again. A large territory that's in a
// trade may have much more to move.
pub fn calls_for_repeat(division: Division) -> Bool {
  division.pending.any(move => division.is_large(move.giver) or division.is_large(move.taker))
}

// A crew with no work can only get to some along a neighbor's idle road, and only if that's more
// than one cell wide. So such a crew and its neighbors take all the road that they can.
pub fn widens_road(division: Division, borders: Borders, giver: Int, taker: Int) -> Bool {
  division.is_large(giver)
    and (division.loads[taker] == 0
      or borders.of[taker].any(border => division.loads[border.neighbor] == 0))
}
