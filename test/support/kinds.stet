// Draws days of the kinds that need the most trading.

import random
import ./checks { has_peak_within, in_good_time, is_planned_well, usual_slowdown }
import ./days { Day, cells_of, draw_workload, even_bases, grid }

pub type Kind = trucks | crew_leaves | town | heavy_stops

// Looser bounds for one town, or one day of heavy stops, that's known to miss the usual ones.
pub data Leeway { kind: Kind, seed: Int, most_slowdown: Int, most_peak: F64? = none }

// From 16 to 100 crews, evenly spaced or at random.
fn draw_bases(edit rng: random.Rng, side: Size) -> List<Int> {
  per_row = 4 + rng.below(7)
  if rng.chance(0.5) { return even_bases(side, per_row) }
  rng.sample(cells_of(side), per_row * per_row)
}

// With uneven work, the time depends more on the crews than on the cells. So a smaller map is
// allowed as long as a million cells are.
fn plans_uneven_work(day: Day, name: Str, usual_peak: F64, leeway: Leeway?) -> Bool {
  most_slowdown = leeway?.most_slowdown else (usual_slowdown * 1_000_000 / day.workloads.size)
  is_planned_well(day, name, leeway?.most_peak else usual_peak, most_slowdown)
}

fn plans_for_trucks(edit rng: random.Rng, side: Size) -> Bool {
  idle_share = [0.0, 0.0, 0.9][rng.below(3)]
  workloads =
    cells_of(side).map(_ => if rng.chance(idle_share) { 0 } else { draw_workload(edit rng) })
  var day = Day.new(workloads, grid(side), draw_bases(edit rng, side))
  (trucks, capacity) = (1 + rng.below(3), 10 + rng.below(90))
  for edit truck in day.recipients[..trucks] { truck.capacity = capacity }
  name = "{day.recipients.size} crews, {trucks} with a capacity of {capacity}"
  is_planned_well(day, name, 1.01 * day.mean() + 9.0)
}

// The limit pays for up to half of a territory.
fn replans_after_crew_leaves(edit rng: random.Rng, side: Size) -> Bool {
  workloads = cells_of(side).map(_ => draw_workload(edit rng))
  yesterday = Day.new(workloads, grid(side), rng.sample(cells_of(side), 5 + rng.below(20)))
  next = yesterday.next(edit rng).without_last_crew()
  crews = next.today.recipients.size
  limit = 1 + rng.below(side * side / crews / 2)
  name = "{crews} crews after one leaves, with a limit of {limit}"
  (result, is_quick) = in_good_time(next.today, name, () => next.replan(limit), most_slowdown: 20)
  before = result.plan.territories.map(territory => territory.load_before_trades)
  most_peak = F64((before.max() else panic("there's a crew")) - 1)
  has_peak_within(next.today, result.plan, most_peak) and is_quick
}

// A crew far from the town may get none of its work, so the peak is only roughly even.
fn plans_town(edit rng: random.Rng, side: Size, leeway: Leeway?) -> Bool {
  (width, outside) = (side / 5 + rng.below(side / 10), rng.below(2))
  edge = (side - width) / 2
  workloads = cells_of(side).map(cell => {
    is_in_town = edge <= cell % side < edge + width and edge <= cell / side < edge + width
    if is_in_town { 50 + rng.below(101) } else { outside }
  })

  day = Day.new(workloads, grid(side), draw_bases(edit rng, side))
  name = "{day.recipients.size} crews around a town, with workloads of {outside} outside it"
  plans_uneven_work(day, name, 1.2 * day.mean(), leeway)
}

fn plans_heavy_stops(edit rng: random.Rng, side: Size, leeway: Leeway?) -> Bool {
  (spacing, heavy) = (300 + rng.below(1500), 100_000 + rng.below(900_000))
  workloads = cells_of(side).map(_ => if rng.below(spacing) == 0 { heavy } else { 1 })
  day = Day.new(workloads, grid(side), draw_bases(edit rng, side))
  name = "{day.recipients.size} crews, with work of {heavy} in one cell in {spacing}"
  plans_uneven_work(day, name, day.mean() + F64(heavy), leeway)
}

// Plans this many days of each kind, and returns whether each was quick and even.
pub fn plan_days(side: Size, days_per_kind: Size, leeways: [Leeway] = []) -> List<Bool> {
  var results = List<Bool>()
  for kind in Kind.all {
    for seed in 0..days_per_kind {
      Console.print("Seed {seed} of {kind.name}")
      leeway = leeways.first_where(each => each.kind == kind and each.seed == seed)
      results.push(plans_day(kind, u64(seed), side, leeway))
    }
  }

  results
}

fn plans_day(kind: Kind, seed: u64, side: Size, leeway: Leeway?) -> Bool {
  var rng = random.new(seed)
  match kind {
    :trucks => plans_for_trucks(edit rng, side)
    :crew_leaves => replans_after_crew_leaves(edit rng, side)
    :town => plans_town(edit rng, side, leeway)
    :heavy_stops => plans_heavy_stops(edit rng, side, leeway)
  }
}
