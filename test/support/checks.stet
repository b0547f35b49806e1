// Ways for the scripts to judge a plan's time and loads. Each prints its verdict.

import territories { Plan, Problem }
import ./days { Day, plain_day, timed }

// How many times as long as a plain day a hard one may take. On a million cells, that's about 20 s.
pub const usual_slowdown = 40

// Prints whether the rule holds, and returns that.
pub fn report(rule: Str, holds: Bool) -> Bool {
  Console.print("  {if holds { "ok" } else { "FAILED" }}: {rule}")
  holds
}

pub fn exit_code(results: [Bool]) -> u8 {
  if results.has(false) { 1 } else { 0 }
}

pub fn loads_of(plan: Plan) -> List<Int> { plan.territories.map(territory => territory.load) }

pub fn has_peak_near_mean(plan: Plan) -> Bool {
  loads = loads_of(plan)
  is_near_mean("highest", loads.max() else panic("there's a crew"), loads)
}

pub fn has_all_loads_near_mean(plan: Plan) -> Bool {
  loads = loads_of(plan)
  has_peak_near_mean(plan)
    and is_near_mean("lowest", loads.min() else panic("there's a crew"), loads)
}

fn is_near_mean(name: Str, load: Int, loads: [Int]) -> Bool {
  mean = loads.sum() / loads.size
  report("the {name} load of {load} is within 1% of {mean}", (load - mean).abs() <= mean / 100)
}

// Whether no load, relative to its capacity, is above `most`.
pub fn has_peak_within(day: Day, plan: Plan, most: F64) -> Bool {
  var peak = 0.0
  for crew, territory in plan.territories {
    peak = max(peak, F64(territory.load) / F64(day.recipients[crew].capacity))
  }

  report("the highest load of {peak.to_fixed(0)} is at most {most.to_fixed(0)}", peak <= most)
}

// Returns the call's answer, and whether it was quick enough beside a plain day of the same size. A
// busy machine can slow any one run, so a near miss has up to three tries.
pub fn in_good_time<T>(
  day: Day,
  name: Str,
  call: fn() -> T fails Problem,
  most_slowdown: Int = usual_slowdown,
) -> (T, Bool) {
  plain = plain_day(day.workloads.size.isqrt())
  var tries = 0
  loop {
    (_, plain_time) = timed(() => plain.plan())
    (answer, time) = timed(call)
    Console.print("{name} takes {time}, against {plain_time} for a plain day")
    allowed = plain_time * most_slowdown
    tries += 1
    if allowed < time <= allowed * 2 and tries < 3 { continue }
    return (answer, report("that's at most {most_slowdown} times as long", time <= allowed))
  }
}

pub fn is_planned_well(
  day: Day,
  name: Str,
  most_peak: F64,
  most_slowdown: Int = usual_slowdown,
) -> Bool {
  (plan, is_quick) = in_good_time(day, name, () => day.plan(), most_slowdown)
  has_peak_within(day, plan, most_peak) and is_quick
}
