// What's proved about two calls together.

import ./territories { Recipient, replan }

// If nothing has changed since a replan that wasn't held back, replanning moves no cell.
pub fn replanning_again_moves_nothing(
  workloads: [Int],
  touching: [(Int, Int)],
  recipients: [Recipient],
  previous: [Int?],
  limit: Int?,
  next_limit: Int?,
  pins: [Int],
) -> Bool {
  claim if succeeds { result }

  first = replan(workloads, touching, recipients, previous, limit, pins)
  second = replan(workloads, touching, recipients, first.plan.owners, next_limit, pins)
  first.is_held_back or second.plan.owners == first.plan.owners
}
