// Remembers what trading has found not to work, so that it isn't tried again at once.
//
// A border's failure is forgotten when work crosses it, and at two other times: a round begins with
// `forget_cheap`, and a trade under a tight limit is followed by `forget_unless`. Both of those
// forget all the dead ends.

import ./strain { Strain }

// What a border isn't to be asked for again.
pub type Finding =
  // A chain asked it for this amount in vain, so the same goes for more.
  | too_much(Int)
  // The giver couldn't move anything across it for itself.
  | closed

// A failure was costly if finding it took a survey of a large territory.
data Failure { finding: Finding, was_costly: Bool }

// A search brought `amount` of work to a territory, and found no room for it below `ceiling`, there
// or farther on.
data DeadEnd { amount: Int, ceiling: Strain }

pub type Failures {
  // By giver and taker.
  at_borders: Map<(Int, Int), Failure> = Map(),
  // By territory. Without them, every source would search the same ground again.
  dead_ends: Map<Int, DeadEnd> = Map(),
}

pub fn Failures.new() -> Failures { Failures {} }

pub fn Failures.note(edit self, giver: Int, taker: Int, finding: Finding, was_costly: Bool) {
  @at_borders[(giver, taker)] = Failure { finding, was_costly }
}

pub fn Failures.note_crossing(edit self, giver: Int, taker: Int) {
  _ = @at_borders.swap_remove((giver, taker))
}

pub fn Failures.is_closed(self, giver: Int, taker: Int) -> Bool {
  @at_borders.get((giver, taker))?.finding == :closed
}

pub fn Failures.rules_out(self, giver: Int, taker: Int, amount: Int) -> Bool {
  failure = @at_borders.get((giver, taker)) else return false
  match failure.finding {
    :too_much(least) => amount >= least
    :closed => true
  }
}

pub fn Failures.note_dead_end(edit self, territory: Int, amount: Int, ceiling: Strain) {
  @dead_ends[territory] = DeadEnd { amount, ceiling }
}

pub fn Failures.has_dead_ends(self) -> Bool { not @dead_ends.is_empty() }

// Whether a search has failed from this territory on, with no more work and no less room.
pub fn Failures.is_dead_end(self, territory: Int, amount: Int, ceiling: Strain) -> Bool {
  known = @dead_ends.get(territory) else return false
  known.amount <= amount and not known.ceiling.is_below(ceiling)
}

pub fn Failures.forget_cheap(edit self) {
  @at_borders.retain((_, failure) => failure.was_costly)
  @dead_ends.clear()
}

// `still_stands` is given each failure's giver and taker.
pub fn Failures.forget_unless(edit self, still_stands: fn(Int, Int) -> Bool) {
  @at_borders.retain(((giver, taker), _) => still_stands(giver, taker))
  @dead_ends.clear()
}
