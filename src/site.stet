// The caller's map and recipients, checked once and arranged for quick searches.

import graph { Graph }

// The graph library holds 2^30 cells and as many one-way links, of which a pair needs two.
const max_cells = 1 << 30
const max_pairs = 1 << 29

// A crew or a robot. Its capacity only counts in comparison with the others', so it can be in any
// unit.
pub data Recipient { base: Int, capacity: Int }

// Each number is a position in the list that the caller gave.
pub type Problem =
  | negative_workload(Int)
  | too_much_work
  | unknown_cell_in_pair(Int)
  | unknown_base(Int)
  | shared_base(Int, Int)
  | no_capacity(Int)
  | too_large

Problem is Shown {
  fn text(self) -> Text {
    match self {
      :negative_workload(cell) => "cell {cell} has a negative workload"
      :too_much_work => "the workloads add up to more than {Int.max_value()}"
      :unknown_cell_in_pair(pair) => "pair {pair} names a cell that isn't on the map"
      :unknown_base(recipient) => "the base of recipient {recipient} isn't on the map"
      :shared_base(first, second) => "recipients {first} and {second} have the same base"
      :no_capacity(recipient) => "the capacity of recipient {recipient} is less than 1"
      :too_large => "a map can have at most {max_cells} cells and {max_pairs} pairs"
    }
  }
}

pub type Site {
  pub readonly workloads: List<Int>,
  pub readonly recipients: List<Recipient>,
  links: Graph,
}

// The input that's accepted.
pub spec fn is_valid(workloads: [Int], touching: [(Int, Int)], recipients: [Recipient]) -> Bool {
  workloads.size <= max_cells
    and touching.size <= max_pairs
    and are_valid_workloads(workloads)
    and are_valid_pairs(touching, workloads.size)
    and are_valid_recipients(recipients, workloads.size)
}

spec fn are_valid_workloads(workloads: [Int]) -> Bool {
  (every workload in workloads { workload >= 0 }) and workloads.sum() <= Int.max_value()
}

spec fn are_valid_pairs(touching: [(Int, Int)], cell_count: Int) -> Bool {
  every pair in touching { 0 <= pair.0 < cell_count and 0 <= pair.1 < cell_count }
}

spec fn are_valid_recipients(recipients: [Recipient], cell_count: Int) -> Bool {
  every index, recipient in recipients {
    0 <= recipient.base < cell_count
      and recipient.capacity >= 1
      and every earlier in 0..index { recipients[earlier].base != recipient.base }
  }
}

pub fn Site.new(workloads: [Int], touching: [(Int, Int)], recipients: [Recipient]) -> Site {
  claim succeeds == is_valid(workloads, touching, recipients)

  if workloads.size > max_cells or touching.size > max_pairs { fail Problem.too_large }
  check_workloads(workloads)
  check_pairs(touching, workloads.size)
  check_recipients(recipients, workloads.size)

  // This keeps the order of the caller's pairs, and any repeats or loops, from changing the answer.
  var both_ways = touching + touching.map(((a, b)) => (b, a))
  both_ways.retain(((a, b)) => a != b)
  both_ways.sort()
  both_ways.dedup()
  links = Graph.from_edges(workloads.size, both_ways) else panic("the pairs were checked")
  Site { workloads, recipients, links }
}

// The other cells that touch this one, in rising order.
pub fn Site.neighbors(self, cell: Int) -> [u32] { @links.successors(cell) }

// Since the whole map's work fits in an Int, so does any load.
fn check_workloads(workloads: [Int]) {
  claim succeeds == are_valid_workloads(workloads)

  var total = 0
  for cell, workload in workloads {
    if workload < 0 { fail Problem.negative_workload(cell) }
    total = total.checked_add(workload) else fail Problem.too_much_work
  }
}

fn check_pairs(touching: [(Int, Int)], cell_count: Size) {
  claim succeeds == are_valid_pairs(touching, cell_count)

  for pair, (a, b) in touching {
    if not (0 <= a < cell_count and 0 <= b < cell_count) { fail Problem.unknown_cell_in_pair(pair) }
  }
}

fn check_recipients(recipients: [Recipient], cell_count: Size) {
  claim succeeds == are_valid_recipients(recipients, cell_count)

  var based_at = Map<Int, Int>()
  for index, recipient in recipients {
    invariant every earlier in 0..index { based_at.has(recipients[earlier].base) }
    invariant every base, first in based_at {
      0 <= first < index and recipients[first].base == base
    }

    if not 0 <= recipient.base < cell_count { fail Problem.unknown_base(index) }
    if recipient.capacity < 1 { fail Problem.no_capacity(index) }
    if based_at.get(recipient.base) is some(first) { fail Problem.shared_base(first, index) }
    based_at[recipient.base] = index
  }
}
