// The caller's map and recipients, checked once and arranged for quick searches.

import graph { Graph }
import ./pinning
import ./rules { touches }

// The graph library holds 2^30 cells and as many one-way links, of which a pair needs two.
pub const max_cells = 1 << 30
const max_pairs = 1 << 29

// A crew or a robot. Its capacity only counts in comparison with the others', so it can be in any
// unit.
pub data Recipient { base: Int, capacity: Int }

// Each number is a position in the list that the caller gave.
pub type Problem =
  | negative_workload(Int)
  | too_much_work
  | unknown_cell_in_pair(Int)
  | unknown_base(Int)
  | shared_base(Int, Int)
  | no_capacity(Int)
  | too_large
  // Only a replan has these.
  | wrong_owner_count
  | unknown_owner(Int)
  | negative_limit
  | unknown_pin(Int)

Problem is Shown {
  fn text(self) -> Text {
    match self {
      :negative_workload(cell) => "cell {cell} has a negative workload"
      :too_much_work => "the workloads add up to more than {Int.max_value()}"
      :unknown_cell_in_pair(pair) => "pair {pair} names a cell that isn't on the map"
      :unknown_base(recipient) => "the base of recipient {recipient} isn't on the map"
      :shared_base(first, second) => "recipients {first} and {second} have the same base"
      :no_capacity(recipient) => "the capacity of recipient {recipient} is less than 1"
      :too_large => "a map can have at most {max_cells} cells and {max_pairs} pairs"
      :wrong_owner_count => "the previous owners aren't one for each cell"
      :unknown_owner(cell) => "the previous owner of cell {cell} isn't a recipient"
      :negative_limit => "the limit on traded cells is negative"
      :unknown_pin(pin) => "pin {pin} names a cell that isn't on the map"
    }
  }
}

pub type Site {
  pub readonly workloads: List<Int>,
  pub readonly recipients: List<Recipient>,
  pub readonly touching: ProofOnly<List<(Int, Int)>>,
  links: Graph,
}
  claim is_valid(@workloads, @touching, @recipients)
  claim links_match(@links, @touching, @workloads.size)

spec fn links_match(links: Graph, touching: [(Int, Int)], cell_count: Int) -> Bool {
  opaque

  links.node_count == cell_count and every cell in 0..cell_count {
    (every next in links.successors(cell) { next != cell and touches(touching, cell, next) })
      and every other in 0..cell_count {
        if other != cell and touches(touching, cell, other) {
          links.successors(cell).has(u32.wrap(other))
        }
      }
  }
}

// Whether these are two different cells that the caller said touch.
pub spec fn Site.joins(self, a: Int, b: Int) -> Bool {
  opaque

  claim if result {
    0 <= a < @workloads.size and 0 <= b < @workloads.size and a != b
  }

  a != b and touches(@touching, a, b)
}

proof fn joins_both_ways(site: Site, a: Int, b: Int) {
  about site.joins(a, b)
  claim site.joins(a, b) == site.joins(b, a)
}

// The input that's accepted.
pub spec fn is_valid(workloads: [Int], touching: [(Int, Int)], recipients: [Recipient]) -> Bool {
  workloads.size <= max_cells
    and touching.size <= max_pairs
    and are_valid_workloads(workloads)
    and are_valid_pairs(touching, workloads.size)
    and are_valid_recipients(recipients, workloads.size)
}

spec fn are_valid_workloads(workloads: [Int]) -> Bool {
  (every workload in workloads { workload >= 0 }) and workloads.sum() <= Int.max_value()
}

pub spec fn are_valid_pairs(touching: [(Int, Int)], cell_count: Int) -> Bool {
  every pair in touching { 0 <= pair.0 < cell_count and 0 <= pair.1 < cell_count }
}

spec fn are_valid_recipients(recipients: [Recipient], cell_count: Int) -> Bool {
  every index, recipient in recipients {
    0 <= recipient.base < cell_count
      and recipient.capacity >= 1
      and every earlier in 0..index { recipients[earlier].base != recipient.base }
  }
}

pub fn Site.new(workloads: [Int], touching: [(Int, Int)], recipients: [Recipient]) -> Site {
  claim succeeds == is_valid(workloads, touching, recipients)
  claim if succeeds {
    result.workloads == workloads
      and result.touching == touching
      and result.recipients == recipients
  }

  claim never panics
  claim terminates

  if workloads.size > max_cells or touching.size > max_pairs { fail Problem.too_large }
  check_workloads(workloads)
  check_pairs(touching, workloads.size)
  check_recipients(recipients, workloads.size)

  links = link(workloads.size, touching)
  Site { workloads, recipients, touching: proof_only(touching), links }
}

fn link(cell_count: Size, touching: [(Int, Int)]) -> Graph {
  proved require cell_count <= max_cells and touching.size <= max_pairs
  proved require are_valid_pairs(touching, cell_count)
  claim links_match(result, touching, cell_count)

  pairs = both_ways(touching)
  links = Graph.from_edges(cell_count, pairs) else panic("the pairs were checked")

  prove every pair in pairs { links.successors(pair.0).has(u32.wrap(pair.1)) }
  links
}

// This keeps the order of the caller's pairs, and any repeats or loops, from changing the answer.
fn both_ways(touching: [(Int, Int)]) -> List<(Int, Int)> {
  proved require touching.size <= max_pairs
  claim result.size <= 2 * touching.size
  claim every (a, b) in result { a != b and touches(touching, a, b) }
  claim every (a, b) in touching { a == b or (result.has((a, b)) and result.has((b, a))) }

  var pairs = touching + touching.map(((a, b)) => (b, a))
  pairs.retain(((a, b)) => a != b)
  pairs.sort()
  prove every (a, b) in pairs { a != b and touches(touching, a, b) }
  pairs.dedup()
  pairs
}

// The other cells that touch this one, in rising order.
pub fn Site.neighbors(self, cell: Int) -> [u32] {
  require 0 <= cell < @workloads.size
  claim every next in result { @joins(cell, next) }
  claim every other in 0..@workloads.size {
    if @joins(cell, other) {
      any next in result { next == other }
    }
  }

  claim never panics

  @links.successors(cell)
}

// Since the whole map's work fits in an Int, so does any load.
fn check_workloads(workloads: [Int]) {
  claim succeeds == are_valid_workloads(workloads)

  var total = 0
  for cell, workload in workloads {
    if workload < 0 { fail Problem.negative_workload(cell) }
    total = total.checked_add(workload) else fail Problem.too_much_work
  }
}

fn check_pairs(touching: [(Int, Int)], cell_count: Size) {
  claim succeeds == are_valid_pairs(touching, cell_count)

  for pair, (a, b) in touching {
    if not (0 <= a < cell_count and 0 <= b < cell_count) { fail Problem.unknown_cell_in_pair(pair) }
  }
}

fn check_recipients(recipients: [Recipient], cell_count: Size) {
  claim succeeds == are_valid_recipients(recipients, cell_count)

  var based_at = Map<Int, Int>()
  for index, recipient in recipients {
    invariant every base, first in based_at {
      0 <= first < index and recipients[first].base == base
    }

    if not 0 <= recipient.base < cell_count { fail Problem.unknown_base(index) }
    if recipient.capacity < 1 { fail Problem.no_capacity(index) }
    if based_at.get(recipient.base) is some(first) { fail Problem.shared_base(first, index) }
    based_at[recipient.base] = index
  }
}

// What a replan accepts, along with a valid map.
pub spec fn is_valid_replan(
  cell_count: Int,
  recipient_count: Int,
  previous: [Int?],
  limit: Int?,
  pins: [Int],
) -> Bool {
  previous.size == cell_count
    and (limit else 0) >= 0
    and pinning.are_on_map(pins, cell_count)
    and every owner in previous {
      if owner is some(recipient) { 0 <= recipient < recipient_count }
    }
}

pub fn Site.check_replan(self, previous: [Int?], limit: Int?, pins: [Int]) {
  claim succeeds == is_valid_replan(@workloads.size, @recipients.size, previous, limit, pins)

  if previous.size != @workloads.size { fail Problem.wrong_owner_count }
  for cell, owner in previous {
    recipient = owner else continue
    if not 0 <= recipient < @recipients.size { fail Problem.unknown_owner(cell) }
  }

  if limit is some(most) and most < 0 { fail Problem.negative_limit }
  for pin, cell in pins {
    if not 0 <= cell < @workloads.size { fail Problem.unknown_pin(pin) }
  }
}
