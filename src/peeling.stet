// Moves a little work out of a large territory, one border cell at a time.
//
// A batch takes searches of both territories, however little it moves. Peeling only looks along the
// border, and takes the cells that have a short way around them, so it never moves a branch.

part of handover

// A cell that touches the taker. If it's free, its `exposure` is how many pairs shorter the border
// would get.
data Edge { cell: Int, price: Int, relief: Int, is_idle: Bool, exposure: Int, steps_to_giver: Int }

// Leaves its moves pending, and returns the work that moved. It moves nothing if it runs out of
// tries, or can't find half of what's wanted though it could pay for more.
fn peel(site: Site, edit division: Division, request: Request, most_tries: Int) -> Int {
  proved require request.fits(site) and division.is_valid(site) and is_sound(site, division.owners)
  claim is_handover(site, old division, division, request, result)

  (start, traded) = (division.pending.size, division.traded)
  var edges = find_edges(site, division, request)
  var tries = most_tries, moved = 0, ends_with_work = false
  while moved < request.wanted and tries > 0 and edges.size > 0 {
    invariant division.is_valid(site)
      and is_sound(site, division.owners)
      and (old division).history.is_prefix_of(division.history)
      and division.has_same_start(old division)
    invariant 0 <= moved <= request.most_work
      and division.has_shifted(old division, request.giver, request.taker, moved)
      and (moved > 0 or not ends_with_work)
    invariant division.traded <= old division.traded or request.allows(division.traded)
    invariant are_edges(site, edges.items())
    decreases (tries, edges.size)

    edge = edges.pop(is_peeled_first) else panic("there's an edge")
    work = site.workloads[edge.cell]
    if work > request.most_work - moved or not may_peel(site, division, request, edge.cell) {
      continue
    }

    tries -= 1
    if not peel_cell(site, edit division, request, edge.cell) { continue }
    moved += work
    ends_with_work = work > 0
    add_edges_around(site, division, request, edge.cell, edit edges)
  }

  has_spent_all = division.traded > traded and request.most_traded == division.traded
  is_enough =
    moved >= request.wanted or has_spent_all or (tries > 0 and moved >= request.wanted / 2)
  if is_enough and ends_with_work { return moved }
  division.roll_back(site, start)
  0
}

spec fn are_edges(site: Site, edges: [Edge]) -> Bool {
  every edge in edges { 0 <= edge.cell < site.workloads.size }
}

// Looks along the rim that the last survey found, and wherever a cell has moved since.
fn find_edges(site: Site, division: Division, request: Request) -> Heap<Edge> {
  proved require request.fits(site) and division.is_valid(site)
  claim are_edges(site, result.items())

  var edges = Heap<Edge>()
  for cell in division.survey.rims[request.giver] {
    if division.survey.behind.get(cell) == 0 { add_edge(site, division, request, cell, edit edges) }
  }

  for cell in division.drift[request.giver] {
    add_edge(site, division, request, cell, edit edges)
    add_edges_around(site, division, request, cell, edit edges)
  }

  edges
}

fn add_edges_around(
  site: Site,
  division: Division,
  request: Request,
  cell: Int,
  edit edges: Heap<Edge>,
) {
  proved require division.is_valid(site) and 0 <= cell < site.workloads.size
  proved require are_edges(site, edges.items())
  claim are_edges(site, edges.items())

  for next in site.neighbors(cell) { add_edge(site, division, request, next, edit edges) }
}

// Adds the cell if it's the giver's, and touches the taker.
fn add_edge(site: Site, division: Division, request: Request, cell: Int, edit edges: Heap<Edge>) {
  proved require division.is_valid(site) and 0 <= cell < site.workloads.size
  proved require are_edges(site, edges.items())
  claim are_edges(site, edges.items())

  if division.owners[cell] != request.giver { return }
  neighbors = site.neighbors(cell)
  across = neighbors.count(next => division.owners[next] == request.taker)
  if across == 0 { return }
  (price, is_idle) = (division.price(cell, request.taker), site.workloads[cell] == 0)

  // Only a batch can tell where an idle road leads before it pays for it.
  if is_idle and price > 0 { return }
  own = neighbors.count(next => division.owners[next] == request.giver)
  edge = Edge {
    cell,
    price,
    relief: request.relief(site.workloads[cell], price),
    is_idle,
    exposure: if price > 0 { 0 } else { across - own },
    steps_to_giver: division.survey.steps[cell],
  }

  edges.push(edge, is_peeled_first)
}

// Of the cheapest cells with work, the one that sticks out the most goes first, which keeps the
// border smooth. Those that are paid for go farthest from the base first, since that tends to lead
// the taker to cells that the giver didn't keep, which are free.
fn is_peeled_first(a: Edge, b: Edge) -> Bool {
  (a.price, b.relief, a.is_idle, b.exposure, b.steps_to_giver, a.cell)
    < (b.price, a.relief, b.is_idle, a.exposure, a.steps_to_giver, b.cell)
}

// Whether the cell could go to the taker, if nothing hangs on it.
fn may_peel(site: Site, division: Division, request: Request, cell: Int) -> Bool {
  proved require request.fits(site) and division.is_valid(site) and 0 <= cell < site.workloads.size
  claim if result { is_at_hand(site, division, request, cell) }

  division.owners[cell] == request.giver
    and cell != site.recipients[request.giver].base
    and not division.pins.has(cell)
    and request.allows(division.traded + division.price(cell, request.taker))
    and site.neighbors(cell).any(next => division.owners[next] == request.taker)
}

spec fn is_at_hand(site: Site, division: Division, request: Request, cell: Int) -> Bool {
  owns(division.owners, request.giver, cell)
    and cell != base_of(site, request.giver)
    and not division.pins.has(cell)
    and changes.is_within(
      division.traded + division.price(cell, request.taker),
      request.most_traded,
    )
    and ownership.borders(site, division.owners, request.taker, cell)
}

// Moves the cell if it has a short way around it, and returns whether it did.
fn peel_cell(site: Site, edit division: Division, request: Request, cell: Int) -> Bool {
  proved require request.fits(site) and division.is_valid(site) and is_sound(site, division.owners)
  proved require is_at_hand(site, division, request, cell)
  claim division.is_valid(site) and is_sound(site, division.owners)
  claim (old division).history.is_prefix_of(division.history)
    and division.has_same_start(old division)
  claim division.has_shifted(
    old division,
    request.giver,
    request.taker,
    if result { site.workloads[cell] } else { 0 },
  )
  claim division.traded == old division.traded or request.allows(division.traded)

  if not detours.has_short_detour(site, division.owners, cell, _ => false) { return false }
  proof detours.can_move_alone(site, division.owners, request.giver, request.taker, cell)
  division.apply(site, Move { cell, giver: request.giver, taker: request.taker })
  true
}
