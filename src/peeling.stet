// Moves a little work out of a large territory, one border cell at a time.
//
// A batch takes searches of both territories, however little it moves. Peeling only looks along the
// border, and takes the cells that have a short way around them, so it never moves a branch.

part of handover

// One of the giver's cells that touches the taker. If it's free, its `exposure` is how many pairs
// shorter the border would get.
data BorderCell {
  cell: Int,
  price: Int,
  priority: Int,
  is_idle: Bool,
  exposure: Int,
  steps_to_giver: Int,
}

// Leaves its moves pending, and returns the work that moved. It moves nothing if it runs out of
// tries, or can't find half of what's wanted though it could pay for more.
fn peel(site: Site, edit division: Division, request: Request, most_tries: Int) -> Int {
  proved require request.fits(site) and division.is_valid(site) and is_sound(site, division.owners)
  claim is_handover(site, old division, division, request, result)

  (start, traded) = (division.pending.size, division.traded)
  var queue = find_border_cells(site, division, request)
  var tries = most_tries, moved = 0, ends_with_work = false
  while moved < request.wanted and tries > 0 and queue.size > 0 {
    invariant division.is_valid(site)
      and is_sound(site, division.owners)
      and (old division).history.is_prefix_of(division.history)
      and division.has_same_start(old division)
    invariant 0 <= moved <= request.most_work
      and division.has_shifted(old division, request.giver, request.taker, moved)
      and (moved > 0 or not ends_with_work)
    invariant division.traded <= old division.traded or request.allows(division.traded)
    invariant are_on_site(site, queue.items())
    decreases (tries, queue.size)

    cell = queue.pop(is_peeled_first)?.cell else panic("a cell is queued")
    work = site.workloads[cell]
    if work > request.most_work - moved or not may_peel(site, division, request, cell) { continue }

    tries -= 1
    if not peel_cell(site, edit division, request, cell) { continue }
    moved += work
    ends_with_work = work > 0
    queue_around(site, division, request, cell, edit queue)
  }

  has_spent_all = division.traded > traded and request.most_traded == division.traded
  is_enough =
    moved >= request.wanted or has_spent_all or (tries > 0 and moved >= request.wanted / 2)
  if is_enough and ends_with_work { return moved }
  division.roll_back(site, start)
  0
}

spec fn are_on_site(site: Site, queue: [BorderCell]) -> Bool {
  every each in queue { 0 <= each.cell < site.workloads.size }
}

// Looks along the rim that the last survey found, and wherever a cell has moved since.
fn find_border_cells(site: Site, division: Division, request: Request) -> Heap<BorderCell> {
  proved require request.fits(site) and division.is_valid(site)
  claim are_on_site(site, result.items())

  var queue = Heap<BorderCell>()
  for cell in division.survey.rims[request.giver] {
    if division.survey.behind.get(cell) == 0 {
      queue_border_cell(site, division, request, cell, edit queue)
    }
  }

  for cell in division.drift[request.giver] {
    queue_border_cell(site, division, request, cell, edit queue)
    queue_around(site, division, request, cell, edit queue)
  }

  queue
}

fn queue_around(
  site: Site,
  division: Division,
  request: Request,
  cell: Int,
  edit queue: Heap<BorderCell>,
) {
  proved require division.is_valid(site) and 0 <= cell < site.workloads.size
  proved require are_on_site(site, queue.items())
  claim are_on_site(site, queue.items())

  for next in site.neighbors(cell) { queue_border_cell(site, division, request, next, edit queue) }
}

// Adds the cell if it's the giver's, and touches the taker.
fn queue_border_cell(
  site: Site,
  division: Division,
  request: Request,
  cell: Int,
  edit queue: Heap<BorderCell>,
) {
  proved require division.is_valid(site) and 0 <= cell < site.workloads.size
  proved require are_on_site(site, queue.items())
  claim are_on_site(site, queue.items())

  if division.owners[cell] != request.giver { return }
  neighbors = site.neighbors(cell)
  across = neighbors.count(next => division.owners[next] == request.taker)
  if across == 0 { return }
  (price, is_idle) = (division.price(cell, request.taker), site.workloads[cell] == 0)

  // Only a batch can tell where an idle road leads before it pays for it.
  if is_idle and price > 0 { return }
  own = neighbors.count(next => division.owners[next] == request.giver)
  found = BorderCell {
    cell,
    price,
    priority: request.priority(site.workloads[cell], price),
    is_idle,
    exposure: if price > 0 { 0 } else { across - own },
    steps_to_giver: division.survey.steps[cell],
  }

  queue.push(found, is_peeled_first)
}

// Of the cheapest cells with work, the one that sticks out the most goes first, which keeps the
// border smooth. Those that are paid for go farthest from the base first, since that tends to lead
// the taker to cells that the giver didn't keep, which are free.
fn is_peeled_first(a: BorderCell, b: BorderCell) -> Bool {
  (a.price, b.priority, a.is_idle, b.exposure, b.steps_to_giver, a.cell)
    < (b.price, a.priority, b.is_idle, a.exposure, a.steps_to_giver, b.cell)
}

// Whether the cell could go to the taker, if nothing hangs on it.
fn may_peel(site: Site, division: Division, request: Request, cell: Int) -> Bool {
  proved require request.fits(site) and division.is_valid(site) and 0 <= cell < site.workloads.size
  claim if result { is_at_hand(site, division, request, cell) }

  division.owners[cell] == request.giver
    and cell != site.recipients[request.giver].base
    and not division.pins.has(cell)
    and request.allows(division.traded + division.price(cell, request.taker))
    and site.neighbors(cell).any(next => division.owners[next] == request.taker)
}

spec fn is_at_hand(site: Site, division: Division, request: Request, cell: Int) -> Bool {
  owns(division.owners, request.giver, cell)
    and cell != base_of(site, request.giver)
    and not division.pins.has(cell)
    and changes.is_within(
      division.traded + division.price(cell, request.taker),
      request.most_traded,
    )
    and ownership.borders(site, division.owners, request.taker, cell)
}

// Moves the cell if it has a short way around it, and returns whether it did.
fn peel_cell(site: Site, edit division: Division, request: Request, cell: Int) -> Bool {
  proved require request.fits(site) and division.is_valid(site) and is_sound(site, division.owners)
  proved require is_at_hand(site, division, request, cell)
  claim division.is_valid(site) and is_sound(site, division.owners)
  claim (old division).history.is_prefix_of(division.history)
    and division.has_same_start(old division)
  claim division.has_shifted(
    old division,
    request.giver,
    request.taker,
    if result { site.workloads[cell] } else { 0 },
  )
  claim division.traded == old division.traded or request.allows(division.traded)

  if not detours.has_short_detour(site, division.owners, cell, _ => false) { return false }
  proof detours.can_move_alone(site, division.owners, request.giver, request.taker, cell)
  division.apply(site, Move { cell, giver: request.giver, taker: request.taker })
  true
}
