// Finds chains of neighbors, and passes work along them.

part of trading

// Only a failed search that came to this many territories leaves dead ends. A shorter one is cheap
// to repeat, and from another side it may find a chain after all.
const long_search = 100

// One step of a chain, in which `taker` is to get about `amount` of work. `previous` is the
// position of the link that brings work to the giver, or none if the giver is the source.
data Link { giver: Int, taker: Int, amount: Int, previous: Int? }

// A link that carried less than its amount.
data Shortfall { link: Link, carried: Int } where 0 <= carried < link.amount

// Passes work through neighbors that have too little room, to a territory that has enough.
fn Market.trade_along_chain(
  edit self,
  site: Site,
  source: Int,
  amount: Int,
  terms: Terms,
  edit failures: Failures,
) -> Bool {
  proved require @can_shed(site, source, amount)
  claim @has_shed(old self, site, source, result)

  ceiling = @ceiling(site, source, amount)

  // The givers and takers that have let this attempt down. It doesn't ask them again, even for
  // less.
  var stuck = Set<(Int, Int)>()

  // Dead ends only decide whether to look. The chains that go around them are long and slow.
  is_hopeless = failures.has_dead_ends()
    and @find_chain(
      site,
      source,
      amount,
      ceiling,
      stuck,
      terms,
      edit failures,
      avoids_dead_ends: true,
    ) is none
  if is_hopeless { return false }
  while @find_chain(site, source, amount, ceiling, stuck, terms, edit failures) is some(chain) {
    invariant @is_settled(site)
      and @division.owners == old @division.owners
      and @division.loads == old @division.loads
    decreases open_pairs(site, stuck)

    effort = @division.effort
    shortfall = @pass_along(site, chain, ceiling, terms) else {
      for link in chain { failures.note_crossing(link.giver, link.taker) }
      @commit(site)
      return true
    }

    @division.roll_back(site, 0)
    weak = shortfall.link
    is_blamed = terms.shortcuts.blames_border(@division, weak.giver)
    too_much = if is_blamed { shortfall.carried + 1 } else { weak.amount }
    failures.note(
      weak.giver,
      weak.taker,
      :too_much(too_much),
      was_costly: @division.effort > effort,
    )
    spec before = stuck
    stuck.add((weak.giver, weak.taker))
    proof closes_pair(site, before, stuck, weak)
  }

  false
}

// Searches breadth first, and returns the chain's links from its far end back to the source. Each
// territory on the way keeps what it has room for, and passes on the rest.
fn Market.find_chain(
  edit self,
  site: Site,
  source: Int,
  amount: Int,
  ceiling: Strain,
  stuck: Set<(Int, Int)>,
  terms: Terms,
  edit failures: Failures,
  avoids_dead_ends: Bool = false,
) -> List<Link>? {
  proved require @is_settled(site)
    and is_territory(site, source)
    and amount >= 1
    and ceiling.load >= 1
  claim @is_settled(site) and @division.is_unmoved(old @division)
  claim if result is some(chain) {
    is_chain(site, chain)
      and chain[chain.size - 1].giver == source
      and @division.room(site, chain[0].taker, ceiling) >= 1
      and every link in chain { not stuck.has((link.giver, link.taker)) }
  }

  var links = List<Link>(), giver = source, surplus = amount, previous: Int? = none
  loop {
    invariant has_reached(site, source, links, @link_to)
      and gets_work(links, source, previous, giver)
      and surplus >= 1
    invariant every link in links {
      not stuck.has((link.giver, link.taker))
        and link.amount > @division.room(site, link.taker, ceiling)
    }

    decreases site.recipients.size - (previous else -1)

    @borders.refresh(site, edit @division, giver)
    for border in @borders.of[giver] {
      invariant has_reached(site, source, links, @link_to)
        and gets_work(links, source, previous, giver)
      invariant every link in links {
        not stuck.has((link.giver, link.taker))
          and link.amount > @division.room(site, link.taker, ceiling)
      }

      taker = border.neighbor
      is_reached = taker == source or links.get(@link_to[taker])?.taker == taker
      if is_reached or not @can_pay(border, terms) or stuck.has((giver, taker)) { continue }
      link = Link { giver, taker, amount: max(surplus, border.lightest), previous }
      if failures.rules_out(giver, taker, link.amount) { continue }
      is_long_shot = previous is not none
        and terms.shortcuts.is_long_shot(
          @division, source, amount, giver, link.amount, border.lightest,
        )
      if is_long_shot { continue }
      if avoids_dead_ends and failures.is_dead_end(taker, link.amount, ceiling) { continue }
      proof adds_link(site, source, links, @link_to, link)
      @link_to[taker] = links.size
      links.push(link)
      if link.amount <= @division.room(site, taker, ceiling) {
        return trace_back(proof_only(site), proof_only(source), links)
      }
    }

    next = if previous is some(done) { done + 1 } else { 0 }
    link = links.get(next) else {
      if links.size >= long_search {
        for each in links { failures.note_dead_end(each.taker, each.amount, ceiling) }
      }

      return none
    }

    giver = link.taker
    surplus = link.amount - @division.room(site, giver, ceiling)
    previous = next
  }
}

// Returns the last link, and those that bring it work.
fn trace_back(site: ProofOnly<Site>, source: ProofOnly<Int>, links: [Link]) -> List<Link> {
  proved require links.size > 0 and are_links(site, source, links)
  claim is_chain(site, result)
    and result[0] == links[links.size - 1]
    and result[result.size - 1].giver == source
  claim every link in result { links.has(link) }

  var at = links.size - 1
  var chain: List<Link> = [links[at]]
  while links[at].previous is some(previous) {
    invariant chain[0] == links[links.size - 1] and chain[chain.size - 1] == links[at]
    invariant every link in chain {
      any later in at..links.size { links[later] == link }
    }

    decreases at

    at = previous
    prove every link in chain + [links[at]] { link.taker != links[at].giver }
    chain.push(links[at])
  }

  chain
}

// Starts at the far end, so that each territory has made room before it takes anything. Returns
// none if the source shed some work, and otherwise the first link that fell short.
fn Market.pass_along(
  edit self,
  site: Site,
  chain: [Link],
  ceiling: Strain,
  terms: Terms,
) -> Shortfall? {
  proved require @is_valid(site) and is_chain(site, chain) and ceiling.load >= 1
  proved require @division.room(site, chain[0].taker, ceiling) >= 1
  spec source = chain[chain.size - 1].giver
  claim @is_valid(site) and @division.history[0] == (old @division).history[0]
  claim if result is some(weak) {
    chain.has(weak.link)
  } else {
    @division.loads[source] < (old @division).loads[source]
      and stay_below(site, ceiling, old @division.loads, @division.loads)
  }

  var weak: Shortfall? = none, passed_on = 0
  rooms = chain.map(link => @division.room(site, link.taker, ceiling))
  for index, link in chain {
    invariant @is_valid(site) and @division.history[0] == (old @division).history[0]
    invariant if weak is some(earlier) { chain.has(earlier.link) }
    invariant stay_below(site, ceiling, old @division.loads, @division.loads)
    invariant every later in index..chain.size {
      @division.loads[chain[later].giver] == (old @division).loads[chain[later].giver]
    }

    invariant if index == 0 {
      passed_on == 0 and @division.loads == old @division.loads
    } else {
      passed_on >= 1
        and @division.loads[chain[index - 1].giver]
          == (old @division).loads[chain[index - 1].giver] - passed_on
    }

    prove every later in index + 1..chain.size {
      chain[later].giver != link.giver and chain[later].giver != link.taker
    }

    room = rooms[index] + passed_on
    usual = @request(proof_only(site), link.giver, link.taker, min(link.amount, room), room, terms)
    request = Request { ..usual, only_peels: terms.shortcuts.chains_only_peel }
    passed_on = @courier.hand_over(site, edit @division, request)
    if passed_on < link.amount and weak is none { weak = Shortfall { link, carried: passed_on } }
    if passed_on == 0 { return weak }
  }

  none
}
