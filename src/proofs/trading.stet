// What's true of the market and its chains, and why trading ends.

part of trading

spec fn Market.is_valid(self, site: Site) -> Bool {
  @division.is_valid(site)
    and is_sound(site, @division.owners)
    and @courier.fits(site)
    and changes.is_within(@division.traded, @limit)
    and @borders.fits(site)
    and @is_disturbed.size == site.recipients.size
    and @link_to.size == site.recipients.size
}

// No trade is under way.
spec fn Market.is_settled(self, site: Site) -> Bool {
  @is_valid(site) and @division.pending.is_empty()
}

spec fn Market.has_same_start(self, before: Market) -> Bool {
  @limit == before.limit and @division.has_same_start(before.division)
}

spec fn Market.can_shed(self, site: Site, source: Int, amount: Int) -> Bool {
  @is_settled(site) and is_territory(site, source) and 1 <= amount <= @division.loads[source]
}

spec fn Market.has_shed(self, before: Market, site: Site, source: Int, has_traded: Bool) -> Bool {
  @is_settled(site)
    and @has_same_start(before)
    and if has_traded {
      is_fair_trade(site.recipients, source, before.division.loads, @division.loads)
    } else {
      @division.owners == before.division.owners and @division.loads == before.division.loads
    }
}

spec fn Market.has_calmed(self, before: Market, site: Site, has_traded: Bool) -> Bool {
  @is_settled(site)
    and @has_same_start(before)
    and is_calmer(site, before.division.loads, @division.loads)
    and if has_traded {
      tension(site, @division.loads) < tension(site, before.division.loads)
    } else {
      @division.loads == before.division.loads
    }
}

pub proof fn stays_calmer(site: Site, first: [Int], second: [Int], third: [Int]) {
  require is_calmer(site, first, second) and is_calmer(site, second, third)
  claim is_calmer(site, first, third)
}

spec fn are_territories(site: Site, territories: [Int]) -> Bool {
  every territory in territories { is_territory(site, territory) }
}

spec fn Link.fits(self, site: Site) -> Bool {
  is_territory(site, @giver) and is_territory(site, @taker) and @amount >= 1
}

// Whether `giver` is the source, or else takes work by the link at `previous`.
spec fn gets_work(links: [Link], source: Int, previous: Int?, giver: Int) -> Bool {
  if previous is some(at) {
    0 <= at < links.size and links[at].taker == giver
  } else {
    giver == source
  }
}

// The links form a tree that grows from the source.
spec fn are_links(site: Site, source: Int, links: [Link]) -> Bool {
  every at, link in links {
    link.fits(site)
      and link.taker != source
      and (link.previous else -1) < at
      and gets_work(links, source, link.previous, link.giver)
      and every earlier in 0..at { links[earlier].taker != link.taker }
  }
}

spec fn has_reached(site: Site, source: Int, links: [Link], link_to: [Size]) -> Bool {
  are_links(site, source, links)
    and is_territory(site, source)
    and link_to.size == site.recipients.size
    and links.size <= site.recipients.size
    and every at, link in links { link_to[link.taker] == at }
}

proof fn adds_link(site: Site, source: Int, links: [Link], link_to: [Size], link: Link) {
  require has_reached(site, source, links, link_to)
    and gets_work(links, source, link.previous, link.giver)
  require is_territory(site, link.taker) and link.taker != source and link.amount >= 1
  require every earlier in links { earlier.taker != link.taker }
  claim has_reached(site, source, links + [link], link_to.with_item_at(link.taker, links.size))

  pigeonhole_in_range(links + [link], each => each.taker, 0, site.recipients.size)
}

// Each link's giver is the next one's taker, and no territory comes twice.
spec fn is_chain(site: Site, chain: [Link]) -> Bool {
  chain.size > 0 and every at, link in chain {
    link.fits(site)
      and (at == 0 or chain[at - 1].giver == link.taker)
      and every earlier in 0..at + 1 { chain[earlier].taker != link.giver }
  }
}

// How many pairs of territories a chain may still use.
spec fn open_pairs(site: Site, stuck: Set<(Int, Int)>) -> Int {
  opaque

  claim result >= 0

  range_list(0, site.recipients.size).sum(giver => open_takers(site, stuck, giver))
}

spec fn open_takers(site: Site, stuck: Set<(Int, Int)>, giver: Int) -> Int {
  range_list(0, site.recipients.size).count(taker => not is_stuck(stuck, giver, taker))
}

spec fn is_stuck(stuck: Set<(Int, Int)>, giver: Int, taker: Int) -> Bool {
  any pair in stuck { pair.0 == giver and pair.1 == taker }
}

proof fn closes_pair(site: Site, before: Set<(Int, Int)>, after: Set<(Int, Int)>, link: Link) {
  require link.fits(site) and not before.has((link.giver, link.taker))
  require every pair: (Int, Int) {
    after.has(pair) == (before.has(pair) or pair == (link.giver, link.taker))
  }

  claim open_pairs(site, after) < open_pairs(site, before)

  spec all = range_list(0, site.recipients.size)
  prove every giver in all {
    every taker in all {
      is_stuck(after, giver, taker)
        == (is_stuck(before, giver, taker) or (giver == link.giver and taker == link.taker))
    }
  }

  prove every giver in all {
    giver == link.giver or open_takers(site, after, giver) == open_takers(site, before, giver)
  } by {
    if giver != link.giver {
      count_same(
        all,
        taker => not is_stuck(after, giver, taker),
        taker => not is_stuck(before, giver, taker),
      )
    }
  }

  count_differs_at(
    all,
    link.taker,
    taker => not is_stuck(after, link.giver, taker),
    taker => not is_stuck(before, link.giver, taker),
  )
  sum_differs_at(
    all,
    link.giver,
    giver => open_takers(site, after, giver),
    giver => open_takers(site, before, giver),
  )
}

// Whoever has gained work is still below the ceiling.
spec fn stay_below(site: Site, ceiling: Strain, before: [Int], after: [Int]) -> Bool {
  ceiling.load >= 1
    and before.size == site.recipients.size
    and after.size == site.recipients.size
    and every territory, load in after {
      load <= before[territory]
        or load <= ceiling.most_load_below(site.recipients[territory].capacity)
    }
}

proof fn is_fair_below_ceiling(
  site: Site,
  source: Int,
  ceiling: Strain,
  before: [Int],
  after: [Int],
) {
  require stay_below(site, ceiling, before, after)
    and is_territory(site, source)
    and after[source] < before[source]
  require ceiling.load <= before[source] and ceiling.capacity == site.recipients[source].capacity
  claim is_fair_trade(site.recipients, source, before, after)
}

// A whole number that puts strains in order. Two that differ do so by at least 2^-126.
spec fn rank(site: Site, territory: Int, load: Int) -> Int {
  opaque

  claim result >= 0

  if is_territory(site, territory) and load >= 0 {
    load * (1 << 126) / site.recipients[territory].capacity
  } else {
    0
  }
}

proof fn lower_strain_has_lower_rank(
  site: Site,
  first: Int,
  first_load: Int,
  second: Int,
  second_load: Int,
) {
  require is_territory(site, first)
    and is_territory(site, second)
    and first_load >= 0
    and second_load >= 0

  spec first_capacity = site.recipients[first].capacity
  spec second_capacity = site.recipients[second].capacity
  claim if first_load * second_capacity < second_load * first_capacity {
    rank(site, first, first_load) < rank(site, second, second_load)
  }

  if first_load * second_capacity < second_load * first_capacity {
    quotients_differ(first_load, first_capacity, second_load, second_capacity, 1 << 126)
  }
}

proof fn quotients_differ(a: Int, b: Int, c: Int, d: Int, scale: Int) {
  require a >= 0 and c >= 0 and b >= 1 and d >= 1 and b * d <= scale and a * d < c * b
  claim a * scale / b < c * scale / d

  spec low = a * scale / b
  prove low * b <= a * scale
  prove low * b * d <= a * scale * d
}

// One territory at a rank outweighs all of them at lower ranks.
spec fn weight(territory_count: Int, at_rank: Int) -> Int {
  opaque

  decreases max(at_rank, 0)
  claim result >= 1

  if at_rank <= 0 or territory_count < 0 {
    1
  } else {
    (territory_count + 1) * weight(territory_count, at_rank - 1)
  }
}

proof fn weight_rises(territory_count: Int, low: Int, high: Int) {
  require territory_count >= 0 and 0 <= low <= high
  decreases high
  claim weight(territory_count, low) <= weight(territory_count, high)

  if low < high { weight_rises(territory_count, low, high - 1) }
}

spec fn weight_of(site: Site, loads: [Int], territory: Int) -> Int {
  weight(site.recipients.size, rank(site, territory, loads.get(territory) else 0))
}

// Each trade lowers this, and it can't go below 0.
pub spec fn tension(site: Site, loads: [Int]) -> Int {
  opaque

  claim result >= 0

  range_list(0, site.recipients.size).sum(territory => weight_of(site, loads, territory))
}

// Neither the tension nor the highest rank has risen.
pub spec fn is_calmer(site: Site, before: [Int], after: [Int]) -> Bool {
  tension(site, after) <= tension(site, before) and every territory, load in after {
    any other, other_load in before { rank(site, territory, load) <= rank(site, other, other_load) }
  }
}

pub spec fn are_loads(site: Site, loads: [Int]) -> Bool {
  loads.size == site.recipients.size and every load in loads { load >= 0 }
}

proof fn trade_calms(site: Site, source: Int, before: [Int], after: [Int]) {
  require are_loads(site, before)
    and are_loads(site, after)
    and is_fair_trade(site.recipients, source, before, after)
  claim is_calmer(site, before, after) and tension(site, after) < tension(site, before)

  prove is_territory(site, source) and after[source] < before[source]

  spec count = site.recipients.size
  spec top = rank(site, source, before[source])
  prove every territory, load in after {
    rank(site, territory, load) < top
      or (territory != source
        and rank(site, territory, load) <= rank(site, territory, before[territory]))
  } by {
    lower_strain_has_lower_rank(site, territory, load, source, before[source])
    lower_strain_has_lower_rank(site, territory, load, territory, before[territory])
    prove if load < before[territory] {
      load * site.recipients[territory].capacity
        < before[territory] * site.recipients[territory].capacity
    }
  }

  prove top >= 1
  spec lower = weight(count, top - 1)
  spec all = range_list(0, count)
  prove every territory in all {
    weight_of(site, after, territory)
      <= lower + if territory == source { 0 } else { weight_of(site, before, territory) }
  } by {
    spec now = rank(site, territory, after[territory])
    if now < top {
      weight_rises(count, now, top - 1)
    } else {
      weight_rises(count, now, rank(site, territory, before[territory]))
    }
  }

  sum_le(
    all,
    territory => weight_of(site, after, territory),
    territory => lower + if territory == source { 0 } else { weight_of(site, before, territory) },
  )
  sum_differs_at(
    all,
    source,
    territory => lower + weight_of(site, before, territory),
    territory => lower + if territory == source { 0 } else { weight_of(site, before, territory) },
  )
  prove all.sum(territory => lower + weight_of(site, before, territory))
    == count * lower + tension(site, before)
  prove weight(count, top) == (count + 1) * lower
  prove tension(site, after) < tension(site, before)
}

pub proof fn calmer_is_under_peak(site: Site, before: [Int], after: [Int]) {
  require are_loads(site, before) and are_loads(site, after) and is_calmer(site, before, after)
  claim is_under_peak(site.recipients, before, after)

  prove every territory, load in after {
    every other, other_load in before {
      if rank(site, territory, load) <= rank(site, other, other_load) {
        load * site.recipients[other].capacity <= other_load * site.recipients[territory].capacity
      }
    }
  } by {
    lower_strain_has_lower_rank(site, other, other_load, territory, load)
  }
}
