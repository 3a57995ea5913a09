// The first search, which keeps a range for each carrier's level.
//
// In each region it supposes that every carrier has the headroom of its lowest level, finds the
// least base that could then do, and buys that base as cheaply as the tiers allow. Nothing in the
// region costs less. If those levels really cover the bursts, the region is done, and otherwise
// it's cut in two.
part of steering

// Returns none if it settles the month, so that there's no cheaper plan to look for.
fn Search.by_levels(edit self, max_cuts: Size) -> Unsettled? {
  var regions = Heap<Region<Mbps>>()

  // A commitment is paid for anyway, so no level needs to be below it.
  @explore_levels(
    edit regions,
    @tariffs.map(it => it.commit_mbps),
    @tariffs.map(it => it.capacity_mbps),
  )
  for _ in 0..max_cuts {
    region = regions.pop(has_lower_floor) else return none
    if region.floor.cost >= @best_cost { return none }
    @repair(region.floor)
    @cut_levels(edit regions, region)
  }

  Unsettled { floor: regions.peek()?.floor.cost else 0, work: @meter.work }
}

// Trims a region to the levels that could improve on the best plan, and then bounds its cost.
fn Search.explore_levels(edit self, edit regions: Heap<Region<Mbps>>, from: [Mbps], to: [Mbps]) {
  var high = @ceilings(from) else return
  for i, limit in to { high[i] = min(high[i], limit) }
  if not @may_cover(high) { return }
  low = List<Mbps>.filled_by(from.size, i => @needed(high, i, from[i]))

  headrooms = @headrooms(low)
  base = first_passing(total(low), total(high), tried => @meter.may_cover(tried, headrooms))

  floor = cheapest_split(@tariffs, base, low, high)
  if floor.cost >= @best_cost or @offer(floor.levels) { return }
  regions.push(Region { ranges: Ranges { low, high }, floor }, has_lower_floor)
}

// Cuts at the carrier whose headroom was overstated the most.
fn Search.cut_levels(edit self, edit regions: Heap<Region<Mbps>>, region: Region<Mbps>) {
  Region { ranges: Ranges { low, high }, floor } = region
  carriers = List.filled_by(low.size, i => i).filter(i => low[i] < high[i])
  widest = carriers.max_by(i => floor.levels[i] - low[i]) else return
  middle = (low[widest] + floor.levels[widest]) / 2
  @explore_levels(edit regions, low, with_level(high, widest, middle))
  @explore_levels(edit regions, with_level(low, widest, middle + 1), high)
}

// The cheapest levels from `low` to `high` that add up to `base`. Traffic can be moved between two
// carriers at no extra cost until one of them reaches a limit or a dearer tier. So there's a
// cheapest split in which all but one carrier stop at such a corner, and this tries each of those.
fn cheapest_split(tariffs: [Tariff], base: Int, low: [Mbps], high: [Mbps]) -> PricedLevels {
  require total(low) <= base <= total(high)

  corners = List.filled_by(tariffs.size, i => corners_of(tariffs[i], low[i], high[i]))
  var best = PricedLevels { levels: copy high, cost: cost_of(tariffs, high) }, levels = copy low
  for last in 0..tariffs.size {
    var choices = 1
    for i in 0..tariffs.size {
      if i != last { choices *= corners[i].size }
    }

    for choice in 0..choices {
      var digits = choice, left = base, cost = 0
      for i in 0..tariffs.size {
        if i == last { continue }
        corner = corners[i][digits % corners[i].size]
        digits /= corners[i].size
        levels[i] = corner.level
        left -= corner.level
        cost += corner.cost
      }

      if left < low[last] or left > high[last] { continue }
      levels[last] = left
      cost += tariffs[last].exact_centicents(left)
      if cost < best.cost { best = PricedLevels { levels, cost } }
    }
  }

  best
}

data Corner { level: Mbps, cost: Int }

fn corners_of(tariff: Tariff, low: Mbps, high: Mbps) -> List<Corner> {
  var levels: List<Mbps> = [low, high]
  for i in 1..tariff.tiers.size {
    tier = tariff.tiers[i]
    is_dearer = tier.price_per_mbps > tariff.tiers[i - 1].price_per_mbps
    if is_dearer and low < tier.from_mbps < high { levels.push(tier.from_mbps) }
  }

  levels.map(level => Corner { level, cost: tariff.exact_centicents(level) })
}
