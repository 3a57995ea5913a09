// Searches for the cheapest plan for one combination of carriers.
//
// A plan's cost depends only on its levels, and raising a level never makes the bursts harder to
// cover. So this is a branch and bound over ranges of levels. In each region it supposes that every
// carrier has the headroom of its lowest level, finds the least base that could then do, and buys
// that base as cheaply as the tiers allow. Nothing in the region costs less. If those levels really
// cover the bursts, the region is done, and otherwise it's cut in two.
import ./bursts { Allowance }
import ./replay { Plan }
import ./tariff { Tariff }
import ./traffic { Mbps, Month }

// The search settles for its best plan so far after this many cuts. It's a count and not a time, so
// that the same tender always gets the same ranking.
const usual_cuts = 200

data Priced { levels: List<Mbps>, cost: Int }

// Every choice of levels from `low` to `high`, and a floor under their cost.
data Region { low: List<Mbps>, high: List<Mbps>, floor: Priced }

fn is_cheaper(a: Region, b: Region) -> Bool { a.floor.cost < b.floor.cost }

type Search {
  tariffs: [Tariff],
  allowance: Allowance,
  best: Plan,
  best_cost: Int,
  regions: Heap<Region> = Heap(),
}

pub fn cheapest_plan(tariffs: [Tariff], month: Month, max_cuts: Size = usual_cuts) -> Plan {
  require replay.can_carry(tariffs, month)

  capacities = tariffs.map(it => it.capacity_mbps)
  var search = Search {
    tariffs,
    allowance: Allowance(tariffs, month),
    best: Plan { levels: capacities, bursts: [] },
    best_cost: cost_of(tariffs, capacities),
  }

  // A commitment is paid for anyway, so no level needs to be below it.
  search.explore(tariffs.map(it => it.commit_mbps), capacities)
  for _ in 0..max_cuts {
    region = search.regions.pop(is_cheaper) else break
    if region.floor.cost >= search.best_cost { break }
    search.repair(region.floor)
    search.cut(region)
  }

  search.best
}

fn cost_of(tariffs: [Tariff], levels: [Mbps]) -> Int {
  var cost = 0
  for i, tariff in tariffs { cost += tariff.unrounded_cost(levels[i]) }

  cost
}

fn total(levels: [Mbps]) -> Int { levels.sum(level => Int(level)) }

fn Search.headrooms(self, levels: [Mbps]) -> List<Int> {
  List.filled_by(levels.size, i => @tariffs[i].capacity_mbps - levels[i])
}

fn Search.may_cover(self, levels: [Mbps]) -> Bool {
  @allowance.may_cover(total(levels), @headrooms(levels))
}

// Keeps these levels if they're the best so far. Returns false if they're cheaper but don't work.
fn Search.offer(edit self, offered: Priced) -> Bool {
  if offered.cost >= @best_cost { return true }
  bursts = @allowance.cover(total(offered.levels), @headrooms(offered.levels)) else return false
  @best = Plan { levels: offered.levels, bursts }
  @best_cost = offered.cost
  true
}

fn Search.explore(edit self, take low: List<Mbps>, take high: List<Mbps>) {
  if not @may_cover(high) { return }
  headrooms = @headrooms(low)
  base = least(total(low), total(high), tried => @allowance.may_cover(tried, headrooms))
  floor = cheapest_split(@tariffs, base, low, high)
  if not @offer(floor) { @regions.push(Region { low, high, floor }, is_cheaper) }
}

// Cuts at the carrier whose headroom was overstated the most.
fn Search.cut(edit self, region: Region) {
  Region { low, high, floor } = region
  carriers = List.filled_by(low.size, i => i).filter(i => low[i] < high[i])
  widest = carriers.max_by(i => floor.levels[i] - low[i]) else return
  middle = (low[widest] + floor.levels[widest]) / 2
  @explore(low, with_level(high, widest, middle))
  @explore(with_level(low, widest, middle + 1), high)
}

// Tries raising each level alone until the bursts are covered, so that there's a good plan in hand
// whenever the search stops.
fn Search.repair(edit self, floor: Priced) {
  levels = floor.levels
  for i, tariff in @tariffs {
    // Most raises can't beat the best plan, and one try at the highest that would rules them out.
    budget = @best_cost - floor.cost + tariff.unrounded_cost(levels[i])
    too_dear =
      least(levels[i], tariff.capacity_mbps + 1, tried => tariff.unrounded_cost(tried) >= budget)
    if too_dear == levels[i] or not @may_cover(with_level(levels, i, too_dear - 1)) { continue }

    level = least(levels[i], too_dear - 1, tried => @may_cover(with_level(levels, i, tried)))
    raised = with_level(levels, i, level)
    _ = @offer(Priced { cost: cost_of(@tariffs, raised), levels: raised })
  }
}

fn with_level(levels: [Mbps], carrier: Size, level: Mbps) -> List<Mbps> {
  var changed = copy levels
  changed[carrier] = level
  changed
}

// The least number from `from` on that passes, or `to` if none before it does. Once one passes, all
// of the later ones have to.
fn least(from: Int, to: Int, passes: fn(Int) -> Bool) -> Int {
  var low = from, high = to
  while low < high {
    middle = (low + high) / 2
    if passes(middle) { high = middle } else { low = middle + 1 }
  }

  low
}

// The cheapest levels from `low` to `high` that add up to `base`. Traffic can be moved between two
// carriers at no extra cost until one of them reaches a limit or a dearer tier. So there's a
// cheapest split in which all but one carrier stop at such a corner, and this tries each of those.
fn cheapest_split(tariffs: [Tariff], base: Int, low: [Mbps], high: [Mbps]) -> Priced {
  require total(low) <= base <= total(high)

  corners = List.filled_by(tariffs.size, i => corners_of(tariffs[i], low[i], high[i]))
  var best = Priced { levels: copy high, cost: cost_of(tariffs, high) }, levels = copy low
  for last in 0..tariffs.size {
    var choices = 1
    for i in 0..tariffs.size {
      if i != last { choices *= corners[i].size }
    }

    for choice in 0..choices {
      var digits = choice, left = base, cost = 0
      for i in 0..tariffs.size {
        if i == last { continue }
        corner = corners[i][digits % corners[i].size]
        digits /= corners[i].size
        levels[i] = corner.level
        left -= corner.level
        cost += corner.cost
      }

      if left < low[last] or left > high[last] { continue }
      levels[last] = left
      cost += tariffs[last].unrounded_cost(left)
      if cost < best.cost { best = Priced { levels, cost } }
    }
  }

  best
}

data Corner { level: Mbps, cost: Int }

fn corners_of(tariff: Tariff, low: Mbps, high: Mbps) -> List<Corner> {
  var levels: List<Mbps> = [low, high]
  for i in 1..tariff.tiers.size {
    tier = tariff.tiers[i]
    is_dearer = tier.price_per_mbps > tariff.tiers[i - 1].price_per_mbps
    if is_dearer and low < tier.from_mbps < high { levels.push(tier.from_mbps) }
  }

  levels.map(level => Corner { level, cost: tariff.unrounded_cost(level) })
}
