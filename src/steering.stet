// Searches for the cheapest plan for one combination of carriers.
//
// A plan's cost depends only on its levels, and raising a level never makes the bursts harder to
// cover. So the search is a branch and bound: it puts a floor under the cost of a region of levels,
// and keeps cutting the region with the lowest floor until none could beat the best plan.
//
// There are two such searches, and this file has what they share. The one in levels.stet settles
// most months. If it doesn't, the one in sums.stet tries to improve on its plan. The first is the
// quicker on smooth traffic, and it decides between ties.
part levels, sums

import ./bursts { Allowance }
import ./floors { Curve }
import ./replay { Burst, Plan, group_sums }
import ./tariff { Tariff, exact_centicents_spec }
import ./traffic { Mbps, Month }
import ./work { Meter }

// The search by levels gives up after this many cuts. It's a count and not a time, so that the same
// tender always gets the same ranking.
pub const usual_cuts = 200

data PricedLevels { levels: List<Mbps>, cost: Int }

// The search by levels has a range for each carrier's level, and the search by sums has one for
// each group's sum.
data Ranges<T> { low: List<T>, high: List<T> }

// Every choice of levels within some ranges, and a floor under their cost.
data Region<T> { ranges: Ranges<T>, floor: PricedLevels }

fn has_lower_floor<T>(a: Region<T>, b: Region<T>) -> Bool { a.floor.cost < b.floor.cost }

// What the first search tells the second: the floor that it reached, and the work that it did.
data Unsettled { floor: Int, work: Int }

type Search {
  tariffs: [Tariff],
  capacity_sums: List<Int>,  // By group.
  meter: Meter,
  best: Plan,
  best_cost: Int,
}

pub fn cheapest_plan(tariffs: [Tariff], month: Month, max_cuts: Size = usual_cuts) -> Plan {
  require replay.can_carry(tariffs, month)

  var search = Search(tariffs, month)
  if search.by_levels(max_cuts) is some(unsettled) { search.by_sums(unsettled) }
  search.best
}

fn Search.new(tariffs: [Tariff], month: Month) -> Search {
  capacities = tariffs.map(it => it.capacity_mbps)
  Search {
    tariffs,
    capacity_sums: group_sums(capacities.map(it => Int(it))),
    meter: Meter(Allowance(tariffs, month)),
    best: Plan { levels: capacities, bursts: [] },
    best_cost: cost_of(tariffs, capacities),
  }
}

fn cost_of(tariffs: [Tariff], levels: [Mbps]) -> Int {
  require levels.size == tariffs.size
  claim result == range_list(0, tariffs.size).sum(i => exact_centicents_spec(tariffs[i], levels[i]))

  var cost = 0
  for i, tariff in tariffs { cost += tariff.exact_centicents(levels[i]) }

  cost
}

fn total(levels: [Mbps]) -> Int { levels.sum(level => Int(level)) }

fn Search.headrooms(self, levels: [Mbps]) -> List<Int> {
  List.filled_by(levels.size, i => @tariffs[i].capacity_mbps - levels[i])
}

fn Search.may_cover(edit self, levels: [Mbps]) -> Bool {
  @meter.may_cover(total(levels), @headrooms(levels))
}

fn Search.cover(edit self, levels: [Mbps]) -> List<Burst>? {
  @meter.cover(total(levels), @headrooms(levels))
}

// Keeps these levels if they're the best so far. Returns false if they're cheaper but don't work.
fn Search.keep(edit self, levels: [Mbps]) -> Bool {
  cost = cost_of(@tariffs, levels)
  if cost >= @best_cost { return true }
  bursts = @cover(levels) else return false
  @best = Plan { levels: copy levels, bursts }
  @best_cost = cost
  true
}

// Like `keep`, but if they work it also tries them with each level as low as it can go.
fn Search.offer(edit self, levels: [Mbps]) -> Bool {
  if not @keep(levels) { return false }
  var lowered = copy levels
  for i, tariff in @tariffs {
    // `may_cover` can be too hopeful about four carriers, so this asks for a real cover.
    level = first_passing(
      tariff.commit_mbps,
      lowered[i],
      tried => @cover(with_level(lowered, i, tried)) is not none,
    )
    lowered[i] = level
  }

  _ = @keep(lowered)
  true
}

// How high one carrier's level can go while these levels still beat the best plan.
fn Search.affordable(self, priced: PricedLevels, carrier: Size) -> Mbps {
  require priced.cost < @best_cost

  (tariff, level) = (@tariffs[carrier], priced.levels[carrier])
  budget = @best_cost - priced.cost + tariff.exact_centicents(level)
  first_passing(level, tariff.capacity_mbps + 1, tried => tariff.exact_centicents(tried) >= budget)
    - 1
}

// How high each level can go, with the others at their lowest, and still beat the best plan.
// Returns none if even the lowest levels don't.
fn Search.ceilings(self, lowest: [Mbps]) -> List<Mbps>? {
  cheapest = PricedLevels { levels: copy lowest, cost: cost_of(@tariffs, lowest) }
  if cheapest.cost >= @best_cost { return none }
  List.filled_by(lowest.size, i => @affordable(cheapest, i))
}

// How low one carrier's level can go, down to `low`, while these levels may still cover the bursts.
fn Search.needed(edit self, levels: [Mbps], carrier: Size, low: Mbps) -> Mbps {
  if @may_cover(with_level(levels, carrier, low)) { return low }
  first_passing(low, levels[carrier], tried => @may_cover(with_level(levels, carrier, tried)))
}

// Tries raising each level alone until the bursts are covered, so that there's a good plan in hand
// whenever the search stops.
fn Search.repair(edit self, floor: PricedLevels) {
  for i, level in floor.levels {
    if floor.cost >= @best_cost { return }
    highest = with_level(floor.levels, i, @affordable(floor, i))
    if not @may_cover(highest) { continue }
    _ = @offer(with_level(highest, i, @needed(highest, i, level)))
  }
}

fn with_level(levels: [Mbps], carrier: Size, level: Mbps) -> List<Mbps> {
  var changed = copy levels
  changed[carrier] = level
  changed
}

// The least number from `from` on that passes, or `to` if none before it does. Once one passes, all
// of the later ones have to.
fn first_passing(from: Int, to: Int, passes: fn(Int) -> Bool) -> Int {
  var low = from, high = to
  while low < high {
    middle = (low + high) / 2
    if passes(middle) { high = middle } else { low = middle + 1 }
  }

  low
}
