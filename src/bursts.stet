// Shares the carriers' unbilled intervals out among a month's bursts.
//
// With every carrier at its level, a combination carries some *base*. An interval whose demand is
// above that needs a group of carriers with enough *headroom* between them, and uses up one
// unbilled interval of each. Taking the smallest group first can strand one carrier's intervals
// with no partner left, so this plans ahead by *weightings*.
//
// A weighting gives each carrier's unbilled intervals a worth, from 0 to 4. Every burst then
// costs at least the worth of the cheapest group that can carry it, and all of the bursts can't
// cost more than the unbilled intervals are worth. What's left over is that weighting's *slack*.
// The bursts can't fit if any slack is negative, and a group is chosen only if it leaves none
// negative.
import ./replay { Burst, Group, group_sums, includes }
import ./tariff { Tariff }
import ./traffic { Month }

pub const largest_combination = 4

const group_count = 1 << largest_combination

// The cheapest group only changes where two groups are worth the same, so a slack is at its worst
// where as many of them tie as can. For four carriers, that's at these weights, in any order. With
// all of them, bursts that leave no slack negative would fit if an interval could be divided.
// With too few, the search can spend all of its time on levels that are nowhere near to fitting.
const tying_weights: List<List<Int>> = [
  [0, 0, 0, 1],
  [0, 0, 1, 1],
  [0, 1, 1, 1],
  [0, 1, 1, 2],
  [1, 1, 1, 1],
  [1, 1, 1, 2],
  [1, 1, 1, 3],
  [1, 1, 2, 2],
  [1, 1, 2, 3],
  [1, 1, 2, 4],
  [1, 2, 2, 3],
  [1, 2, 3, 4],
]

// Carrier i's weight is digit i of the number, in base 5.
fn weights_of(number: Size) -> List<Int> {
  List.filled_by(largest_combination, carrier => number / Int(5).pow(carrier) % 5)
}

const weightings: List<List<Int>> = List.filled_by(Int(5).pow(largest_combination), weights_of)
  .filter(weights => tying_weights.has(weights.sorted()))

const weighting_count = 101

expect weightings.size == weighting_count

// Steering spends most of its time on these, so they're as narrow as they can be.
type Worth = [u8; weighting_count]
type Slack = [i32; weighting_count]

fn worth_of(group: Group) -> Worth {
  var worth: Worth = [0; weighting_count]
  for w, weights in weightings {
    for carrier, weight in weights {
      if includes(group, carrier) { worth[w] += u8(weight) }
    }
  }

  worth
}

const worths: List<Worth> = List.filled_by(group_count, group => worth_of(Group(group)))

// The unbilled intervals of a combination, and the demand that they could be spent on.
pub type Allowance { falling_demand: [Size], worth: Slack }

pub fn Allowance.new(tariffs: [Tariff], month: Month) -> Allowance {
  require tariffs.size <= largest_combination

  var worth: Slack = [0; weighting_count]
  for carrier, tariff in tariffs {
    free = i32(tariff.unbilled_intervals(month.demand.size))
    for w in 0..weighting_count { worth[w] += free * worths[1 << carrier][w] }
  }

  Allowance { falling_demand: month.falling_demand, worth }
}

// The most that can be carried while each group bursts, which is its *reach*.
fn reaches_of(base: Int, headrooms: [Int]) -> List<Int> {
  var reaches = group_sums(headrooms)
  for edit reach in reaches { reach += base }

  reaches
}

// A group, and how many intervals it can carry that no later group in its list can.
data Rung { group: Group, intervals: Int = 0 }

// Lists the groups from the most reach to the least. Returns none if even all of the carriers
// together can't carry the peak.
fn Allowance.ladder(self, reaches: [Int]) -> List<Rung>? {
  var rungs = List.filled_by(reaches.size, group => Rung { group: Group(group) })
  rungs.sort_by_int(rung => reaches[rung.group])
  rungs.reverse()
  if @falling_demand[0] > reaches[rungs[0].group] { return none }

  var placed = 0
  for at in 1..rungs.size {
    reach = reaches[rungs[at].group]
    if placed == @falling_demand.size or @falling_demand[placed] <= reach { continue }

    // Searching the whole month is faster, since one search then needn't wait for the last.
    above = @falling_demand.partition_point(demand => demand > reach)
    rungs[at - 1].intervals = above - placed
    placed = above
  }

  rungs
}

// Returns none if any slack is negative.
simd fn Allowance.slack(self, rungs: [Rung]) -> Slack? {
  var slack = @worth, cheapest = worths[rungs[0].group]
  for rung in rungs {
    worth = worths[rung.group]
    for w in 0..weighting_count { cheapest[w] = min(cheapest[w], worth[w]) }
    if rung.intervals == 0 { continue }
    intervals = u16(rung.intervals)
    for w in 0..weighting_count { slack[w] -= i32(intervals) * cheapest[w] }
  }

  if slack.all(left => left >= 0) { slack } else { none }
}

// If this is false, the bursts can't all go unbilled. More base or headroom never makes it false.
pub fn Allowance.may_cover(self, base: Int, headrooms: [Int]) -> Bool {
  @may_cover_with(reaches_of(base, headrooms))
}

// The same, for any reach of each group, even if no levels would give all of those at once.
pub fn Allowance.may_cover_with(self, reaches: [Int]) -> Bool {
  @ladder(reaches) is some(rungs) and @slack(rungs) is not none
}

// The most bursts that `cover` returns. Each rung but the last may be shared among its own group
// and those above it.
pub fn most_bursts(carriers: Size) -> Size {
  require carriers <= largest_combination

  groups = 1 << carriers
  groups * (groups - 1) / 2
}

// Finds a group for each interval that's above the base, from the busiest down. With four
// carriers, it isn't proved to find a way whenever there is one.
pub fn Allowance.cover(self, base: Int, headrooms: [Int]) -> List<Burst>? {
  rungs = try @ladder(reaches_of(base, headrooms))
  var slack = try @slack(rungs), cheapest = worths[rungs[0].group], bursts = List<Burst>()
  for at, rung in rungs {
    for w in 0..weighting_count { cheapest[w] = min(cheapest[w], worths[rung.group][w]) }

    var left = rung.intervals
    for able in reverse rungs[..at + 1] {
      if left == 0 { break }
      intervals = spend(edit slack, worths[able.group], cheapest, left)
      if intervals > 0 { bursts.push(Burst { group: able.group, intervals }) }
      left -= intervals
    }

    if left > 0 { return none }
  }

  bursts
}

// Gives a group as many of the `wanted` intervals as the slack allows, and returns how many. The
// slack already allows for the cheapest group, so only the difference comes out of it.
fn spend(edit slack: Slack, worth: Worth, cheapest: Worth, wanted: Int) -> Int {
  var intervals = wanted
  for w in 0..weighting_count {
    if worth[w] > cheapest[w] {
      intervals = min(intervals, slack[w] / (worth[w] - cheapest[w]))
    }
  }

  for w in 0..weighting_count { slack[w] -= i32(intervals) * (worth[w] - cheapest[w]) }

  intervals
}
