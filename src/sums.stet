// The second search, for the months that the search by levels leaves unsettled.
//
// While a group bursts, what it can carry depends on the sum of the other carriers' levels. So the
// cheapest plan often lies on a thin edge, where two or three levels add up to just enough, and
// ranges of single levels have to be cut very fine to find it. This search keeps a range for the
// sum of every group's levels, so one cut can follow such an edge.
part of steering

// A group of one has the range of that carrier's level.
type SumRanges = Ranges<Int>

fn Search.by_sums(edit self, first: Unsettled) {
  began = @meter.work
  var regions = Heap<Region<Int>>()
  @explore_sums(edit regions, Ranges {
    low: group_sums(@tariffs.map(it => Int(it.commit_mbps))),
    high: @capacity_sums,
  })

  while regions.pop(has_lower_floor) is some(region) {
    // The first search's floor may be the higher, since it needs no curves.
    floor = max(region.floor.cost, first.floor)
    if floor >= @best_cost { return }
    if work.has_had_its_share(@meter.work - began, first.work, @best_cost, floor) { return }
    @repair(region.floor)
    (group, sum) = @where_to_cut(region) else continue
    var below = copy region.ranges, above = copy region.ranges
    below.high[group] = sum
    above.low[group] = sum + 1
    @explore_sums(edit regions, below)
    @explore_sums(edit regions, above)
  }
}

// Whether the bursts might be covered if each group's levels could add up to its sum here.
fn Search.may_cover_sums(edit self, sums: [Int]) -> Bool {
  everyone = sums.size - 1
  reaches = List.filled_by(sums.size, group => @capacity_sums[group] + sums[everyone - group])
  @meter.may_cover_with(reaches)
}

// The most that each group's sum can be, if this group's is no more than `sum`.
fn highs_given(ranges: SumRanges, group: Size, sum: Int) -> List<Int> {
  Ranges { low, high } = ranges
  List.filled_by(high.size, other => {
    min(high[other], sum + high[other & ~group] - low[group & ~other])
  })
}

// Trims the ranges to the sums that could improve on the best plan. Returns none if none could.
fn Search.trimmed(edit self, take given: SumRanges) -> SumRanges? {
  var ranges = given
  ceilings = try @ceilings(List<Mbps>.filled_by(@tariffs.size, i => ranges.low[1 << i]))
  for i, ceiling in ceilings { ranges.high[1 << i] = min(ranges.high[1 << i], ceiling) }

  groups = ranges.high.size
  for group in 1..groups { ranges.high = highs_given(ranges, group, ranges.high[group]) }
  if not @may_cover_sums(ranges.high) { return none }
  for group in 1..groups {
    var low = ranges.low[group]
    for other in 1..groups {
      low = max(low, ranges.low[other] + ranges.low[group & ~other] - ranges.high[other & ~group])
    }

    high = ranges.high[group]
    if not @may_cover_sums(highs_given(ranges, group, low)) {
      low = first_passing(
        low + 1,
        high + 1,
        sum => @may_cover_sums(highs_given(ranges, group, sum)),
      )
    }

    if low > high { return none }
    ranges.low[group] = low
  }

  ranges
}

fn Search.curves(self, ranges: SumRanges) -> List<Curve> {
  List.filled_by(@tariffs.size, i => Curve(@tariffs[i], ranges.low[1 << i], ranges.high[1 << i]))
}

// Bounds the cost within some ranges, and adds them to the regions if they could still do better.
fn Search.explore_sums(edit self, edit regions: Heap<Region<Int>>, take given: SumRanges) {
  ranges = @trimmed(given) else return
  curves = @curves(ranges)
  levels = @meter.cheapest_levels(curves, ranges.low) else return
  cost = List.filled_by(curves.size, i => curves[i].cost(levels[i])).sum()
  _ = @keep(levels)
  if cost < @best_cost {
    regions.push(Region { ranges, floor: PricedLevels { levels, cost } }, has_lower_floor)
  }
}

// Returns a group, and the sum to cut its range after. It goes by why the floor's levels aren't a
// plan at the floor's cost.
fn Search.where_to_cut(edit self, region: Region<Int>) -> (Size, Int)? {
  Region { ranges, floor } = region
  sums = group_sums(floor.levels.map(it => Int(it)))
  overstated = List<Size>
    .filled_by(sums.size, group => group)
    .filter(group => sums[group] < ranges.high[group])
    .sorted_by(group => sums[group] - ranges.high[group])

  // Usually they don't cover the bursts. The group to blame is the one at which that first shows,
  // as each sum comes down in turn from the top of its range.
  var tried = copy ranges.high
  for group in overstated {
    tried[group] = sums[group]
    if not @may_cover_sums(tried) { return (group, (sums[group] + ranges.high[group]) / 2) }
  }

  // Or a curve is below its tariff there, and a cut where a tier begins brings it closer.
  curves = @curves(ranges)
  gaps = List.filled_by(curves.size, i => {
    @tariffs[i].exact_centicents(floor.levels[i]) - curves[i].cost(floor.levels[i])
  })

  if gaps.find_max_by(gap => gap) is some(i) and gaps[i] > 0 {
    starts = @tariffs[i].tiers
      .map(it => Int(it.from_mbps))
      .filter(start => ranges.low[1 << i] < start < ranges.high[1 << i])
    nearest = starts.min_by(start => (start - floor.levels[i]).abs())
      else panic("a curve is exact within one tier")
    return (1 << i, nearest)
  }

  // Or `may_cover` was too hopeful, as it can be about four carriers.
  group = try overstated.first()
  (group, (sums[group] + ranges.high[group]) / 2)
}
