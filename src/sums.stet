// A second branch and bound, for the months that the search by levels leaves unsettled.
//
// While a group bursts, what it can carry depends on the sum of the other carriers' levels. So the
// cheapest plan often lies on a thin edge, where two or three levels add up to just enough, and
// ranges of single levels have to be cut very fine to find it. This search keeps a range for the
// sum of every group's levels, so one cut can follow such an edge.
part of steering

// A range for each group's sum. A group of one has the range of that carrier's level.
data Ranges { low: List<Int>, high: List<Int> }

// Every choice of levels within some ranges, and a floor under their cost.
data Cell { ranges: Ranges, floor: Priced }

fn has_lower_floor(a: Cell, b: Cell) -> Bool { a.floor.cost < b.floor.cost }

fn Search.by_sums(edit self, first_work: Int) {
  began = @meter.work
  var cells = Heap<Cell>()
  @add_cell(edit cells, Ranges {
    low: group_sums(@tariffs.map(it => Int(it.commit_mbps))),
    high: @capacity_sums,
  })

  while cells.pop(has_lower_floor) is some(cell) {
    // The first search's floor may be the higher, since it needs no curves.
    floor = max(cell.floor.cost, @regions.peek()?.floor.cost else 0)
    if floor >= @best_cost { return }
    if work.has_had_its_share(@meter.work - began, first_work, @best_cost, floor) { return }
    @repair(cell.floor)
    (group, sum) = @where_to_cut(cell) else continue
    var below = copy cell.ranges, above = copy cell.ranges
    below.high[group] = sum
    above.low[group] = sum + 1
    @add_cell(edit cells, below)
    @add_cell(edit cells, above)
  }
}

// Whether the bursts might be covered if each group's levels could add up to its sum here.
fn Search.may_cover_sums(edit self, sums: [Int]) -> Bool {
  everyone = sums.size - 1
  reaches = List.filled_by(sums.size, group => @capacity_sums[group] + sums[everyone - group])
  @meter.may_cover_with(reaches)
}

// The most that each group's sum can be, if this group's is no more than `sum`.
fn Ranges.highs_given(self, group: Size, sum: Int) -> List<Int> {
  List.filled_by(@high.size, other => {
    min(@high[other], sum + @high[other & ~group] - @low[group & ~other])
  })
}

// Trims the ranges to the sums that could improve on the best plan. Returns none if none could.
fn Search.trimmed(edit self, take given: Ranges) -> Ranges? {
  var ranges = given
  lowest = List<Mbps>.filled_by(@tariffs.size, i => ranges.low[1 << i])
  cheapest = Priced { levels: lowest, cost: cost_of(@tariffs, lowest) }
  if cheapest.cost >= @best_cost { return none }
  for i in 0..@tariffs.size {
    ranges.high[1 << i] = min(ranges.high[1 << i], @affordable(cheapest, i))
  }

  groups = ranges.high.size
  for group in 1..groups { ranges.high = ranges.highs_given(group, ranges.high[group]) }
  if not @may_cover_sums(ranges.high) { return none }
  for group in 1..groups {
    var low = ranges.low[group]
    for other in 1..groups {
      low = max(low, ranges.low[other] + ranges.low[group & ~other] - ranges.high[other & ~group])
    }

    high = ranges.high[group]
    if not @may_cover_sums(ranges.highs_given(group, low)) {
      low = least(low + 1, high + 1, sum => @may_cover_sums(ranges.highs_given(group, sum)))
    }

    if low > high { return none }
    ranges.low[group] = low
  }

  ranges
}

fn Search.curves(self, ranges: Ranges) -> List<Curve> {
  List.filled_by(@tariffs.size, i => Curve(@tariffs[i], ranges.low[1 << i], ranges.high[1 << i]))
}

// Bounds the cost within some ranges, and adds them to the cells if they could still do better.
fn Search.add_cell(edit self, edit cells: Heap<Cell>, take given: Ranges) {
  ranges = @trimmed(given) else return
  curves = @curves(ranges)
  levels = @meter.cheapest_levels(curves, ranges.low) else return
  cost = List.filled_by(curves.size, i => curves[i].cost(levels[i])).sum()
  _ = @keep(levels)
  if cost < @best_cost {
    cells.push(Cell { ranges, floor: Priced { levels, cost } }, has_lower_floor)
  }
}

// Returns a group, and the sum to cut its range after. It goes by why the floor's levels aren't a
// plan at the floor's cost.
fn Search.where_to_cut(edit self, cell: Cell) -> (Size, Int)? {
  Cell { ranges, floor } = cell
  sums = group_sums(floor.levels.map(it => Int(it)))
  overstated = List<Size>
    .filled_by(sums.size, group => group)
    .filter(group => sums[group] < ranges.high[group])
    .sorted_by(group => sums[group] - ranges.high[group])

  // Usually they don't cover the bursts. The group to blame is the one at which that first shows,
  // as each sum comes down in turn from the top of its range.
  var tried = copy ranges.high
  for group in overstated {
    tried[group] = sums[group]
    if not @may_cover_sums(tried) { return (group, (sums[group] + ranges.high[group]) / 2) }
  }

  // Or a curve is below its tariff there, and a cut where a tier begins brings it closer.
  curves = @curves(ranges)
  gaps = List.filled_by(curves.size, i => {
    @tariffs[i].unrounded_cost(floor.levels[i]) - curves[i].cost(floor.levels[i])
  })

  if gaps.find_max_by(gap => gap) is some(i) and gaps[i] > 0 {
    starts = @tariffs[i].tiers
      .map(it => Int(it.from_mbps))
      .filter(start => ranges.low[1 << i] < start < ranges.high[1 << i])
    nearest = starts.min_by(start => (start - floor.levels[i]).abs())
      else panic("a curve is exact within one tier")
    return (1 << i, nearest)
  }

  // Or `may_cover` was too hopeful, as it can be about four carriers.
  group = try overstated.first()
  (group, (sums[group] + ranges.high[group]) / 2)
}
