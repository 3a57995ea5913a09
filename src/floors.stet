// Finds the cheapest levels that give each group of carriers at least some sum between them.
//
// It prices them by curves that lie under the tariffs and whose slopes never fall. On such curves,
// levels that no small move improves are the cheapest of all.
import ./bursts { largest_combination }
import ./replay { group_sums }
import ./tariff { Tariff }
import ./traffic { Mbps }

data Line { from: Mbps, cost: Int, slope: Int }

// A floor under one tariff's cost, for levels up to `high`. It's exact where prices only rise.
pub type Curve { lines: List<Line>, high: Mbps }

pub fn Curve.new(tariff: Tariff, low: Mbps, high: Mbps) -> Curve {
  require tariff.commit_mbps <= low <= high

  ends = tariff.tiers.map(it => it.from_mbps).filter(it => low < it < high) + [high]
  var lines = List<Line>(), from = low, cost = tariff.exact_centicents(low)
  while from < high {
    // Each line takes the least slope that reaches the end of a tier.
    slopes = ends
      .filter(end => end > from)
      .map(end => ((tariff.exact_centicents(end) - cost) / (end - from), end))
    (slope, end) = slopes.min() else panic("`high` is still ahead")
    lines.push(Line { from, cost, slope })
    cost += slope * (end - from)
    from = end
  }

  if lines.is_empty() { lines.push(Line { from, cost, slope: 0 }) }
  Curve { lines, high }
}

pub fn Curve.cost(self, level: Int) -> Int {
  line = @lines.last_where(it => it.from <= level) else @lines[0]
  line.cost + line.slope * (level - line.from)
}

// The ways to move the levels, in any order. Any other is a sum of these in which no two pull a
// group's sum in opposite ways, so if it's allowed and saves money, then so does one of these.
const move_shapes: List<List<Int>> = [
  [-1, 0, 0, 0],
  [-1, 0, 0, 1],
  [-1, 0, 1, 1],
  [-1, -1, 0, 1],
  [-1, 1, 1, 1],
  [-1, -1, 1, 1],
  [-1, -1, -1, 1],
  [-1, -1, 1, 2],
  [-1, -1, -1, 2],
  [-2, 1, 1, 1],
  [-2, -1, 1, 1],
]

// How many steps each carrier's level moves by, and each group's sum.
data Move { levels: List<Int>, sums: List<Int> }

fn moves_of(carriers: Size) -> List<Move> {
  List
    .filled_by(Int(5).pow(carriers), n => List.filled_by(carriers, i => n / Int(5).pow(i) % 5 - 2))
    .filter(levels => {
      move_shapes.has((levels + List.filled(largest_combination - carriers, 0)).sorted())
    })
    .map(levels => Move { levels, sums: group_sums(levels) })
}

const moves_by_size: List<List<Move>> = List.filled_by(largest_combination + 1, moves_of)

// `needed_sums` has one for each group. Returns none if even the highest levels fall short of one.
pub fn cheapest_levels(curves: [Curve], needed_sums: [Int]) -> List<Mbps>? {
  var sums = group_sums(curves.map(it => Int(it.high)))
  for group, sum in sums {
    if sum < needed_sums[group] { return none }
  }

  // It starts from the top with long steps, and halves them whenever no move saves anything.
  var step = 1
  for i, curve in curves {
    while step * 2 <= curve.high - needed_sums[1 << i] { step *= 2 }
  }

  while step > 0 {
    if best_move(curves, needed_sums, sums, step) is some(move) {
      for group, steps in move.sums { sums[group] += steps * step }
    } else {
      step /= 2
    }
  }

  List<Mbps>.filled_by(curves.size, i => sums[1 << i])
}

// The move that saves the most, of those that keep every sum within its limits.
fn best_move(curves: [Curve], needed_sums: [Int], sums: [Int], step: Int) -> read Move? {
  var savings = [[0; 5]; largest_combination]
  for i, curve in curves {
    (level, cost) = (sums[1 << i], curve.cost(sums[1 << i]))
    for steps in -2..=2 {
      savings[i][steps + 2] = cost - curve.cost(level + steps * step)
    }
  }

  moves = moves_by_size[curves.size]
  var best: Size? = none, most = 0
  for at, move in moves {
    var saving = 0
    for i, steps in move.levels { saving += savings[i][steps + 2] }
    if saving > most and move.is_allowed(curves, needed_sums, sums, step) {
      (best, most) = (at, saving)
    }
  }

  moves[try best]
}

fn Move.is_allowed(self, curves: [Curve], needed_sums: [Int], sums: [Int], step: Int) -> Bool {
  for group, steps in @sums {
    if sums[group] + steps * step < needed_sums[group] { return false }
  }

  for i, steps in @levels {
    if sums[1 << i] + steps * step > curves[i].high { return false }
  }

  true
}
