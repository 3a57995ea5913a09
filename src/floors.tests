import random
import ./plain
import ./samples { fractional_tariff, tiered }

// A tariff's curve over some of the levels that it can be billed for, and the lowest of those.
fn some_curve(edit rng: random.Rng, tariff: Tariff) -> (Curve, Mbps) {
  ends =
    [0, 1].map(_ => tariff.commit_mbps + rng.below(tariff.capacity_mbps - tariff.commit_mbps + 1))
  low = min(ends[0], ends[1])
  (Curve(tariff, low, max(ends[0], ends[1])), low)
}

test "a curve is never above its tariff, and its slope never falls" (seed: u64) {
  var rng = random.new(seed)
  tariff = fractional_tariff(edit rng, 60)
  (curve, low) = some_curve(edit rng, tariff)
  expect curve.cost(low) == tariff.exact_centicents(low)
  for level in low..=curve.high {
    expect curve.cost(level) <= tariff.exact_centicents(level)
    expect 2 * curve.cost(level) <= curve.cost(level - 1) + curve.cost(level + 1)
  }
}

test "a curve follows rising prices, and cuts across a discount" {
  expect Curve(tiered(20, [(0, 1), (10, 3)]), 0, 20).cost(15) == 250_000
  expect Curve(tiered(20, [(0, 3), (10, 1)]), 0, 20).cost(15) == 300_000
}

fn cost_on(curves: [Curve], levels: [Mbps]) -> Int {
  List.filled_by(curves.size, i => curves[i].cost(levels[i])).sum()
}

fn meets(levels: [Mbps], needed_sums: [Int]) -> Bool {
  List
    .filled_by(needed_sums.size, group => {
      List.filled_by(levels.size, i => levels[i] * ((group >> i) & 1)).sum() >= needed_sums[group]
    })
    .all(is_met => is_met)
}

test "the levels are the cheapest of all that give each group its sum" {
  var rng = random.new(u64(each(0..10)))
  size = each(1..5)
  for _ in 0..20 {
    tariffs = List.filled_by(size, _ => Tariff { ..fractional_tariff(edit rng, 9), commit_mbps: 0 })
    curves = tariffs.map(it => Curve(it, 0, it.capacity_mbps))
    capacities = group_sums(tariffs.map(it => Int(it.capacity_mbps)))
    needed_sums = capacities.map(sum => rng.below(sum * 2 / 3 + 1))
    costs = List
      .filled_by(capacities[capacities.size - 1] + 1, base => plain.every_split(tariffs, base))
      .flat_map(
        splits => splits.filter(it => meets(it, needed_sums)).map(it => cost_on(curves, it))
      )
    levels = cheapest_levels(curves, needed_sums) else panic("the capacities meet every sum")
    expect meets(levels, needed_sums) and some(cost_on(curves, levels)) == costs.min()
  }
}

test "there are no levels if a group can't reach its sum" {
  curves = List.filled(2, Curve(tiered(10, [(0, 1)]), 0, 10))
  expect cheapest_levels(curves, [0, 0, 0, 20]) == [10, 10]
  expect cheapest_levels(curves, [0, 0, 0, 21]) is none
}
