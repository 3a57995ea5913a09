// Tariffs and traffic for tests.
import random
import ./tariff { Price, Tariff, Tier, UnbilledPercent }
import ./traffic { Mbps }

pub fn tiered(
  capacity: Mbps,
  tiers: [(Mbps, Price)],
  unbilled: UnbilledPercent = 5,
  commit: Mbps = 0,
) -> Tariff {
  Tariff {
    capacity_mbps: capacity,
    commit_mbps: commit,
    tiers: tiers.map(((from_mbps, price_per_mbps)) => Tier { from_mbps, price_per_mbps }),
    unbilled_percent: unbilled,
  }
}

pub fn flat(
  capacity: Mbps,
  price: Price,
  unbilled: UnbilledPercent = 5,
  commit: Mbps = 0,
) -> Tariff {
  tiered(capacity, [(0, price)], unbilled, commit)
}

// A tariff that's small enough to try every routing. Its prices are whole, so nothing is rounded,
// and they may rise or fall.
pub fn small_tariff(edit rng: random.Rng, max_capacity: Size) -> Tariff {
  capacity = rng.below(max_capacity + 1)
  var tiers = List<(Mbps, Price)>(), from = 0
  for _ in 0..1 + rng.below(3) {
    tiers.push((from, tariff.Rate(rng.below(9))))
    from += 1 + rng.below(2)
  }

  commit = if rng.below(2) == 0 { 0 } else { rng.below(capacity + 1) }
  tiered(capacity, tiers, tariff.Percent(rng.below(60)), commit)
}

// 31 days with a daily wave around 100 Gbps, and a spike every few hours.
pub fn spiky_month(edit rng: random.Rng) -> List<Mbps> {
  List<Mbps>.filled_by(traffic.max_intervals, at => {
    spike = if rng.below(40) == 0 { rng.below(200_000) } else { 0 }
    40_000 + (at % 288 - 144).abs() * 800 + rng.below(20_000) + spike
  })
}

// Its tiers are spread over its capacity. Its prices have four decimal places, and may all be
// fractions of a cent.
pub fn fractional_tariff(edit rng: random.Rng, max_capacity: Size) -> Tariff {
  capacity = rng.below(max_capacity + 1)
  price_limit = [20, 300, 90_000][rng.below(3)]
  var tiers = List<(Mbps, Price)>(), from = 0
  for _ in 0..1 + rng.below(4) {
    tiers.push((from, tariff.Rate.units(rng.below(price_limit))))
    from += 1 + rng.below(capacity / 2 + 1)
  }

  commit = if rng.below(2) == 0 { 0 } else { rng.below(capacity + 1) }
  tiered(capacity, tiers, tariff.Percent.units(rng.below(6000)), commit)
}
