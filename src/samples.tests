// Tariffs and traffic for tests.
import random
import ./ranking { Offer }
import ./replay { Replay }
import ./steering
import ./tariff { Price, Tariff, Tier, UnbilledPercent }
import ./traffic { Mbps, Month }

pub fn tiered(
  capacity: Mbps,
  tiers: [(Mbps, Price)],
  unbilled: UnbilledPercent = 5,
  commit: Mbps = 0,
) -> Tariff {
  Tariff {
    capacity_mbps: capacity,
    commit_mbps: commit,
    tiers: tiers.map(((from_mbps, price_per_mbps)) => Tier { from_mbps, price_per_mbps }),
    unbilled_percent: unbilled,
  }
}

pub fn flat(
  capacity: Mbps,
  price: Price,
  unbilled: UnbilledPercent = 5,
  commit: Mbps = 0,
) -> Tariff {
  tiered(capacity, [(0, price)], unbilled, commit)
}

// A month that the search by levels can't settle. By itself it finds 21,435.27, as earlier releases
// did, where 20,591.43 will do.
pub fn hard_month() -> (List<Offer>, List<Mbps>) {
  offers: List<Offer> = [
    Offer { carrier: "a", tariff: tiered(16_604, [(0, 0.72), (3715, 0.01)], unbilled: 25) },
    Offer { carrier: "b", tariff: flat(101_112, 2.01, unbilled: 10) },
    Offer { carrier: "c", tariff: flat(137_209, 2.01, unbilled: 0) },
  ]
  bursts: List<Mbps> = [104834, 104834, 25939, 25939, 25511, 25149, 12153]
  (offers, bursts + List<Mbps>.filled(13, 11874))
}

// A tariff that's small enough to try every routing. Its prices are whole, so nothing is rounded,
// and they may rise or fall.
pub fn small_tariff(edit rng: random.Rng, max_capacity: Size) -> Tariff {
  capacity = rng.below(max_capacity + 1)
  var tiers = List<(Mbps, Price)>(), from = 0
  for _ in 0..1 + rng.below(3) {
    tiers.push((from, tariff.Rate(rng.below(9))))
    from += 1 + rng.below(2)
  }

  commit = if rng.below(2) == 0 { 0 } else { rng.below(capacity + 1) }
  tiered(capacity, tiers, tariff.Percent(rng.below(60)), commit)
}

// 31 days with a daily wave around 100 Gbps, and a spike every few hours.
pub fn spiky_month(edit rng: random.Rng) -> List<Mbps> {
  List<Mbps>.filled_by(traffic.max_intervals, at => {
    spike = if rng.below(40) == 0 { rng.below(200_000) } else { 0 }
    40_000 + (at % 288 - 144).abs() * 800 + rng.below(20_000) + spike
  })
}

// Its tiers are spread over its capacity. Its prices have four decimal places, and may all be
// fractions of a cent.
pub fn fractional_tariff(edit rng: random.Rng, max_capacity: Size) -> Tariff {
  capacity = rng.below(max_capacity + 1)
  price_limit = [20, 300, 90_000][rng.below(3)]
  var tiers = List<(Mbps, Price)>(), from = 0
  for _ in 0..1 + rng.below(4) {
    tiers.push((from, tariff.Rate.units(rng.below(price_limit))))
    from += 1 + rng.below(capacity / 2 + 1)
  }

  commit = if rng.below(2) == 0 { 0 } else { rng.below(capacity + 1) }
  tiered(capacity, tiers, tariff.Percent.units(rng.below(6000)), commit)
}

pub fn steered(tariffs: [Tariff], demand: [Mbps]) -> Replay {
  month = Month.new(demand)
  replay.run(tariffs, month, steering.cheapest_plan(tariffs, month))
}

// One to four small carriers, and a steered month. In half of these, it can lose any one of them.
pub fn small_combination(edit rng: random.Rng, max_intervals: Size) -> (List<Tariff>, Replay) {
  tariffs = List.filled_by([1, 2, 3, 3, 4, 4][rng.below(6)], _ => {
    if rng.below(2) == 0 { small_tariff(edit rng, 20) } else { fractional_tariff(edit rng, 20) }
  })

  capacities = tariffs.map(it => Int(it.capacity_mbps)).sorted()
  peak = capacities[..capacities.size - rng.below(2)].sum()
  demand = List<Mbps>.filled_by(1 + rng.below(max_intervals), _ => rng.below(peak + 1))
  (tariffs, steered(tariffs, demand))
}
