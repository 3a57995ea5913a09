// Tariffs for tests.
import ./tariff { Price, Tariff, Tier, UnbilledPercent }
import ./traffic { Mbps }

pub fn tiered(
  capacity: Mbps,
  tiers: [(Mbps, Price)],
  unbilled: UnbilledPercent = 5,
  commit: Mbps = 0,
) -> Tariff {
  Tariff {
    capacity_mbps: capacity,
    commit_mbps: commit,
    tiers: tiers.map(((from_mbps, price_per_mbps)) => Tier { from_mbps, price_per_mbps }),
    unbilled_percent: unbilled,
  }
}

pub fn flat(
  capacity: Mbps,
  price: Price,
  unbilled: UnbilledPercent = 5,
  commit: Mbps = 0,
) -> Tariff {
  tiered(capacity, [(0, price)], unbilled, commit)
}
