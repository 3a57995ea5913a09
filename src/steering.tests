import random
import ./plain
import ./samples { flat, fractional_tariff, small_tariff, spiky_month, steered, tiered }

// This lets the search by sums run by itself, for about as long as it would after the usual cuts.
const from_scratch = Unsettled { floor: 0, work: 20_000 }

// What the steered loads cost before rounding, by the tests' own arithmetic.
fn steered_centicents(tariffs: [Tariff], demand: [Mbps]) -> Int {
  plain.bill(tariffs, steered(tariffs, demand).loads)
}

fn demand_for(edit rng: random.Rng, tariffs: [Tariff], intervals: Size) -> List<Mbps> {
  capacity = tariffs.sum(it => Int(it.capacity_mbps))
  List<Mbps>.filled_by(intervals, _ => rng.below(capacity + 1))
}

test "two carriers hide twice as many bursts as one" {
  demand = List<Mbps>.filled(18, 100) + [900, 1000]
  expect steered([flat(1000, 1)], demand).total == 900
  expect steered([flat(1000, 1), flat(1000, 50)], demand).total == 100
}

test "a commitment is used before a cheaper carrier is" {
  expect steered([flat(1000, 1), flat(1000, 2, commit: 60)], [100]).total == 160
}

test "traffic goes to one carrier to reach its discount" {
  tariffs = [flat(1000, 2), tiered(1000, [(0, 3), (100, 0.5)])]
  expect steered(tariffs, [100]).total == 200 and steered(tariffs, [500]).total == 500
}

test "a dear carrier takes some base traffic when its bursts alone aren't enough" {
  // There's one unbilled interval each, and the peak takes both. That leaves 120 to be billed.
  tariffs = [flat(100, 1, unbilled: 25), flat(100, 3, unbilled: 25)]
  expect steered(tariffs, [200, 120, 10, 10]).total == 160
}

test "each carrier is billed just what the other's burst leaves over" {
  tariffs = [
    flat(1000, 2, unbilled: 25, commit: 10),
    tiered(1000, [(0, 0.5), (45, 0.085)], unbilled: 25),
  ]
  expect steered(tariffs, [150, 1350, 60, 1500]).total == 761.18  // for 350 Mbps and 500
}

test "a month with no traffic costs the commitments" {
  expect steered([flat(0, 1), flat(9, 2, commit: 4)], [0, 0]).total == 8
}

test "up to three carriers cost the least that any routing could" (seed: u64) {
  var rng = random.new(seed)
  tariffs = List.filled_by(each(1..4), _ => small_tariff(edit rng, 4))
  demand = demand_for(edit rng, tariffs, 4)
  expect steered(tariffs, demand).total.units * 100 == plain.least_by_routings(tariffs, demand)
}

test "trying every level finds what trying every routing does" (seed: u64) {
  var rng = random.new(seed)
  size = each(1..5)
  tariffs = List.filled_by(size, _ => fractional_tariff(edit rng, if size < 4 { 3 } else { 2 }))
  demand = demand_for(edit rng, tariffs, 4)
  expect plain.least_by_levels(tariffs, demand) == plain.least_by_routings(tariffs, demand)
}

test "up to three carriers cost the least in longer months, at fractional prices" (seed: u64) {
  var rng = random.new(seed)
  (size, max_capacity) = each((1, 40), (2, 40), (3, 12))
  tariffs = List.filled_by(size, _ => fractional_tariff(edit rng, max_capacity))
  demand = demand_for(edit rng, tariffs, 1 + rng.below(24))
  expect steered_centicents(tariffs, demand) == plain.least_by_levels(tariffs, demand)
}

// These months are too small to need the search by sums, so this runs it by itself.
test "the search by sums finds the least that any routing could cost" {
  (size, max_capacity) = each((1, 40), (2, 40), (3, 12), (4, 7))
  var rng = random.new(u64(each(0..5)))
  for _ in 0..50 {
    tariffs = List.filled_by(size, _ => fractional_tariff(edit rng, max_capacity))
    demand = demand_for(edit rng, tariffs, 1 + rng.below(16))
    month = Month.new(demand)
    var search = Search(tariffs, month)
    search.by_sums(from_scratch)
    expect plain.bill(tariffs, replay.run(tariffs, month, search.best).loads)
      == plain.least_by_levels(tariffs, demand)
  }
}

// At these levels, most ways to share out the bursts are dead ends.
test "four carriers find the cheapest levels when every unbilled interval counts" {
  tariffs = [
    flat(5, 97, unbilled: 39),
    flat(2, 105, unbilled: 44),
    tiered(7, [(0, 97), (2, 274), (5, 289)], unbilled: 44),
    flat(4, 191, unbilled: 55, commit: 3),
  ]
  expect steered(tariffs, [16, 15, 13, 13, 11, 10, 9, 9, 8, 6, 3, 2]).total == 767
}

// Each burst takes two of the small carriers, and the large one is billed for the 10,000 that's
// left.
test "three small carriers share bursts beside a large one that has no unbilled intervals" {
  tariffs = List.filled(3, flat(10_000, 2, unbilled: 10)) + [flat(100_000, 1, unbilled: 0)]
  expect steered(tariffs, List<Mbps>.filled(17, 1000) + [30_000, 29_000, 28_000]).total == 10_000
}

// These are fixed seeds, since no proof says that four carriers find every cover.
test "four carriers cost the least in each of a thousand small months" {
  var rng = random.new(u64(each(0..10)))
  for _ in 0..100 {
    tariffs = List.filled_by(4, _ => fractional_tariff(edit rng, 7))
    demand = demand_for(edit rng, tariffs, 1 + rng.below(16))
    expect steered_centicents(tariffs, demand) == plain.least_by_levels(tariffs, demand)
  }
}

test "four carriers get the cheapest of all the levels whose bursts can be covered" (seed: u64) {
  var rng = random.new(seed)
  tariffs = List.filled_by(4, _ => small_tariff(edit rng, 7))
  capacity = tariffs.sum(it => Int(it.capacity_mbps))
  month = Month.new(demand_for(edit rng, tariffs, 12))
  allowance = Allowance(tariffs, month)
  found = cost_of(tariffs, cheapest_plan(tariffs, month, max_cuts: 10_000).levels)
  for base in 0..=capacity {
    for levels in plain.every_split(tariffs, base) {
      if cost_of(tariffs, levels) >= found { continue }
      expect allowance.cover(base, List.filled_by(4, i => tariffs[i].capacity_mbps - levels[i]))
        is none
    }
  }
}

// One carrier's load in each interval. It stays at one level, except that it spends all of its
// unbilled intervals at or near its capacity, somewhere among the first `busy`.
fn planted_loads(edit rng: random.Rng, tariff: Tariff, intervals: Size, busy: Size) -> List<Mbps> {
  capacity = tariff.capacity_mbps
  level = if rng.below(2) == 0 { 0 } else { rng.below(capacity / 2 + 1) }
  free = plain.free_intervals(tariff, intervals)
  spread = [0, capacity / 10, capacity - level][rng.below(3)]
  var loads = List<Mbps>.filled(intervals, level)
  for at in 0..free { loads[at] = capacity - rng.below(spread + 1) }
  rng.shuffle(edit loads[..max(busy, free)])
  loads
}

// These months are too large for the search to exhaust, or for a plain one to solve. So each is
// made by adding up a routing. The seeds are fixed, since the search is bounded and can miss.
test "a large month costs at most 1% more than the routing that it was made from" {
  var rng = random.new(u64(each(0..30)))
  for _ in 0..100 {
    tariffs = List.filled_by([2, 3, 4, 4, 4][rng.below(5)], _ => Tariff {
      ..fractional_tariff(edit rng, 20_000),
      unbilled_percent: tariff.Percent([0, 2, 5, 5, 10, 10, 20][rng.below(7)]),
    })

    intervals = [30, 96, 744, traffic.max_intervals][rng.below(4)]
    busy = intervals / (1 + rng.below(5))
    by_carrier = tariffs.map(tariff => planted_loads(edit rng, tariff, intervals, busy))
    routing = List.filled_by(intervals, at => by_carrier.map(loads => loads[at]))
    demand = routing.map(loads => Mbps(loads.sum()))
    expect steered_centicents(tariffs, demand) * 100 <= plain.bill(tariffs, routing) * 101
  }
}

// A carrier that's very cheap or very dear, whose level is tiny beside its capacity, and its load
// in each of 20 intervals. It fills its capacity in every unbilled one, so there's nothing to
// spare.
fn lopsided_carrier(edit rng: random.Rng, busy: Size) -> (Tariff, List<Mbps>) {
  capacity = 1_000_000 + rng.below(200_000_000)
  level = 1 + rng.below(Int(10).pow(1 + rng.below(4)))
  free = 1 + rng.below(busy - 2)
  var tiers = List<(Mbps, tariff.Price)>(), from = 0
  for _ in 0..[1, 1, 2, 3][rng.below(4)] {
    cents = [1, 1, 100, 10_000][rng.below(4)] * (1 + rng.below(2))
    tiers.push((from, tariff.Rate.units(cents * 100)))
    from += 1 + rng.below(level)
  }

  var loads = List<Mbps>.filled_by(20, at => if at < free { capacity } else { level })
  rng.shuffle(edit loads[..busy])
  (tiered(capacity, tiers, tariff.Percent(free * 5)), loads)
}

// The seeds are fixed, since the search is bounded.
test "a lopsided month costs no more than the routing that it was made from" {
  (size, months) = each((3, 200), (4, 40))
  var rng = random.new(u64(each(0..10)))
  for _ in 0..months {
    busy = 8 + rng.below(13)
    carriers = List.filled_by(size, _ => lopsided_carrier(edit rng, busy))
    tariffs = carriers.map(it => it.0)
    routing = List.filled_by(20, at => carriers.map(it => it.1[at]))
    replayed = steered(tariffs, routing.map(loads => Mbps(loads.sum())))
    expect plain.cents_for(tariffs, replayed.loads) <= plain.cents_for(tariffs, routing)
  }
}

// Levels of 196, 1,380, 0 and 3,598 do it. Early in the search by sums, its plan is 73,000 times
// that.
test "the search goes on while its plan may be far too dear" {
  tariffs = [
    flat(199_152, 0.2887, unbilled: 25),
    tiered(377_941, [(0, 2.2083), (37_471, 100), (55_520, 0.01)], unbilled: 50, commit: 1352),
    tiered(90_096_075, [(0, 0.2536), (1_897_390, 69.8974), (7_081_755, 91.3045)], unbilled: 65),
    flat(5_214_353, 0.0103, unbilled: 60),
  ]
  demand: List<Mbps> = [
    95688565, 95688565, 95688565, 95688563, 95688563, 95688261, 95510960, 95510960, 95312004,
    95311956, 90676766, 90300204, 90101248, 5791446, 5215929, 381735, 381735, 5174, 5174, 0,
  ]
  expect steered(tariffs, demand).total <= 3141.10
}

// Neither search can settle these, so a tender of such carriers is the slowest to rank.
test "carriers that are alike, with prices that zigzag, take under three times the first search" {
  var rng = random.new(u64(each(0..5)))
  month =
    Month.new(List<Mbps>.filled_by(traffic.max_intervals, _ => 83_333_333 * rng.below(144).isqrt()))
  tariffs = List.filled_by(4, _ => {
    capacity = 316_000_000 + rng.below(1_000_000)
    tiers = List<(Mbps, tariff.Price)>.filled_by(10, i => {
      (i * capacity / 10, tariff.Rate(1 + 9 * (i % 2)))
    })

    tiered(capacity, tiers, unbilled: 49)
  })

  var search = Search(tariffs, month)
  first = search.by_levels(usual_cuts) else panic("the first search settled it")
  search.by_sums(first)
  expect search.meter.work < 3 * first.work
}

type FewTariffs = List<Tariff> where 1 <= it.size <= 4

// A panic in the search would leave a tender unranked, whichever carrier's tariff caused it.
test "any tariffs that can be sealed are steered, and billed no more than was planned" (
  tariffs: FewTariffs,
  samples: traffic.Samples,
  growth: traffic.Growth,
) {
  capacity = tariffs.sum(it => Int(it.capacity_mbps))
  largest = min(capacity * 100 / max(100 + growth, 1), traffic.max_mbps)
  month = Month.new(samples.map(mbps => Mbps(min(mbps, largest))), growth)

  // Few of these months need the search by sums, so it's also run by itself.
  var alone = Search(tariffs, month)
  alone.by_sums(from_scratch)
  for plan in [cheapest_plan(tariffs, month), alone.best] {
    for i, invoice in replay.run(tariffs, month, plan).invoices {
      expect invoice.billed_mbps <= plan.levels[i]
    }
  }
}

// Tight capacity is the hard case, since most bursts then need several carriers.
test "in a full month, a plan is billed as planned, and a longer search saves under 0.2%" {
  var rng = random.new(u64(each(0..10)))
  month = Month.new(spiky_month(edit rng))
  size = each(3, 4)
  tariffs = List.filled_by(size, _ => {
    capacity = month.falling_demand[0] / size + 1 + rng.below(50_000)
    price = tariff.Rate.units(3000 + rng.below(2000))
    tiered(capacity, [(0, price), (20_000, price - 0.1)], commit: rng.below(10_000))
  })

  plan = cheapest_plan(tariffs, month)
  for i, invoice in replay.run(tariffs, month, plan).invoices {
    expect invoice.billed_mbps <= plan.levels[i]
  }

  longer = cheapest_plan(tariffs, month, max_cuts: 10 * usual_cuts)
  expect cost_of(tariffs, plan.levels) * 1000 < cost_of(tariffs, longer.levels) * 1002
}

test "with very unequal prices, a longer search saves nothing for two carriers, and else under 1%" {
  var rng = random.new(u64(each(0..30)))
  month = Month.new(List<Mbps>.filled_by(12, _ => rng.below(1_000_000)))
  size = each(2..5)
  tariffs = List.filled_by(size, _ => {
    capacity = month.falling_demand[0] / size + 1 + rng.below(150_000)
    flat(capacity, tariff.Rate.units(100 << rng.below(7)), tariff.Percent(10 + rng.below(30)))
  })

  usual = cost_of(tariffs, cheapest_plan(tariffs, month).levels)
  longer = cost_of(tariffs, cheapest_plan(tariffs, month, max_cuts: 10 * usual_cuts).levels)
  expect usual == longer or (size > 2 and usual * 100 < longer * 101)
}
