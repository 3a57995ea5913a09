// Searches for the month in which steering misses by the most, for README.md's figures:
//
//     stet build slow/bad_months.stet -o tmp/bad_months
//     tmp/bad_months CARRIERS short|full SECONDS SEED
//
// Each month is made by adding up a routing, whose cost steering should match. Misses are too rare
// to meet by chance. So this starts from one that a much shorter search misses, and keeps any
// change that makes it worse, while lengthening the search to the usual.
import json { Json }
import random { Rng }
import /src/steering
import /src/tariff { Percent, Rate, Tariff, Tier }
import /src/traffic { Mbps, Month }

// It carries its `level`, or its capacity in the intervals where it bursts.
data Carrier { capacity: Mbps, commit: Mbps, tiers: List<Tier>, level: Mbps, bursts: List<Bool> }

// Each interval's demand is below the routing's loads by its dip, and by up to `noise` more.
data Routing is Json { carriers: List<Carrier>, dips: List<Int>, repeats: Size, noise: Int }

fn Carrier.tariff(self) -> Tariff {
  Tariff {
    capacity_mbps: @capacity,
    commit_mbps: min(@commit, @capacity),
    tiers: @tiers,
    unbilled_percent: Percent.units(@bursts.count(it => it) * 10_000 / @bursts.size),
  }
}

// How many times the routing's cost steering pays. Adding 1.00 to each allows for a free month.
fn Routing.ratio(self, max_cuts: Size) -> F64 {
  var rng = random.new(0)
  month = Month.new(List<Mbps>.filled_by(@dips.size * @repeats, position => {
    at = position % @dips.size
    loads = @carriers.sum(it => Int(if it.bursts[at] { it.capacity } else { it.level }))
    max(loads - @dips[at] - rng.below(@noise + 1), 0)
  }))

  tariffs = @carriers.map(it => it.tariff())
  var steered = 10_000, known = 10_000
  for i, level in steering.cheapest_plan(tariffs, month, max_cuts).levels {
    steered += tariffs[i].exact_centicents(level)
    known += tariffs[i].exact_centicents(@carriers[i].level)
  }

  F64(steered) / F64(known)
}

fn up_to_digits(edit rng: Rng, digits: Int) -> Int {
  1 + rng.below(Int(10).pow(1 + rng.below(digits)))
}

fn draw_tiers(edit rng: Rng, capacity: Mbps) -> List<Tier> {
  var tiers = List<Tier>(), from = 0
  for _ in 0..[1, 1, 2, 3, 10][rng.below(5)] {
    tiers.push(Tier {
      from_mbps: from,
      price_per_mbps: Rate.units(100 * up_to_digits(edit rng, 4)),
    })

    from += 1 + rng.below(capacity / 3 + 1)
  }

  tiers
}

fn draw(edit rng: Rng, size: Size, is_full: Bool) -> Routing {
  intervals = [20, 20, 40][rng.below(3)]
  busy = 4 + rng.below(intervals - 4)
  carriers = List.filled_by(size, _ => {
    capacity = (1 + rng.below(1000)) * Int(10).pow(1 + rng.below(5))
    free = rng.below(busy)
    var bursts = List.filled_by(intervals, at => at < free)
    rng.shuffle(edit bursts[..busy])
    sliver = rng.below(capacity / 100 + 1)
    level = [0, sliver, rng.below(capacity), capacity - sliver][rng.below(4)]
    Carrier { capacity, commit: 0, tiers: draw_tiers(edit rng, capacity), level, bursts }
  })

  Routing {
    carriers,
    dips: List.filled_by(intervals, _ => if rng.below(4) == 0 {
      up_to_digits(edit rng, 4)
    } else {
      0
    }),
    repeats: if is_full { traffic.max_intervals / intervals } else { 1 },
    noise: if is_full { up_to_digits(edit rng, 6) } else { 0 },
  }
}

fn nudged(edit rng: Rng, number: Int, low: Int, high: Int) -> Int {
  by = if rng.below(2) == 0 {
    up_to_digits(edit rng, 7)
  } else {
    rng.below((number >> rng.below(8)) + 2)
  }

  (number + [by, -by][rng.below(2)]).clamp(low, high)
}

fn Routing.change(edit self, edit rng: Rng) {
  (at, last) = (rng.below(@dips.size), @dips.size - 1)
  edit it = @carriers[rng.below(@carriers.size)]
  match rng.below(8) {
    0 => it.capacity = nudged(edit rng, it.capacity, it.level, 200_000_000)
    1 | 2 => it.level = nudged(edit rng, it.level, 0, it.capacity)
    3 => it.bursts[at] = not it.bursts[at] and at != last  // Some interval has to be billed.
    4 => it.tiers = draw_tiers(edit rng, it.capacity)
    5 => it.commit = rng.below(it.level + 1) * rng.below(2)
    6 => @dips[at] = nudged(edit rng, @dips[at], 0, 100_000_000) * rng.below(2)
    else => {
      edit tier = it.tiers[rng.below(it.tiers.size)]
      tier.price_per_mbps = Rate.units(nudged(edit rng, tier.price_per_mbps.units, 100, 1_000_000))
    }
  }
}

// Changes the routing until its miss has stopped growing, or a search twice as long misses it too.
// Returns its ratio.
fn Routing.worsen(edit self, edit rng: Rng, max_cuts: Size) -> F64 {
  var worst = @ratio(max_cuts), tries_left = 200
  while tries_left > 0 and worst > 1.0 {
    var changed = copy self
    for _ in 0..1 + rng.below(2) { changed.change(edit rng) }
    ratio = changed.ratio(max_cuts)
    tries_left = if ratio > worst * 1.005 { 200 } else { tries_left - 1 }
    if ratio < worst { continue }
    (self, worst) = (changed, ratio)
    if max_cuts < steering.usual_cuts and @ratio(max_cuts * 2 + 1) > 1.0 { break }
  }

  worst
}

fn number(argument: [u8]) -> Int { argument.to_int() else panic("that isn't a number") }

fn main() {
  [carriers, length, seconds, seed] = Env.args() else panic("it takes four arguments")
  var rng = random.new(number(seed)), months = 0, worst = 1.0
  end = Clock.monotonic() + Duration.from_seconds(number(seconds))
  while Clock.monotonic() < end {
    var routing = draw(edit rng, number(carriers), length == "full"), ratio = 1.0
    months += 1
    for halvings in reverse 0..=6 {
      ratio = routing.worsen(edit rng, steering.usual_cuts >> halvings)
      if ratio <= 1.0 { break }
    }

    if ratio > worst {
      worst = ratio
      Console.print("{((ratio - 1.0) * 100.0).to_fixed(4)}% too much: {json.encode(routing)}")
    }
  }

  Console.print("from {months} months, the worst miss is {((worst - 1.0) * 100.0).to_fixed(4)}%")
}
