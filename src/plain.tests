// Slow, obvious answers for tests to compare with. These call none of the program's code, and each
// cost is in hundredths of a cent, before any rounding, unless it's named as cents.
import ./tariff { Tariff }
import ./traffic { Mbps }

pub fn free_intervals(tariff: Tariff, intervals: Size) -> Int {
  intervals * tariff.unbilled_percent.units / 10_000
}

// Prices one Mbps at a time.
fn price(tariff: Tariff, usage: Mbps) -> Int {
  var hundredths = 0
  for mbps in 0..max(usage, tariff.commit_mbps) {
    tier = tariff.tiers.last_where(it => it.from_mbps <= mbps) else panic("a tier begins at 0")
    hundredths += tier.price_per_mbps.units
  }

  hundredths
}

fn price_all(tariffs: [Tariff], usages: [Mbps]) -> Int {
  List.filled_by(tariffs.size, i => price(tariffs[i], usages[i])).sum()
}

// The loads are by interval, and then by carrier.
pub fn bill(tariffs: [Tariff], loads: [List<Mbps>]) -> Int {
  usages = List.filled_by(tariffs.size, i => {
    loads.map(row => row[i]).sorted().reversed()[free_intervals(tariffs[i], loads.size)]
  })

  price_all(tariffs, usages)
}

// Every way to split `demand` within these carriers' capacities.
pub fn every_split(tariffs: [Tariff], demand: Int) -> List<List<Mbps>> {
  first = tariffs.first() else return if demand == 0 { [[]] } else { [] }
  var splits = List<List<Mbps>>()
  for load in 0..=min(demand, first.capacity_mbps) {
    for rest in every_split(tariffs[1..], demand - load) { splits.push([Mbps(load)] + rest) }
  }

  splits
}

// The cheapest month, from trying every split of each interval that's still to be routed.
pub fn least_by_routings(tariffs: [Tariff], demand: [Mbps], routed: [List<Mbps>] = []) -> Int {
  if routed.size == demand.size { return bill(tariffs, routed) }
  splits = every_split(tariffs, demand[routed.size])
  splits.map(split => least_by_routings(tariffs, demand, copy routed + [split])).min()
    else panic("the demand fits")
}

// Whether each interval can be given a group of carriers with enough headroom, with no carrier in
// more groups than it has free intervals. This tries every group for every interval.
pub fn can_be_covered(demand: [Mbps], headrooms: [Int], free: [Int]) -> Bool {
  var states = Set.of([copy free])
  for mbps in demand.sorted().reversed() {
    var next = Set<List<Int>>()
    for group in 0..(1 << headrooms.size) {
      uses = List.filled_by(headrooms.size, i => (group >> i) & 1)
      if List.filled_by(uses.size, i => headrooms[i] * uses[i]).sum() < mbps { continue }
      for state in states {
        left = List.filled_by(uses.size, i => state[i] - uses[i])
        if left.all(n => n >= 0) { next.add(left) }
      }
    }

    if next.is_empty() { return false }
    states = next
  }

  true
}

// The cheapest month again, by a way that can take more intervals. A routing can keep the carriers'
// usages within some levels just if the demand above their sum can be covered.
pub fn least_by_levels(tariffs: [Tariff], demand: [Mbps]) -> Int {
  free = tariffs.map(tariff => free_intervals(tariff, demand.size))
  var choices = List<List<Mbps>>()
  for base in 0..=tariffs.sum(it => Int(it.capacity_mbps)) {
    choices.append(every_split(tariffs, base))
  }

  for levels in choices.sorted_by(levels => price_all(tariffs, levels)) {
    base = levels.sum(level => Int(level))
    excess = demand.filter(mbps => mbps > base).map(mbps => Mbps(mbps - base))
    headrooms = List.filled_by(tariffs.size, i => tariffs[i].capacity_mbps - levels[i])
    if can_be_covered(excess, headrooms, free) { return price_all(tariffs, levels) }
  }

  panic("the demand fits")
}

fn billed_mbps(tariff: Tariff, loads: [List<Mbps>], carrier: Size) -> Int {
  falling = loads.map(row => row[carrier]).sorted().reversed()
  max(falling[free_intervals(tariff, loads.size)], tariff.commit_mbps)
}

// What the invoices add up to, with each tier's line rounded.
pub fn cents_for(tariffs: [Tariff], loads: [List<Mbps>]) -> Int {
  var cents = 0
  for carrier, tariff in tariffs {
    var left = billed_mbps(tariff, loads, carrier)
    for tier in reverse tariff.tiers {
      mbps = max(left - tier.from_mbps, 0)
      cents += (mbps * tier.price_per_mbps.units + 50) / 100
      left -= mbps
    }
  }

  cents
}

pub fn every_order(carriers: [Size]) -> List<List<Size>> {
  if carriers.is_empty() { return [[]] }
  var orders = List<List<Size>>()
  for first in carriers {
    for rest in every_order(carriers.filter(it => it != first)) { orders.push([first] + rest) }
  }

  orders
}

pub data FailedOver { order: List<Size>, loads: List<List<Mbps>>, cents: Int }

// Replays an outage by the rules' own words, moving one Mbps at a time. Returns none if any traffic
// would be dropped.
pub fn fail_over(
  tariffs: [Tariff],
  schedule: [List<Mbps>],
  down: Size,
  start: Size,
  intervals: Size,
) -> FailedOver? {
  billed = List.filled_by(tariffs.size, i => billed_mbps(tariffs[i], schedule, i))
  var tried = List<FailedOver>()
  for order in every_order(List<Size>.filled_by(tariffs.size, i => i).filter(i => i != down)) {
    var loads = copy schedule
    for at in start..start + intervals {
      loads[at][down] = 0
      for _ in 0..schedule[at][down] {
        with_room = order.filter(i => loads[at][i] < tariffs[i].capacity_mbps)
        in_first_round = with_room.filter(i => loads[at][i] < billed[i])
        in_second_round = with_room.filter(i => schedule[at][i] > billed[i])
        takers = in_first_round + in_second_round + with_room
        taker = try takers.first()
        loads[at][taker] += 1
      }
    }

    tried.push(FailedOver { order, loads, cents: cents_for(tariffs, loads) })
  }

  tried.sorted_by(it => (it.cents, it.order[..]))[0]
}

// The down carrier, the start and the cents of the worst outage, from replaying every one.
pub fn worst_outage(
  tariffs: [Tariff],
  schedule: [List<Mbps>],
  intervals: Size,
) -> (Size, Size, Int?) {
  var worst: (Size, Size, Int?) = (0, 0, -1)
  for start in 0..=schedule.size - intervals {
    for down in 0..tariffs.size {
      found = fail_over(tariffs, schedule, down, start, intervals) else return (down, start, none)
      if worst.2 is some(cents) and found.cents > cents { worst = (down, start, found.cents) }
    }
  }

  worst
}
