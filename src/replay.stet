// Replays a month through some carriers, and bills the result.
//
// A plan only says where traffic should go first. So a poor plan makes for a dearer month, but it
// can't lose traffic, overload a carrier or cause a wrong invoice.
import ./tariff { Invoice, Money, Tariff, amount_due, follows, invoice_is_amount_due }
import ./traffic { Mbps, Month }

// Some of a combination's carriers. Bit i stands for carrier i.
pub type Group = u8

pub fn includes(group: Group, carrier: Size) -> Bool { (group >> carrier) & 1 == 1 }

// Takes a number for each carrier, and adds them up for each group.
pub fn group_sums(numbers: [Int]) -> List<Int> {
  var sums = List<Int>.filled(1 << numbers.size, 0)
  for carrier, number in numbers {
    for group in 0..(1 << carrier) { sums[group + (1 << carrier)] = sums[group] + number }
  }

  sums
}

expect group_sums([1, 20, 300]) == [0, 1, 20, 21, 300, 301, 320, 321]

// A number of intervals in which these carriers may go up to their capacity.
pub data Burst { group: Group, intervals: Size }

pub data Plan {
  levels: List<Mbps>,   // What each carrier should stay within, outside its bursts.
  bursts: List<Burst>,  // These take the month's intervals in order, from the busiest down.
}

pub data Replay {
  loads: List<List<Mbps>>,  // By interval, and then by carrier.
  invoices: List<Invoice>,
  total: Money,
}

// Together, the carriers have room for every interval.
pub spec fn fits_together(tariffs: [Tariff], demand: [Size]) -> Bool {
  every mbps in demand { mbps <= tariffs.sum(it => it.capacity_mbps) }
}

pub fn can_carry(tariffs: [Tariff], month: Month) -> Bool {
  claim result == fits_together(tariffs, month.demand)

  capacity = tariffs.sum(it => Int(it.capacity_mbps))
  month.demand.all(demand => demand <= capacity)
}

// The loads add up exactly to the demand, and each is within its carrier's capacity.
pub spec fn serves(loads: [Mbps], demand: Int, tariffs: [Tariff]) -> Bool {
  loads.size == tariffs.size
    and loads.sum() == demand
    and every i in 0..tariffs.size { loads[i] <= tariffs[i].capacity_mbps }
}

// Fills each carrier to its level, then lets the bursting ones take the excess. If the plan falls
// short, whoever has room takes the rest.
fn split(demand: Size, tariffs: [Tariff], levels: [Mbps], bursting: Group) -> List<Mbps> {
  proved require demand <= tariffs.sum(it => it.capacity_mbps)
  require levels.size == tariffs.size
  claim serves(result, demand, tariffs)

  var loads = List<Mbps>(), left = demand
  loads.reserve(tariffs.size)
  for i, tariff in tariffs {
    invariant serves(loads, demand - left, tariffs[..i])

    load = min(left, min(levels[i], tariff.capacity_mbps))
    loads.push(load)
    left -= load
  }

  for i, tariff in tariffs {
    invariant serves(loads, demand - left, tariffs)

    if not includes(bursting, i) { continue }
    extra = min(left, tariff.capacity_mbps - loads[i])
    loads[i] += extra
    left -= extra
  }

  for i, tariff in tariffs {
    invariant serves(loads, demand - left, tariffs)
    invariant left == 0 or loads[..i].sum() == tariffs[..i].sum(it => it.capacity_mbps)

    extra = min(left, tariff.capacity_mbps - loads[i])
    loads[i] += extra
    left -= extra
  }

  loads
}

// Who may burst in each interval, in order of time.
fn Plan.groups(self, month: Month) -> List<Group> {
  var groups = List<Group>.filled(month.demand.size, 0), rank = 0
  for burst in @bursts {
    for at in month.busiest_first[rank..rank + burst.intervals] { groups[at] = burst.group }
    rank += burst.intervals
  }

  groups
}

pub spec fn loads_of(loads: [List<Mbps>], carrier: Int) -> [Mbps] {
  loads.map(row => row.get(carrier) else 0)
}

// What all of the carriers are owed for a month of loads, in cents.
pub spec fn total_due(tariffs: [Tariff], loads: [List<Mbps>]) -> Int {
  range_list(0, tariffs.size).sum(i => amount_due(tariffs[i], loads_of(loads, i)))
}

// Each invoice follows its carrier's tariff for its loads, and the total is their sum.
pub spec fn is_billed(replay: Replay, tariffs: [Tariff]) -> Bool {
  replay.invoices.size == tariffs.size
    and every i in 0..tariffs.size {
      follows(replay.invoices[i], tariffs[i], loads_of(replay.loads, i))
    }
    and replay.total.units == replay.invoices.sum(invoice => invoice.total.units)
}

pub spec fn is_replay_of(replay: Replay, tariffs: [Tariff], demand: [Size]) -> Bool {
  replay.loads.size == demand.size
    and every at in 0..demand.size { serves(replay.loads[at], demand[at], tariffs) }
    and is_billed(replay, tariffs)
}

pub fn run(tariffs: [Tariff], month: Month, plan: Plan) -> Replay {
  require can_carry(tariffs, month)
  claim is_replay_of(result, tariffs, month.demand)

  groups = plan.groups(month)
  var loads = List<List<Mbps>>()
  for at, demand in month.demand { loads.push(split(demand, tariffs, plan.levels, groups[at])) }

  bill(tariffs, loads)
}

// Invoices each carrier for a month of loads.
pub fn bill(tariffs: [Tariff], take loads: List<List<Mbps>>) -> Replay {
  claim result.loads == loads and is_billed(result, tariffs)
  claim result.total.units == total_due(tariffs, loads)

  var invoices = List<Invoice>()
  for i, tariff in tariffs {
    invariant invoices.size == i
    invariant invoices.sum(invoice => invoice.total.units)
      == range_list(0, i).sum(j => amount_due(tariffs[j], loads_of(loads, j)))

    invoices.push(tariff.invoice(loads.map(row => row[i])))
    proof invoice_is_amount_due(invoices[i], tariff, loads_of(loads, i))
  }

  Replay { loads, invoices, total: Money.units(invoices.sum(invoice => invoice.total.units)) }
}
