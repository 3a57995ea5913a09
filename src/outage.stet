// Replays a month in which one carrier goes down for a while.
//
// Nobody sees the outage coming, so the month isn't steered afresh. The other carriers keep their
// scheduled loads, and take over the down carrier's on top of them.
import ./replay { Replay, serves, total_due }
import ./sliding { spliced }
import ./tariff { Money, Tariff }
import ./traffic { Mbps }

// A carrier is known by its position in the combination.
pub data Outage { down: Size, start: Size, intervals: Size }

pub fn Outage.covers(self, at: Size) -> Bool { @start <= at < @start + @intervals }

pub data Failover { order: List<Size>, month: Replay }

// The order has each of the carriers that are up.
pub spec fn is_order(order: [Size], carriers: Int, down: Int) -> Bool {
  every i in order { i < carriers and i != down }
    and every i in 0..carriers { i == down or order.has(i) }
}

// Every order of the carriers that are up, sorted position by position.
pub fn failover_orders(carriers: Size, down: Size) -> List<List<Size>> {
  claim result.size >= 1 and every order in result { is_order(order, carriers, down) }

  var orders: List<List<Size>> = [[]]
  for carrier in 0..carriers {
    invariant orders.size >= 1 and every order in orders { is_order(order, carrier, down) }

    if carrier == down { continue }
    var longer = List<List<Size>>()
    for order in orders {
      for at in 0..order.size + 1 { longer.push(copy order[..at] + [carrier] + order[at..]) }
    }

    orders = longer
  }

  orders.sort()
  orders
}

// The others have room for all of an interval's loads.
pub spec fn fits_without(loads: [Mbps], tariffs: [Tariff], down: Int) -> Bool {
  0 <= down < tariffs.size and loads.sum() <= tariffs.without(down).sum(it => it.capacity_mbps)
}

pub fn can_take_over(loads: [Mbps], tariffs: [Tariff], down: Size) -> Bool {
  require down < tariffs.size
  claim result == fits_without(loads, tariffs, down)

  loads.sum(load => Int(load))
    <= tariffs.sum(it => Int(it.capacity_mbps)) - tariffs[down].capacity_mbps
}

// Moves as much of the down carrier's load to `taker` as fits under `limit`.
fn hand_over(edit loads: List<Mbps>, down: Size, taker: Size, limit: Mbps) {
  moved = min(loads[down], max(limit - loads[taker], 0))
  loads[down] -= moved
  loads[taker] += moved
}

// Nothing is lost or overloaded, and each of the others keeps its scheduled load.
spec fn is_handed_over(loads: [Mbps], scheduled: [Mbps], tariffs: [Tariff], down: Int) -> Bool {
  serves(loads, scheduled.sum(), tariffs)
    and scheduled.size == loads.size
    and every i in 0..loads.size { i == down or loads[i] >= scheduled[i] }
}

// The loads of one interval of an outage. What the others have no room for stays where it was.
fn take_over(
  scheduled: [Mbps],
  tariffs: [Tariff],
  billed: [Mbps],
  down: Size,
  order: [Size],
) -> List<Mbps> {
  proved require serves(scheduled, scheduled.sum(), tariffs)
  proved require down < tariffs.size and is_order(order, tariffs.size, down)
  proved require billed.size == tariffs.size
    and every i, mbps in billed { mbps <= tariffs[i].capacity_mbps }
  claim is_handed_over(result, scheduled, tariffs, down)
  claim if fits_without(scheduled, tariffs, down) { result[down] == 0 }

  var loads = copy scheduled
  for i in order { hand_over(edit loads, down, i, billed[i]) }

  // These have already spent an unbilled interval here, so more load costs them nothing.
  for i in order {
    if scheduled[i] > billed[i] { hand_over(edit loads, down, i, tariffs[i].capacity_mbps) }
  }

  for done, i in order {
    invariant is_handed_over(loads, scheduled, tariffs, down)
    invariant loads[down] == 0
      or every full in order[..done] { loads[full] == tariffs[full].capacity_mbps }

    hand_over(edit loads, down, i, tariffs[i].capacity_mbps)
  }

  // If any load is left, then all of the others are full, so they never had the room.
  prove if loads[down] > 0 {
    loads.without(down).sum() == tariffs.without(down).sum(it => it.capacity_mbps)
  } by {
    prove every i in 0..loads.size { i == down or loads[i] == tariffs[i].capacity_mbps }
    full_loads_add_up(loads.without(down), tariffs.without(down))
  }

  loads
}

proof fn full_loads_add_up(loads: [Mbps], tariffs: [Tariff]) {
  require loads.size == tariffs.size, every i, load in loads { load == tariffs[i].capacity_mbps }
  claim loads.sum() == tariffs.sum(it => it.capacity_mbps)
}

// What a failover needs to know of the ordinary month. It's true of any replay.
pub spec fn is_within_capacity(ordinary: Replay, tariffs: [Tariff]) -> Bool {
  every loads in ordinary.loads { serves(loads, loads.sum(), tariffs) }
    and ordinary.invoices.size == tariffs.size
    and every i, invoice in ordinary.invoices { invoice.billed_mbps <= tariffs[i].capacity_mbps }
}

// The loads that each interval of the month would have, if the outage covered it.
pub fn failed_over(
  tariffs: [Tariff],
  ordinary: Replay,
  down: Size,
  order: [Size],
) -> List<List<Mbps>> {
  proved require is_within_capacity(ordinary, tariffs)
  proved require down < tariffs.size and is_order(order, tariffs.size, down)
  claim result.size == ordinary.loads.size
  claim every at, scheduled in ordinary.loads {
    is_handed_over(result[at], scheduled, tariffs, down)
      and if fits_without(scheduled, tariffs, down) { result[at][down] == 0 }
  }

  billed = ordinary.invoices.map(invoice => invoice.billed_mbps)
  ordinary.loads.map(scheduled => take_over(scheduled, tariffs, billed, down, order))
}

pub spec fn is_in_month(outage: Outage, tariffs: [Tariff], ordinary: Replay) -> Bool {
  outage.down < tariffs.size and outage.start + outage.intervals <= ordinary.loads.size
}

pub spec fn fits_throughout(outage: Outage, tariffs: [Tariff], ordinary: Replay) -> Bool {
  every at, loads in ordinary.loads {
    if outage.covers(at) { fits_without(loads, tariffs, outage.down) }
  }
}

// What the month costs in cents, if the others take over in this order.
pub spec fn total_in_order(
  outage: Outage,
  tariffs: [Tariff],
  ordinary: Replay,
  order: [Size],
) -> Int {
  Outage { down, start, intervals } = outage
  if not (is_within_capacity(ordinary, tariffs)
      and down < tariffs.size
      and is_order(order, tariffs.size, down)) {
    return 0
  }

  total_due(
    tariffs,
    spliced(ordinary.loads, failed_over(tariffs, ordinary, down, order), start, intervals),
  )
}

// `cents` is what the month costs in the cheapest of these orders.
pub spec fn is_least(
  cents: Int,
  outage: Outage,
  tariffs: [Tariff],
  ordinary: Replay,
  orders: [List<Size>],
) -> Bool {
  every order in orders { cents <= total_in_order(outage, tariffs, ordinary, order) }
    and any order in orders { cents == total_in_order(outage, tariffs, ordinary, order) }
}

// `total` is the outage's price, or none if the others lack the room.
pub spec fn is_total_of(
  total: Money?,
  outage: Outage,
  tariffs: [Tariff],
  ordinary: Replay,
) -> Bool {
  price = total else return not fits_throughout(outage, tariffs, ordinary)
  fits_throughout(outage, tariffs, ordinary)
    and is_least(price.units, outage, tariffs, ordinary, failover_orders(tariffs.size, outage.down))
}

// The month is carried in full and billed rightly. The down carrier has nothing through the outage,
// the others keep at least their scheduled loads, and every other interval is as it was.
pub spec fn rides_out(month: Replay, outage: Outage, tariffs: [Tariff], ordinary: Replay) -> Bool {
  replay.is_billed(month, tariffs)
    and month.loads.size == ordinary.loads.size
    and every at, scheduled in ordinary.loads {
      loads = month.loads[at]
      if outage.covers(at) {
        is_handed_over(loads, scheduled, tariffs, outage.down) and loads.get(outage.down) == some(0)
      } else {
        loads == scheduled
      }
    }
}

fn replay_in_order(tariffs: [Tariff], ordinary: Replay, outage: Outage, order: [Size]) -> Replay {
  proved require is_within_capacity(ordinary, tariffs) and is_in_month(outage, tariffs, ordinary)
  proved require is_order(order, tariffs.size, outage.down)
  proved require fits_throughout(outage, tariffs, ordinary)
  claim rides_out(result, outage, tariffs, ordinary)
  claim result.total.units == total_in_order(outage, tariffs, ordinary, order)

  during = failed_over(tariffs, ordinary, outage.down, order)
  loads = List.filled_by(during.size, at => if outage.covers(at) {
    during[at]
  } else {
    ordinary.loads[at]
  })

  replay.bill(tariffs, loads)
}

// Fails over in the first of the cheapest orders. Returns none if the others lack the room.
pub fn run(tariffs: [Tariff], ordinary: Replay, outage: Outage) -> Failover? {
  require outage.down < tariffs.size, outage.start + outage.intervals <= ordinary.loads.size
  proved require is_within_capacity(ordinary, tariffs)
  claim is_total_of(result?.month.total, outage, tariffs, ordinary)
  claim if result is some(found) { rides_out(found.month, outage, tariffs, ordinary) }
  claim if result is some(found) {
    is_order(found.order, tariffs.size, outage.down)
      and found.month.total.units == total_in_order(outage, tariffs, ordinary, found.order)
  }

  Outage { down, start, intervals } = outage
  if not ordinary.loads[start..start + intervals].all(
    loads => can_take_over(loads, tariffs, down)
  ) {
    return none
  }

  failovers = failover_orders(tariffs.size, down)
    .map(order => Failover { order, month: replay_in_order(tariffs, ordinary, outage, order) })
  failovers.min_by(it => it.month.total) else panic("there's always an order")
}
