// Replays a month in which one carrier goes down for a while.
//
// Nobody sees the outage coming, so the month isn't steered afresh. The other carriers keep their
// scheduled loads, and take over the down carrier's on top of them.
import ./replay { Replay }
import ./tariff { Tariff }
import ./traffic { Mbps }

// A carrier is known by its position in the combination.
pub data Outage { down: Size, start: Size, intervals: Size }

pub data Failover { order: List<Size>, month: Replay }

// Every order of the carriers that are up, sorted position by position.
pub fn failover_orders(carriers: Size, down: Size) -> List<List<Size>> {
  others = List<Size>.filled_by(carriers, i => i).filter(i => i != down)
  var orders: List<List<Size>> = [[]]
  for _ in others {
    orders = orders.flat_map(order => others.filter(i => not order.has(i)).map(i => order + [i]))
  }

  orders
}

// Whether the others have room for all of an interval's loads.
pub fn has_room(loads: [Mbps], tariffs: [Tariff], down: Size) -> Bool {
  loads.sum(load => Int(load))
    <= tariffs.sum(it => Int(it.capacity_mbps)) - tariffs[down].capacity_mbps
}

// Moves as much of the down carrier's load to `taker` as fits under `limit`.
fn hand_over(edit loads: List<Mbps>, down: Size, taker: Size, limit: Mbps) {
  moved = min(loads[down], max(limit - loads[taker], 0))
  loads[down] -= moved
  loads[taker] += moved
}

// The loads of one interval of an outage. What the others have no room for stays where it was.
fn take_over(
  scheduled: [Mbps],
  tariffs: [Tariff],
  billed: [Mbps],
  down: Size,
  order: [Size],
) -> List<Mbps> {
  var loads = copy scheduled
  for i in order { hand_over(edit loads, down, i, billed[i]) }

  // These have already spent an unbilled interval here, so more load costs them nothing.
  for i in order {
    if scheduled[i] > billed[i] { hand_over(edit loads, down, i, tariffs[i].capacity_mbps) }
  }

  for i in order { hand_over(edit loads, down, i, tariffs[i].capacity_mbps) }

  loads
}

// The loads that each interval of the month would have, if the outage covered it.
pub fn failed_over(
  tariffs: [Tariff],
  ordinary: Replay,
  down: Size,
  order: [Size],
) -> List<List<Mbps>> {
  billed = ordinary.invoices.map(invoice => invoice.billed_mbps)
  ordinary.loads.map(scheduled => take_over(scheduled, tariffs, billed, down, order))
}

fn replay_in_order(tariffs: [Tariff], ordinary: Replay, outage: Outage, order: [Size]) -> Replay {
  during = failed_over(tariffs, ordinary, outage.down, order)
  var loads = copy ordinary.loads
  for at in outage.start..outage.start + outage.intervals { loads[at] = during[at] }

  replay.bill(tariffs, loads)
}

// Fails over in the first of the cheapest orders. Returns none if the others lack the room.
pub fn run(tariffs: [Tariff], ordinary: Replay, outage: Outage) -> Failover? {
  require outage.down < tariffs.size, outage.start + outage.intervals <= ordinary.loads.size

  Outage { down, start, intervals } = outage
  if not ordinary.loads[start..start + intervals].all(loads => has_room(loads, tariffs, down)) {
    return none
  }

  failovers = failover_orders(tariffs.size, down)
    .map(order => Failover { order, month: replay_in_order(tariffs, ordinary, outage, order) })
  failovers.min_by(it => it.month.total) else panic("there's always an order")
}
