// Finds a combination's dearest outage of some length, without replaying each one.
import ./outage { Outage }
import ./replay { Replay }
import ./sliding
import ./tariff { Money, Tariff }
import ./traffic { Mbps }

pub data Worst {
  outage: Outage,
  total: Money?,  // None if the others lack the room.
}

// No room is worse than any price. In a tie, the earlier start is the worse.
fn Worst.is_worse_than(self, other: Worst) -> Bool {
  if @total == other.total { return @outage.start < other.outage.start }
  total = @total else return true
  other.total is some(others) and total > others
}

// One carrier's invoice in cents for each start, if its loads in the outage are those in `during`.
fn bills_by_start(tariff: Tariff, scheduled: [Mbps], during: [Mbps], intervals: Size) -> List<Int> {
  usages = sliding.usages(scheduled, during, intervals, tariff.unbilled_intervals(scheduled.size))
  var bills = List<Int>()
  for start, usage in usages {
    is_same = start > 0 and usage == usages[start - 1]
    bills.push(if is_same { bills[start - 1] } else { tariff.cents_for(usage) })
  }

  bills
}

// Different orders often give a carrier the same loads, and remembering those halves the work.
data Priced { carrier: Size, during: List<Mbps>, bills: List<Int> }

// The month's total in cents for each start.
fn totals(
  tariffs: [Tariff],
  scheduled: [List<Mbps>],
  during: [List<Mbps>],
  intervals: Size,
  edit known: List<Priced>,
) -> List<Int> {
  var cents = List.filled(scheduled.size - intervals + 1, 0)
  for i, tariff in tariffs {
    loads = during.map(row => row[i])
    at = known.find_where(it => it.carrier == i and it.during == loads) else known.size
    if at == known.size {
      bills = bills_by_start(tariff, scheduled.map(row => row[i]), loads, intervals)
      known.push(Priced { carrier: i, during: loads, bills })
    }

    for start, bill in known[at].bills { cents[start] += bill }
  }

  cents
}

fn worst_of_carrier(tariffs: [Tariff], ordinary: Replay, down: Size, intervals: Size) -> Worst {
  if ordinary.loads.find_where(loads => not outage.has_room(loads, tariffs, down)) is some(at) {
    return Worst {
      outage: Outage { down, start: max(at + 1 - intervals, 0), intervals },
      total: none,
    }
  }

  // Each start has its own cheapest order.
  var cheapest = List.filled(ordinary.loads.size - intervals + 1, Int.max_value())
  var known = List<Priced>()
  for order in outage.failover_orders(tariffs.size, down) {
    during = outage.failed_over(tariffs, ordinary, down, order)
    for start, cents in totals(tariffs, ordinary.loads, during, intervals, edit known) {
      cheapest[start] = min(cheapest[start], cents)
    }
  }

  start = cheapest.find_max_by(cents => cents) else panic("an outage fits in the month")
  Worst { outage: Outage { down, start, intervals }, total: Money.units(cheapest[start]) }
}

// If two carriers' outages are as bad and start together, this takes the one that's listed first.
pub fn find(tariffs: [Tariff], ordinary: Replay, intervals: Size) -> Worst {
  require tariffs.size >= 1, 1 <= intervals <= ordinary.loads.size

  var worst = worst_of_carrier(tariffs, ordinary, 0, intervals)
  for down in 1..tariffs.size {
    found = worst_of_carrier(tariffs, ordinary, down, intervals)
    if found.is_worse_than(worst) { worst = found }
  }

  worst
}
