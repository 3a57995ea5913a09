// Finds a combination's dearest outage of some length, without replaying each one.
import ./outage { Outage, is_in_month, is_least, is_total_of, is_within_capacity, total_in_order }
import ./replay { Replay, loads_of, total_due }
import ./sliding { spliced }
import ./tariff { Money, Tariff, amount_due, rounded_cents_spec, usage_is_unique }
import ./traffic { Mbps }

pub data Worst {
  outage: Outage,
  total: Money?,  // None if the others lack the room.
}

// No room is worse than any price. In a tie, the earlier start is the worse.
fn Worst.is_worse_than(self, other: Worst) -> Bool {
  if @total == other.total { return @outage.start < other.outage.start }
  total = @total else return true
  other.total is some(others) and total > others
}

spec fn are_bills(
  bills: [Int],
  tariff: Tariff,
  scheduled: [Mbps],
  during: [Mbps],
  intervals: Int,
) -> Bool {
  bills.size == scheduled.size - intervals + 1 and every start, bill in bills {
    bill == amount_due(tariff, spliced(scheduled, during, start, intervals))
  }
}

// One carrier's invoice in cents for each start, if its loads in the outage are those in `during`.
fn bills_by_start(tariff: Tariff, scheduled: [Mbps], during: [Mbps], intervals: Size) -> List<Int> {
  claim are_bills(result, tariff, scheduled, during, intervals)

  free = tariff.unbilled_intervals(scheduled.size)
  usages = sliding.usages(scheduled, during, intervals, free)
  var bills = List<Int>()
  for start, usage in usages {
    invariant bills.size == start
      and every done, bill in bills { bill == rounded_cents_spec(tariff, usages[done]) }

    is_same = start > 0 and usage == usages[start - 1]
    bills.push(if is_same { bills[start - 1] } else { tariff.rounded_cents(usage) })
  }

  prove every start, bill in bills {
    bill == amount_due(tariff, spliced(scheduled, during, start, intervals))
  } by {
    usage_is_unique(usages[start], spliced(scheduled, during, start, intervals), free)
  }

  bills
}

// Different orders often give a carrier the same loads, and remembering those halves the work.
data KnownBills { carrier: Size, during: List<Mbps>, bills: List<Int> }

spec fn are_known_rightly(
  known: [KnownBills],
  tariffs: [Tariff],
  scheduled: [List<Mbps>],
  intervals: Int,
) -> Bool {
  every it in known {
    it.carrier < tariffs.size
      and are_bills(
        it.bills,
        tariffs[it.carrier],
        loads_of(scheduled, it.carrier),
        it.during,
        intervals,
      )
  }
}

// The month's total in cents for each start.
fn totals(
  tariffs: [Tariff],
  scheduled: [List<Mbps>],
  during: [List<Mbps>],
  intervals: Size,
  edit known: List<KnownBills>,
) -> List<Int> {
  require during.size == scheduled.size, intervals <= scheduled.size
  proved require are_known_rightly(known, tariffs, scheduled, intervals)
  claim are_known_rightly(known, tariffs, scheduled, intervals)
  claim result.size == scheduled.size - intervals + 1
  claim every start, cents in result {
    cents == total_due(tariffs, spliced(scheduled, during, start, intervals))
  }

  var cents = List.filled(scheduled.size - intervals + 1, 0)
  for i, tariff in tariffs {
    invariant are_known_rightly(known, tariffs, scheduled, intervals)
      and cents.size == scheduled.size - intervals + 1
    invariant every start, so_far in cents {
      so_far == range_list(0, i)
        .sum(j => amount_due(tariffs[j], loads_of(spliced(scheduled, during, start, intervals), j)))
    }

    loads = during.map(row => row[i])
    prove loads == loads_of(during, i)
    at = known.find_where(it => it.carrier == i and it.during == loads) else known.size
    if at == known.size {
      ordinary = scheduled.map(row => row[i])
      known.push(KnownBills {
        carrier: i,
        during: loads,
        bills: bills_by_start(tariff, ordinary, loads, intervals),
      })
    }

    bills = known[at].bills
    prove every start, bill in bills {
      bill == amount_due(tariff, loads_of(spliced(scheduled, during, start, intervals), i))
    } by {
      prove loads_of(spliced(scheduled, during, start, intervals), i)
        == spliced(loads_of(scheduled, i), loads_of(during, i), start, intervals)
    }

    cents = List.filled_by(cents.size, start => cents[start] + bills[start])
  }

  cents
}

// The month's total in cents for each start, each in its own cheapest order.
fn least_totals(tariffs: [Tariff], ordinary: Replay, down: Size, intervals: Size) -> List<Int> {
  proved require is_within_capacity(ordinary, tariffs) and down < tariffs.size
  require intervals <= ordinary.loads.size
  claim result.size == ordinary.loads.size - intervals + 1
  claim every start, cents in result {
    is_least(
      cents,
      Outage { down, start, intervals },
      tariffs,
      ordinary,
      outage.failover_orders(tariffs.size, down),
    )
  }

  var least = List<Int>(), known = List<KnownBills>()
  orders = outage.failover_orders(tariffs.size, down)
  for done, order in orders {
    invariant least.size == if done == 0 { 0 } else { ordinary.loads.size - intervals + 1 }
    invariant every start, cents in least {
      is_least(cents, Outage { down, start, intervals }, tariffs, ordinary, orders[..done])
    }

    during = outage.failed_over(tariffs, ordinary, down, order)
    found = totals(tariffs, ordinary.loads, during, intervals, edit known)
    least = if done == 0 {
      found
    } else {
      List.filled_by(found.size, start => min(least[start], found[start]))
    }
  }

  least
}

// It's no better for the buyer than the other outage. If they're as bad, it starts no later, and if
// they also start together, its carrier is listed no later.
pub spec fn is_as_bad(worst: Worst, other: Outage, total: Money?) -> Bool {
  if worst.total == total {
    (worst.outage.start, worst.outage.down) <= (other.start, other.down)
  } else {
    worst.total is none or (worst.total is some(most) and total is some(less) and most > less)
  }
}

// The total is its outage's own, and no outage of that length, of the carriers from `first` up to
// `end`, is worse.
pub spec fn is_worst(
  worst: Worst,
  tariffs: [Tariff],
  ordinary: Replay,
  intervals: Int,
  first: Int,
  end: Int,
) -> Bool {
  first <= worst.outage.down < end
    and worst.outage.intervals == intervals
    and is_in_month(worst.outage, tariffs, ordinary)
    and is_total_of(worst.total, worst.outage, tariffs, ordinary)
    and every other: Outage, total: Money? {
      if first <= other.down < end
          and other.intervals == intervals
          and is_in_month(other, tariffs, ordinary)
          and is_total_of(total, other, tariffs, ordinary) {
        is_as_bad(worst, other, total)
      }
    }
}

fn worst_of_carrier(tariffs: [Tariff], ordinary: Replay, down: Size, intervals: Size) -> Worst {
  proved require is_within_capacity(ordinary, tariffs) and down < tariffs.size
  require 1 <= intervals <= ordinary.loads.size
  claim is_worst(result, tariffs, ordinary, intervals, down, down + 1)

  if ordinary.loads.find_where(loads => not outage.can_take_over(loads, tariffs, down))
      is some(at) {
    return Worst {
      outage: Outage { down, start: max(at + 1 - intervals, 0), intervals },
      total: none,
    }
  }

  least = least_totals(tariffs, ordinary, down, intervals)
  start = least.find_max_by(cents => cents) else panic("an outage fits in the month")
  Worst { outage: Outage { down, start, intervals }, total: Money.units(least[start]) }
}

// If two carriers' outages are as bad and start together, this takes the one that's listed first.
pub fn find(tariffs: [Tariff], ordinary: Replay, intervals: Size) -> Worst {
  require tariffs.size >= 1, 1 <= intervals <= ordinary.loads.size
  proved require is_within_capacity(ordinary, tariffs)
  claim is_worst(result, tariffs, ordinary, intervals, 0, tariffs.size)

  var worst = worst_of_carrier(tariffs, ordinary, 0, intervals)
  for down in 1..tariffs.size {
    // So far, it's the worst outage of the carriers that are listed before this one.
    invariant is_worst(worst, tariffs, ordinary, intervals, 0, down)

    found = worst_of_carrier(tariffs, ordinary, down, intervals)
    if found.is_worse_than(worst) { worst = found }
  }

  worst
}
