// Ranks every small combination of the carriers that made an offer.
import ./replay { Plan }
import ./steering
import ./tariff { Money, Tariff }
import ./traffic { Month }

pub data Offer { carrier: Text, tariff: Tariff }

pub data Combination {
  members: List<Size>,  // Positions in the list of offers.
  is_recommended: Bool,
  total: Money,
  plan: Plan,  // This is kept, so that a later release's search can't change a tender's invoices.
}

pub fn tariffs_of(offers: [Offer], members: [Size]) -> List<Tariff> {
  require every member in members { member < offers.size }
  claim result.size == members.size
  claim every i, member in members { result[i] == offers[member].tariff }

  members.map(member => offers[member].tariff)
}

// Whichever carrier is down, the others have room for every interval.
pub spec fn fits_without_any(tariffs: [Tariff], demand: [Size]) -> Bool {
  every down in 0..tariffs.size {
    every mbps in demand { mbps <= tariffs.without(down).sum(it => it.capacity_mbps) }
  }
}

pub fn survives_outage(tariffs: [Tariff], month: Month) -> Bool {
  claim result == fits_without_any(tariffs, month.demand)

  // The buyer is never told that it's safe to depend on a single carrier.
  claim if result and tariffs.size == 1 {
    every mbps in month.demand { mbps == 0 }
  }

  capacity = tariffs.sum(it => Int(it.capacity_mbps))
  tariffs.all(down => month.demand.all(mbps => mbps <= capacity - down.capacity_mbps))
}

// The members are different offers, so that no carrier stands in for itself. They're in order, so
// each set of carriers is written in just one way.
pub spec fn is_choice(members: [Size], offer_count: Int) -> Bool {
  every member in members { member < offer_count } and every j in 0..members.size {
    every i in 0..j { members[i] < members[j] }
  }
}

// Every choice of up to `max_size` offers, including the empty one.
fn choices(offer_count: Size, max_size: Size) -> List<List<Size>> {
  claim every members in result { is_choice(members, offer_count) and members.size <= max_size }
  claim every members: List<Size> {
    if is_choice(members, offer_count) and members.size <= max_size { result.has(members) }
  }

  claim result.all_distinct(members => members)

  var found: List<List<Size>> = [[]]
  for offer in 0..offer_count {
    invariant every members in found { is_choice(members, offer) and members.size <= max_size }
    invariant every members: List<Size> {
      if is_choice(members, offer) and members.size <= max_size { found.has(members) }
    }

    longer = found.filter(members => members.size < max_size).map(members => members + [offer])

    // A choice either leaves this offer out, or is a shorter choice with this offer at its end.
    prove every members: List<Size> {
      if is_choice(members, offer + 1) and members.size <= max_size {
        found.has(members) or longer.has(members)
      }
    } by {
      if members.last() == some(offer) {
        spec rest = members[..members.size - 1]
        prove found.has(rest)
        prove members == rest + [offer]
      }
    }

    found.append(longer)
  }

  found
}

// These carriers can carry every interval while they're all up.
pub spec fn is_workable(members: [Size], offers: [Offer], demand: [Size]) -> Bool {
  is_choice(members, offers.size)
    and members.size >= 1
    and replay.fits_together(members.map(member => offers[member].tariff), demand)
}

pub spec fn is_judged_rightly(combination: Combination, offers: [Offer], demand: [Size]) -> Bool {
  is_workable(combination.members, offers, demand)
    and combination.is_recommended
      == fits_without_any(combination.members.map(member => offers[member].tariff), demand)
}

// The plan is the one that the search finds, and the total is what a replay by that plan bills.
pub spec fn is_priced_rightly(combination: Combination, offers: [Offer], month: Month) -> Bool {
  tariffs = combination.members.map(member => offers[member].tariff)
  steering.cheapest_plan(tariffs, month) returns _
    and combination.plan == steering.cheapest_plan(tariffs, month)
    and replay.run(tariffs, month, combination.plan) returns _
    and combination.total == replay.run(tariffs, month, combination.plan).total
}

// Returns none if these carriers can't carry the peak even when they're all up.
fn evaluate(offers: [Offer], members: [Size], month: Month) -> Combination? {
  proved require is_choice(members, offers.size)
  claim (result is not none) == is_workable(members, offers, month.demand)
  claim if result is some(combination) {
    combination.members == members and is_judged_rightly(combination, offers, month.demand)
  }

  claim if result is some(combination) { is_priced_rightly(combination, offers, month) }

  tariffs = tariffs_of(offers, members)
  if members.is_empty() or not replay.can_carry(tariffs, month) { return none }
  plan = steering.cheapest_plan(tariffs, month)
  total = replay.run(tariffs, month, plan).total
  Combination {
    members: copy members,
    is_recommended: survives_outage(tariffs, month),
    total,
    plan,
  }
}

// The recommended combinations come first, and the cheapest first among each kind. A tie goes to
// the one with fewer carriers, and then to the earlier offers.
spec fn is_in_order(ranked: [Combination]) -> Bool {
  every i in 1..ranked.size {
    (a, b) = (ranked[i - 1], ranked[i])
    if a.is_recommended != b.is_recommended {
      a.is_recommended
    } else {
      a.total < b.total or (a.total == b.total and a.members.size <= b.members.size)
    }
  }
}

fn put_in_order(edit ranked: List<Combination>) {
  claim is_permutation(ranked, old ranked) and is_in_order(ranked)
  claim if (old ranked).all_distinct(it => it.members) { ranked.all_distinct(it => it.members) }

  ranked.sort_by(it => (not it.is_recommended, it.total, it.members.size, it.members[..]))
}

// Each workable choice of up to `max_carriers` offers is ranked once, and nothing else is.
pub spec fn is_ranking(
  ranked: [Combination],
  offers: [Offer],
  month: Month,
  max_carriers: Int,
) -> Bool {
  every it in ranked {
    it.members.size <= max_carriers
      and is_judged_rightly(it, offers, month.demand)
      and is_priced_rightly(it, offers, month)
  }
    and every members: List<Size> {
      if is_workable(members, offers, month.demand) and members.size <= max_carriers {
        any it in ranked { it.members == members }
      }
    }
    and ranked.all_distinct(it => it.members)
    and is_in_order(ranked)
}

pub fn rank(offers: [Offer], month: Month, max_carriers: Size) -> List<Combination> {
  claim is_ranking(result, offers, month, max_carriers)

  candidates = choices(offers.size, max_carriers)
  var ranked = List<Combination>()
  for at, members in candidates {
    invariant every it in ranked { candidates[..at].has(it.members) }
    invariant ranked.all_distinct(it => it.members)

    // No workable candidate has been passed over.
    invariant every done in candidates[..at] {
      if is_workable(done, offers, month.demand) {
        any it in ranked { it.members == done }
      }
    }

    if evaluate(offers, members, month) is some(combination) { ranked.push(combination) }
  }

  put_in_order(edit ranked)

  // Without this step, the proof needs a long search.
  prove every members in candidates {
    if is_workable(members, offers, month.demand) {
      any it in ranked { it.members == members }
    }
  }

  ranked
}
