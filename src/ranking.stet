// Ranks every small combination of the carriers that made an offer.
import ./replay { Plan }
import ./steering
import ./tariff { Money, Tariff }
import ./traffic { Month }

pub data Offer { carrier: Text, tariff: Tariff }

pub data Combination {
  members: List<Size>,  // Positions in the list of offers.
  is_recommended: Bool,
  total: Money,
  plan: Plan,  // This is kept, so that a later release's search can't change a tender's invoices.
}

pub fn tariffs_of(offers: [Offer], members: [Size]) -> List<Tariff> {
  require every member in members { member < offers.size }
  claim result.size == members.size
  claim every i, member in members { result[i] == offers[member].tariff }

  members.map(member => offers[member].tariff)
}

// Whichever carrier is down, the others have room for every interval.
pub spec fn has_room_without_any(tariffs: [Tariff], demand: [Size]) -> Bool {
  every down in 0..tariffs.size {
    every mbps in demand { mbps <= tariffs.without(down).sum(it => it.capacity_mbps) }
  }
}

pub fn survives_outage(tariffs: [Tariff], month: Month) -> Bool {
  claim result == has_room_without_any(tariffs, month.demand)

  // The buyer is never told that it's safe to depend on a single carrier.
  claim if result and tariffs.size == 1 {
    every mbps in month.demand { mbps == 0 }
  }

  capacity = tariffs.sum(it => Int(it.capacity_mbps))
  tariffs.all(down => month.demand.all(mbps => mbps <= capacity - down.capacity_mbps))
}

// The members are different offers, so that no carrier stands in for itself.
spec fn is_choice(members: [Size], offer_count: Int) -> Bool {
  every member in members { member < offer_count }
    and every i in 1..members.size { members[i - 1] < members[i] }
}

// Every choice of up to `max_size` offers, including the empty one.
fn choices(offer_count: Size, max_size: Size) -> List<List<Size>> {
  claim every members in result { is_choice(members, offer_count) }

  var found: List<List<Size>> = [[]]
  for offer in 0..offer_count {
    invariant every members in found { is_choice(members, offer) }

    found.append(found.filter(members => members.size < max_size).map(members => members + [offer]))
  }

  found
}

spec fn is_judged_rightly(combination: Combination, offers: [Offer], demand: [Size]) -> Bool {
  is_choice(combination.members, offers.size)
    and combination.is_recommended
      == has_room_without_any(combination.members.map(member => offers[member].tariff), demand)
}

// Returns none if these carriers can't carry the peak even when they're all up.
fn evaluate(offers: [Offer], members: [Size], month: Month) -> Combination? {
  proved require is_choice(members, offers.size)
  claim if result is some(combination) { is_judged_rightly(combination, offers, month.demand) }

  tariffs = tariffs_of(offers, members)
  if members.is_empty() or not replay.can_carry(tariffs, month) { return none }
  plan = steering.cheapest_plan(tariffs, month)
  total = replay.run(tariffs, month, plan).total
  Combination {
    members: copy members,
    is_recommended: survives_outage(tariffs, month),
    total,
    plan,
  }
}

// The recommended combinations come first, and the cheapest first among each kind. A tie goes to
// the one with fewer carriers, and then to the earlier offers.
pub fn rank(offers: [Offer], month: Month, max_carriers: Size) -> List<Combination> {
  claim every combination in result { is_judged_rightly(combination, offers, month.demand) }
  claim every i in 1..result.size {
    if result[i - 1].is_recommended == result[i].is_recommended {
      result[i - 1].total <= result[i].total
    } else {
      result[i - 1].is_recommended
    }
  }

  var ranked = List<Combination>()
  for members in choices(offers.size, max_carriers) {
    if evaluate(offers, members, month) is some(combination) { ranked.push(combination) }
  }

  ranked.sort_by(it => (not it.is_recommended, it.total, it.members.size, it.members[..]))
  ranked
}
