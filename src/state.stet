// The stored data, and the rules that every change to it follows.
import server/private_rows { Private }
import server/saved_state { Tx }
import server/store
import ./bursts { largest_combination }
import ./footprint
import ./ranking { Combination, Offer }
import ./tariff { Tariff }
import ./traffic { Mbps, Samples, max_intervals, max_mbps }

pub const max_tenders = 100
pub const max_invitations = 16

pub type Title = Text where 1 <= it.char_count() <= 200
pub type CombinationSize = Int where 2 <= it <= largest_combination

// What a buyer announces to carriers. It's fixed from the start, since they price against it.
pub data Terms {
  buyer_name: Text,
  title: Title,
  closes_at: Moment,
  max_carriers: CombinationSize,
  intervals: Size,
  peak_mbps: Mbps,
}

pub fn Terms.footprint(self) -> Size {
  footprint.in_bytes(@intervals, max_invitations, @max_carriers)
}

pub type Status = open | replaying | ranked

pub data Tender { buyer: Text, terms: Terms, status: Status = :open }

// The status may change a little after the deadline, so this looks at both.
pub fn Tender.is_open(self, now: Moment) -> Bool { @status == :open and now < @terms.closes_at }

// Every tender's footprint is counted under one key, so that the index keeps their total.
const whole_server = 0

pub data TenderIndexes { buyer: store.Index<Text>, closes: store.Due, footprints: store.Index<Int> }

pub TenderIndexes is store.Indexes<Text, Tender> {
  fn add_keys(edit self, _id: Text, tender: Tender) {
    @buyer.add(tender.buyer)
    @footprints.add_amount(whole_server, tender.terms.footprint())
    if tender.status == :open { @closes.add(tender.terms.closes_at) }
  }
}

// A sample is kept in four bytes. A long list can double in size as it's read back, so at eight,
// the data that earlier releases accepted wouldn't fit at a start.
type Sample = u32 where it <= max_mbps
type StoredSamples = List<Sample> where 1 <= it.size <= max_intervals

pub data Traffic { mbps: StoredSamples }

pub fn Traffic.new(samples: Samples) -> Traffic {
  claim result.samples() == samples

  Traffic { mbps: samples.map(mbps => Sample(mbps)) }
}

pub fn Traffic.samples(self) -> Samples {
  claim result.size == @mbps.size and every at, mbps in @mbps { result[at] == mbps }

  @mbps.map(mbps => Mbps(mbps))
}

// The tariffs as they were at closing, and their combinations from the best down.
pub data Results { offers: List<Offer>, combinations: List<Combination> }

pub data Invitation { name: Text }
pub data InvitationIndexes { carrier: store.Index<Text> }

// A tender's id and a carrier's.
pub type CarrierKey = (Text, Text)

pub InvitationIndexes is store.Indexes<CarrierKey, Invitation> {
  fn add_keys(edit self, key: CarrierKey, _invitation: Invitation) { @carrier.add(key.1) }
}

pub data TariffIndexes { carrier: store.Index<Text> }

pub TariffIndexes is store.Indexes<CarrierKey, Private<Tariff>> {
  fn add_keys(edit self, key: CarrierKey, _tariff: Private<Tariff>) { @carrier.add(key.1) }
}

// Each key begins with a tender's id. A `Private` row can only be read through access.stet.
pub type State {
  pub tenders: store.Table<Text, Tender, store.InMemory, TenderIndexes> = store.Table(),
  pub traffic: store.Table<Text, Private<Traffic>> = store.Table(),
  pub invitations: store.Table<CarrierKey, Invitation, store.InMemory, InvitationIndexes> =
    store.Table(),
  pub tariffs: store.Table<CarrierKey, Private<Tariff>, store.InMemory, TariffIndexes> =
    store.Table(),
  pub results: store.Table<Text, Private<Results>> = store.Table(),
}

pub State is store.Tables

pub const database = saved_state.Database<State>.new()

fn State.is_open(self, id: Str, now: Moment) -> Bool {
  @tenders.get(id) is some(tender) and tender.is_open(now)
}

pub fn State.total_footprint(self) -> Size { @tenders.sum_by(it => it.footprints, whole_server) }

pub fn State.remove_tender(edit self, id: Str) {
  // A new table won't compile until it's listed here.
  State { tenders: _, traffic: _, invitations: _, tariffs: _, results: _ } = self
  @tenders.remove(id)
  @traffic.remove(id)
  @results.remove(id)
  _ = @invitations.remove_range(:under(id))
  _ = @tariffs.remove_range(:under(id))
}

fn State.leave_if_open(edit self, key: CarrierKey, now: Moment) {
  if @is_open(key.0, now) {
    @invitations.remove(key)
    @tariffs.remove(key)
  }
}

// Takes the user out of each open tender that they've sealed a tariff for. It leaves their other
// invitations, since strangers can send any number of those.
pub fn State.withdraw_tariffs(edit self, tx: Tx) {
  for key in @tariffs.all_with_key(it => it.carrier, tx.user_id).keys() {
    @leave_if_open(key, tx.now)
  }
}

// Deletes a removed member's tenders, and takes them out of others' that are still open. The
// library calls it as that member.
pub fn State.remove_member(edit self, edit tx: Tx, _member_id: Str) {
  for id in @tenders.all_with_key(it => it.buyer, tx.user_id).keys() { @remove_tender(id) }
  for key in @invitations.all_with_key(it => it.carrier, tx.user_id).keys() {
    @leave_if_open(key, tx.now)
  }
}

pub State is saved_state.Stored {
  keeps_members = true
  keeps_jobs = true

  // This runs after every change, whichever route or job made it. If a rule is broken, nothing is
  // saved. Each `keeps_rule` is also proved never to be broken.
  fn rules(before: State, after: State, edit tx: Tx) {
    // A new table won't compile until it's listed here.
    State { tenders, traffic, invitations, tariffs, results } = after

    terms_are_fixed = tenders.all_changes(before.tenders, (_, was, now) => match (was, now) {
      (some(a), some(b)) => a.buyer == b.buyer and a.terms == b.terms
      (some(tender), none) | (none, some(tender)) => tender.buyer == tx.user_id
      (none, none) => true
    })

    kept_terms_are_fixed = tx.keeps_rule(
      "only its buyer adds or removes a tender, and its terms are fixed",
      terms_are_fixed,
    )
    proved require kept_terms_are_fixed

    closes_in_order = tenders.all_changes(before.tenders, (id, was, now) => {
      tender = now else return true
      match (was?.status, tender.status) {
        (some(:open), :replaying) => tx.now >= tender.terms.closes_at
        (some(:replaying), :ranked) => results.has(id)
        (status, _) => tender.status == (status else :open)
      }
    })

    kept_closes_in_order = tx.keeps_rule(
      "a tender closes no sooner than its deadline, and is then ranked",
      closes_in_order,
    )
    proved require kept_closes_in_order

    ranked_once = results.all_changes(before.results, (id, was, row) => {
      tender = tenders.get(id) else return row is none
      was is none and tender.status == :ranked and row?.owner == some(tender.buyer)
    })

    kept_ranked_once =
      tx.keeps_rule("results are the buyer's, and are saved once, after closing", ranked_once)
    proved require kept_ranked_once

    traffic_is_fixed = traffic.all_changes(before.traffic, (id, _, row) => match row {
      some(added) => not before.tenders.has(id) and tenders.get(id)?.buyer == some(added.owner)
      none => not tenders.has(id)
    })

    kept_traffic_is_fixed =
      tx.keeps_rule("traffic is the buyer's, and comes and goes with its tender", traffic_is_fixed)
    proved require kept_traffic_is_fixed

    invited_in_time = invitations.all_changes(before.invitations, ((id, carrier), _, row) => {
      tender = tenders.get(id) else return row is none
      tender.is_open(tx.now)
        and (tx.user_id == tender.buyer or (row is none and tx.user_id == carrier))
    })

    kept_invited_in_time = tx.keeps_rule(
      "a buyer invites or takes that back, and a carrier leaves, while the tender is open",
      invited_in_time,
    )
    proved require kept_invited_in_time

    sealed_in_time = tariffs.all_changes(before.tariffs, ((id, carrier), _, row) => {
      tender = tenders.get(id) else return row is none

      // This doesn't call `is_open`, so that a slip there can't loosen the rule too.
      tender.status == :open and tx.now < tender.terms.closes_at and tx.user_id == carrier
    })

    kept_sealed_in_time =
      tx.keeps_rule("only its carrier changes a tariff, while the tender is open", sealed_in_time)
    proved require kept_sealed_in_time

    stays_invited = invitations.all_changes(before.invitations, (key, _, row) => {
      row is not none or not tariffs.has(key)
    })

    sealed_by_invitee = stays_invited and tariffs.all_changes(before.tariffs, (key, _, row) => {
      sealed = row else return true
      sealed.owner == key.1 and invitations.has(key)
    })

    kept_sealed_by_invitee =
      tx.keeps_rule("a tariff belongs to a carrier that's invited", sealed_by_invitee)
    proved require kept_sealed_by_invitee

    tx.guard_rule(
      "a tender's invitations are within the quota",
      invitations.all_changes(
        before.invitations,
        ((id, _), _, _) => invitations.count_under(id) <= max_invitations,
      ),
      message: "This tender has as many carriers as it can take.",
    )

    within_quota = tenders.all_new_values(
      before.tenders,
      tender => tender.buyer,
      buyer => tenders.count_by(it => it.buyer, buyer) <= max_tenders,
    )

    tx.guard_rule(
      "a buyer's tenders are within the quota",
      within_quota,
      message: "You have too many tenders. Delete one first.",
    )
  }
}
