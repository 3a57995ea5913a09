// The stored data, and the rules that every change to it follows.
import server/private_rows { Private }
import server/saved_state { Tx }
import server/store
import ./traffic { Mbps, Samples }

pub const max_tenders = 100
pub const largest_combination = 4

pub type Title = Text where 1 <= it.char_count() <= 200
pub type CombinationSize = Int where 2 <= it <= largest_combination

// What a buyer announces to carriers. It's fixed from the start, since they price against it.
pub data Terms {
  title: Title,
  closes_at: Moment,
  max_carriers: CombinationSize,
  intervals: Size,
  peak_mbps: Mbps,
}

pub data Tender { buyer: Text, terms: Terms }

pub data TenderIndexes { buyer: store.Index<Text> }

pub TenderIndexes is store.Indexes<Text, Tender> {
  fn add_keys(edit self, _id: Text, tender: Tender) { @buyer.add(tender.buyer) }
}

pub data Traffic { mbps: Samples }

// Each key begins with a tender's id. A `Private` row can only be read through access.stet.
pub type State {
  pub tenders: store.Table<Text, Tender, store.InMemory, TenderIndexes> = store.Table(),
  pub traffic: store.Table<Text, Private<Traffic>> = store.Table(),
}

pub State is store.Tables

pub const database = saved_state.Database<State>.new()

pub fn State.remove_tender(edit self, id: Str) {
  State { tenders: _, traffic: _ } = self  // A new table won't compile until it's listed here.
  @tenders.remove(id)
  @traffic.remove(id)
}

// Deletes a removed member's rows. The library calls it as that member.
pub fn State.remove_member(edit self, edit tx: Tx, _member_id: Str) {
  for id in @tenders.all_with_key(it => it.buyer, tx.user_id).keys() { @remove_tender(id) }
}

pub State is saved_state.Stored {
  keeps_members = true

  // This runs after every change, whichever route or job made it. If a rule is broken, nothing is
  // saved.
  fn rules(before: State, after: State, edit tx: Tx) {
    State { tenders, traffic } = after  // A new table won't compile until it's listed here.

    terms_are_fixed = tenders.all_changes(before.tenders, (_, was, now) => match (was, now) {
      (some(a), some(b)) => a.buyer == b.buyer and a.terms == b.terms
      (some(tender), none) | (none, some(tender)) => tender.buyer == tx.user_id
      (none, none) => true
    })

    tx.guard_rule(
      "only its buyer adds or removes a tender, and its terms are fixed",
      terms_are_fixed,
    )

    traffic_is_fixed = traffic.all_changes(before.traffic, (id, _, row) => match row {
      some(added) => not before.tenders.has(id) and tenders.get(id)?.buyer == some(added.owner)
      none => not tenders.has(id)
    })

    tx.guard_rule("traffic is the buyer's, and comes and goes with its tender", traffic_is_fixed)

    within_quota = tenders.all_new_values(
      before.tenders,
      tender => tender.buyer,
      buyer => tenders.count_by(it => it.buyer, buyer) <= max_tenders,
    )

    tx.guard_rule(
      "a buyer's tenders are within the quota",
      within_quota,
      message: "You have too many tenders. Delete one first.",
    )
  }
}
