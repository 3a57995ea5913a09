// Who may do what. Handlers find a tender and look inside its rows only through these functions,
// and don't test the caller themselves.

import error
import server/http
import server/private_rows { Private, Reader }
import server/saved_state { Tx }
import ./ranking { Offer }
import ./state { CarrierKey, CombinationSize, Results, State, Tender }
import ./tariff { Tariff }
import ./traffic { Samples }

// Who is asking. The field is private, so that handlers can't read a row themselves.
pub check Viewer { reader: Reader }

pub fn viewer_for(caller: http.SignedIn<Text>) -> Viewer {
  claim result.reader.owner == caller.id

  Viewer { reader: private_rows.read_as(caller.id) }
}

// Who a change is for, which a handler can't set.
pub fn writer_for(tx: Tx) -> Viewer {
  claim result.reader.owner == tx.user_id

  Viewer { reader: private_rows.read_as(tx.user_id) }
}

pub fn Viewer.member(self) -> Str { @reader.owner }

// Someone else's tender gets 404, as if it didn't exist.
pub fn own_tender(state: State, viewer: Viewer, id: Str) -> Tender {
  claim if succeeds { result.buyer == viewer.member() }

  tender = error.found(state.tenders.get(id))
  if tender.buyer != viewer.member() { fail error.not_found() }
  tender
}

pub fn invited_tender(state: State, viewer: Viewer, id: Str) -> Tender {
  if not state.invitations.has((id, viewer.member())) { fail error.not_found() }
  error.found(state.tenders.get(id))
}

pub fn is_carrier(viewer: Viewer, key: CarrierKey) -> Bool { key.1 == viewer.member() }

// A tender is shown to its buyer and to the carriers that are invited.
pub fn visible_tender(state: State, viewer: Viewer, id: Str) -> Tender {
  if state.invitations.has((id, viewer.member())) {
    error.found(state.tenders.get(id))
  } else {
    own_tender(state, viewer, id)
  }
}

// Only the buyer sees a ranking end, since the time that it takes hints at how many sealed.
pub fn visible_status(tender: Tender, viewer: Viewer) -> Str {
  if tender.status != :open and tender.buyer != viewer.member() { return "closed" }
  tender.status.name
}

pub fn own_traffic(state: State, viewer: Viewer, id: Str) -> Samples {
  stored = error.found(state.traffic.get(id))
  error.found(stored.read(viewer.reader)).samples()
}

pub fn own_tariff(state: State, viewer: Viewer, id: Str) -> Tariff {
  stored = error.found(state.tariffs.get((id, viewer.member())))
  error.found(stored.read(viewer.reader))
}

pub fn own_results(state: State, viewer: Viewer, id: Str) -> Results {
  _ = own_tender(state, viewer, id)
  stored = state.results.get(id)
    else fail error.conflict("The tender isn't ranked yet.", code: "not_ranked")
  error.found(stored.read(viewer.reader))
}

pub data Unsealed { offers: List<Offer>, traffic: Samples, max_carriers: CombinationSize }

spec fn contents<T: Copy>(row: Private<T>?) -> T? {
  stored = try row
  stored.read(private_rows.read_as(stored.owner))
}

// This is the tender's own limit and traffic, and each tariff that was sealed for it.
pub spec fn is_as_stored(unsealed: Unsealed, state: State, id: Str) -> Bool {
  state.tenders.get(id) is some(tender)
    and unsealed.max_carriers == tender.terms.max_carriers
    and contents(state.traffic.row(id)) is some(traffic)
    and unsealed.traffic == traffic.samples()
    and has_each_tariff(unsealed.offers, state, id)
}

spec fn has_each_tariff(offers: [Offer], state: State, id: Str) -> Bool {
  offers.size == state.tariffs.count_in(:under(id))
    and every offer in offers {
      any carrier: Text { is_offer_of(offer, state, id, carrier) }
    }
    and every carrier: Text {
      if state.tariffs.row((id, carrier)) is not none {
        any offer in offers { is_offer_of(offer, state, id, carrier) }
      }
    }
}

spec fn is_offer_of(offer: Offer, state: State, id: Str, carrier: Str) -> Bool {
  contents(state.tariffs.row((id, carrier))) == some(offer.tariff)
    and state.invitations.get((id, carrier))?.name == some(offer.carrier)
}

// Opens a closed tender's tariffs, in the order of their carriers' names.
pub fn unseal(state: State, id: Str) -> Unsealed? {
  claim if result is not none {
    state.tenders.get(id) is some(tender) and tender.status != :open
  }

  claim if state.tenders.get(id) is some(tender) and tender.status != :open {
    result is some(unsealed) and is_as_stored(unsealed, state, id)
  }

  tender = try state.tenders.get(id)
  if tender.status == :open { return none }

  rows = state.tariffs.all().under(id).to_list()
  var offers = List<Offer>()
  for at, (key, sealed) in rows {
    invariant offers.size == at
      and every i in 0..at { is_offer_of(offers[i], state, id, rows[i].0.1) }

    invitation = state.invitations.get(key) else panic("a carrier with a tariff is invited")
    tariff = sealed.read(private_rows.read_as(key.1)) else panic("a tariff is its carrier's")
    offers.push(Offer { carrier: invitation.name, tariff })
  }

  prove every i in 0..rows.size {
    any carrier: Text { is_offer_of(offers[i], state, id, carrier) }
  }

  prove every carrier: Text {
    if state.tariffs.row((id, carrier)) is not none {
      any row in rows { row.0.1 == carrier }
    }
  }

  prove has_each_tariff(offers, state, id)
  offers.sort_by(offer => offer.carrier[..])
  prove has_each_tariff(offers, state, id)
  stored = state.traffic.get(id) else panic("a tender has traffic")
  traffic = stored.read(private_rows.read_as(tender.buyer)) else panic("traffic is its buyer's")
  Unsealed { offers, traffic: traffic.samples(), max_carriers: tender.terms.max_carriers }
}
