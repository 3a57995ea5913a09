// Who may do what. Handlers find a tender and look inside its rows only through these functions,
// and don't test the caller themselves.

import error
import server/http
import server/private_rows { Reader }
import server/saved_state { Tx }
import ./ranking { Offer }
import ./state { CombinationSize, Results, State, Tender }
import ./tariff { Tariff }
import ./traffic { Samples }

// Who is asking. The field is private, so that handlers can't read a row themselves.
pub check Viewer { reader: Reader }

pub fn viewer_for(caller: http.SignedIn<Text>) -> Viewer {
  claim result.reader.owner == caller.id

  Viewer { reader: private_rows.read_as(caller.id) }
}

// Who a change is for, which a handler can't set.
pub fn writer_for(tx: Tx) -> Viewer {
  claim result.reader.owner == tx.user_id

  Viewer { reader: private_rows.read_as(tx.user_id) }
}

pub fn Viewer.member(self) -> Str { @reader.owner }

// Someone else's tender gets 404, as if it didn't exist.
pub fn own_tender(state: State, viewer: Viewer, id: Str) -> Tender {
  claim if succeeds { result.buyer == viewer.member() }

  tender = error.found(state.tenders.get(id))
  if tender.buyer != viewer.member() { fail error.not_found() }
  tender
}

pub fn invited_tender(state: State, viewer: Viewer, id: Str) -> Tender {
  if not state.invitations.has((id, viewer.member())) { fail error.not_found() }
  error.found(state.tenders.get(id))
}

// A tender is shown to its buyer and to the carriers that are invited.
pub fn visible_tender(state: State, viewer: Viewer, id: Str) -> Tender {
  if state.invitations.has((id, viewer.member())) {
    error.found(state.tenders.get(id))
  } else {
    own_tender(state, viewer, id)
  }
}

pub fn own_traffic(state: State, viewer: Viewer, id: Str) -> Samples {
  stored = error.found(state.traffic.get(id))
  error.found(stored.read(viewer.reader)).mbps
}

pub fn own_tariff(state: State, viewer: Viewer, id: Str) -> Tariff {
  stored = error.found(state.tariffs.get((id, viewer.member())))
  error.found(stored.read(viewer.reader))
}

pub fn own_results(state: State, viewer: Viewer, id: Str) -> Results {
  _ = own_tender(state, viewer, id)
  stored = state.results.get(id)
    else fail error.conflict("The tender isn't ranked yet.", code: "not_ranked")
  error.found(stored.read(viewer.reader))
}

pub data Unsealed { offers: List<Offer>, traffic: Samples, max_carriers: CombinationSize }

// Opens a closed tender's tariffs, in the order of their carriers' names.
pub fn unseal(state: State, id: Str) -> Unsealed? {
  claim if result is not none {
    state.tenders.get(id) is some(tender) and tender.status != :open
  }

  tender = try state.tenders.get(id)
  if tender.status == :open { return none }

  var offers = List<Offer>()
  for (key, sealed) in state.tariffs.all().under(id).to_list() {
    invitation = state.invitations.get(key) else panic("a carrier with a tariff is invited")
    tariff = sealed.read(private_rows.read_as(key.1)) else panic("a tariff is its carrier's")
    offers.push(Offer { carrier: invitation.name, tariff })
  }

  offers.sort_by(offer => offer.carrier[..])
  stored = state.traffic.get(id) else panic("a tender has traffic")
  traffic = stored.read(private_rows.read_as(tender.buyer)) else panic("traffic is its buyer's")
  Unsealed { offers, traffic: traffic.mbps, max_carriers: tender.terms.max_carriers }
}
