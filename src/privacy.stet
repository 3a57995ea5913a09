// Proves that no GET gives away a tariff, traffic, results or the end of a ranking to someone who
// may not see them. Nothing calls this code. Each GET's handler only passes its inputs to a
// function that's named here, so put any new logic in that function.
import error
import server/private_rows { Private }
import ./access { Viewer }
import ./carriers
import ./report
import ./results
import ./state { Results, State, Traffic }
import ./tariff { Tariff }
import ./tenders

// Every GET route that reads the stored data, with its inputs. Add a case for each new one.
pub type Get =
  | tenders
  | tender(id: Text)
  | traffic(id: Text)
  | carriers(id: Text)
  | invitations(carriers.WantedInvitations)
  | tariff(id: Text)
  | offers(id: Text)
  | ranking(id: Text, wanted: results.WantedRanking)
  | combination(id: Text, rank: Size)  // Its page, its schedule and its outages.

type Outcome =
  | tenders(tenders.TendersResponse)
  | tender(tenders.TenderResponse)
  | traffic(tenders.TrafficResponse)
  | carriers(carriers.CarriersResponse)
  | invitations(carriers.InvitationsResponse)
  | tariff(Tariff)
  | offers(results.OffersResponse)
  | ranking(report.RankingResponse)
  | combination(report.Chosen)
  | refused(error.Error)

fn reply_to(state: State, viewer: Viewer, get: Get) -> Outcome {
  match get {
    :tenders => :tenders(tenders.list_reply(state, viewer))
    :tender(id) => :tender(tenders.tender_reply(state, viewer, id))
    :traffic(id) => :traffic(tenders.traffic_reply(state, viewer, id))
    :carriers(id) => :carriers(carriers.carriers_reply(state, viewer, id))
    :invitations(wanted) => :invitations(carriers.invitations_reply(state, viewer, wanted))
    :tariff(id) => :tariff(access.own_tariff(state, viewer, id))
    :offers(id) => :offers(results.offers_reply(state, viewer, id))
    :ranking(id, wanted) => :ranking(results.ranking_reply(state, viewer, id, wanted))
    :combination(id, rank) => :combination(results.chosen_at(state, viewer, id, rank))
  }
}

fn outcome_of(state: State, viewer: Viewer, get: Get) -> Outcome {
  reply_to(state, viewer, get) catch refusal { :refused(refusal) }
}

// Swapping a sealed tariff for another makes no difference to anyone but its carrier.
pub fn tariff_is_hidden(
  edit state: State,
  viewer: Viewer,
  get: Get,
  id: Text,
  carrier: Text,
  other: Tariff,
) -> ProofOnly<Bool> fails nothing {
  claim result

  if viewer.member() == carrier or not state.tariffs.has((id, carrier)) { return proof_only(true) }
  before = outcome_of(state, viewer, get)
  state.tariffs.put((id, carrier), Private(carrier, other))
  proof_only(identical(before, outcome_of(state, viewer, get)))
}

// A tender's traffic makes no difference to anyone but its buyer. Nor do its results, which hold a
// copy of each tariff.
pub fn traffic_and_results_are_hidden(
  edit state: State,
  viewer: Viewer,
  get: Get,
  id: Text,
  other_traffic: Traffic,
  other_results: Results,
) -> ProofOnly<Bool> fails nothing {
  claim result

  buyer = state.tenders.get(id)?.buyer else return proof_only(true)
  if viewer.member() == buyer or state.traffic.get(id)?.owner != some(buyer) {
    return proof_only(true)
  }

  before = outcome_of(state, viewer, get)
  state.traffic.put(id, Private(buyer, other_traffic))
  state.results.put(id, Private(buyer, other_results))
  proof_only(identical(before, outcome_of(state, viewer, get)))
}

// The change that ends a ranking makes no difference to anyone but the tender's buyer.
pub fn end_of_ranking_is_hidden(
  edit state: State,
  viewer: Viewer,
  get: Get,
  id: Text,
  saved: Results,
) -> ProofOnly<Bool> fails nothing {
  claim result

  // A proof can't compare two walks of a table that has changed. So `list_reply` claims instead
  // that it lists nobody else's tender.
  if get is :tenders { return proof_only(true) }
  var tender = state.tenders.get(id) else return proof_only(true)
  if viewer.member() == tender.buyer or tender.status != :replaying { return proof_only(true) }
  before = outcome_of(state, viewer, get)
  tender.status = :ranked
  state.results.put(id, Private(tender.buyer, saved))
  state.tenders.put(id, tender)
  proof_only(identical(before, outcome_of(state, viewer, get)))
}

fn Get.is_about(self, tender_id: Str) -> Bool {
  match self {
    :tenders | :invitations(_) => false
    :tender(id) | :traffic(id) | :carriers(id) | :tariff(id) | :offers(id) => id == tender_id
    :ranking(id, _) | :combination(id, _) => id == tender_id
  }
}

// Someone with no invitation and no tariff, as after `carriers.take_back`, gets 404 from each GET
// of the tender, unless they're its buyer.
pub fn tender_is_hidden_from_uninvited(
  state: State,
  viewer: Viewer,
  get: Get,
  id: Text,
) -> ProofOnly<Bool> fails nothing {
  claim result

  buyer = state.tenders.get(id)?.buyer else return proof_only(true)
  if viewer.member() == buyer or state.traffic.get(id)?.owner != some(buyer) {
    return proof_only(true)
  }

  key = (id, viewer.member())
  if state.invitations.has(key) or state.tariffs.has(key) or not get.is_about(id) {
    return proof_only(true)
  }

  proof_only(identical(outcome_of(state, viewer, get), :refused(error.not_found())))
}
