// The routes by which a buyer reads a tender's results.
import error
import json { Json }
import server/http { Request, SignedIn }
import server/verbs { Verbs }
import ./access { Viewer }
import ./outage { Outage }
import ./paging { PageSize, usual_page_size }
import ./report { Chosen, CombinationResponse, OutageResponse, RankingResponse, ScheduleResponse }
import ./state { database, State }
import ./tariff { Tariff }
import ./traffic { Growth }

pub fn add_routes(edit router: http.Router<Text>) {
  router.read("GET /tenders/:id/offers", list_offers)
  router.read("GET /tenders/:id/combinations/:rank/schedule", show_schedule)
  router.read("GET /tenders/:id/combinations/:rank/outage", show_outage)
  router.read("GET /tenders/:id/combinations/:rank/outage/schedule", show_outage_schedule)

  // Each forecast is a search of its own, and twenty hard ones can pass the usual limit. So can a
  // page of worst outages.
  router.with(http.Options { slow: :cut }, group => {
    group.read("GET /tenders/:id/combinations", list_combinations)
    group.read("GET /tenders/:id/combinations/:rank", show_combination)
  })
}

pub data OfferResponse is Json { carrier: Text, tariff: Tariff }
pub data OffersResponse is Json { offers: List<OfferResponse> }

fn list_offers(caller: SignedIn<Text>, request: Request, id: Str) -> OffersResponse {
  database.read(request, state => offers_reply(state, access.viewer_for(caller), id))
}

pub fn offers_reply(state: State, viewer: Viewer, id: Str) -> OffersResponse {
  offers = access.own_results(state, viewer, id).offers
  OffersResponse {
    offers: offers.map(it => OfferResponse { carrier: it.carrier, tariff: it.tariff }),
  }
}

fn in_range(field: Str, value: Int, low: Size, high: Size) -> Size {
  if low <= value <= high { return value }
  fail error.with_field(error.bad_request("must be {low} to {high}"), field)
}

pub data WantedRanking {
  offset: Size = 0,
  limit: PageSize = usual_page_size,
  outage_intervals: Int? = none,
}

pub WantedRanking is http.Query { null_is_none = false }

fn list_combinations(
  caller: SignedIn<Text>,
  request: Request,
  id: Str,
  wanted: WantedRanking,
) -> RankingResponse {
  database.read(request, state => ranking_reply(state, access.viewer_for(caller), id, wanted))
}

pub fn ranking_reply(
  state: State,
  viewer: Viewer,
  id: Str,
  wanted: WantedRanking,
) -> RankingResponse {
  results = access.own_results(state, viewer, id)
  var page = report.ranking_page(results, wanted.offset, wanted.limit)
  if wanted.outage_intervals is some(asked) {
    samples = access.own_traffic(state, viewer, id)
    page.add_worst_outages(results, samples, in_range("outage_intervals", asked, 1, samples.size))
  }

  page
}

fn choose(caller: SignedIn<Text>, request: Request, id: Str, rank: Size) -> Chosen {
  database.read(request, state => chosen_at(state, access.viewer_for(caller), id, rank))
}

// This is all that a combination's page, its schedule and its outages read of the stored data.
pub fn chosen_at(state: State, viewer: Viewer, id: Str, rank: Size) -> Chosen {
  results = access.own_results(state, viewer, id)
  error.found(report.choose(results, access.own_traffic(state, viewer, id), rank))
}

type Growths = List<Growth> where it.size <= 20
data WantedForecasts is http.Query { growth: Growths = [] }

const usual_growths: List<Growth> = [-50, -25, -10, 10, 25, 50, 100]

fn show_combination(
  caller: SignedIn<Text>,
  request: Request,
  id: Str,
  rank: Size,
  wanted: WantedForecasts,
) -> CombinationResponse {
  chosen = choose(caller, request, id, rank)
  growths = if wanted.growth.is_empty() { usual_growths } else { wanted.growth }
  request.compute(() => chosen.page(growths))
}

fn show_schedule(
  caller: SignedIn<Text>,
  request: Request,
  id: Str,
  rank: Size,
) -> ScheduleResponse {
  choose(caller, request, id, rank).schedule()
}

data WantedOutage is http.Query { carrier: Text, start: Int, intervals: Int }

fn WantedOutage.outage_of(self, chosen: Chosen) -> Outage {
  down = chosen.carriers.find(@carrier)
    else fail error.with_field(error.bad_request("isn't in this combination"), "carrier")
  start = in_range("start", @start, 0, chosen.traffic.size - 1)
  Outage {
    down,
    start,
    intervals: in_range("intervals", @intervals, 1, chosen.traffic.size - start),
  }
}

fn no_room() -> error.Error {
  error.conflict("The other carriers don't have room for the traffic.", code: "no_room")
}

fn show_outage(
  caller: SignedIn<Text>,
  request: Request,
  id: Str,
  rank: Size,
  wanted: WantedOutage,
) -> OutageResponse {
  chosen = choose(caller, request, id, rank)
  request.compute(() => chosen.outage_page(wanted.outage_of(chosen))) else fail no_room()
}

fn show_outage_schedule(
  caller: SignedIn<Text>,
  request: Request,
  id: Str,
  rank: Size,
  wanted: WantedOutage,
) -> ScheduleResponse {
  chosen = choose(caller, request, id, rank)
  request.compute(() => chosen.outage_schedule(wanted.outage_of(chosen))) else fail no_room()
}
