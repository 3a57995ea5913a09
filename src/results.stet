// The routes by which a buyer reads a tender's results.
import error
import format { Flat }
import json { Json }
import server/http { Request, SignedIn }
import server/verbs { Verbs }
import ./access
import ./growth { Forecast }
import ./ranking { Combination }
import ./replay
import ./state { database, State }
import ./tariff { Invoice, Money, Tariff }
import ./traffic { Growth, Mbps, Month, Samples }

pub fn add_routes(edit router: http.Router<Text>) {
  router.read("GET /tenders/:id/offers", list_offers)
  router.read("GET /tenders/:id/combinations", list_combinations)
  router.read("GET /tenders/:id/combinations/:rank/schedule", show_schedule)

  // Each forecast is a search of its own, and twenty hard ones can pass the usual limit.
  router.with(http.Options { slow: :cut }, group => {
    group.read("GET /tenders/:id/combinations/:rank", show_combination)
  })
}

data OfferResponse is Json { carrier: Text, tariff: Tariff }
data OffersResponse is Json { offers: List<OfferResponse> }

fn list_offers(caller: SignedIn<Text>, request: Request, id: Str) -> OffersResponse {
  database.read(request, state => {
    offers = access.own_results(state, access.viewer_for(caller), id).offers
    OffersResponse {
      offers: offers.map(it => OfferResponse { carrier: it.carrier, tariff: it.tariff }),
    }
  })
}

data RankedResponse is Json { rank: Int, carriers: List<Text>, recommended: Bool, total: Money }

data RankingResponse is Json {
  count: Int,
  recommended_count: Int,
  combinations: List<RankedResponse>,
}

type PageSize = Int where 1 <= it <= 200
data Wanted is http.Query { offset: Size = 0, limit: PageSize = 50 }

fn list_combinations(
  caller: SignedIn<Text>,
  request: Request,
  id: Str,
  wanted: Wanted,
) -> RankingResponse {
  database.read(request, state => {
    results = access.own_results(state, access.viewer_for(caller), id)
    count = results.combinations.size
    var page = List<RankedResponse>()
    for at in wanted.offset..min(wanted.offset + wanted.limit, count) {
      combination = results.combinations[at]
      page.push(RankedResponse {
        rank: at + 1,
        carriers: combination.members.map(member => results.offers[member].carrier),
        recommended: combination.is_recommended,
        total: combination.total,
      })
    }

    recommended_count = results.combinations.count(it => it.is_recommended)
    RankingResponse { count, recommended_count, combinations: page }
  })
}

// One ranked combination, with all that it takes to replay it.
data Chosen {
  carriers: List<Text>,
  tariffs: List<Tariff>,
  combination: Combination,
  traffic: Samples,
}

fn choose(caller: SignedIn<Text>, request: Request, id: Str, rank: Size) -> Chosen {
  database.read(request, state => {
    viewer = access.viewer_for(caller)
    results = access.own_results(state, viewer, id)
    combination = results.combinations.get(rank - 1) else fail error.not_found()
    Chosen {
      carriers: combination.members.map(member => results.offers[member].carrier),
      tariffs: ranking.tariffs_of(results.offers, combination.members),
      combination,
      traffic: access.own_traffic(state, viewer, id),
    }
  })
}

fn Chosen.replay(self) -> replay.Replay {
  replay.run(@tariffs, Month.new(@traffic), @combination.plan)
}

data InvoiceResponse is Json { carrier: Text, invoice: Flat<Invoice> }

data CombinationResponse is Json {
  rank: Int,
  recommended: Bool,
  total: Money,
  invoices: List<InvoiceResponse>,
  forecasts: List<Forecast>,
}

type Growths = List<Growth> where it.size <= 20
data WantedForecasts is http.Query { growth: Growths = [] }

const usual_growths: List<Growth> = [-50, -25, -10, 10, 25, 50, 100]

fn show_combination(
  caller: SignedIn<Text>,
  request: Request,
  id: Str,
  rank: Size,
  wanted: WantedForecasts,
) -> CombinationResponse {
  chosen = choose(caller, request, id, rank)
  replayed = chosen.replay()
  invoices = List.filled_by(chosen.carriers.size, i => {
    InvoiceResponse { carrier: chosen.carriers[i], invoice: Flat(replayed.invoices[i]) }
  })

  growths = if wanted.growth.is_empty() { usual_growths } else { wanted.growth }
  forecasts = request.compute(() => {
    growths.map(percent => growth.forecast(chosen.tariffs, chosen.traffic, percent))
  })

  CombinationResponse {
    rank,
    recommended: chosen.combination.is_recommended,
    total: replayed.total,
    invoices,
    forecasts,
  }
}

// `loads_mbps` has a row for each interval, with a number for each of `carriers`.
data ScheduleResponse is Json { carriers: List<Text>, loads_mbps: List<List<Mbps>> }

fn show_schedule(
  caller: SignedIn<Text>,
  request: Request,
  id: Str,
  rank: Size,
) -> ScheduleResponse {
  chosen = choose(caller, request, id, rank)
  ScheduleResponse { carriers: chosen.carriers, loads_mbps: chosen.replay().loads }
}
