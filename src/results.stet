// The routes by which a buyer reads a tender's results.
import json { Json }
import server/http { Request, SignedIn }
import server/verbs { Verbs }
import ./access
import ./state { database }
import ./tariff { Money, Tariff }

pub fn add_routes(edit router: http.Router<Text>) {
  router.read("GET /tenders/:id/offers", list_offers)
  router.read("GET /tenders/:id/combinations", list_combinations)
}

data OfferResponse is Json { carrier: Text, tariff: Tariff }
data OffersResponse is Json { offers: List<OfferResponse> }

fn list_offers(caller: SignedIn<Text>, request: Request, id: Str) -> OffersResponse {
  database.read(request, state => {
    offers = access.own_results(state, access.viewer_for(caller), id).offers
    OffersResponse {
      offers: offers.map(it => OfferResponse { carrier: it.carrier, tariff: it.tariff }),
    }
  })
}

data RankedResponse is Json { rank: Int, carriers: List<Text>, recommended: Bool, total: Money }

data RankingResponse is Json {
  count: Int,
  recommended_count: Int,
  combinations: List<RankedResponse>,
}

type PageSize = Int where 1 <= it <= 200
data Wanted is http.Query { offset: Size = 0, limit: PageSize = 50 }

fn list_combinations(
  caller: SignedIn<Text>,
  request: Request,
  id: Str,
  wanted: Wanted,
) -> RankingResponse {
  database.read(request, state => {
    results = access.own_results(state, access.viewer_for(caller), id)
    count = results.combinations.size
    var page = List<RankedResponse>()
    for at in wanted.offset..min(wanted.offset + wanted.limit, count) {
      combination = results.combinations[at]
      page.push(RankedResponse {
        rank: at + 1,
        carriers: combination.members.map(member => results.offers[member].carrier),
        recommended: combination.is_recommended,
        total: combination.total,
      })
    }

    recommended_count = results.combinations.count(it => it.is_recommended)
    RankingResponse { count, recommended_count, combinations: page }
  })
}
