// A page of the ranking, and the worst outage that each of its rows may show.
part of report

// `total` is none if the others lack the room.
pub data WorstResponse { carrier: Text, start: Size, total: Money? }
pub WorstResponse is Json { writes_null = true }

pub data RankedResponse is Json {
  rank: Size,
  carriers: List<Text>,
  recommended: Bool,
  total: Money,
  worst_outage: WorstResponse? = none,
}

pub data RankingResponse is Json {
  count: Int,
  recommended_count: Int,
  combinations: List<RankedResponse>,
}

// The row shows the combination that's stored at this rank, under its own carriers' names.
spec fn is_row_of(row: RankedResponse, results: Results, rank: Int) -> Bool {
  combination = results.combinations.get(rank - 1) else return false
  row.rank == rank
    and row.recommended == combination.is_recommended
    and row.total == combination.total
    and row.carriers.size == combination.members.size
    and every i, member in combination.members {
      results.offers.get(member) is some(offer) and row.carriers[i] == offer.carrier
    }
}

pub fn ranking_page(results: Results, offset: Size, limit: Size) -> RankingResponse {
  claim result.count == results.combinations.size
  claim result.recommended_count == results.combinations.count(it => it.is_recommended)
  claim result.combinations.size == min(limit, max(result.count - offset, 0))
  claim every i, row in result.combinations { is_row_of(row, results, offset + i + 1) }

  count = results.combinations.size
  var page = List<RankedResponse>()
  for at in offset..min(offset + limit, count) {
    combination = results.combinations[at]
    page.push(RankedResponse {
      rank: at + 1,
      carriers: names_of(results.offers, combination.members),
      recommended: combination.is_recommended,
      total: combination.total,
    })
  }

  recommended_count = results.combinations.count(it => it.is_recommended)
  RankingResponse { count, recommended_count, combinations: page }
}

fn Chosen.worst_outage(self, intervals: Size) -> WorstResponse {
  claim if worst.find(@tariffs, @replay(), intervals) returns it {
    result.carrier == @carriers[it.outage.down]
      and result.start == it.outage.start
      and result.total == it.total
  }

  found = worst.find(@tariffs, @replay(), intervals)
  WorstResponse {
    carrier: @carriers[found.outage.down],
    start: found.outage.start,
    total: found.total,
  }
}

// Adds each row's worst outage of this length.
pub fn RankingResponse.add_worst_outages(
  edit self,
  results: Results,
  traffic: Samples,
  intervals: Size,
) {
  claim @count == old @count and @recommended_count == old @recommended_count
  claim @combinations.size == (old @combinations).size
  claim every i, row in @combinations {
    row == RankedResponse { ..(old @combinations)[i], worst_outage: row.worst_outage }
      and choose(results, traffic, row.rank) is some(chosen)
      and row.worst_outage == some(chosen.worst_outage(intervals))
  }

  for edit row in @combinations {
    chosen = choose(results, traffic, row.rank) else panic("a page's rows are in the ranking")
    row.worst_outage = chosen.worst_outage(intervals)
  }
}
