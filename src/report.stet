// What a buyer is shown of a tender's results. These are plain functions of the stored rows, so
// that the claims can be about the very records that are sent.
import format { Flat }
import json { Json }
import ./growth { Forecast }
import ./outage { Outage }
import ./ranking { Combination, Offer }
import ./replay
import ./state { Results }
import ./tariff { Invoice, Money, Tariff, follows }
import ./traffic { Growth, Mbps, Month, Samples }
import ./worst

fn names_of(offers: [Offer], members: [Size]) -> List<Text> {
  require every member in members { member < offers.size }
  claim result.size == members.size
  claim every i, member in members { result[i] == offers[member].carrier }

  members.map(member => offers[member].carrier)
}

// `total` is none if the others lack the room.
pub data WorstResponse { carrier: Text, start: Size, total: Money? }
pub WorstResponse is Json { writes_null = true }

pub data RankedResponse is Json {
  rank: Size,
  carriers: List<Text>,
  recommended: Bool,
  total: Money,
  worst_outage: WorstResponse? = none,
}

pub data RankingResponse is Json {
  count: Int,
  recommended_count: Int,
  combinations: List<RankedResponse>,
}

// The row shows the combination that's stored at this rank, under its own carriers' names.
spec fn is_row_of(row: RankedResponse, results: Results, rank: Int) -> Bool {
  combination = results.combinations.get(rank - 1) else return false
  row.rank == rank
    and row.recommended == combination.is_recommended
    and row.total == combination.total
    and row.carriers.size == combination.members.size
    and every i, member in combination.members {
      results.offers.get(member) is some(offer) and row.carriers[i] == offer.carrier
    }
}

pub fn ranking_page(results: Results, offset: Size, limit: Size) -> RankingResponse {
  claim result.count == results.combinations.size
  claim result.recommended_count == results.combinations.count(it => it.is_recommended)
  claim result.combinations.size == min(limit, max(result.count - offset, 0))
  claim every i, row in result.combinations { is_row_of(row, results, offset + i + 1) }

  count = results.combinations.size
  var page = List<RankedResponse>()
  for at in offset..min(offset + limit, count) {
    combination = results.combinations[at]
    page.push(RankedResponse {
      rank: at + 1,
      carriers: names_of(results.offers, combination.members),
      recommended: combination.is_recommended,
      total: combination.total,
    })
  }

  recommended_count = results.combinations.count(it => it.is_recommended)
  RankingResponse { count, recommended_count, combinations: page }
}

// One ranked combination, with all that it takes to replay it.
pub data Chosen {
  rank: Size,
  carriers: List<Text>,
  tariffs: List<Tariff>,
  combination: Combination,
  traffic: Samples,
} where carriers.size == tariffs.size

// Returns none if there's no such rank.
pub fn choose(results: Results, traffic: Samples, rank: Size) -> Chosen? {
  claim (result is not none) == (1 <= rank <= results.combinations.size)
  claim if result is some(chosen) {
    chosen.rank == rank
      and chosen.traffic == traffic
      and chosen.combination == results.combinations[rank - 1]
      and chosen.carriers
        == chosen.combination.members.map(member => results.offers[member].carrier)
      and chosen.tariffs == chosen.combination.members.map(member => results.offers[member].tariff)
  }

  combination = try results.combinations.get(rank - 1)
  Chosen {
    rank,
    carriers: names_of(results.offers, combination.members),
    tariffs: ranking.tariffs_of(results.offers, combination.members),
    combination,
    traffic,
  }
}

fn Chosen.replay(self) -> replay.Replay {
  replay.run(@tariffs, Month.new(@traffic), @combination.plan)
}

// `loads_mbps` has a row for each interval, with a number for each of `carriers`.
pub data ScheduleResponse is Json { carriers: List<Text>, loads_mbps: List<List<Mbps>> }

pub fn Chosen.schedule(self) -> ScheduleResponse {
  claim result.carriers == @carriers and result.loads_mbps.size == @traffic.size
  claim every at, mbps in @traffic { replay.serves(result.loads_mbps[at], mbps, @tariffs) }

  ScheduleResponse { carriers: @carriers, loads_mbps: @replay().loads }
}

pub data InvoiceResponse is Json { carrier: Text, invoice: Flat<Invoice> }

fn Chosen.named(self, invoices: [Invoice]) -> List<InvoiceResponse> {
  List.filled_by(@carriers.size, i => {
    InvoiceResponse { carrier: @carriers[i], invoice: Flat(invoices[i]) }
  })
}

pub data CombinationResponse is Json {
  rank: Int,
  recommended: Bool,
  total: Money,
  invoices: List<InvoiceResponse>,
  forecasts: List<Forecast>,
}

pub fn Chosen.page(self, growths: [Growth]) -> CombinationResponse {
  claim result.rank == @rank and result.recommended == @combination.is_recommended

  // Each invoice is its own carrier's, for the loads that the schedule shows.
  claim result.invoices.size == @carriers.size
  claim every i, it in result.invoices {
    it.carrier == @carriers[i]
      and follows(
        it.invoice.value,
        @tariffs[i],
        @schedule().loads_mbps.map(row => row.get(i) else 0),
      )
  }

  claim result.total.units == result.invoices.sum(it => it.invoice.value.total.units)
  claim result.total == replay.run(@tariffs, Month.new(@traffic), @combination.plan).total

  claim result.forecasts.size == growths.size
  claim every i, percent in growths {
    result.forecasts[i] == growth.forecast(@tariffs, @traffic, percent)
  }

  replayed = @replay()
  CombinationResponse {
    rank: @rank,
    recommended: @combination.is_recommended,
    total: replayed.total,
    invoices: @named(replayed.invoices),
    forecasts: growths.map(percent => growth.forecast(@tariffs, @traffic, percent)),
  }
}

pub data OutageResponse is Json {
  carrier: Text,
  start: Int,
  intervals: Int,
  failover_order: List<Text>,
  total: Money,
  invoices: List<InvoiceResponse>,
}

pub fn Chosen.has_outage(self, asked: Outage) -> Bool {
  asked.down < @carriers.size and asked.start + asked.intervals <= @traffic.size
}

// This and `outage_page` return none if the others lack the room.
pub fn Chosen.outage_schedule(self, asked: Outage) -> ScheduleResponse? {
  require @has_outage(asked)
  claim (result is not none) == every at, mbps in @traffic {
    if asked.covers(at) {
      mbps <= @tariffs.without(asked.down).sum(it => it.capacity_mbps)
    }
  }

  claim if result is some(shown) {
    shown.carriers == @carriers
      and shown.loads_mbps.size == @traffic.size
      and every at, loads in shown.loads_mbps {
        replay.serves(loads, @traffic[at], @tariffs)
          and if asked.covers(at) {
            every i, load in loads {
              if i == asked.down { load == 0 } else { load >= @schedule().loads_mbps[at][i] }
            }
          } else {
            loads == @schedule().loads_mbps[at]
          }
      }
  }

  failover = try outage.run(@tariffs, @replay(), asked)
  ScheduleResponse { carriers: @carriers, loads_mbps: failover.month.loads }
}

pub fn Chosen.outage_page(self, asked: Outage) -> OutageResponse? {
  require @has_outage(asked)
  claim (result is none) == (@outage_schedule(asked) is none)
  claim outage.is_total_of(result?.total, asked, @tariffs, @replay())

  // Each invoice is its own carrier's, for the loads that the outage's schedule shows.
  claim if result is some(page) and @outage_schedule(asked) is some(shown) {
    page.invoices.size == @carriers.size
      and every i, it in page.invoices {
        it.carrier == @carriers[i]
          and follows(it.invoice.value, @tariffs[i], replay.loads_of(shown.loads_mbps, i))
      }
      and page.total.units == page.invoices.sum(it => it.invoice.value.total.units)
  }

  failover = try outage.run(@tariffs, @replay(), asked)
  OutageResponse {
    carrier: @carriers[asked.down],
    start: asked.start,
    intervals: asked.intervals,
    failover_order: failover.order.map(i => @carriers[i]),
    total: failover.month.total,
    invoices: @named(failover.month.invoices),
  }
}

fn Chosen.worst_outage(self, intervals: Size) -> WorstResponse {
  claim if worst.find(@tariffs, @replay(), intervals) returns it {
    result.carrier == @carriers[it.outage.down]
      and result.start == it.outage.start
      and result.total == it.total
  }

  found = worst.find(@tariffs, @replay(), intervals)
  WorstResponse {
    carrier: @carriers[found.outage.down],
    start: found.outage.start,
    total: found.total,
  }
}

// Adds each row's worst outage of this length.
pub fn RankingResponse.add_worst_outages(
  edit self,
  results: Results,
  traffic: Samples,
  intervals: Size,
) {
  claim @count == old @count and @recommended_count == old @recommended_count
  claim @combinations.size == (old @combinations).size
  claim every i, row in @combinations {
    row == RankedResponse { ..(old @combinations)[i], worst_outage: row.worst_outage }
      and choose(results, traffic, row.rank) is some(chosen)
      and row.worst_outage == some(chosen.worst_outage(intervals))
  }

  for edit row in @combinations {
    chosen = choose(results, traffic, row.rank) else panic("a page's rows are in the ranking")
    row.worst_outage = chosen.worst_outage(intervals)
  }
}

// A combination's page never recommends carriers that can't lose one of their number, and it shows
// the total that they were ranked by.
pub proof fn page_agrees_with_ranking(
  results: Results,
  traffic: Samples,
  max_carriers: Size,
  rank: Size,
  growths: [Growth],
) {
  require ranking.is_ranking(results.combinations, results.offers, Month.new(traffic), max_carriers)
  claim if choose(results, traffic, rank) is some(chosen) and chosen.page(growths) returns page {
    page.total == results.combinations[rank - 1].total
      and page.recommended == every down in 0..chosen.tariffs.size {
        every mbps in traffic {
          mbps <= chosen.tariffs.without(down).sum(it => it.capacity_mbps)
        }
      }
  }

  if choose(results, traffic, rank) is some(chosen) {
    month = Month.new(traffic)
    prove chosen.combination.is_recommended
      == ranking.fits_without_any(chosen.tariffs, month.demand)
  }
}

// No outage of that length costs more than the worst that's shown, or lacks room if that one has
// it.
pub proof fn no_outage_is_worse_than_shown(chosen: Chosen, asked: Outage) {
  require chosen.has_outage(asked)
  claim if chosen.worst_outage(asked.intervals) returns shown
      and chosen.outage_page(asked) returns replayed
      and shown.total is some(most) {
    replayed is some(page) and page.total <= most
  }

  if chosen.worst_outage(asked.intervals) returns shown
      and chosen.outage_page(asked) returns replayed {
    found = worst.find(chosen.tariffs, chosen.replay(), asked.intervals)
    prove shown.total == found.total
    prove outage.is_total_of(replayed?.total, asked, chosen.tariffs, chosen.replay())
    prove worst.is_as_bad(found, asked, replayed?.total)
  }
}

// The worst outage is one that can be asked for, and replaying it gives the same total, or no room.
pub proof fn worst_outage_replays_as_shown(chosen: Chosen, intervals: Size) {
  claim if chosen.worst_outage(intervals) returns shown {
    shown.start + intervals <= chosen.traffic.size and any down in 0..chosen.carriers.size {
      chosen.carriers[down] == shown.carrier
        and if chosen.outage_page(Outage { down, start: shown.start, intervals }) returns page {
          page?.total == shown.total
        }
    }
  }
}

// A recommended combination never gets `no_room`, and its worst outage always has a price.
pub proof fn recommended_combination_has_room(
  results: Results,
  traffic: Samples,
  max_carriers: Size,
  chosen: Chosen,
  asked: Outage,
) {
  require ranking.is_ranking(results.combinations, results.offers, Month.new(traffic), max_carriers)
  require choose(results, traffic, chosen.rank) == some(chosen), chosen.has_outage(asked)
  require chosen.combination.is_recommended
  claim if chosen.outage_schedule(asked) returns schedule { schedule is not none }
  claim if chosen.outage_page(asked) returns page { page is not none }
  claim if chosen.worst_outage(asked.intervals) returns shown { shown.total is not none }

  prove ranking.fits_without_any(chosen.tariffs, Month.new(traffic).demand)

  if chosen.replay() returns ordinary {
    every_outage_fits(asked, chosen.tariffs, ordinary, Month.new(traffic).demand)
    if chosen.worst_outage(asked.intervals) returns _ {
      found = worst.find(chosen.tariffs, ordinary, asked.intervals)
      every_outage_fits(found.outage, chosen.tariffs, ordinary, Month.new(traffic).demand)
    }
  }
}

proof fn every_outage_fits(
  asked: Outage,
  tariffs: [Tariff],
  ordinary: replay.Replay,
  demand: [Size],
) {
  require ranking.fits_without_any(tariffs, demand), asked.down < tariffs.size
  require replay.is_replay_of(ordinary, tariffs, demand)
  claim outage.fits_throughout(asked, tariffs, ordinary)
}
