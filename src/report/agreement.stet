// Proves that the pages agree with the ranking, and with each other. None of this runs.
part of report

// A combination's page never recommends carriers that can't lose one of their number, and it shows
// the total that they were ranked by.
pub proof fn page_agrees_with_ranking(
  results: Results,
  traffic: Samples,
  max_carriers: Size,
  rank: Size,
  growths: [Growth],
) {
  require ranking.is_ranking(results.combinations, results.offers, Month.new(traffic), max_carriers)
  claim if choose(results, traffic, rank) is some(chosen) and chosen.page(growths) returns page {
    page.total == results.combinations[rank - 1].total
      and page.recommended == every down in 0..chosen.tariffs.size {
        every mbps in traffic {
          mbps <= chosen.tariffs.without(down).sum(it => it.capacity_mbps)
        }
      }
  }

  if choose(results, traffic, rank) is some(chosen) {
    month = Month.new(traffic)
    prove chosen.combination.is_recommended
      == ranking.fits_without_any(chosen.tariffs, month.demand)
  }
}

// No outage of that length costs more than the worst that's shown, or lacks room if that one has
// it.
pub proof fn no_outage_is_worse_than_shown(chosen: Chosen, asked: Outage) {
  require chosen.has_outage(asked)
  claim if chosen.worst_outage(asked.intervals) returns shown
      and chosen.outage_page(asked) returns replayed
      and shown.total is some(most) {
    replayed is some(page) and page.total <= most
  }

  if chosen.worst_outage(asked.intervals) returns shown
      and chosen.outage_page(asked) returns replayed {
    found = worst.find(chosen.tariffs, chosen.replay(), asked.intervals)
    prove shown.total == found.total
    prove outage.is_total_of(replayed?.total, asked, chosen.tariffs, chosen.replay())
    prove worst.is_as_bad(found, asked, replayed?.total)
  }
}

// The worst outage is one that can be asked for, and replaying it gives the same total, or no room.
pub proof fn worst_outage_replays_as_shown(chosen: Chosen, intervals: Size) {
  claim if chosen.worst_outage(intervals) returns shown {
    shown.start + intervals <= chosen.traffic.size and any down in 0..chosen.carriers.size {
      chosen.carriers[down] == shown.carrier
        and if chosen.outage_page(Outage { down, start: shown.start, intervals }) returns page {
          page?.total == shown.total
        }
    }
  }
}

// A recommended combination never gets `no_room`, and its worst outage always has a price.
pub proof fn recommended_combination_has_room(
  results: Results,
  traffic: Samples,
  max_carriers: Size,
  chosen: Chosen,
  asked: Outage,
) {
  require ranking.is_ranking(results.combinations, results.offers, Month.new(traffic), max_carriers)
  require choose(results, traffic, chosen.rank) == some(chosen), chosen.has_outage(asked)
  require chosen.combination.is_recommended
  claim if chosen.outage_schedule(asked) returns schedule { schedule is not none }
  claim if chosen.outage_page(asked) returns page { page is not none }
  claim if chosen.worst_outage(asked.intervals) returns shown { shown.total is not none }

  prove ranking.fits_without_any(chosen.tariffs, Month.new(traffic).demand)

  if chosen.replay() returns ordinary {
    every_outage_fits(asked, chosen.tariffs, ordinary, Month.new(traffic).demand)
    if chosen.worst_outage(asked.intervals) returns _ {
      found = worst.find(chosen.tariffs, ordinary, asked.intervals)
      every_outage_fits(found.outage, chosen.tariffs, ordinary, Month.new(traffic).demand)
    }
  }
}

proof fn every_outage_fits(
  asked: Outage,
  tariffs: [Tariff],
  ordinary: replay.Replay,
  demand: [Size],
) {
  require ranking.fits_without_any(tariffs, demand), asked.down < tariffs.size
  require replay.is_replay_of(ordinary, tariffs, demand)
  claim outage.fits_throughout(asked, tariffs, ordinary)
}
