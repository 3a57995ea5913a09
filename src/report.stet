// What a buyer is shown of a tender's results. These are plain functions of the stored rows, so
// that the claims can be about the very records that are sent.
//
// The pages are in report/, and this file finds the combination that they show.
part report/ranking_page, report/combination_page, report/outage_pages, report/agreement

import format { Flat }
import json { Json }
import ./growth { Forecast }
import ./outage { Outage }
import ./ranking { Combination, Offer }
import ./replay
import ./state { Results }
import ./tariff { Invoice, Money, Tariff, follows }
import ./traffic { Growth, Mbps, Month, Samples }
import ./worst

fn names_of(offers: [Offer], members: [Size]) -> List<Text> {
  require every member in members { member < offers.size }
  claim result.size == members.size
  claim every i, member in members { result[i] == offers[member].carrier }

  members.map(member => offers[member].carrier)
}

// One ranked combination, with all that it takes to replay it.
pub data Chosen {
  rank: Size,
  carriers: List<Text>,
  tariffs: List<Tariff>,
  combination: Combination,
  traffic: Samples,
} where carriers.size == tariffs.size

// Returns none if there's no such rank.
pub fn choose(results: Results, traffic: Samples, rank: Size) -> Chosen? {
  claim (result is not none) == (1 <= rank <= results.combinations.size)
  claim if result is some(chosen) {
    chosen.rank == rank
      and chosen.traffic == traffic
      and chosen.combination == results.combinations[rank - 1]
      and chosen.carriers
        == chosen.combination.members.map(member => results.offers[member].carrier)
      and chosen.tariffs == chosen.combination.members.map(member => results.offers[member].tariff)
  }

  combination = try results.combinations.get(rank - 1)
  Chosen {
    rank,
    carriers: names_of(results.offers, combination.members),
    tariffs: ranking.tariffs_of(results.offers, combination.members),
    combination,
    traffic,
  }
}

fn Chosen.replay(self) -> replay.Replay {
  replay.run(@tariffs, Month.new(@traffic), @combination.plan)
}
