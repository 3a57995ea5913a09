// What a combination would cost if the traffic grew or shrank.
import json { Json }
import ./ranking
import ./replay
import ./steering
import ./tariff { Money, Tariff }
import ./traffic { Growth, Mbps, Month, Samples }

pub data Forecast {
  growth_percent: Growth,
  peak_mbps: Size,
  survives_outage: Bool,
  total: Money?,  // None if the carriers can't carry the peak, even when they're all up.
}

pub Forecast is Json { writes_null = true }

// Every sample fits in this much capacity once it has grown.
spec fn fits(samples: [Mbps], growth_percent: Int, capacity: Int) -> Bool {
  every mbps in samples { mbps * (100 + growth_percent) <= capacity * 100 }
}

// What it means for a forecast to be right about the load. It calls none of the code.
pub spec fn is_sized_rightly(forecast: Forecast, tariffs: [Tariff], samples: [Mbps]) -> Bool {
  percent = forecast.growth_percent
  fits(samples, percent, forecast.peak_mbps)
    and not fits(samples, percent, forecast.peak_mbps - 1)
    and (forecast.total is not none) == fits(samples, percent, tariffs.sum(it => it.capacity_mbps))
    and forecast.survives_outage == every down in 0..tariffs.size {
      fits(samples, percent, tariffs.without(down).sum(it => it.capacity_mbps))
    }
}

// The tariffs stay as they were sealed, and the traffic is steered afresh.
pub fn forecast(tariffs: [Tariff], samples: Samples, growth_percent: Growth) -> Forecast {
  claim result.growth_percent == growth_percent and is_sized_rightly(result, tariffs, samples)
  claim if result.total is some(total) {
    grown = Month.new(samples, growth_percent)
    total == replay.run(tariffs, grown, steering.cheapest_plan(tariffs, grown)).total
  }

  // The buyer is never told that it's safe to depend on a single carrier, or on carriers that are
  // full even while they're all up.
  claim if result.survives_outage and tariffs.size == 1 { result.peak_mbps == 0 }
  claim if result.survives_outage and tariffs.size >= 1 { result.total is not none }

  month = Month.new(samples, growth_percent)
  var total: Money? = none
  if replay.can_carry(tariffs, month) {
    total = replay.run(tariffs, month, steering.cheapest_plan(tariffs, month)).total
  }

  Forecast {
    growth_percent,
    peak_mbps: month.falling_demand[0],
    survives_outage: ranking.survives_outage(tariffs, month),
    total,
  }
}
