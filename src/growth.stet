// What a combination would cost if the traffic grew or shrank.
import json { Json }
import ./ranking
import ./replay
import ./steering
import ./tariff { Money, Tariff }
import ./traffic { Growth, Month, Samples }

pub data Forecast {
  growth_percent: Growth,
  peak_mbps: Size,
  survives_outage: Bool,
  total: Money?,  // None if the carriers can't carry the peak, even when they're all up.
}

pub Forecast is Json { writes_null = true }

// The tariffs stay as they were sealed, and the traffic is steered afresh.
pub fn forecast(tariffs: [Tariff], samples: Samples, growth_percent: Growth) -> Forecast {
  month = Month.new(samples, growth_percent)
  var total: Money? = none
  if replay.can_carry(tariffs, month) {
    total = replay.run(tariffs, month, steering.cheapest_plan(tariffs, month)).total
  }

  Forecast {
    growth_percent,
    peak_mbps: month.falling_demand[0],
    survives_outage: ranking.survives_outage(tariffs, month),
    total,
  }
}
