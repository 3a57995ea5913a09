import ./samples { flat }

fn forecast_at(percent: Growth) -> (Size, Bool, Money?) {
  tariffs = [flat(1000, 1, unbilled: 25, commit: 20), flat(1000, 2, unbilled: 25)]
  found = forecast(tariffs, [100, 100, 500, 800], percent)
  (found.peak_mbps, found.survives_outage, found.total)
}

test "shrinking traffic saves money down to the commitment" {
  expect forecast_at(0) == (800, true, 100)
  expect forecast_at(-50) == (400, true, 50)
  expect forecast_at(-90) == (80, true, 20)
  expect forecast_at(-100) == (0, true, 20)
}

test "growing traffic loses its spare carrier first, and then doesn't fit" {
  expect forecast_at(25) == (1000, true, 125)
  expect forecast_at(26) == (1008, false, 126)

  // The peak takes both unbilled intervals, so the next busiest is billed.
  expect forecast_at(150) == (2000, false, 1500)
  expect forecast_at(151) == (2008, false, none)
}

test "traffic can grow past the largest sample" {
  largest = traffic.max_mbps
  expect forecast(List.filled(4, flat(largest, 10_000)), [largest], 300).total == 40_000_000_000_000
  expect forecast(List.filled(4, flat(largest, 10_000)), [largest], 1000).total is none
}

test "a single carrier doesn't survive an outage, unless the traffic has gone" {
  percent = each(-100, -99, 0, 1000)
  expect forecast([flat(1000, 1)], [1], percent).survives_outage == (percent == -100)
}
