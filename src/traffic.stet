// A month of the buyer's traffic.

pub const max_mbps = 1_000_000_000
pub const max_intervals = 31 * 24 * 12  // The longest month, sampled every five minutes.

pub type Mbps = Int where 0 <= it <= max_mbps

// The demand in each interval, in order of time. The intervals are of equal length.
pub type Samples = List<Mbps> where 1 <= it.size <= max_intervals

pub fn peak(demand: [Mbps]) -> Mbps {
  claim every mbps in demand { mbps <= result }
  claim result == 0 or demand.has(result)

  demand.max() else 0
}

expect peak([3, 9, 4]) == 9

// A change in traffic, in percent.
pub type Growth = Int where -100 <= it <= 1000

// Traffic that's ready to be steered.
pub type Month {
  pub readonly demand: List<Size>,
  pub readonly busiest_first: List<Size>,   // The intervals' positions. The earlier wins a tie.
  pub readonly falling_demand: List<Size>,  // Their demand, in that order.
}

// Scales each sample by `growth`, and rounds it up to a whole Mbps.
pub fn Month.new(samples: [Mbps], growth: Growth = 0) -> Month {
  claim result.demand.size == samples.size
  claim every at, mbps in samples { 0 <= result.demand[at] * 100 - mbps * (100 + growth) < 100 }

  // The peak comes first.
  claim result.falling_demand.size == samples.size
  claim every mbps in result.falling_demand { result.demand.has(mbps) }
  claim every mbps in result.demand { mbps <= result.falling_demand[0] }

  var positions = List<Size>.filled_by(samples.size, at => at)
  positions.sort_by_int(at => -samples[at])
  demand = samples.map(mbps => Size((mbps * (100 + growth)).ceil_div(100)))
  Month { demand, busiest_first: positions, falling_demand: positions.map(at => demand[at]) }
}

expect Month.new([3, 9, 4, 9]).busiest_first == [1, 3, 2, 0]
expect Month.new([0, 1, 10], growth: 10).demand == [0, 2, 11]
