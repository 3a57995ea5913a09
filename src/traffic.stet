// A month of the buyer's traffic.

pub const max_mbps = 1_000_000_000
pub const max_intervals = 31 * 24 * 12  // The longest month, sampled every five minutes.

pub type Mbps = Int where 0 <= it <= max_mbps

// The demand in each interval, in order of time. The intervals are of equal length.
pub type Samples = List<Mbps> where 1 <= it.size <= max_intervals

pub fn peak(demand: [Mbps]) -> Mbps {
  claim every mbps in demand { mbps <= result }
  claim result == 0 or demand.has(result)

  demand.max() else 0
}

expect peak([3, 9, 4]) == 9
