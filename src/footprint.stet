// A tender's *footprint* is the most memory that it could ever take. admission.stet sets that much
// aside for it.
import ./bursts { most_bursts }

// These are in bytes, and were rounded up from the built server's memory.
const per_tender = 4096   // Its terms, their index entries and its job.
const per_sample = 8      // A long list may take twice what its items do.
const per_carrier = 2048  // Its invitation, its tariff, and the copy of that in the results.
const per_combination = 288
const per_burst = 20

// Supposes that all of the `invited` seal, and that every combination of them is ranked.
pub fn in_bytes(intervals: Size, invited: Size, max_carriers: Size) -> Size {
  var bytes = per_tender + intervals * per_sample + invited * per_carrier
  var combinations = 1
  for size in 1..=max_carriers {
    combinations = combinations * (invited - size + 1) / size
    bytes += combinations * (per_combination + min(most_bursts(size), intervals) * per_burst)
  }

  bytes
}
