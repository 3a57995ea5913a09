// Shares the server's memory out among tenders.
//
// A tender is given room for all that it could ever hold when it's opened, and keeps that until
// it's deleted. So what's sealed or ranked later never needs more, and a restart changes nothing.
// The room doesn't shrink to fit, since anyone can measure what's free, and that would give away
// how many carriers sealed and when a ranking ended.
import runtime
import ./bursts { most_bursts }
import ./state { Terms, max_invitations }

// These are in bytes, and were rounded up from the built server's memory.
const per_tender = 4096   // Its terms, their index entries and its job.
const per_sample = 8      // A long list may take twice what its items do.
const per_carrier = 2048  // Its invitation, its tariff, and the copy of that in the results.
const per_combination = 288
const per_burst = 20

pub fn needed_for(terms: Terms) -> Size {
  var bytes = per_tender + terms.intervals * per_sample + max_invitations * per_carrier
  var combinations = 1
  for size in 1..=terms.max_carriers {
    combinations = combinations * (max_invitations - size + 1) / size
    bytes += combinations * (per_combination + min(most_bursts(size), terms.intervals) * per_burst)
  }

  bytes
}

// The store refuses every addition once three quarters of the memory is in use. So tenders get
// under half, which leaves the rest for the program, its accounts and its requests.
fn share_of(memory_limit: Int) -> Int { (memory_limit - (16 << 20)) / 2 }

expect share_of(512 << 20) == 248 << 20

// The bytes that all tenders together may be given, or none if the memory has no limit.
pub fn for_tenders() -> Int? {
  limit = try runtime.read(:memory_limit)

  // Tenders alone never take this much. If other things have, those that are open need what's left.
  if runtime.read(:memory_long_lived) is some(used) and used > limit / 3 * 2 { return 0 }
  share_of(limit)
}
