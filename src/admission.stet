// Decides whether the server can take another tender. Its three reasons to refuse one are here.
//
// A tender's whole footprint is set aside when it's opened, and stays so until it's deleted. So
// what's sealed or ranked later never needs more, and a restart changes nothing. It doesn't shrink
// to fit, since anyone can measure what's free, and that would give away how many carriers sealed
// and when a ranking ended.
import error
import runtime
import server/saved_state { Tx }
import ./closing
import ./state { State, Terms, max_tenders }

// These are in bytes, and are none if there's no limit or the runtime can't tell.
pub data Memory { limit: Int?, used: Int? }

pub fn read_memory() -> Memory {
  Memory { limit: runtime.read(:memory_limit), used: runtime.read(:memory_long_lived) }
}

// Fails with 507 if the user of this change can't open a tender on these terms.
pub fn check_new_tender(state: State, tx: Tx, memory: Memory, terms: Terms) {
  if memory.is_over_share(state.total_footprint() + terms.footprint())
      or memory.is_filled_by_other_things()
      or is_line_full(closing.jobs_in_line(tx, tx.user_id)) {
    fail error.new(507, "there's no room for another tender", code: "memory")
  }
}

// The store refuses every addition once three quarters of the memory is in use. So tenders get
// under half, which leaves the rest for the program, its accounts and its requests.
fn Memory.is_over_share(self, footprints: Int) -> Bool {
  @limit is some(limit) and footprints > (limit - (16 << 20)) / 2
}

// Tenders alone never take two thirds. If other things have, those that are open need what's left.
fn Memory.is_filled_by_other_things(self) -> Bool {
  @limit is some(limit) and @used is some(used) and used > limit / 3 * 2
}

// A deleted tender gives its memory back at once, but its job stays until it reaches the front of
// its buyer's line. So those jobs need a limit of their own, which lets a buyer delete a whole
// quota of waiting tenders and open new ones in their place.
const max_leftover_jobs = max_tenders

// Each tender that the buyer still has accounts for one job at most.
fn is_line_full(jobs: Int) -> Bool { jobs >= max_tenders + max_leftover_jobs }
