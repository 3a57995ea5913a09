// Closes each tender at its deadline, and then ranks it in the background.
import cores
import error
import tasks
import server/http
import server/jobs
import server/private_rows { Private }
import server/saved_state { Tx }
import ./access { Unsealed }
import ./ranking
import ./state { database, Results, State }
import ./traffic { Month }

// A job holds a tender's id. Its owner is the buyer, so that buyers take turns.
data Replays {}
Replays is jobs.Queue { name = "replays" }

pub fn add_work(edit router: http.Router<Text>) {
  router.background(() => jobs.when_due(database, s => s.tenders.times(it => it.closes), close))

  // The slowest tender that's been found took 83 seconds before there was a second search, which
  // can nearly double that. These limits allow for it, and for a slow machine.
  options = jobs.Options {
    max_concurrent: 2,
    max_concurrent_per_owner: 1,
    try_timeout: 30m,
    limits: tasks.Limits { cpu: :total(10m) },
  }

  router.background(() => Replays {}.run(database, :one_peer, rank_tender, save, options))
}

// The closing is saved, so setting the clock back can't reopen a tender whose tariffs were seen.
fn close(edit state: State, edit tx: Tx, id: Str) {
  var tender = state.tenders.get(id) else panic("a row that's due is there")
  if tender.status != :open or tx.now < tender.terms.closes_at { panic("the tender isn't due") }
  tender.status = :replaying
  Replays {}.add(edit tx, tender.buyer, id)
  state.tenders.put(id, tender)
}

// Each job costs its buyer a turn, so this drops those that have nothing left to rank. It can only
// reach the front of the buyer's line, so it's called whenever that may have changed.
pub fn drop_spent_jobs(state: State, edit tx: Tx, buyer: Str) {
  while Replays {}.first_for(tx, buyer) is some(job) {
    if state.tenders.get(job.value)?.status == some(:replaying) { return }
    Replays {}.cancel(edit tx, job)
  }
}

// This includes the jobs of deleted tenders that haven't been dropped yet.
pub fn jobs_in_line(tx: Tx, buyer: Str) -> Int { Replays {}.count_for(tx, buyer) }

// Returns none if the tender has been deleted.
pub fn rank_tender(job: jobs.Job<Text>) -> Results? {
  claim before results_for(given) {
    last access.unseal(_, id) returned some(unsealed) and id == job.value and given == unsealed
  }

  claim if succeeds and result is some(results) {
    any results_for(_) returned made { results == made }
  }

  unsealed = try access.unseal(database.state(), job.value)
  results = tasks.cancel_when(
    () => cores.compute(() => results_for(unsealed)),
    () => wait_until_deleted(job.value),
  )

  if results is none and not is_deleted(job.value) {
    fail error.unavailable("the replay was interrupted")
  }

  results
}

fn is_deleted(id: Str) -> Bool { not database.state().tenders.has(id) }

fn wait_until_deleted(id: Str) {
  while not is_deleted(id) and tasks.sleep(100ms) is :woke {}
}

fn results_for(tender: Unsealed) -> Results {
  claim result.offers == tender.offers
  claim ranking.is_ranking(
    result.combinations,
    tender.offers,
    Month.new(tender.traffic),
    tender.max_carriers,
  )

  combinations = ranking.rank(tender.offers, Month.new(tender.traffic), tender.max_carriers)
  Results { offers: tender.offers, combinations }
}

fn save(edit state: State, edit tx: Tx, id: Text, answer: Results?) {
  claim if answer is some(results) and (old state).tenders.get(id) is some(tender) {
    state.results.row(id) == some(Private(tender.buyer, results))
  }

  results = answer else return
  var tender = state.tenders.get(id) else return  // It was deleted during the replay.
  if tender.status != :replaying { panic("a tender has one job, which is added at closing") }
  tender.status = :ranked
  state.results.insert(id, Private(tender.buyer, results))
  state.tenders.put(id, tender)
  drop_spent_jobs(state, edit tx, tender.buyer)
}
