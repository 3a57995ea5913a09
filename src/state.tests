// These tests break each rule in `State.rules` on purpose. The routes never do, so nothing else
// would notice if a rule were weakened or removed.
import ./samples { flat }

const deadline = Moment.epoch() + 1h
const in_time = deadline - 1ms

fn tender_of(buyer: Str) -> Tender {
  terms = Terms {
    buyer_name: buyer,
    title: "Transit",
    closes_at: deadline,
    max_carriers: 3,
    intervals: 1,
    peak_mbps: 5,
  }

  Tender { buyer, terms }
}

fn traffic_of(buyer: Str, mbps: Mbps) -> Private<Traffic> { Private(buyer, Traffic([mbps])) }

// Ann has an open tender, "t", for which Cy has sealed a tariff.
fn open_state() -> State {
  var state = State {}
  state.tenders.insert("t", tender_of("ann"))
  state.traffic.insert("t", traffic_of("ann", 5))
  state.invite("cy")
  state.tariffs.insert(("t", "cy"), Private("cy", flat(10, 1)))
  state
}

fn State.invite(edit self, carrier: Str) {
  @invitations.put(("t", carrier), Invitation { name: carrier })
}

fn State.set_status(edit self, status: Status) {
  _ = @tenders.update("t", tender => { tender.status = status })
}

fn closed_state() -> State {
  var state = open_state()
  state.set_status(:replaying)
  state
}

fn State.save_results(edit self, owner: Str, offers: [Offer] = []) {
  @set_status(:ranked)
  @results.put("t", Private(owner, Results { offers: copy offers, combinations: [] }))
}

fn State.allows(self, user_id: Str, now: Moment, make_edit: fn(edit State)) -> Bool {
  var after = copy self, tx = saved_state.fake_tx(user_id, now)
  make_edit(edit after)
  saved_state.run_rules(self, after, edit tx)
  tx.broken_rule is none
}

test "only its buyer adds or removes a tender" {
  user = each("ann", "bo", "")
  expect open_state().allows(user, in_time, state => state.remove_tender("t")) == (user == "ann")
  expect open_state().allows(user, in_time, state => state.tenders.insert("u", tender_of("ann")))
    == (user == "ann")
}

test "a tender's terms and buyer are fixed" {
  expect not open_state().allows("bo", in_time, state => state.tenders.put("t", tender_of("bo")))
  expect not open_state().allows("ann", in_time, state => {
    _ = state.tenders.update("t", tender => { tender.terms.closes_at += 1h })
  })
}

test "traffic is the buyer's, and comes and goes with its tender" {
  expect not open_state().allows("ann", in_time, state => state.traffic.remove("t"))
  expect not open_state()
    .allows("ann", in_time, state => state.traffic.put("t", traffic_of("ann", 6)))

  owner = each("ann", "bo")
  is_allowed = open_state().allows("ann", in_time, state => {
    state.tenders.insert("u", tender_of("ann"))
    state.traffic.insert("u", traffic_of(owner, 5))
  })

  expect is_allowed == (owner == "ann")
}

test "a buyer invites or takes that back, and a carrier leaves, while the tender is open" {
  (user, now) = (each("ann", "bo", "cy"), each(in_time, deadline))
  expect open_state().allows(user, now, state => state.invite("bo"))
    == (user == "ann" and now == in_time)
  expect open_state().allows(user, now, state => {
    state.invitations.remove(("t", "cy"))
    state.tariffs.remove(("t", "cy"))
  }) == (user == "cy" and now == in_time)

  var unsealed = open_state()
  unsealed.tariffs.remove(("t", "cy"))
  expect unsealed.allows(user, now, state => state.invitations.remove(("t", "cy")))
    == (user != "bo" and now == in_time)
}

test "only its carrier changes a tariff, while the tender is open" {
  (user, now) = (each("ann", "bo", "cy", ""), each(in_time, deadline))
  may_change = user == "cy" and now == in_time
  cheaper = Private("cy", flat(10, 0.5))
  expect open_state().allows(user, now, state => state.tariffs.put(("t", "cy"), cheaper))
    == may_change
  expect open_state().allows(user, now, state => state.tariffs.remove(("t", "cy"))) == may_change
}

test "a tariff belongs to a carrier that's invited" {
  for remover in ["ann", "cy"] {
    expect not open_state().allows(remover, in_time, state => state.invitations.remove(("t", "cy")))
  }

  (user, owner) = each(("bo", "bo"), ("cy", "ann"))
  expect not open_state()
    .allows(user, in_time, state => { state.tariffs.put(("t", user), Private(owner, flat(10, 1))) })
}

test "a tender closes no sooner than its deadline, and never reopens" {
  now = each(in_time, deadline)
  expect open_state().allows("", now, state => state.set_status(:replaying)) == (now == deadline)
  expect not open_state().allows("", now, state => state.save_results("ann"))
  expect not closed_state().allows("", now, state => state.set_status(each(:open, :ranked)))
}

test "setting the clock back doesn't let a closed tender's tariff change" {
  expect not closed_state().allows("cy", in_time, state => state.tariffs.remove(("t", "cy")))
}

test "results are the buyer's, and are saved once" {
  owner = each("ann", "cy")
  expect closed_state().allows("", deadline, state => state.save_results(owner)) == (owner == "ann")

  var ranked = closed_state()
  ranked.save_results("ann")
  other = Offer { carrier: "cy", tariff: flat(10, 1) }
  expect not ranked.allows("", deadline, state => state.save_results("ann", [other]))
  expect not ranked.allows("ann", deadline, state => state.results.remove("t"))
  expect ranked.allows("ann", deadline, state => state.remove_tender("t"))
}

test "a tender has at most 16 carriers" {
  total = each(16, 17)
  expect open_state().allows("ann", in_time, state => for i in 1..total { state.invite("{i}") })
    == (total == 16)
}

test "a buyer has at most 100 tenders" {
  total = each(100, 101)
  is_allowed = open_state().allows("ann", in_time, state => {
    for i in 1..total { state.tenders.insert("{i}", tender_of("ann")) }
  })

  expect is_allowed == (total == 100)
}

test "a removed buyer's tenders are deleted, and nobody else's are" {
  var state = open_state(), tx = saved_state.fake_tx("ann", in_time)
  state.tenders.insert("u", tender_of("bo"))
  state.remove_member(edit tx, "ann")
  expect state.tenders.all().keys() == ["u"]
    and state.traffic.size() == 0
    and state.invitations.size() == 0
    and state.tariffs.size() == 0
}

test "a removed carrier leaves a tender only if it's still open" {
  now = each(in_time, deadline)
  var state = open_state(), tx = saved_state.fake_tx("cy", now)
  state.remove_member(edit tx, "cy")
  expect state.invitations.has(("t", "cy")) == (now == deadline)
  expect state.tariffs.has(("t", "cy")) == (now == deadline)
}
