// A scene runs the real server on a simulated network, disk and clock. This file starts the server
// for them, and has the two that try every route. The rest are in scenes/, by subject.
import server/access_test { Customer }
import server/request_search
import server/scenarios { day, start }
import server/verbs { Verbs }
import ./samples { flat }
import ./scenes/steps { enter, invite, log_in, open_tender, seal, sign_up, wait_for_results }

pub fn with_server(scenario: fn()) { scenarios.run(main, scenario) }

fn add_earlier_join(edit router: http.Router<Text>) {
  router.write("POST /join", (_: http.Anyone<http.NoLimit>, request: http.Request) => {
    members.sign_up_by_name(request, database)
  })
}

// Stands in for the releases that let anyone join under a name with an @, or outside ASCII.
fn serve_earlier_join() {
  with saved_state.Store = database.open() {
    http.serve(
      "127.0.0.1",
      8090,
      http.Config {},
      sign_in,
      http.coded_errors,
      add_earlier_join,
      store: database.upkeep(),
    )
  }
}

fn either_release() -> u8 {
  if Env.get("RELEASE") != "earlier" { return main() }
  serve_earlier_join() catch _ { return 1 }
  0
}

// The scene begins on today's server, with accounts that were made under these names before it.
pub fn with_earlier_accounts(names: [Text], scenario: fn()) {
  scenarios.run(either_release, settings: ["RELEASE=earlier"], () => {
    for name in names { _ = sign_up(name) }
    start(["RELEASE=current"])
    scenario()
  })
}

// Creates one buyer and a carrier. The next two tests find each route by themselves. If one of them
// can't make a request work, send that route one here.
fn set_up_customer(name: Str) -> Customer {
  (buyer, spare) = (sign_up(name), log_in(name))
  path = open_tender(buyer, closes_in: day)
  carrier = enter(buyer, path, "{name}-carrier", flat(1000, 2))

  // The buyer bids too, so that every route has something to show them.
  expect invite(buyer, path, name).status() == 201
  capacity = 100_000_000 + name.bytes.sum(byte => Int(byte))  // This tells the customers' apart.
  expect seal(buyer, path, flat(capacity, 1)).status() == 204

  ranked = open_tender(buyer, closes_in: 5s)
  expect invite(buyer, ranked, carrier.name).status() == 201
  expect seal(carrier, ranked, flat(1000, 2)).status() == 204
  _ = enter(buyer, ranked, "{name}-backup", flat(1000, 3))
  wait_for_results(buyer, ranked, 5s)
  for route in ["outage", "outage/schedule"] {
    query = "carrier={carrier.name}&start=0&intervals=1"
    expect buyer.get("{ranked}/combinations/1/{route}?{query}").status() == 200
  }

  Customer {
    people: [buyer, carrier],
    leavers: [(spare, spare.new_request("POST", "/logout", ""))],
  }
}

test "each route keeps customers apart" with scenarios {
  set_time_limit(5m)

  // Carriers serve many buyers, so any buyer may invite any account by its name.
  access_test.run(with_server, set_up_customer, [
    :shared_input("POST /tenders/:id/carriers", "name"),
  ])
}

// This sends thousands of generated requests, and fails if one breaks a rule in state.stet, causes
// a panic or gets a 500.
test "no sequence of requests breaks a rule" (seed: request_search.Seed) with scenarios {
  request_search.run(with_server, seed, set_up_customer)
}
