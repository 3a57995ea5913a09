// What buyers and carriers do, for the scenes in this folder and in main.tests.
import json { Json }
import server/scenarios { Reply, TestClient, anonymous, as_user, becomes_true, wait }
import ../samples { flat, tiered }
import ../tariff { Tariff }

// Accounts.

pub fn password_of(name: Str) -> Text { "{name.percent_encode()} password" }

fn post_form(route: Str, name: Str, password: Str) -> Reply {
  body = "name={name.percent_encode()}&password={password.percent_encode()}"
  anonymous().post(route, body, :form)
}

pub fn post_join(name: Str, as_form: Bool = false) -> Reply {
  password = password_of(name)
  if as_form { return post_form("/join", name, password) }
  anonymous().post("/join", json.object().put("name", name).put("password", password).finish())
}

pub fn post_login(name: Str, password: Str) -> Reply { post_form("/login", name, password) }

pub fn sign_up(name: Str) -> TestClient { as_user(name).with_login(post_join(name, as_form: true)) }

pub fn log_in(name: Str) -> TestClient {
  as_user(name).with_login(post_login(name, password_of(name)))
}

// Tenders.

// Twenty intervals, of which two are bursts.
const bursty: List<Int> = [
  100, 100, 100, 900, 100, 100, 100, 100, 100, 100, 100, 100, 100, 100, 1000, 100, 100, 100, 100,
  100,
]

// Its types are looser than the route's, so that a test can send what should be refused.
pub data TenderBody { title: Text, closes_at: Text, traffic_mbps: List<Int>, max_carriers: Int? }
pub TenderBody is Json

pub fn tender_body(demand: [Int] = bursty, closes_in: Duration = 1h) -> TenderBody {
  closes_at = "{Clock.now() + closes_in}"
  TenderBody { title: "Transit", closes_at, traffic_mbps: copy demand, max_carriers: none }
}

pub fn post_tender(buyer: TestClient, body: TenderBody) -> Reply {
  buyer.post("/tenders", json.encode(body))
}

pub fn path_of(opened: Reply) -> Text { "/tenders/{opened.text_at("id")}" }

// Returns the new tender's path. Its title names its buyer, so that a test can see where it ends
// up.
pub fn open_tender(buyer: TestClient, demand: [Int] = bursty, closes_in: Duration = 1h) -> Text {
  title = "Transit for {buyer.name}"
  path_of(post_tender(buyer, TenderBody { ..tender_body(demand, closes_in), title }))
}

pub fn wait_for_results(buyer: TestClient, path: Str, closes_in: Duration = 1h) {
  wait(closes_in)
  expect becomes_true(15m, () => buyer.get(path).text_at("status") == "ranked")
}

// Carriers.

pub fn invite(buyer: TestClient, path: Str, name: Str) -> Reply {
  buyer.post("{path}/carriers", json.object().put("name", name).finish())
}

pub fn take_back(buyer: TestClient, path: Str, name: Str) -> Reply {
  buyer.delete("{path}/carriers?name={name.percent_encode()}")
}

pub fn seal(carrier: TestClient, path: Str, tariff: Tariff) -> Reply {
  carrier.put("{path}/tariff", json.encode(tariff))
}

// Signs up a carrier, who is invited and seals this tariff.
pub fn enter(buyer: TestClient, path: Str, name: Str, tariff: Tariff) -> TestClient {
  carrier = sign_up(name)
  expect invite(buyer, path, name).status() == 201 and seal(carrier, path, tariff).status() == 204
  carrier
}

// North and south seal README.md's tariffs. Returns the tender's path, and north.
pub fn open_readme_tender(buyer: TestClient) -> (Text, TestClient) {
  path = open_tender(buyer, [100, 900, 40, 1000])
  north = enter(buyer, path, "north", flat(1000, 2, unbilled: 25, commit: 10))
  _ = enter(buyer, path, "south", tiered(1000, [(0, 0.5), (45, 0.085)], unbilled: 25))
  (path, north)
}

// Replies.

pub fn expect_bad_field(refused: Reply, field: Str) {
  expect refused.status() == 400 and refused.text_at("field") == field
}

// What a carrier gets from every route that reads, or that names this tender.
pub fn every_reply(carrier: TestClient, path: Str) -> List<Text> {
  var replies = List<Text>()
  for (method, pattern) in scenarios.served_routes() {
    if method != "GET" and not pattern.starts_with("/tenders/:id") { continue }
    body = match method {
      "PUT" => json.encode(flat(1000, 1))
      "POST" => `{"name":"south"}`
      else => ""
    }

    query = if pattern.contains("/outage") { "?carrier=west&start=0&intervals=1" } else { "" }
    target = pattern.replace("/tenders/:id", path).replace(":rank", "1")
    reply = carrier.call(method, target + query, body)
    headers = reply.header_text.lines().filter(line => not line.starts_with("date:"))
    replies.push("{method} {pattern}: {headers} {reply.body}")
  }

  replies
}
