// Replaying a combination with one carrier down, and finding its worst outage.
import server/scenarios { Reply, TestClient }
import ../main { with_server }
import ../samples { flat }
import ../tariff
import ./steps {
  enter, expect_bad_field, open_readme_tender, open_tender, sign_up, wait_for_results,
}

// Rank 1 will be all three carriers at 90.00, and rank 2 north and west. Returns the tender's path,
// and west.
fn open_three_way_tender(buyer: TestClient) -> (Text, TestClient) {
  path = open_tender(buyer, [110, 110, 20, 100])
  _ = enter(buyer, path, "east", flat(100, 3, unbilled: 25, commit: 20))
  _ = enter(buyer, path, "north", flat(100, 1, unbilled: 25, commit: 10))
  (path, enter(buyer, path, "west", flat(120, 2, unbilled: 25, commit: 10)))
}

// The scene is given the buyer, and the path of the ranking.
fn with_three_way_ranking(scenario: fn(TestClient, Str)) {
  with_server(() => {
    ann = sign_up("ann")
    (path, _) = open_three_way_tender(ann)
    wait_for_results(ann, path)
    scenario(ann, "{path}/combinations")
  })
}

fn invoice_totals(page: Reply) -> List<Text> {
  List.filled_by(page.int_at("invoices.size"), i => page.json_at("invoices.{i}.total"))
}

test "an outage fails over in the cheapest order, and changes only its own intervals"
    with scenarios {
  with_three_way_ranking((ann, ranking) => {
    query = "carrier=west&start=3&intervals=1"
    page = ann.get("{ranking}/1/outage?{query}")
    expect page.body.starts_with(
      `{"carrier":"west","start":3,"intervals":1,"failover_order":["north","east"],"total":160.00,`
    )
    expect invoice_totals(page) == ["60.00", "80.00", "20.00"]
    expect page.json_at("invoices.0") == ann.get("{ranking}/1").json_at("invoices.0")
    expect ann.get("{ranking}/1/outage/schedule?{query}").body
      == `{"carriers":["east","north","west"],"loads_mbps":[[90,10,10],[20,80,10],[20,0,0],[20,80,0]]}`
  })
}

test "failover orders that tie go to the first, and a carrier that's down keeps its commitment"
    with scenarios {
  with_three_way_ranking((ann, ranking) => {
    east = "carrier=east&start=2&intervals=1"
    expect ann.get("{ranking}/1/outage/schedule?{east}").json_at("loads_mbps.2") == "[0,10,10]"
    tied = ann.get("{ranking}/1/outage?{east}")
    expect tied.json_at("failover_order") == `["north","west"]` and tied.json_at("total") == "90.00"

    west = "carrier=west&start=0&intervals=2"
    expect ann.get("{ranking}/1/outage/schedule?{west}").json_at("loads_mbps")
      == "[[100,10,0],[20,90,0],[20,0,0],[20,10,70]]"
    page = ann.get("{ranking}/1/outage?{west}")
    expect page.json_at("failover_order") == `["east","north"]` and page.json_at("total") == "90.00"
    expect page.int_at("invoices.2.usage_mbps") == 0 and page.json_at("invoices.2.total") == "20.00"
  })
}

test "an outage can last all month, and asking about one changes nothing" with scenarios {
  with_three_way_ranking((ann, ranking) => {
    before = ["1", "1/schedule"].map(part => ann.get("{ranking}/{part}").body)
    rows = scenarios.stored_rows()

    query = "carrier=north&start=0&intervals=4"
    page = ann.get("{ranking}/1/outage?{query}")
    expect page.json_at("failover_order") == `["west","east"]` and page.json_at("total") == "230.00"
    expect invoice_totals(page) == ["60.00", "10.00", "160.00"]
    expect ann.get("{ranking}/1/outage/schedule?{query}").json_at("loads_mbps")
      == "[[100,0,10],[20,0,90],[20,0,0],[20,0,80]]"

    expect ["1", "1/schedule"].map(part => ann.get("{ranking}/{part}").body) == before
    expect scenarios.stored_rows() == rows
  })
}

test "a combination that isn't recommended can be tried, and is refused where it lacks the room"
    with scenarios {
  with_three_way_ranking((ann, ranking) => {
    expect ann.get("{ranking}/2").json_at("recommended") == "false"
    expect ann.get("{ranking}/2/outage?carrier=west&start=3&intervals=1").json_at("total")
      == "120.00"
    for route in ["outage", "outage/schedule"] {
      refused = ann.get("{ranking}/2/{route}?carrier=west&start=1&intervals=3")
      expect refused.status() == 409 and refused.text_at("error") == "no_room"
    }
  })
}

const bad_outages: List<(Text, Text)> = [
  ("carrier=east&start=0&intervals=1", "carrier"),
  ("carrier=WEST&start=0&intervals=1", "carrier"),
  ("carrier=&start=0&intervals=1", "carrier"),
  ("start=0&intervals=1", "carrier"),
  ("carrier=west&start=4&intervals=1", "start"),
  ("carrier=west&start=-1&intervals=1", "start"),
  ("carrier=west&start=x&intervals=1", "start"),
  ("carrier=west&intervals=1", "start"),
  ("carrier=west&start=3&intervals=2", "intervals"),
  ("carrier=west&start=0&intervals=0", "intervals"),
  ("carrier=west&start=3&intervals=9223372036854775807", "intervals"),
  ("carrier=west&start=0&intervals=", "intervals"),
  ("carrier=west&start=0", "intervals"),
]

test "an outage's missing or bad parameter is named" with scenarios {
  with_three_way_ranking((ann, ranking) => {
    for (query, field) in bad_outages {
      for route in ["outage", "outage/schedule"] {
        expect_bad_field(ann.get("{ranking}/2/{route}?{query}"), field)
      }
    }
  })
}

test "outages are the buyer's alone, once the tender is ranked" with scenarios {
  with_server(() => {
    ann = sign_up("ann")
    (path, west) = open_three_way_tender(ann)
    route = each("outage", "outage/schedule")
    asked = "{path}/combinations/1/{route}?carrier=west&start=3&intervals=1"
    worst = "{path}/combinations?outage_intervals={each(1, 5)}"
    expect ann.get(worst).text_at("error") == "not_ranked"
    expect ann.get(asked).status() == 409 and ann.get(asked).text_at("error") == "not_ranked"
    expect west.get(asked).status() == 404

    wait_for_results(ann, path)
    expect ann.get(asked).status() == 200 and west.get(asked).status() == 404
    expect west.get(asked.replace("west", "nobody")).status() == 404
    expect west.get(worst).status() == 404
    expect ann.get(asked.replace("/1/", "/6/")).status() == 404
  })
}

test "each row shows its worst outage when it's asked for, and is otherwise the same"
    with scenarios {
  with_three_way_ranking((ann, ranking) => {
    (usual, asked) = (ann.get(ranking), ann.get("{ranking}?outage_intervals=1"))
    expect not usual.contains("worst_outage")

    var without = asked.body
    rows = [
      ("north", 1, "210.00"),
      ("west", 0, "null"),
      ("east", 0, "null"),
      ("west", 0, "null"),
      ("west", 0, "null"),
    ]
    for at, (carrier, first, total) in rows {
      shown = asked.json_at("combinations.{at}.worst_outage")
      expect shown == "\{\"carrier\":\"{carrier}\",\"start\":{first},\"total\":{total}}"
      without = without.replace(",\"worst_outage\":{shown}", "")
    }

    expect without == usual.body
    expect ann.get("{ranking}?outage_intervals=1&offset=2&limit=1").json_at("combinations")
      == "[{asked.json_at("combinations.2")}]"
    expect ann.get("{ranking}?outage_intervals=2").json_at("combinations.0.worst_outage")
      == `{"carrier":"north","start":0,"total":210.00}`
    expect ann.get("{ranking}?outage_intervals=4").json_at("combinations.0.worst_outage")
      == `{"carrier":"north","start":0,"total":230.00}`
  })
}

test "the length of the worst outages has to fit the month, even for an empty page" with scenarios {
  with_three_way_ranking((ann, ranking) => {
    for length in ["5", "0", "-1", "1.5", "", "5&offset=99"] {
      expect_bad_field(ann.get("{ranking}?outage_intervals={length}"), "outage_intervals")
    }
  })
}

test "README.md's tender replays its worst outage at the total that was shown" with scenarios {
  with_server(() => {
    cdn = sign_up("cdn")
    (path, _) = open_readme_tender(cdn)
    wait_for_results(cdn, path)

    ranking = cdn.get("{path}/combinations?outage_intervals=1")
    expect ranking.json_at("combinations.0.total") == "46.33"
    expect ranking.json_at("combinations.0.worst_outage")
      == `{"carrier":"south","start":3,"total":1646.33}`
    worst = cdn.get("{path}/combinations/1/outage?carrier=south&start=3&intervals=1")
    expect worst.json_at("total") == "1646.33" and invoice_totals(worst) == ["1620.00", "26.33"]
    mild = cdn.get("{path}/combinations/1/outage?carrier=north&start=0&intervals=1")
    expect mild.json_at("total") == "47.18"
  })
}

test "a malformed parameter is refused first, and one that doesn't fit the tender last"
    with scenarios {
  with_server(() => {
    cdn = sign_up("cdn")
    (path, north) = open_readme_tender(cdn)
    route = "{path}/combinations/1/{each("outage", "outage/schedule")}"
    for caller in [cdn, north] {
      expect_bad_field(caller.get("{route}?carrier=north&start=x&intervals=1"), "start")
    }

    unfitting = "{route}?carrier=west&start=9&intervals=9"
    early = cdn.get(unfitting)
    expect early.status() == 409 and early.text_at("error") == "not_ranked"
    expect north.get(unfitting).status() == 404

    wait_for_results(cdn, path)
    expect_bad_field(cdn.get(unfitting), "carrier")
    expect north.get(unfitting).status() == 404
    expect_bad_field(cdn.get("{route}?carrier=north&start=9&intervals=9"), "start")
  })
}

test "names decide between schedules of the same cost, and so decide the worst outage"
    with scenarios {
  (percents, last_loads, worst) = each(
    ([50, 25], "[700,100]", `{"carrier":"south","start":1,"total":1500.00}`),
    ([25, 50], "[100,700]", `{"carrier":"south","start":3,"total":4000.00}`),
  )

  with_server(() => {
    cdn = sign_up("cdn")
    path = open_tender(cdn, [800, 200, 200, 800])
    for i, name in ["north", "south"] {
      _ = enter(cdn, path, name, flat(1000, 5, unbilled: tariff.Percent(percents[i]), commit: 100))
    }

    wait_for_results(cdn, path)
    ranking = cdn.get("{path}/combinations?outage_intervals=1")
    expect ranking.json_at("combinations.0.carriers") == `["north","south"]`
    expect ranking.json_at("combinations.0.total") == "1000.00"
    expect ranking.json_at("combinations.0.worst_outage") == worst
    expect cdn.get("{path}/combinations/1/schedule").json_at("loads_mbps")
      == "[[700,100],[100,100],[100,100],{last_loads}]"
  })
}
