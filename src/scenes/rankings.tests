// The ranking, and each combination's invoices, schedule and forecasts.
import json
import server/scenarios { Reply, kill, start }
import ../main { with_server }
import ../samples { flat, hard_month, tiered }
import ../tariff
import ./steps {
  TenderBody, enter, invite, open_tender, path_of, post_tender, sign_up, tender_body,
  wait_for_results,
}

fn repeated(demand: [Int], times: Size) -> List<Int> {
  List.filled_by(demand.size * times, at => demand[at % demand.size])
}

fn money_at(page: Reply, field: Str) -> tariff.Money {
  json.decode<tariff.Money>(page.json_at(field))
}

test "at closing the buyer gets the tariffs and the ranking, and a carrier gets neither"
    with scenarios {
  with_server(() => {
    ann = sign_up("ann")
    path = open_tender(ann)
    _ = enter(ann, path, "ed", flat(900, 1))
    cy = enter(ann, path, "cy", flat(1000, 2))
    _ = enter(ann, path, "di", flat(1000, 3))
    _ = sign_up("flo")
    expect invite(ann, path, "flo").status() == 201
    for part in ["offers", "combinations"] {
      expect ann.get("{path}/{part}").text_at("error") == "not_ranked"
    }

    wait_for_results(ann, path)
    offers = ann.get("{path}/offers")
    expect offers.int_at("offers.size") == 3 and offers.text_at("offers.2.carrier") == "ed"
    expect offers.json_at("offers.2.tariff") == json.encode(flat(900, 1))

    ranking = ann.get("{path}/combinations")
    expect ranking.int_at("count") == 6 and ranking.int_at("recommended_count") == 2
    expect ranking.json_at("combinations.0")
      == `{"rank":1,"carriers":["cy","di","ed"],"recommended":true,"total":100.00}`
    expect ranking.json_at("combinations.1")
      == `{"rank":2,"carriers":["cy","di"],"recommended":true,"total":200.00}`
    expect ann.get("{path}/combinations?offset=2&limit=1").json_at("combinations")
      == `[{"rank":3,"carriers":["cy","ed"],"recommended":false,"total":100.00}]`
    expect ann.get("{path}/combinations?offset=99").int_at("combinations.size") == 0
    for part in ["offers", "combinations"] { expect cy.get("{path}/{part}").status() == 404 }
  })
}

test "a tender is ranked with as many carriers as its buyer allowed" with scenarios {
  with_server(() => {
    ann = sign_up("ann")
    (entrants, limit, count) =
      each((5, 2, 15), (5, 3, 25), (5, 4, 30), (16, 2, 136), (16, 3, 696), (16, 4, 2516))
    path = path_of(post_tender(ann, TenderBody { ..tender_body(), max_carriers: limit }))
    for i in reverse 0..entrants { _ = enter(ann, path, "c{i.zero_pad(2)}", flat(1000, 1)) }
    wait_for_results(ann, path)

    ranking = ann.get("{path}/combinations")
    expect ann.get(path).int_at("max_carriers") == limit and ranking.int_at("count") == count
    expect ranking.int_at("combinations.size") == min(count, 50)
    for at in 0..min(count, 50) {
      expect ranking.int_at("combinations.{at}.carriers.size") <= limit
    }

    // The pairs all tie, so they're in order of their names.
    expect ranking.json_at("combinations.0.carriers") == `["c00","c01"]`
    expect ranking.json_at("combinations.{entrants - 1}.carriers") == `["c01","c02"]`
  })
}

test "a combination has an invoice for each carrier, and the schedule behind them" with scenarios {
  with_server(() => {
    ann = sign_up("ann")
    path = open_tender(ann, [100, 900, 40, 1000])
    cy = enter(ann, path, "cy", flat(1000, 2, unbilled: 25, commit: 10))
    _ = enter(ann, path, "di", tiered(1000, [(0, 0.5), (45, 0.085)], unbilled: 25))
    wait_for_results(ann, path)
    kill()
    start([])

    best = ann.get("{path}/combinations/1")
    expect best.json_at("total") == "46.33" and best.json_at("recommended") == "true"
    expect ann.get("{path}/combinations").json_at("combinations.0.total") == "46.33"
    expect best.text_at("invoices.0.carrier") == "cy"
      and best.json_at("invoices.0.total") == "20.00"
    expect best.text_at("invoices.1.carrier") == "di"
      and best.int_at("invoices.1.billed_mbps") == 90
    expect best.json_at("invoices.1.lines.1")
      == `{"from_mbps":45,"mbps":45,"price_per_mbps":0.0850,"amount":3.83}`

    expect ann.get("{path}/combinations/1/schedule").body
      == `{"carriers":["cy","di"],"loads_mbps":[[10,90],[810,90],[10,30],[10,990]]}`

    for rank in [-1, 0, 4] { expect ann.get("{path}/combinations/{rank}").status() == 404 }
    for part in ["1", "1/schedule"] { expect cy.get("{path}/combinations/{part}").status() == 404 }
  })
}

test "no page recommends carriers that can't lose one, even at rank 1" with scenarios {
  with_server(() => {
    ann = sign_up("ann")
    path = open_tender(ann)
    _ = enter(ann, path, "cy", flat(1000, 2))
    _ = enter(ann, path, "di", flat(999, 1))
    wait_for_results(ann, path)

    ranking = ann.get("{path}/combinations")
    expect ranking.int_at("count") == 2 and ranking.int_at("recommended_count") == 0
    for (rank, carriers, total) in [(1, 2, "100.00"), (2, 1, "1800.00")] {
      page = ann.get("{path}/combinations/{rank}?growth=0&growth=-1")
      expect page.int_at("rank") == rank and page.int_at("invoices.size") == carriers
      expect page.json_at("recommended") == "false" and page.json_at("total") == total

      // With a little less traffic the pair can lose a carrier, but one alone never can.
      expect page.json_at("forecasts.0.survives_outage") == "false"
      expect page.json_at("forecasts.1.survives_outage") == "{carriers == 2}"
    }
  })
}

test "a combination shows its cost at the usual growths, or at those asked for" with scenarios {
  with_server(() => {
    ann = sign_up("ann")
    path = open_tender(ann)
    for name in ["cy", "di"] { _ = enter(ann, path, name, flat(1000, 2)) }
    wait_for_results(ann, path)

    best = "{path}/combinations/1"
    usual = ann.get(best)
    expect usual.int_at("forecasts.size") == 7
    for at, percent in [-50, -25, -10, 10, 25, 50, 100] {
      expect usual.int_at("forecasts.{at}.growth_percent") == percent
      expect usual.int_at("forecasts.{at}.peak_mbps") == 1000 + 10 * percent
    }

    expect usual.json_at("forecasts.0")
      == `{"growth_percent":-50,"peak_mbps":500,"survives_outage":true,"total":100.00}`

    asked = ann.get("{best}?growth=0&growth=101")
    expect asked.json_at("forecasts.0.total") == asked.json_at("total")
    expect asked.json_at("forecasts.1")
      == `{"growth_percent":101,"peak_mbps":2010,"survives_outage":false,"total":null}`
    expect ann.get("{best}?growth=-101").status() == 400
    expect ann.get("{best}?{"growth=1&".repeat(21)}").status() == 400
  })
}

test "a dear carrier is billed for just the sliver that three carriers' bursts leave over"
    with scenarios {
  with_server(() => {
    ann = sign_up("ann")
    bursts: List<Int> = [10997678, 10009992, 10009801, 10009801, 10009801, 997678, 9992, 9973]
    path = open_tender(ann, repeated(bursts + List.filled(12, 9801), each(1, 446)))
    _ = enter(ann, path, "a", tiered(9893, [(0, 0.02), (4854, 0.01)], unbilled: 15))
    _ = enter(ann, path, "b", flat(987_976, 98.01, unbilled: 10))
    _ = enter(ann, path, "c", flat(10_000_000, 0.01, unbilled: 25))
    wait_for_results(ann, path)

    best = ann.get("{path}/combinations")
    expect best.json_at("combinations.0.carriers") == `["a","b","c"]`
    expect money_at(best, "combinations.0.total") <= 9848.55
  })
}

test "three carriers that are the cheapest by a little are ranked first" with scenarios {
  with_server(() => {
    ann = sign_up("ann")
    (offers, demand) = hard_month()
    path = open_tender(ann, repeated(demand.map(mbps => Int(mbps)), each(1, 446)))
    for offer in offers { _ = enter(ann, path, offer.carrier, offer.tariff) }
    _ = enter(ann, path, "d", flat(120_000, 0.175, unbilled: 0, commit: 120_000))
    wait_for_results(ann, path)

    expect ann.get("{path}/combinations").json_at("combinations.0.carriers") == `["a","b","c"]`
    best = ann.get("{path}/combinations/1?growth=1")
    expect best.json_at("recommended") == "true" and money_at(best, "total") <= 20591.43
    expect money_at(best, "forecasts.0.total") >= money_at(best, "total")
  })
}
