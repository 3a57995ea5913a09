// What one party mustn't learn of another's tariff, traffic or ranking.
import server/scenarios { TestClient, anonymous, day, wait }
import server/two_worlds
import ../main { with_server }
import ../samples { flat }
import ./steps {
  enter, every_reply, invite, open_tender, path_of, post_tender, seal, sign_up, take_back,
  tender_body, wait_for_results,
}

// The status that a caller is shown on a tender, and on their newest invitation.
fn statuses_shown(caller: TestClient, path: Str) -> List<Text> {
  [caller.get(path).text_at("status"), caller.get("/invitations").text_at("tenders.0.status")]
}

// This runs in two worlds, with a different tariff in each. The others then try every route, and
// the test fails if they're sent anything different.
test "before closing, neither the buyer nor a rival can tell what was sealed" with scenarios {
  two_worlds.run(with_server, worlds => {
    ann = sign_up("ann")
    path = open_tender(ann, closes_in: 30 * day)
    (cy, di) = (enter(ann, path, "cy", flat(1000, 2)), enter(ann, path, "di", flat(1000, 2)))
    _ = worlds.secretly_either(
      owner: cy,
      outsiders: [ann, di, anonymous()],
      () => seal(cy, path, flat(1000, 1)),
      () => seal(cy, path, flat(700, 3, unbilled: 10, commit: 50)),
    )
  })
}

// The first tariff would win, and the second can't carry the peak.
test "after closing, a rival still can't tell what was sealed, or how it ranked" with scenarios {
  two_worlds.run(with_server, worlds => {
    ann = sign_up("ann")
    path = open_tender(ann, closes_in: 1m)
    (cy, di) = (enter(ann, path, "cy", flat(1000, 2)), enter(ann, path, "di", flat(1000, 2)))
    _ = worlds.secretly_either(
      owner: cy,
      outsiders: [di, anonymous()],
      () => seal(cy, path, flat(1000, 1)),
      () => seal(cy, path, flat(700, 3, unbilled: 10, commit: 50)),
    )

    wait(5m)
    expect ann.get(path).text_at("status") == "ranked"
    expect di.get(path).text_at("status") == "closed"
    expect di.delete("{path}/tariff").status() == 409
    worlds.also_get(["{path}/combinations/1", "{path}/combinations/3/schedule"])
    for route in ["outage", "outage/schedule"] {
      worlds.also_get(["{path}/combinations/1/{route}?carrier=cy&start=0&intervals=1"])
    }
  })
}

test "a rival can't tell whether a carrier has sealed at all" with scenarios {
  two_worlds.run(with_server, worlds => {
    (ann, cy) = (sign_up("ann"), sign_up("cy"))
    path = open_tender(ann, closes_in: 30 * day)
    di = enter(ann, path, "di", flat(1000, 2))
    expect invite(ann, path, "cy").status() == 201
    _ = worlds.secretly(
      owner: cy,
      outsiders: [di, anonymous()],
      () => seal(cy, path, flat(1000, 1)),
    )
  })
}

test "a carrier learns nothing of the traffic but its peak and its length" with scenarios {
  two_worlds.run(with_server, worlds => {
    (ann, cy) = (sign_up("ann"), sign_up("cy"))
    opened = worlds.secretly_either(
      owner: ann,
      outsiders: [cy, anonymous()],
      () => post_tender(ann, tender_body([900, 100, 100], closes_in: 1m)),
      () => post_tender(ann, tender_body([700, 800, 900], closes_in: 1m)),
    )

    path = path_of(opened)
    expect invite(ann, path, "cy").status() == 201 and seal(cy, path, flat(1000, 2)).status() == 204
    wait(5m)
    expect ann.get(path).text_at("status") == "ranked"
    expect cy.get(path).text_at("status") == "closed"
    expect cy.delete("{path}/tariff").status() == 409
    expect take_back(cy, path, "cy").status() == 404
    expect take_back(anonymous(), path, "cy").status() == 401
  })
}

test "a carrier is shown that a ranked tender has closed, whether or not it sealed" with scenarios {
  with_server(() => {
    (cdn, south) = (sign_up("cdn"), sign_up("south"))
    path = open_tender(cdn, [100])
    west = enter(cdn, path, "west", flat(100, 2, unbilled: 0))
    expect invite(cdn, path, "south").status() == 201
    expect cdn.get(path).text_at("status") == "open"
    for carrier in [west, south] { expect statuses_shown(carrier, path) == ["open", "open"] }

    wait_for_results(cdn, path)
    ranking = cdn.get("{path}/combinations")
    expect ranking.int_at("count") == 1 and ranking.json_at("combinations.0.total") == "200.00"
    for carrier in [west, south] { expect statuses_shown(carrier, path) == ["closed", "closed"] }
  })
}

test "a buyer that invites itself is shown that its tender is ranked" with scenarios {
  with_server(() => {
    (cdn, west) = (sign_up("cdn"), sign_up("west"))
    path = open_tender(cdn, [100])
    for name in ["cdn", "west"] { expect invite(cdn, path, name).status() == 201 }
    wait_for_results(cdn, path)
    expect cdn.get("/tenders").text_at("tenders.0.status") == "ranked"
    expect statuses_shown(cdn, path) == ["ranked", "ranked"]
    expect statuses_shown(west, path) == ["closed", "closed"]
  })
}

test "no reply to a carrier changes when the ranking finishes" with scenarios {
  with_server(() => {
    (cdn, south) = (sign_up("cdn"), sign_up("south"))

    // A buyer's tenders are ranked one at a time, so these keep the last one `replaying`.
    deadline = Clock.now() + 1m
    for _ in 0..99 { _ = open_tender(cdn, [100], deadline - Clock.now()) }
    path = open_tender(cdn, [100], deadline + 5ms - Clock.now())
    west = enter(cdn, path, "west", flat(100, 2, unbilled: 0))
    expect invite(cdn, path, "south").status() == 201
    carrier = each(west, south)

    wait(deadline - Clock.now())
    while cdn.get(path).text_at("status") == "open" {}
    while_replaying = every_reply(carrier, path)
    expect carrier.get("{path}/combinations").status() == 404
    expect cdn.get(path).text_at("status") == "replaying"

    wait_for_results(cdn, path, 0s)
    for i, reply in every_reply(carrier, path) { expect reply == while_replaying[i] }
  })
}
