// Taking back an invitation.
import json
import tasks
import server/scenarios { TestClient, anonymous, day, kill, power_loss, start, wait }
import server/two_worlds
import ../main { with_server }
import ../samples { flat }
import ./steps {
  enter, every_reply, expect_bad_field, invite, open_readme_tender, open_tender, seal, sign_up,
  take_back, wait_for_results,
}

// Each carrier that's listed, and whether it has sealed. They're in the order that they joined.
fn carriers_of(buyer: TestClient, path: Str) -> List<(Text, Bool)> {
  list = buyer.get("{path}/carriers")
  List.filled_by(list.int_at("carriers.size"), i => {
    (list.text_at("carriers.{i}.name"), list.json_at("carriers.{i}.has_sealed") == "true")
  })
}

// Who is listed in README.md's tender.
const both_sealed: List<(Text, Bool)> = [("north", true), ("south", true)]

// Waits for README.md's tender to be ranked, and expects its usual totals.
fn expect_readme_ranking(buyer: TestClient, path: Str) {
  wait_for_results(buyer, path)
  ranking = buyer.get("{path}/combinations")
  expect List.filled_by(ranking.int_at("count"), i => ranking.json_at("combinations.{i}.total"))
    == ["46.33", "95.18", "1800.00"]
}

test "a stranger who was invited by mistake is shut out, even after a crash" with scenarios {
  with_server(() => {
    cdn = sign_up("cdn")
    (path, _) = open_readme_tender(cdn)
    n0rth = sign_up("n0rth")
    expect invite(cdn, path, "n0rth").status() == 201 and n0rth.get(path).status() == 200
    expect take_back(cdn, path, "n0rth").status() == 204
    for restarts in [false, true] {
      if restarts {
        kill()
        start([])
      }

      expect carriers_of(cdn, path) == both_sealed
      expect n0rth.get("/invitations").int_at("tenders.size") == 0
      expect n0rth.get(path).status() == 404 and seal(n0rth, path, flat(1000, 1)).status() == 404
    }

    // It's no longer there to be taken back, until it's invited again.
    expect take_back(cdn, path, "n0rth").status() == 404
    expect invite(cdn, path, "n0rth").status() == 201 and n0rth.get(path).status() == 200
    expect take_back(cdn, path, "n0rth").status() == 204
    expect_readme_ranking(cdn, path)
  })
}

test "the name to take back has to be sent, and spelled as it's listed" with scenarios {
  with_server(() => {
    cdn = sign_up("cdn")
    (path, north) = open_readme_tender(cdn)
    (_, west) = (sign_up("n0rth"), sign_up("west"))
    expect invite(cdn, path, "n0rth").status() == 201
    for name in ["N0RTH", "nobody", ""] { expect take_back(cdn, path, name).status() == 404 }
    for caller in [cdn, north, west] { expect_bad_field(caller.delete("{path}/carriers"), "name") }

    expect carriers_of(cdn, path) == both_sealed + [("n0rth", false)]
  })
}

test "only the buyer takes back an invitation" with scenarios {
  with_server(() => {
    cdn = sign_up("cdn")
    (path, north) = open_readme_tender(cdn)
    (n0rth, west) = (sign_up("n0rth"), sign_up("west"))
    expect invite(cdn, path, "n0rth").status() == 201
    for caller in [north, n0rth, west] { expect take_back(caller, path, "n0rth").status() == 404 }
    expect carriers_of(cdn, path) == both_sealed + [("n0rth", false)]
    expect take_back(cdn, path, "n0rth").status() == 204
  })
}

test "after the deadline it's too late to take back an invitation, whatever the name"
    with scenarios {
  with_server(() => {
    cdn = sign_up("cdn")
    (path, _) = open_readme_tender(cdn)
    west = sign_up("west")
    expect invite(cdn, path, "west").status() == 201
    wait_for_results(cdn, path)
    for name in ["west", "nobody", "north"] {
      late = take_back(cdn, path, name)
      expect late.status() == 409 and late.text_at("error") == "closed"
      expect take_back(west, path, name).status() == 404
    }

    expect carriers_of(cdn, path) == both_sealed + [("west", false)]
    expect_readme_ranking(cdn, path)
  })
}

test "taking back an invitation frees its place, and leaves the carrier's others" with scenarios {
  with_server(() => {
    ann = sign_up("ann")
    (full, second) = (open_tender(ann), open_tender(ann))
    transit = sign_up("A&B Transit")
    for path in [full, second] { expect invite(ann, path, "A&B Transit").status() == 201 }
    for i in 2..=17 { _ = sign_up("carrier{i}") }
    for i in 2..=16 { expect invite(ann, full, "carrier{i}").status() == 201 }

    expect invite(ann, full, "carrier17").status() == 409
    expect ann.delete("{full}/carriers?name=A%26B%20Transit").status() == 204
    expect invite(ann, full, "carrier17").status() == 201
    expect invite(ann, full, "A&B Transit").status() == 409
    left = transit.get("/invitations")
    expect left.int_at("tenders.size") == 1 and "/tenders/{left.text_at("tenders.0.id")}" == second
  })
}

test "a carrier that has sealed stays invited until it withdraws its tariff" with scenarios {
  with_server(() => {
    ann = sign_up("ann")
    path = open_tender(ann)
    cy = enter(ann, path, "cy", flat(1000, 2))
    rows = scenarios.stored_rows()
    refused = take_back(ann, path, "cy")
    expect refused.status() == 409 and refused.text_at("error") == "has_sealed"
    expect scenarios.stored_rows() == rows

    expect cy.delete("{path}/tariff").status() == 204 and take_back(ann, path, "cy").status() == 204
    expect carriers_of(ann, path).is_empty()
  })
}

test "a buyer that takes back its own invitation is still the buyer" with scenarios {
  with_server(() => {
    cdn = sign_up("cdn")
    (path, _) = open_readme_tender(cdn)
    expect invite(cdn, path, "cdn").status() == 201 and take_back(cdn, path, "cdn").status() == 204
    expect "/tenders/{cdn.get("/tenders").text_at("tenders.0.id")}" == path
    expect cdn.get(path).status() == 200 and cdn.get("{path}/traffic").status() == 200
    expect cdn.get("/invitations").int_at("tenders.size") == 0
    expect carriers_of(cdn, path) == both_sealed
    expect_readme_ranking(cdn, path)
  })
}

test "a buyer that takes back its own invitation withdraws its own tariff, and no other"
    with scenarios {
  with_server(() => {
    cdn = sign_up("cdn")
    (path, _) = open_readme_tender(cdn)
    other = open_tender(cdn)
    for it in [path, other] {
      expect invite(cdn, it, "cdn").status() == 201 and seal(cdn, it, flat(1000, 1)).status() == 204
    }

    expect take_back(cdn, path, "cdn").status() == 204
    expect cdn.get("{path}/tariff").status() == 404 and cdn.get("{other}/tariff").status() == 200
    expect seal(cdn, path, flat(1000, 1)).status() == 404
    if each(false, true) {
      expect invite(cdn, path, "cdn").status() == 201
      expect carriers_of(cdn, path).has(("cdn", false))
    }

    wait_for_results(cdn, path)
    expect cdn.get("{path}/offers").int_at("offers.size") == 2
    expect cdn.get("{path}/combinations").json_at("combinations.0.total") == "46.33"
  })
}

test "a carrier whose invitation was taken back gets the same replies as a stranger"
    with scenarios {
  with_server(() => {
    (ann, stranger) = (sign_up("ann"), sign_up("di"))
    path = open_tender(ann)
    _ = enter(ann, path, "south", flat(1000, 2))
    west = enter(ann, path, "west", flat(1000, 1))
    expect west.delete("{path}/tariff").status() == 204
    expect take_back(ann, path, "west").status() == 204
    expect every_reply(west, path) == every_reply(stranger, path)

    wait_for_results(ann, path)
    expect every_reply(west, path) == every_reply(stranger, path)
    expect ann.get("{path}/offers").int_at("offers.size") == 1
  })
}

test "repeating a write doesn't get a carrier back in, or take out one that's invited again"
    with scenarios {
  with_server(() => {
    (ann, cy) = (sign_up("ann"), sign_up("cy"))
    path = open_tender(ann)
    (ann_once, cy_once) =
      (ann.with_header("idempotency-key", "k"), cy.with_header("idempotency-key", "k"))
    expect invite(ann, path, "cy").status() == 201
    expect seal(cy_once, path, flat(1000, 1)).status() == 204
    expect cy.delete("{path}/tariff").status() == 204
    expect take_back(ann_once, path, "cy").status() == 204

    repeat = seal(cy_once, path, flat(1000, 1))
    expect repeat.status() == 204 and repeat.body == "" and cy.get("{path}/tariff").status() == 404

    expect invite(ann, path, "cy").status() == 201
    expect take_back(ann_once, path, "cy").status() == 204
    expect take_back(ann_once, path, "di").text_at("error") == "key_reused"
    expect carriers_of(ann, path) == [("cy", false)]
  })
}

test "a rival can't tell that an invitation was taken back" with scenarios {
  two_worlds.run(with_server, worlds => {
    (ann, _) = (sign_up("ann"), sign_up("cy"))
    path = open_tender(ann, closes_in: 30 * day)
    di = enter(ann, path, "di", flat(1000, 2))
    expect invite(ann, path, "cy").status() == 201
    taken =
      worlds.secretly(owner: ann, outsiders: [di, anonymous()], () => take_back(ann, path, "cy"))
    expect taken.status() == 204 and take_back(di, path, "cy").status() == 404
  })
}

test "whatever fails as an invitation is taken back, the buyer is told the truth" with scenarios {
  with_server(() => {
    (ann, cy) = (sign_up("ann"), sign_up("cy"))
    path = open_tender(ann, closes_in: day)
    expect invite(ann, path, "cy").status() == 201
    reply = simulate(() => take_back(ann, path, "cy"))
    power_loss()
    start([])

    is_listed = not carriers_of(ann, path).is_empty()
    if reply.end is :status(204) { expect not is_listed }
    if reply.end is :status(400..=499 | 507) { expect is_listed }
    expect cy.get(path).status() == if is_listed { 200 } else { 404 }
    expect seal(cy, path, flat(1000, 1)).status() == if is_listed { 204 } else { 404 }
  })
}

test "of a tariff and a taking back that race, just one is accepted" with scenarios {
  with_server(() => {
    (ann, cy) = (sign_up("ann"), sign_up("cy"))
    path = open_tender(ann)
    expect invite(ann, path, "cy").status() == 201
    delay = Duration.from_ms(each(0, 4, 8))
    statuses = simulate(only: [], () => {
      tasks.map_index(2, i => {
        wait(if i == 0 { delay } else { 4ms })
        if i == 0 {
          take_back(ann, path, "cy").status()
        } else {
          seal(cy, path, flat(1000, 1)).status()
        }
      })
    })

    wait_for_results(ann, path)
    offers = ann.get("{path}/offers").int_at("offers.size")
    expect (statuses == [204, 404] and offers == 0) or (statuses == [409, 204] and offers == 1)
  })
}

test "of takings back that race the deadline, just those that were accepted count" with scenarios {
  with_server(() => {
    ann = sign_up("ann")
    path = open_tender(ann, closes_in: 1m)
    deadline = json.decode<Moment>(ann.get(path).json_at("closes_at"))
    carriers = ["cy", "di", "ed"].map(name => sign_up(name))
    for carrier in carriers { expect invite(ann, path, carrier.name).status() == 201 }
    wait(deadline - Clock.now() - Duration.from_ms(each(0, 4, 8, 16)))
    is_late = Clock.now() >= deadline
    statuses = simulate(only: [], () => {
      tasks.map_index(3, i => take_back(ann, path, carriers[i].name).status())
    })

    for i, status in statuses {
      expect status == 409 or (status == 204 and not is_late)
      expect carriers[i].get(path).status() == if status == 204 { 404 } else { 200 }
    }
  })
}
