// Closing a tender at its deadline, through crashes and races.
import json
import tasks
import server/scenarios { wait }
import ../main { with_server }
import ../samples { flat }
import ../tariff
import ./steps { enter, invite, open_tender, seal, sign_up, wait_for_results }

test "a tender that nobody entered is ranked with no combinations" with scenarios {
  with_server(() => {
    ann = sign_up("ann")
    path = open_tender(ann)
    wait_for_results(ann, path)
    expect ann.get("{path}/combinations").int_at("count") == 0
  })
}

test "tenders that close together are each ranked by their own traffic and tariffs" with scenarios {
  with_server(() => {
    (ann, bo, cy) = (sign_up("ann"), sign_up("bo"), sign_up("cy"))
    buyers = [ann, ann, bo]
    deadline = Clock.now() + 1m
    paths = List.filled_by(3, i => open_tender(buyers[i], [10 + i], deadline - Clock.now()))
    for i, path in paths {
      expect invite(buyers[i], path, "cy").status() == 201
      expect seal(cy, path, flat(1000, tariff.Rate(1 + i))).status() == 204
    }

    simulate(only: [], () => wait(2m))
    for i, total in ["10.00", "22.00", "36.00"] {
      expect buyers[i].get("{paths[i]}/combinations").json_at("combinations.0.total") == total
      expect buyers[i].get("{paths[i]}/combinations/1").json_at("total") == total
    }
  })
}

// `simulate` runs this many times, with a crash, a power loss or a disk fault at each step in turn.
test "whatever fails around closing, the tender is ranked with each acknowledged tariff"
    with scenarios {
  with_server(() => {
    ann = sign_up("ann")
    path = open_tender(ann, closes_in: 1m)
    cy = enter(ann, path, "cy", flat(1000, 2))
    reply = simulate(() => {
      sealed = seal(cy, path, flat(1000, 1))
      wait(2m)
      sealed
    })

    wait_for_results(ann, path, 0s)
    opened = ann.get("{path}/offers").json_at("offers.0.tariff")
    expect opened == cy.get("{path}/tariff").body
    if reply.end is :status(204) { expect opened == json.encode(flat(1000, 1)) }
  })
}

test "of carriers that race the deadline, just those that were accepted are ranked" with scenarios {
  with_server(() => {
    ann = sign_up("ann")
    deadline = Clock.now() + 1m
    path = open_tender(ann, closes_in: 1m)
    carriers = ["cy", "di", "ed"].map(name => enter(ann, path, name, flat(1000, 2)))
    wait(deadline - Clock.now() - Duration.from_ms(each(0, 4, 8, 16)))
    statuses = simulate(only: [], () => {
      tasks.map_index(3, i => seal(carriers[i], path, flat(1000, 1)).status())
    })

    wait_for_results(ann, path, 0s)
    offers = ann.get("{path}/offers")
    for i, status in statuses {
      expect status is 204 | 409
      expect offers.json_at("offers.{i}.tariff")
        == json.encode(flat(1000, if status == 204 { 1 } else { 2 }))
    }
  })
}

test "a tender that's deleted as it closes stays deleted, and holds up no other" with scenarios {
  with_server(() => {
    ann = sign_up("ann")
    deadline = Clock.now() + 1m
    (path, later) = (open_tender(ann, closes_in: 1m), open_tender(ann, closes_in: 61s))
    wait(deadline - Clock.now() + Duration.from_ms(each(0, 4, 8, 16)))
    expect simulate(only: [], () => ann.delete(path).status()) == 204
    wait_for_results(ann, later, 1s)
    expect ann.get("{path}/offers").status() == 404
  })
}
