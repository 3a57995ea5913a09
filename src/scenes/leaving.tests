// Deleting an account, and what becomes of its tariffs.
import json
import tasks
import server/scenarios { as_user, day, kill, power_loss, start, wait }
import ../main { with_server }
import ../samples { flat }
import ./steps { enter, invite, log_in, open_tender, post_join, seal, sign_up, wait_for_results }

test "an old session needs the password to delete the account" with scenarios {
  with_server(() => {
    ann = sign_up("ann")
    wait(10m)
    expect ann.delete("/me").status() == 403
    wait(day)
    expect ann.delete("/me").status() == 403
    expect ann.call("DELETE", "/me", `{"password":"bo's password"}`).status() == 403
    expect ann.call("DELETE", "/me", `{"password":"ann password"}`).status() == 204
    expect ann.get("/tenders").status() == 401
  })
}

test "an account whose deletion is refused can still log in and be invited" with scenarios {
  with_server(() => {
    (ann, east) = (sign_up("ann"), sign_up("east"))
    wait(11m)
    expect east.call("DELETE", "/me", `{"password":"a wrong password"}`).status() == 403
    expect invite(ann, open_tender(ann), "east").status() == 201
    expect log_in("east").get("/invitations").int_at("tenders.size") == 1
  })
}

test "of two sessions that delete an account at once, one is told that it's signed out"
    with scenarios {
  with_server(() => {
    sessions = [sign_up("north"), log_in("north")]
    statuses = simulate(only: [], () => tasks.map_index(2, i => sessions[i].delete("/me").status()))
    expect statuses.sorted() == [204, 401] and post_join("north").status() == 409
  })
}

test "a departed account's id and password are erased" with scenarios {
  with_server(() => {
    joined = post_join("north")
    north = as_user("north").with_login(joined)
    _ = open_tender(north)
    traces: List<Text> = [joined.text_at("id"), "$argon2", "Transit for north"]
    for text in traces { expect scenarios.count_files_containing(text) > 0 }
    expect north.delete("/me").status() == 204
    wait(2 * day)
    for text in traces { expect scenarios.count_files_containing(text) == 0 }
  })
}

test "a carrier that deletes its account leaves open tenders, and stays in closed ones"
    with scenarios {
  with_server(() => {
    ann = sign_up("ann")
    (closed, open) = (open_tender(ann, closes_in: 1m), open_tender(ann))
    cy = enter(ann, closed, "cy", flat(1000, 2))
    expect invite(ann, open, "cy").status() == 201 and seal(cy, open, flat(1000, 2)).status() == 204
    wait_for_results(ann, closed, 1m)
    expect cy.delete("/me").status() == 204

    wait_for_results(ann, open)
    expect ann.get("{open}/offers").int_at("offers.size") == 0
    expect ann.get("{closed}/combinations/1").text_at("invoices.0.carrier") == "cy"
  })
}

test "a carrier that has deleted its account isn't ranked, even if the server stops at once"
    with scenarios {
  with_server(() => {
    ann = sign_up("ann")
    path = open_tender(ann, closes_in: 1m)
    expect enter(ann, path, "cy", flat(1000, 2)).delete("/me").status() == 204
    kill()
    wait(2m)
    start([])
    wait_for_results(ann, path, 0s)
    expect ann.get("{path}/offers").int_at("offers.size") == 0
  })
}

// Two carriers back out at once, one by each of the ways that there are.
test "backing out counts if it's confirmed before the deadline, and never if it's sent after"
    with scenarios {
  with_server(() => {
    ann = sign_up("ann")
    path = open_tender(ann, closes_in: 1m)
    deadline = json.decode<Moment>(ann.get(path).json_at("closes_at"))
    carriers = ["cy", "di"].map(name => enter(ann, path, name, flat(1000, 2)))
    routes: List<Text> = ["{path}/tariff", "/me"]
    wait(deadline - Clock.now() - Duration.from_ms(each(1000, 32, 16, 8, 4, 0, -4)))
    is_late = Clock.now() >= deadline
    is_confirmed = tasks.map_index(2, i => {
      carriers[i].delete(routes[i]).status() == 204 and Clock.now() < deadline
    })

    if each(false, true) {
      power_loss()
      wait(2m)
      start([])
    }

    wait_for_results(ann, path, 1m)
    offers = ann.get("{path}/offers")
    for i, carrier in carriers {
      is_opened = offers.contains("\"{carrier.name}\"")
      if is_confirmed[i] { expect not is_opened }
      if is_late { expect is_opened }
    }
  })
}
