// Inviting carriers, and what an invitation lets them see.
import tasks
import server/scenarios { wait }
import ../main { with_server }
import ./steps { invite, open_tender, sign_up }

test "an invited carrier sees the terms, but not the traffic or its rivals" with scenarios {
  with_server(() => {
    (ann, cy) = (sign_up("ann"), sign_up("cy"))
    path = open_tender(ann)
    expect cy.get(path).status() == 404 and invite(cy, path, "cy").status() == 404
    expect invite(ann, path, "CY").text_at("name") == "cy"
    expect ann.get("{path}/carriers").text_at("carriers.0.name") == "cy"

    expect cy.get(path).text_at("buyer") == "ann"
    expect cy.get("/invitations").int_at("tenders.0.peak_mbps") == 1000
    expect cy.get("{path}/traffic").status() == 404 and cy.get("{path}/carriers").status() == 404
    expect cy.delete(path).status() == 404

    expect ann.delete(path).status() == 204
    expect cy.get("/invitations").int_at("tenders.size") == 0
  })
}

test "an invitation needs an account that isn't invited yet, and an open tender" with scenarios {
  with_server(() => {
    (ann, _, _) = (sign_up("ann"), sign_up("cy"), sign_up("di"))
    path = open_tender(ann)
    expect invite(ann, path, "nobody").status() == 400
    expect invite(ann, path, "cy").status() == 201
    expect invite(ann, path, "cy").text_at("error") == "already_invited"
    wait(1h)
    expect invite(ann, path, "di").text_at("error") == "closed"
  })
}

test "invitations sent at the same time stop at the quota" with scenarios {
  with_server(() => {
    ann = sign_up("ann")
    path = open_tender(ann)
    for i in 0..18 { _ = sign_up("carrier{i}") }
    statuses = tasks.map_index(18, i => invite(ann, path, "carrier{i}").status())
    expect statuses.count(it => it == 201) == 16 and statuses.count(it => it == 409) == 2
  })
}

test "a carrier pages through just its own invitations, newest tender first" with scenarios {
  with_server(() => {
    (buyers, cy, _) = ([sign_up("ann"), sign_up("bo")], sign_up("cy"), sign_up("di"))
    paths = List.filled_by(54, i => open_tender(buyers[i % 2]))

    // The order is the tenders', and not the invitations'.
    var expected = List<Text>()
    for i, path in reverse paths {
      name = if i is 0 | 30 { "di" } else { "cy" }
      expect invite(buyers[i % 2], path, name).status() == 201
      if name == "cy" { expected.push(path) }
    }

    for (query, size) in [("", 50), ("limit=1", 1), ("limit=13", 13), ("limit=200", 200)] {
      var from = ""
      for at in 0..expected.size by size {
        page = cy.get("/invitations?{query}&from={from}")
        listed = List.filled_by(
          page.int_at("tenders.size"),
          i => "/tenders/{page.text_at("tenders.{i}.id")}",
        )
        expect listed == expected[at..].first_items(size)
        if at + size < expected.size {
          from = page.text_at("next")
        } else {
          expect page.json_at("next") == "null"
        }
      }
    }

    for limit in [0, 201] { expect cy.get("/invitations?limit={limit}").status() == 400 }
  })
}
