// Sealing, replacing and withdrawing a tariff.
import json
import server/scenarios { wait }
import ../main { with_server }
import ../samples { flat }
import ../tariff
import ./steps { enter, open_tender, seal, sign_up }

test "a carrier replaces or withdraws its tariff until the deadline" with scenarios {
  with_server(() => {
    ann = sign_up("ann")
    path = open_tender(ann)
    expect seal(sign_up("di"), path, flat(1000, 1)).status() == 404

    cy = enter(ann, path, "cy", flat(1000, 2))
    expect ann.get("{path}/carriers").json_at("carriers.0.has_sealed") == "true"
    expect cy.delete("{path}/tariff").status() == 204 and cy.delete("{path}/tariff").status() == 404
    expect ann.get("{path}/carriers").json_at("carriers.0.has_sealed") == "false"
    for price in [3, 1] {
      expect seal(cy, path, flat(1000, tariff.Rate(price))).status() == 204
    }

    wait(1h)
    expect seal(cy, path, flat(1000, 0.5)).status() == 409
    expect cy.delete("{path}/tariff").status() == 409
    expect cy.get("{path}/tariff").body == json.encode(flat(1000, 1))
  })
}

test "a tariff that makes no sense is refused with the reason" with scenarios {
  with_server(() => {
    ann = sign_up("ann")
    path = open_tender(ann)
    cy = enter(ann, path, "cy", flat(1000, 2))
    valid = json.encode(flat(1000, 2))
    over = cy.put("{path}/tariff", valid.replace(`"commit_mbps":0`, `"commit_mbps":1001`))
    expect over.status() == 400 and over.contains("above the capacity")
    gap = cy.put("{path}/tariff", valid.replace(`"from_mbps":0`, `"from_mbps":5`))
    expect gap.status() == 400 and gap.contains("starts at 0")
  })
}
