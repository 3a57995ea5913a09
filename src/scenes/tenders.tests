// Opening, reading and deleting a tender.
import json
import time
import server/scenarios { day, kill, start }
import ../main { with_server }
import ./steps {
  TenderBody, expect_bad_field, invite, open_tender, path_of, post_tender, sign_up, tender_body,
}

fn closing_at(closes_at: Str) -> TenderBody { TenderBody { ..tender_body([5]), closes_at } }

test "a buyer reads a tender and its traffic, and deletes them" with scenarios {
  with_server(() => {
    ann = sign_up("ann")
    path = open_tender(ann, [5, 9, 7])
    expect ann.get(path).int_at("peak_mbps") == 9 and ann.get(path).int_at("intervals") == 3
    expect ann.get("{path}/traffic").json_at("traffic_mbps") == "[5,9,7]"
    expect ann.delete(path).status() == 204
    expect ann.get(path).status() == 404 and ann.get("{path}/traffic").status() == 404
  })
}

test "a tender is opened once for each idempotency key, even across a crash" with scenarios {
  with_server(() => {
    ann = sign_up("ann").with_header("idempotency-key", "k")
    body = tender_body([5], closes_in: 31 * day)
    first = post_tender(ann, body)
    expect first.status() == 201 and first.int_at("max_carriers") == 3
    kill()
    start([])
    expect post_tender(ann, body).text_at("id") == first.text_at("id")
    expect ann.get("/tenders").int_at("tenders.size") == 1
  })
}

test "a tender has to close in the future" with scenarios {
  with_server(() => {
    expect_bad_field(post_tender(sign_up("ann"), tender_body(closes_in: 0s)), "closes_at")
  })
}

test "a tender can't close after the year 9999 in UTC" with scenarios {
  with_server(() => {
    ann = sign_up("ann")
    expect_bad_field(post_tender(ann, closing_at("9999-12-31T23:59:59-05:00")), "closes_at")
    expect post_tender(ann, closing_at("9999-12-31T23:59:59.999999Z")).status() == 201
  })
}

test "any deadline that's accepted is shown to a carrier as that time, in RFC 3339" with scenarios {
  with_server(() => {
    (ann, cy) = (sign_up("ann"), sign_up("cy"))
    for date in ["2028-02-29", "2262-04-12", "9999-12-30", "9999-12-31"] {
      for clock in ["00:00:00", "23:59:59.9995"] {
        for zone in ["Z", "+23:59", "-00:01", "-23:59"] {
          sent = "{date}T{clock}{zone}"
          opened = post_tender(ann, closing_at(sent))
          if date == "9999-12-31" and opened.status() == 400 { continue }
          expect invite(ann, path_of(opened), "cy").status() == 201
          shown = cy.get("/invitations?limit=1").text_at("tenders.0.closes_at")
          expect time.parse(shown) is some(read_back)
            and time.parse(sent)?.ms() == some(read_back.ms())
        }
      }
    }
  })
}

test "traffic has to be one month at most, of samples that are in range" with scenarios {
  with_server(() => {
    ann = sign_up("ann")
    for demand in [List<Int>(), [-1], [1_000_000_001], List.filled(8929, 1)] {
      expect post_tender(ann, tender_body(demand)).status() == 400
    }

    largest = List<Int>.filled(8928, 1_000_000_000)
    expect ann.get("{open_tender(ann, largest)}/traffic").json_at("traffic_mbps")
      == json.encode(largest)
  })
}

test "a title has 1 to 200 characters, however many bytes they take" with scenarios {
  with_server(() => {
    ann = sign_up("ann")
    for title in ["", "a".repeat(201)] {
      expect_bad_field(post_tender(ann, TenderBody { ..tender_body(), title }), "title")
    }

    expect post_tender(ann, TenderBody { ..tender_body(), title: "é".repeat(200) }).status() == 201
  })
}

test "a tender can't allow fewer than two carriers, or more than four" with scenarios {
  with_server(() => {
    body = TenderBody { ..tender_body(), max_carriers: each(1, 5) }
    expect_bad_field(post_tender(sign_up("ann"), body), "max_carriers")
  })
}

test "a sample that isn't a whole number is named" with scenarios {
  with_server(() => {
    body = json.encode(tender_body([4, 5])).replace("[4,5]", each("[4,1.5]", "[4,null]"))
    expect_bad_field(sign_up("ann").post("/tenders", body), "traffic_mbps[1]")
  })
}
