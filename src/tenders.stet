// The routes by which a buyer manages tenders.
import error
import json { Json }
import server/http { Created, Reply, Request, Response, SignedIn }
import server/verbs { Verbs }
import ./access
import ./state { database, CombinationSize, Tender, Terms, Title }

pub fn add_routes(edit router: http.Router<Text>) { router.write("POST /tenders", create) }

data TenderResponse is Json { id: Text, title: Text, closes_at: Moment, max_carriers: Int }

fn describe(id: Str, tender: Tender) -> TenderResponse {
  Terms { title, closes_at, max_carriers } = tender.terms
  TenderResponse { id, title, closes_at, max_carriers }
}

data NewTender is Json { title: Title, closes_at: Moment, max_carriers: CombinationSize = 3 }

fn create(caller: SignedIn<Text>, request: Request, new: NewTender) -> Response {
  closes_at = Moment.from_ms(new.closes_at.ms())  // The store keeps time in whole milliseconds.
  database.write(request, caller, (state, tx) => {
    if closes_at <= tx.now {
      fail error.with_field(error.bad_request("must be in the future"), "closes_at")
    }

    id = tx.new_id()
    terms = Terms { title: new.title, closes_at, max_carriers: new.max_carriers }
    tender = Tender { buyer: access.writer_for(tx).member(), terms }
    state.tenders.insert(id, tender)
    Created(describe(id, tender)).respond()
  })
}
