// The routes by which a buyer manages tenders.
import error
import json { Json }
import time
import server/http { Created, Reply, Request, Response, SignedIn }
import server/private_rows { Private }
import server/verbs { Verbs }
import ./access { Viewer }
import ./admission
import ./closing
import ./state { database, CombinationSize, State, Tender, Terms, Title, Traffic }
import ./traffic { Mbps, Samples }

pub fn add_routes(edit router: http.Router<Text>) {
  // This leaves room for a month of the largest samples, each indented on a line of its own.
  router.with(http.Options { max_body: 512 << 10 }, group => group.write("POST /tenders", create))
  router.read("GET /tenders", list)
  router.read("GET /tenders/:id", show)
  router.read("GET /tenders/:id/traffic", show_traffic)
  router.write("DELETE /tenders/:id", delete)
}

pub fn require_open(tender: Tender, now: Moment) {
  if not tender.is_open(now) {
    fail error.conflict("The tender has closed.", code: "closed")
  }
}

pub data TenderResponse is Json {
  id: Text,
  buyer: Text,
  title: Text,
  status: Text,
  closes_at: Moment,
  max_carriers: Int,
  intervals: Int,
  peak_mbps: Int,
}

pub fn describe(id: Str, tender: Tender, viewer: Viewer) -> TenderResponse {
  Terms { buyer_name, title, closes_at, max_carriers, intervals, peak_mbps } = tender.terms
  status = access.visible_status(tender, viewer)
  TenderResponse {
    id,
    buyer: buyer_name,
    title,
    status,
    closes_at,
    max_carriers,
    intervals,
    peak_mbps,
  }
}

// A later time can be sent by way of an offset, but RFC 3339 can't show it in UTC.
type Deadline = Moment where it.ms() <= time.max_millis, "must be before the year 10000, in UTC"

data NewTender is Json {
  title: Title,
  closes_at: Deadline,
  max_carriers: CombinationSize = 3,
  traffic_mbps: Samples,
}

fn create(caller: SignedIn<Text>, request: Request, new: NewTender) -> Response {
  memory = admission.read_memory()
  database.write(request, caller, (state, tx) => {
    terms = Terms {
      buyer_name: error.found(tx.members.get(tx.user_id)).name,
      title: new.title,
      closes_at: Moment.from_ms(new.closes_at.ms()),  // The store keeps time in whole milliseconds.
      max_carriers: new.max_carriers,
      intervals: new.traffic_mbps.size,
      peak_mbps: traffic.peak(new.traffic_mbps),
    }

    if terms.closes_at <= tx.now {
      fail error.with_field(error.bad_request("must be in the future"), "closes_at")
    }

    admission.check_new_tender(state, tx, memory, terms)
    id = tx.new_id()
    tender = Tender { buyer: tx.user_id, terms }
    state.tenders.insert(id, tender)
    state.traffic.insert(id, Private(tx.user_id, Traffic(new.traffic_mbps)))
    Created(describe(id, tender, access.writer_for(tx))).respond()
  })
}

pub data TendersResponse is Json { tenders: List<TenderResponse> }

fn list(caller: SignedIn<Text>, request: Request) -> TendersResponse {
  database.read(request, state => list_reply(state, access.viewer_for(caller)))
}

// The quota keeps this list short, so it has no pages.
pub fn list_reply(state: State, viewer: Viewer) -> TendersResponse {
  claim every shown in result.tenders {
    state.tenders.get(shown.id)?.buyer == some(viewer.member())
  }

  rows = state.tenders.all_with_key(it => it.buyer, viewer.member()).to_list()
  TendersResponse { tenders: rows.map(((id, tender)) => describe(id, tender, viewer)) }
}

fn show(caller: SignedIn<Text>, request: Request, id: Str) -> TenderResponse {
  database.read(request, state => tender_reply(state, access.viewer_for(caller), id))
}

pub fn tender_reply(state: State, viewer: Viewer, id: Str) -> TenderResponse {
  describe(id, access.visible_tender(state, viewer, id), viewer)
}

pub data TrafficResponse is Json { traffic_mbps: List<Mbps> }

fn show_traffic(caller: SignedIn<Text>, request: Request, id: Str) -> TrafficResponse {
  database.read(request, state => traffic_reply(state, access.viewer_for(caller), id))
}

pub fn traffic_reply(state: State, viewer: Viewer, id: Str) -> TrafficResponse {
  TrafficResponse { traffic_mbps: access.own_traffic(state, viewer, id) }
}

fn delete(caller: SignedIn<Text>, request: Request, id: Str) -> Response {
  database.write(request, caller, (state, tx) => {
    _ = access.own_tender(state, access.writer_for(tx), id)
    state.remove_tender(id)
    closing.drop_spent_jobs(state, edit tx, tx.user_id)
    http.empty(204)
  })
}
