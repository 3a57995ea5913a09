// The routes by which a buyer invites carriers or takes that back, and a carrier finds its
// invitations.
import error
import json { Json }
import server/http { Created, Reply, Request, Response, SignedIn }
import server/verbs { Verbs }
import ./access { Viewer }
import ./accounts
import ./paging { PageSize, usual_page_size }
import ./state { database, CarrierKey, Invitation, State }
import ./tenders { TenderResponse }

pub fn add_routes(edit router: http.Router<Text>) {
  router.write("POST /tenders/:id/carriers", invite)
  router.read("GET /tenders/:id/carriers", list_carriers)
  router.write("DELETE /tenders/:id/carriers", uninvite)
  router.read("GET /invitations", list_invitations)
}

data NewCarrier is Json { name: Text }
pub data CarrierResponse is Json { name: Text, has_sealed: Bool }

fn invite(caller: SignedIn<Text>, request: Request, id: Str, new: NewCarrier) -> Response {
  database.write(request, caller, (state, tx) => {
    tenders.require_open(access.own_tender(state, access.writer_for(tx), id), tx.now)
    carrier = accounts.by_name(tx, new.name)
      else fail error.with_field(error.bad_request("isn't the name of an account"), "name")

    if state.invitations.has((id, carrier.id)) {
      fail error.conflict("That carrier is already invited.", code: "already_invited")
    }

    state.invitations.insert((id, carrier.id), Invitation { name: carrier.name })
    Created(CarrierResponse { name: carrier.name, has_sealed: false }).respond()
  })
}

data WantedCarrier is http.Query { name: Text }

fn uninvite(caller: SignedIn<Text>, request: Request, id: Str, wanted: WantedCarrier) -> Response {
  database.write(request, caller, (state, tx) => {
    take_back(edit state, access.writer_for(tx), id, wanted.name, tx.now)
    http.empty(204)
  })
}

spec fn is_listed(state: State, id: Str, carrier: Str, name: Str) -> Bool {
  state.invitations.row((id, carrier)) is some(invitation) and invitation.name == name
}

spec fn is_buyer_in_time(state: State, member: Str, id: Str, now: Moment) -> Bool {
  state.tenders.row(id) is some(tender)
    and tender.buyer == member
    and tender.status == :open
    and now < tender.terms.closes_at
}

// Takes back the invitation that's listed under exactly this name.
fn take_back(edit state: State, viewer: Viewer, id: Str, name: Str, now: Moment) {
  // It's refused for just these reasons, and then changes nothing.
  claim if not is_buyer_in_time(old state, viewer.member(), id, now) { fails }
  claim if fails and is_buyer_in_time(old state, viewer.member(), id, now) {
    (every carrier: Text { not is_listed(old state, id, carrier, name) }) or any carrier: Text {
      is_listed(old state, id, carrier, name)
        and carrier != viewer.member()
        and (old state).tariffs.row((id, carrier)) is not none
    }
  }

  claim if fails { identical(state, old state) }

  // The carrier of that name is left with nothing in this tender, and no other row changes.
  claim if succeeds {
    any carrier: Text {
      is_listed(old state, id, carrier, name)
        and state.invitations.row((id, carrier)) is none
        and state.tariffs.row((id, carrier)) is none
        and state.invitations.differs_only_at((old state).invitations, (id, carrier))
    }
  }

  claim identical(state, State {
    ..old state,
    invitations: state.invitations,
    tariffs: state.tariffs,
  })

  // Nobody loses a tariff but the caller, along with its own invitation.
  claim every key: CarrierKey {
    state.tariffs.row(key) == (old state).tariffs.row(key)
      or (key.0 == id
        and key.1 == viewer.member()
        and is_listed(old state, id, key.1, name)
        and state.invitations.row(key) is none)
  }

  tenders.require_open(access.own_tender(state, viewer, id), now)
  invited = state.invitations.all().under(id).to_list()
  (key, _) = invited.first_where(((_, it)) => it.name == name) else fail error.not_found()

  // A tariff can't outlast its invitation, and only its carrier may withdraw it.
  if state.tariffs.has(key) {
    if not access.is_carrier(viewer, key) {
      fail error.conflict("That carrier has to withdraw its tariff first.", code: "has_sealed")
    }

    state.tariffs.remove(key)  // The buyer had invited itself.
  }

  state.invitations.remove(key)
}

pub data CarriersResponse is Json { carriers: List<CarrierResponse> }

fn list_carriers(caller: SignedIn<Text>, request: Request, id: Str) -> CarriersResponse {
  database.read(request, state => carriers_reply(state, access.viewer_for(caller), id))
}

pub fn carriers_reply(state: State, viewer: Viewer, id: Str) -> CarriersResponse {
  _ = access.own_tender(state, viewer, id)
  carriers = state.invitations.all().under(id).to_list().map(((key, invitation)) => {
    CarrierResponse { name: invitation.name, has_sealed: state.tariffs.has(key) }
  })

  CarriersResponse { carriers }
}

pub data WantedInvitations is http.Query { from: Text = "", limit: PageSize = usual_page_size }

pub data InvitationsResponse { tenders: List<TenderResponse>, next: Text? }
InvitationsResponse is Json { writes_null = true }

fn list_invitations(
  caller: SignedIn<Text>,
  request: Request,
  wanted: WantedInvitations,
) -> InvitationsResponse {
  database.read(request, state => invitations_reply(state, access.viewer_for(caller), wanted))
}

// The newest tender comes first.
pub fn invitations_reply(
  state: State,
  viewer: Viewer,
  wanted: WantedInvitations,
) -> InvitationsResponse {
  rows = state.invitations.all_with_key(it => it.carrier, viewer.member()).reversed()
  page = rows.page(wanted.from, wanted.limit, ((id, _), _) => id)
  listed = page.items.map(id => tenders.tender_reply(state, viewer, id))
  InvitationsResponse { tenders: listed, next: page.next }
}
