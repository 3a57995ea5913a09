// The routes by which a buyer invites carriers, and a carrier finds its invitations.
import error
import json { Json }
import server/http { Created, Reply, Request, Response, SignedIn }
import server/verbs { Verbs }
import ./access
import ./state { database, Invitation }
import ./tenders { TenderResponse }

pub fn add_routes(edit router: http.Router<Text>) {
  router.write("POST /tenders/:id/carriers", invite)
  router.read("GET /tenders/:id/carriers", list_carriers)
  router.read("GET /invitations", list_invitations)
}

data NewCarrier is Json { name: Text }
data CarrierResponse is Json { name: Text, has_sealed: Bool }

fn invite(caller: SignedIn<Text>, request: Request, id: Str, new: NewCarrier) -> Response {
  database.write(request, caller, (state, tx) => {
    tenders.require_open(access.own_tender(state, access.writer_for(tx), id), tx.now)
    carrier = tx.members.by_name(new.name)
      else fail error.with_field(error.bad_request("isn't the name of an account"), "name")

    if state.invitations.has((id, carrier.id)) {
      fail error.conflict("That carrier is already invited.", code: "already_invited")
    }

    state.invitations.insert((id, carrier.id), Invitation { name: carrier.name })
    Created(CarrierResponse { name: carrier.name, has_sealed: false }).respond()
  })
}

data CarriersResponse is Json { carriers: List<CarrierResponse> }

fn list_carriers(caller: SignedIn<Text>, request: Request, id: Str) -> CarriersResponse {
  database.read(request, state => {
    _ = access.own_tender(state, access.viewer_for(caller), id)
    carriers = state.invitations.all().under(id).to_list().map(((key, invitation)) => {
      CarrierResponse { name: invitation.name, has_sealed: state.tariffs.has(key) }
    })

    CarriersResponse { carriers }
  })
}

type PageSize = Int where 1 <= it <= 200
data Wanted is http.Query { from: Text = "", limit: PageSize = 50 }

data InvitationsResponse { tenders: List<TenderResponse>, next: Text? }
InvitationsResponse is Json { writes_null = true }

// The newest tender comes first.
fn list_invitations(
  caller: SignedIn<Text>,
  request: Request,
  wanted: Wanted,
) -> InvitationsResponse {
  database.read(request, state => {
    viewer = access.viewer_for(caller)
    rows = state.invitations.all_with_key(it => it.carrier, viewer.member()).reversed()
    page = rows.page(wanted.from, wanted.limit, ((id, _), _) => {
      tenders.describe(id, access.visible_tender(state, viewer, id))
    })

    InvitationsResponse { tenders: page.items, next: page.next }
  })
}
