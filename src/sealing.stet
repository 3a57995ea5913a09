// The routes by which a carrier seals, reads and withdraws its own tariff.
import error
import server/http { Request, Response, SignedIn }
import server/private_rows { Private }
import server/verbs { Verbs }
import ./access
import ./state { database }
import ./tariff { Tariff }
import ./tenders

pub fn add_routes(edit router: http.Router<Text>) {
  // allow(mass-assignment): every field of a tariff is the carrier's to set.
  router.write("PUT /tenders/:id/tariff", seal)
  router.read("GET /tenders/:id/tariff", show)
  router.write("DELETE /tenders/:id/tariff", withdraw)
}

// A later tariff replaces an earlier one.
fn seal(caller: SignedIn<Text>, request: Request, id: Str, tariff: Tariff) -> Response {
  database.write(request, caller, (state, tx) => {
    tenders.require_open(access.invited_tender(state, access.writer_for(tx), id), tx.now)
    state.tariffs.put((id, tx.user_id), Private(tx.user_id, tariff))
    http.empty(204)
  })
}

fn show(caller: SignedIn<Text>, request: Request, id: Str) -> Tariff {
  database.read(request, state => access.own_tariff(state, access.viewer_for(caller), id))
}

fn withdraw(caller: SignedIn<Text>, request: Request, id: Str) -> Response {
  database.write(request, caller, (state, tx) => {
    tenders.require_open(access.invited_tender(state, access.writer_for(tx), id), tx.now)
    if not state.tariffs.has((id, tx.user_id)) { fail error.not_found() }
    state.tariffs.remove((id, tx.user_id))
    http.empty(204)
  })
}
