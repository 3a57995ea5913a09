// Signing up, logging in and leaving.
import error
import server/account
import server/http { Anyone, NoLimit, Request, Response, SignedIn }
import server/members
import server/saved_state { Tx }
import server/verbs { Verbs }
import ./state { database, State }

pub fn add_routes(edit router: http.Router<Text>) {
  router.write("POST /logout", log_out)

  // These hash a password, so they get a longer time limit.
  router.with(members.slow, group => {
    group.write("POST /join", join)
    group.write("POST /login", log_in)
    group.write("DELETE /me", leave)
  })

  members.on_removed(edit router, database, State.remove_member)
}

// server/members limits these two itself.
fn join(_: Anyone<NoLimit>, request: Request) -> Response {
  name = account.text_in(request, "name")

  // This service sends no mail, so it can't confirm that an address is its holder's.
  if name.has('@') {
    fail error.bad_request("A name can't contain @.", code: "bad_name")
  }

  // Nobody could tell such a name from another's by eye.
  if not name.is_ascii() or name.contains("  ") {
    fail error.bad_request("A name has to be ASCII, without two spaces in a row.", code: "bad_name")
  }

  members.sign_up_by_name(request, database)
}

fn log_in(_: Anyone<NoLimit>, request: Request) -> Response {
  members.log_in_by_name(request, database)
}

fn log_out(caller: SignedIn<Text>, request: Request) -> Response {
  members.log_out(request, caller, database)
}

// Ten minutes after logging in, a member has to send their password to do this.
fn leave(caller: SignedIn<Text>, request: Request) -> Response {
  password = account.password_if_sent(request)
  members.confirm_caller(request, caller, password, database, grace: 600s)
  database.write(request, caller, (state, tx) => {
    // `remove_member` runs later, and by then a deadline may have passed.
    state.withdraw_tariffs(tx)
    remove_account(edit tx)
    http.empty(204)
  })
}

// Leaves a placeholder in the account's stead, which is a new member with its name and no password.
// So the library goes on refusing that name, by its own rules for which spellings are the same.
pub fn remove_account(edit tx: Tx) {
  // A name that's freed is taken again in the same change.
  claim if succeeds {
    after members.remove_account(_, id) returned _ {
      (old tx).members.get(id) is some(member) and members.add_account(name: member.name) returned _
    }
  }

  name = (tx.members.get(tx.user_id) else panic("a change's caller is a member")).name
  members.remove_account(edit tx, tx.user_id, members.as_self(), database)
  _ = members.add_account(edit tx, name, members.no_password(), database)
}

// This doesn't find a placeholder. The library calls any member who has no password `invited`.
pub fn by_name(tx: Tx, name: Str) -> members.Member? {
  member = try tx.members.by_name(name)
  if member.invited { none } else { member }
}
