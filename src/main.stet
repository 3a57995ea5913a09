// A service that compares carriers' sealed bandwidth tariffs by replaying a month of traffic.
// NOTES.md lists what must always hold, and README.md says what checks each rule.

import cores
import settings
import system
import server/auth
import server/config
import server/http
import server/members
import server/private_rows
import server/saved_state
import ./access
import ./accounts
import ./carriers
import ./closing
import ./privacy
import ./results
import ./sealing
import ./state { database }
import ./tenders

// A private row can only be read for its owner, or by the job that ranks a tender that has closed.
// That takes these three claims, and those on the three functions in access.stet.
claim never uses private_rows.read_as except [access.viewer_for, access.writer_for, access.unseal]
claim never uses access.unseal except [closing.rank_tender]
claim never uses private_rows.Private.read_for_index

// Nobody gets a name that another account has held. These are the library's ways to free one, and
// `accounts.remove_account` has the rest of the rule.
claim never uses members.remove_account except [accounts.remove_account]
claim never uses members.delete_account
claim never uses members.change_name
claim never uses members.set_name

// Every new name goes through the checks in `accounts.join`.
claim never uses members.sign_up_by_name except [accounts.join]

// The placeholder that holds a departed name mustn't be taken for an account.
claim never uses members.Members.by_name except [accounts.by_name]

fn add_routes(edit router: http.Router<Text>) {
  accounts.add_routes(edit router)
  tenders.add_routes(edit router)
  carriers.add_routes(edit router)
  sealing.add_routes(edit router)
  results.add_routes(edit router)
  closing.add_work(edit router)
  router.health("/healthz", () => true)
}

fn sign_in(request: http.SignInRequest) -> auth.SignIn<Text> {
  members.identify_caller(request, database.members())
}

// HOSTS lists the names that the server answers to, and DATA is the folder for its data.
fn main() {
  system.private_file_modes()  // so that this machine's other users can't read what it saves
  host = settings.host("HOST") else "127.0.0.1"
  port = settings.port("PORT") else 8080

  http_config = http.Config {
    max_body: 65_536,
    logged_params: ["id"],  // The log shows each write's :id, so it mustn't be a secret.
  }

  // Check the settings first, since opening the data may upgrade it, and that can't be undone.
  http_config.validate(host)
  with saved_state.Store = database.open() {
    // Up to four cores serve requests. They share what's provided above, and each has its own
    // copy of anything that's created inside this call.
    cores.each(config.core_count(port), _ => {
      http.serve(
        host,
        port,
        http_config,
        sign_in,
        http.coded_errors,
        add_routes,
        store: database.upkeep(),
      )
    })
  }
}
