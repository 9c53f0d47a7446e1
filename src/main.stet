// A service that clears part of a microwave band by buying out some links and retuning the rest.
// NOTES.md lists the rules that must always hold.

import cores
import settings
import system
import server/auth
import server/config
import server/http
import server/members
import server/private_rows
import server/saved_state
import ./access
import ./accounts
import ./approval
import ./bands
import ./closing
import ./cutovers
import ./offers
import ./privacy
import ./rounds
import ./state { database }

// A sealed price is only read for the operator who sealed it, for the auction, and to check the
// auction's result as it's saved.
claim never uses private_rows.read_as except [
  access.read_offer,
  closing.run_auction,
  closing.Decision.is_for,
  state.State.rules,
]

fn add_routes(edit router: http.Router<Text>) {
  accounts.add_routes(edit router)
  bands.add_routes(edit router)
  rounds.add_routes(edit router)
  offers.add_routes(edit router)
  cutovers.add_routes(edit router)
  closing.add_work(edit router)
  router.health("/healthz", () => true)
}

fn sign_in(request: http.SignInRequest) -> auth.SignIn<Text> {
  members.identify_caller(request, database.members())
}

pub fn main() {
  system.private_file_modes()  // so that this machine's other users can't read what it saves
  host = settings.host("HOST") else "127.0.0.1"
  port = settings.port("PORT") else 8080
  approved = approval.read_setting()
  http_config = http.Config { max_body: 65_536 }

  // Check the settings first, since opening the data may upgrade it, and that can't be undone.
  http_config.validate(host)
  with settings.Given = settings.give(approved), saved_state.Store = database.open() {
    cores.each(config.core_count(port), _ => {
      http.serve(
        host,
        port,
        http_config,
        sign_in,
        http.coded_errors,
        add_routes,
        store: database.upkeep(),
      )
    })
  }
}
