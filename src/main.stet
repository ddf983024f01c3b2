// Cats in the Pantry, a stealth game for two absent opponents. NOTES.md lists what must always
// hold.

import cores
import settings
import system
import server/auth
import server/config
import server/http
import server/members
import server/saved_state
import ./accounts
import ./added_time
import ./pantries
import ./raids
import ./saves { OpenSaves, Saves }
import ./seasons
import ./standings
import ./state { database }
import ./targets

// These two hold only proofs, and nothing calls them. The imports make their claims part of the
// program, so that a release has to prove them.
import ./patrolling
import ./privacy

fn add_routes(edit router: http.Router<Text>) {
  accounts.add_routes(edit router)
  seasons.add_routes(edit router)
  added_time.add_routes(edit router)
  standings.add_routes(edit router)
  pantries.add_routes(edit router)
  raids.add_routes(edit router)
  targets.add_routes(edit router)
  router.health("/healthz", () => true)
  router.background(saves.settle_unsure_writes)
}

fn sign_in(request: http.SignInRequest) -> auth.SignIn<Text> {
  members.identify_caller(request, database.members())
}

// HOSTS lists the names that the server answers to, and DATA is the folder for its data.
fn main() {
  system.private_file_modes()  // so that this machine's other users can't read what it saves
  host = settings.host("HOST") else "127.0.0.1"
  port = settings.port("PORT") else 8080

  http_config = http.Config {
    max_body: 65_536,
    logged_params: ["id"],  // The log shows each write's :id, so it mustn't be a secret.
  }

  // Each key keeps its reply in memory for a day, and a replay can take 20 KB.
  store_options = saved_state.Options { max_idempotency_keys_per_caller: 5_000 }

  // Check the settings first, since opening the data may upgrade it, and that can't be undone.
  http_config.validate(host)
  with saved_state.Store = database.open(store_options), Saves = OpenSaves.new() {
    // Up to four cores serve requests. They share what's provided above, and each has its own
    // copy of anything that's created inside this call.
    cores.each(config.core_count(port), _ => {
      http.serve(
        host,
        port,
        http_config,
        sign_in,
        http.coded_errors,
        add_routes,
        store: database.upkeep(),
      )
    })
  }
}
