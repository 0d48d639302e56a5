// A queue of signal searches that races a filling disk. NOTES.md lists what must always hold.
// Some of that is checked at every change by rules.stet, and README.md says what's proved and
// what's only tested.

import cores
import settings
import system
import server/config
import server/http
import server/saved_state
import ./access
import ./candidate_routes
import ./claim_routes
import ./deletion_routes
import ./disk_routes
import ./event_routes
import ./grace { Grace }
import ./lapses
import ./policy { Policy }
import ./recording_routes
import ./reserve { Renewals }
import ./state { database }

fn add_routes(edit router: http.Router<Text>) {
  recording_routes.add_routes(edit router)
  claim_routes.add_routes(edit router)
  candidate_routes.add_routes(edit router)
  event_routes.add_routes(edit router)
  disk_routes.add_routes(edit router)
  deletion_routes.add_routes(edit router)
  router.health("/healthz", () => true)
}

fn main() {
  system.private_file_modes()
  host = settings.host("HOST") else "127.0.0.1"
  port = settings.port("PORT") else 8080
  tokens = access.tokens_from_env()
  chosen_policy = policy.from_env()
  http_config = http.Config { max_body: 65_536, logged_params: ["name", "id"] }

  // Check the settings first, since opening the data may upgrade it, and that can't be undone.
  http_config.validate(host)
  opened = database.open()
  started = Policy { ..chosen_policy, started_at: Clock.now().round_down(1ms) }
  with saved_state.Store = take opened,
      settings.Given = settings.give(started),
      Grace = grace.Ledger(started),
      Renewals = reserve.Allowance() {
    lapses.save_extensions() catch e { Log.line("the claims' new times aren't saved yet: {e}") }
    cores.each(config.core_count(port), _ => {
      http.serve(
        host,
        port,
        http_config,
        request => access.sign_in(tokens, request),
        http.coded_errors,
        add_routes,
        store: database.upkeep(),
      )
    })
  }
}
