// A service that turns guests' ratings into hotel scores. NOTES.md lists the rules that must always
// hold, and README.md says what enforces each.

import cores
import settings
import system
import server/config
import server/http
import server/saved_state
import ./access
import ./disputing
import ./hand_holds
import ./hotels
import ./ledger
import ./listings
import ./moderation
import ./privacy
import ./rating_list
import ./rehold
import ./reports
import ./state { database }
import ./stays

// A hotel's past and its holds are only added up for a report, which takes a `ReportReader`.
claim never uses ledger.Ledger.rewind except [reports.trend, reports.breakdown]
claim never uses ledger.Ledger.moves except [reports.breakdown]
claim never uses rehold.undone_releases except [reports.breakdown]

fn add_routes(edit router: http.Router<Text>) {
  hotels.add_routes(edit router)
  stays.add_routes(edit router)
  listings.add_routes(edit router)
  moderation.add_routes(edit router)
  hand_holds.add_routes(edit router)
  disputing.add_routes(edit router)
  rating_list.add_routes(edit router)
  reports.add_routes(edit router)
  router.health("/healthz", () => true)
}

fn main() {
  system.private_file_modes()  // so that this machine's other users can't read what it saves
  host = settings.host("HOST") else "127.0.0.1"
  port = settings.port("PORT") else 8080
  tokens = access.tokens_from_settings()
  http_config = http.Config { max_body: 65_536, logged_params: ["id"] }

  // Check the settings first, since opening the data may upgrade it, and that can't be undone.
  http_config.validate(host)
  with saved_state.Store = database.open() {
    cores.each(config.core_count(port), _ => {
      http.serve(
        host,
        port,
        http_config,
        request => access.sign_in(tokens, request),
        http.coded_errors,
        add_routes,
        store: database.upkeep(),
      )
    })
  }
}
