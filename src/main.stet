// A rise log for one sourdough starter. routes/ has the API, state.stet has the stored data, and
// core/ has the analysis, which uses no ports. NOTES.md lists the rules that must always hold.

import settings
import system
import server/http
import server/saved_state
import ./access { Household }
import ./routes/feedings
import ./routes/readings
import ./routes/moves
import ./routes/cycles
import ./routes/insights
import ./routes/plans
import ./state { database }

fn add_routes(edit router: http.Router<Text>) {
  feedings.add_routes(edit router)
  readings.add_routes(edit router)
  moves.add_routes(edit router)

  // Working out a cycle takes about 100 bytes for each of its readings, and nothing limits those.
  router.with(http.Options { memory: system.no_limit }, group => {
    cycles.add_routes(edit group)
    insights.add_routes(edit group)
    plans.add_routes(edit group)
  })

  router.health("/healthz", () => true)
}

fn main() {
  system.private_file_modes()  // so that this machine's other users can't read what it saves
  host = settings.host("HOST") else "127.0.0.1"
  port = settings.port("PORT") else 8080
  household = Household.from_settings()
  http_config = http.Config { max_body: 65_536, staff_role: access.member_role }

  // Check the settings first, since opening the data may upgrade it, and that can't be undone.
  http_config.validate(host)
  with saved_state.Store = database.open() {
    http.serve(
      host,
      port,
      http_config,
      request => household.sign_in(request),
      http.coded_errors,
      add_routes,
      store: database.upkeep(),
    )
  }
}
