// A service that turns survey stations' daily positions into rates of ground movement. state.stet
// has the data, access.stet says who may do what, and geodesy/ has the mathematics. NOTES.md lists
// the rules that must always hold.

import cores
import settings
import system
import server/config
import server/http
import server/saved_state
import ./access
import ./events
import ./positions
import ./results
import ./review
import ./solutions
import ./solving
import ./state { database }
import ./stations

fn add_routes(edit router: http.Router<Text>) {
  stations.add_routes(edit router)
  positions.add_routes(edit router)
  events.add_routes(edit router)
  solutions.add_routes(edit router)
  results.add_routes(edit router)
  review.add_routes(edit router)
  solving.add_worker(edit router)
  router.health("/healthz", () => true)
}

pub fn main() {
  system.private_file_modes()  // so that this machine's other users can't read what it saves
  host = settings.host("HOST") else "127.0.0.1"
  port = settings.port("PORT") else 8080
  tokens = access.read_tokens()
  http_config = http.Config {
    max_body: 65_536,
    staff_role: access.staff_role,
    logged_params: ["code", "id"],
  }

  // Check the settings first, since opening the data may upgrade it, and that can't be undone.
  http_config.validate(host)
  with saved_state.Store = database.open() {
    cores.each(config.core_count(port), _ => {
      http.serve(
        host,
        port,
        http_config,
        request => access.sign_in(tokens, request),
        http.coded_errors,
        add_routes,
        store: database.upkeep(),
      )
    })
  }
}
