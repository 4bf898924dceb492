// A wheelchair routing service, which checks each link for the time at which the traveler will be
// on it. Any number of copies can share the database.

import cores
import keys
import settings
import system
import server/config
import server/db { Db, Tx }
import server/http
import ./access { Bearer, Role }
import ./accounts
import ./all_clears
import ./broken_trips
import ./closures
import ./database
import ./journeys
import ./links
import ./new_trips
import ./places
import ./replans
import ./reports
import ./returns
import ./trips

fn add_routes(edit router: http.Router<Bearer>) {
  accounts.add_routes(edit router)
  places.add_routes(edit router)
  links.add_routes(edit router)
  journeys.add_routes(edit router)
  closures.add_routes(edit router)
  reports.add_routes(edit router)
  all_clears.add_routes(edit router)
  trips.add_routes(edit router)
  new_trips.add_routes(edit router)
  returns.add_routes(edit router)
  replans.add_routes(edit router)
  broken_trips.add_routes(edit router)
  router.health("/healthz", () => true)
}

// HOSTS lists the names that the server answers to, and DATABASE_URL names the database.
pub fn main() {
  system.private_file_modes()  // so that this machine's other users can't read what it saves
  host = settings.host("HOST") else "127.0.0.1"
  port = settings.port("PORT") else 8080
  admin_token = Keys.get("ADMIN_TOKEN") else fail config.invalid("ADMIN_TOKEN", "it isn't set")
  if not keys.has_min_size(admin_token, 16) {
    fail config.invalid("ADMIN_TOKEN", "it's under 16 bytes, so it could be guessed")
  }

  http_config = http.Config { max_body: 65_536, staff_role: Int(Role.moderator) }

  // Check the settings first, since a migration can't be undone.
  http_config.validate(host)

  // Transactions behave as if they ran one at a time, across all copies of the server. So what a
  // handler has checked is still true when it commits.
  var opened = db.open_from_settings(db.all_serializable())
  opened.migrate<database.Migrations>()

  cores.each(config.core_count(port), _ => {
    with Db = opened {
      http.serve(
        host,
        port,
        http_config,
        request => access.sign_in(request, admin_token),
        http.json_errors,
        add_routes,
      )
    }
  })
}
