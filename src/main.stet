// A service that follows flipper tags to recognize sea turtles. Any number of copies can share the
// database. NOTES.md lists the rules that must always hold, and README.md says what checks each.

import cores
import keys
import settings
import system
import server/config
import server/db { Db, Tx }
import server/http
import ./access { Login, Role }
import ./accounts
import ./database
import ./beaches
import ./recording
import ./sightings
import ./decisions
import ./moves
import ./turtles
import ./statistics
import ./worklist

fn add_routes(edit router: http.Router<Login>) {
  // A route is for biologists unless it's listed here, and only the health check is open to all.
  claim before http.Router.adds(_, route, _) {
    route.entry is :staff
      or (route.entry is :credential and is_for_volunteers(route.text))
      or route.text == "GET /healthz"
  }

  // No write needs a key, since sending one twice never adds a second row.
  router.ignore_idempotency_keys()

  accounts.add_routes(edit router)
  beaches.add_routes(edit router)
  recording.add_routes(edit router)
  sightings.add_routes(edit router)
  decisions.add_routes(edit router)
  moves.add_routes(edit router)
  turtles.add_routes(edit router)
  statistics.add_routes(edit router)
  worklist.add_routes(edit router)
  router.health("/healthz", () => true)
}

spec fn is_for_volunteers(route: Str) -> Bool {
  route is "GET /beaches" | "POST /sightings" | "GET /sightings" | "GET /sightings/:id"
    | "GET /turtles/:tag"
}

// HOSTS lists the names that the server answers to, and DATABASE_URL names the database.
fn main() {
  // The claim on the routes is about staff, and this says who they are.
  claim before http.serve(_, _, given, _, _, _) {
    Int(Role.volunteer) < given.staff_role <= Int(Role.biologist)
  }

  system.private_file_modes()  // so that this machine's other users can't read what it saves
  host = settings.host("HOST") else "127.0.0.1"
  port = settings.port("PORT") else 8080
  admin_token = Keys.get("ADMIN_TOKEN") else fail config.invalid("ADMIN_TOKEN", "it isn't set")
  if not keys.has_min_size(admin_token, 16) {
    fail config.invalid("ADMIN_TOKEN", "it's under 16 bytes, so it could be guessed")
  }

  http_config = http.Config { max_body: 65_536, staff_role: Int(Role.biologist) }

  // Check the settings first, since a migration can't be undone.
  http_config.validate(host)

  // Transactions behave as if they ran one at a time, across all copies of the server. So what a
  // handler has checked is still true when it commits. Only a move relies on locks instead.
  var opened = db.open_from_settings(db.all_serializable())
  opened.migrate<database.Migrations>()

  // Up to four cores serve requests. They share what's created above, and the database's
  // connections. Each has its own copy of anything that's created inside this call
  // (`stet doc SERVICE.cores`).
  cores.each(config.core_count(port), _ => {
    with Db = opened {
      http.serve(
        host,
        port,
        http_config,
        request => access.sign_in(request, admin_token),
        http.json_errors,
        add_routes,
      )
    }
  })
}
