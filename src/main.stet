// A menu service for several restaurants, on Postgres. NOTES.md lists the rules that must always
// hold, and README.md says what checks each of them.

import cores
import keys
import settings
import system
import server/config
import server/db { Db }
import server/http
import ./access
import ./database
import ./editing
import ./guests
import ./kitchen
import ./restaurants

fn add_routes(edit router: http.Router<Text>) {
  // A write names what it sets, so it can be sent again. Only adding staff would add a second row,
  // and a repeat of that couldn't be shown the first token anyway.
  router.ignore_idempotency_keys()

  restaurants.add_routes(edit router)
  editing.add_routes(edit router)
  kitchen.add_routes(edit router)
  guests.add_routes(edit router)
  router.health("/healthz", () => true)
}

// HOSTS lists the names that the server answers to, and DATABASE_URL names the database.
fn main() {
  system.private_file_modes()  // so that this machine's other users can't read what it saves
  host = settings.host("HOST") else "127.0.0.1"
  port = settings.port("PORT") else 8080
  admin_token = Keys.get("ADMIN_TOKEN") else fail config.invalid("ADMIN_TOKEN", "it isn't set")
  if not keys.has_min_size(admin_token, 16) {
    fail config.invalid("ADMIN_TOKEN", "it's under 16 bytes, so it could be guessed")
  }

  // A menu at every limit takes a few tenths of a second to work out, which is close to the
  // default.
  http_config = http.Config { cpu: 2s, staff_role: access.host_rank }

  // Check the settings first, since a migration can't be undone.
  http_config.validate(host)

  // A restaurant's writes take turns, across all copies of the server, since admitting a member of
  // its staff locks it. So what a handler has checked is still true when it commits.
  var opened = db.open_from_settings(db.all_read_committed())
  opened.migrate<database.Migrations>()

  // Up to four cores serve requests. They share what's created above, and the database's
  // connections. Each has its own copy of anything that's created inside this call.
  cores.each(config.core_count(port), _ => {
    with Db = opened {
      http.serve(
        host,
        port,
        http_config,
        request => access.sign_in(request, admin_token),
        http.json_errors,
        add_routes,
      )
    }
  })
}
