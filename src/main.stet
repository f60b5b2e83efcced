// Tracks parcels whose numbers are used more than once. Any number of copies can share the
// database.

import cores
import keys
import settings
import system
import server/config
import server/db { Db }
import server/http
import ./access { Bearer, Role }
import ./accounts
import ./check_ins
import ./clock_periods
import ./database
import ./depots
import ./histories
import ./review
import ./scanners
import ./shipments
import ./upgrades
import ./uploads

fn add_routes(edit router: http.Router<Bearer>) {
  accounts.add_routes(edit router)
  depots.add_routes(edit router)
  scanners.add_routes(edit router)
  clock_periods.add_routes(edit router)
  check_ins.add_routes(edit router)
  shipments.add_routes(edit router)
  histories.add_routes(edit router)
  uploads.add_routes(edit router)
  review.add_routes(edit router)
  router.health("/healthz", () => true)
}

// HOSTS lists the names that the server answers to, and DATABASE_URL names the database.
pub fn main() {
  system.private_file_modes()
  host = settings.host("HOST") else "127.0.0.1"
  port = settings.port("PORT") else 8080
  admin_token = Keys.get("ADMIN_TOKEN") else fail config.invalid("ADMIN_TOKEN", "it isn't set")
  if not keys.has_min_size(admin_token, 16) {
    fail config.invalid("ADMIN_TOKEN", "it's under 16 bytes, so it could be guessed")
  }

  terms = shipments.terms_from_settings()
  http_config = http.Config { max_body: 65_536, staff_role: Int(Role.supervisor) }

  // Check the settings first, since a migration can't be undone.
  http_config.validate(host)

  // An upload reads hundreds of numbers, so at the serializable level nearly any two would
  // conflict. Writers take locks instead (locks.stet).
  var opened = db.open_from_settings(db.all_read_committed())
  opened.migrate<database.Migrations>()
  with Db = opened { upgrades.rematch_stale() }

  // Uploads that wait behind a long correction mustn't keep every connection from other depots.
  opened.lock_timeout = 10s

  cores.each(config.core_count(port), _ => {
    with Db = opened, settings.Given = settings.give(terms) {
      http.serve(
        host,
        port,
        http_config,
        request => access.sign_in(request, admin_token),
        http.json_errors,
        add_routes,
      )
    }
  })
}
