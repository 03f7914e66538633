// A service that tracks a quarry's piles and plans its crusher's runs. NOTES.md lists the rules
// that must always hold, and README.md says what makes sure of each.

import cores
import keys
import settings
import system
import server/config
import server/db { Db, Tx }
import server/http
import ./access
import ./accounts
import ./database
import ./dumps
import ./hauls
import ./proposals
import ./reports
import ./sales
import ./orders
import ./runs
import ./piles
import ./catalog
import ./faces

fn add_routes(edit router: http.Router<Text>) {
  accounts.add_routes(edit router)
  faces.add_routes(edit router)
  catalog.add_routes(edit router)
  piles.add_routes(edit router)
  runs.add_routes(edit router)
  orders.add_routes(edit router)
  sales.add_routes(edit router)
  dumps.add_routes(edit router)
  hauls.add_routes(edit router)
  reports.add_routes(edit router)
  proposals.add_routes(edit router)
  router.health("/healthz", () => true)
}

// HOSTS lists the names that the server answers to, and DATABASE_URL names the database.
fn main() {
  system.private_file_modes()  // so that this machine's other users can't read what it saves
  host = settings.host("HOST") else "127.0.0.1"
  port = settings.port("PORT") else 8080
  admin_token = Keys.get("ADMIN_TOKEN") else fail config.invalid("ADMIN_TOKEN", "it isn't set")
  if not keys.has_min_size(admin_token, 16) {
    fail config.invalid("ADMIN_TOKEN", "it's under 16 bytes, so it could be guessed")
  }

  http_config = http.Config { max_body: 65_536 }

  // Check the settings first, since a migration can't be undone.
  http_config.validate(host)

  // Transactions behave as if they ran one at a time, across all copies of the server. So what a
  // handler has checked is still true when it commits.
  var opened = db.open_from_settings(db.all_serializable())
  opened.migrate<database.Migrations>()

  cores.each(config.core_count(port), _ => {
    with Db = opened {
      http.serve(
        host,
        port,
        http_config,
        request => access.sign_in(request, admin_token),
        http.json_errors,
        add_routes,
      )
    }
  })
}
