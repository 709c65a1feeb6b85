// A consultant's time service, on Postgres. Any number of copies can share the database.
// NOTES.md lists the rules that must always hold, and README.md says what checks each.

import cores
import keys
import settings
import system
import server/config
import server/db { Db }
import server/http
import ./access { Role }
import ./accounts
import ./clients
import ./corrections
import ./database
import ./entries
import ./invoices
import ./privacy
import ./projects
import ./rates
import ./refile
import ./refilings
import ./statements
import ./upgrade

// One invoice or refiling may cover years of a project's entries.
const bulk = http.Options { time_limit: 5m, cpu: 5s, memory: 1 << 30 }

fn add_routes(edit router: access.Router) {
  accounts.add_routes(edit router)
  clients.add_routes(edit router)
  projects.add_routes(edit router)
  entries.add_routes(edit router)
  corrections.add_routes(edit router)
  statements.add_routes(edit router)
  router.with(bulk, group => {
    invoices.add_routes(edit group)
    rates.add_routes(edit group)
    refile.add_routes(edit group)
    refilings.add_routes(edit group)
  })

  router.health("/healthz", () => true)
}

// HOSTS lists the names that the server answers to, and DATABASE_URL names the database.
pub fn main() {
  system.private_file_modes()  // so that this machine's other users can't read what it saves
  host = settings.host("HOST") else "127.0.0.1"
  port = settings.port("PORT") else 8080
  admin_token = Keys.get("ADMIN_TOKEN") else fail config.invalid("ADMIN_TOKEN", "it isn't set")
  if not keys.has_min_size(admin_token, 16) {
    fail config.invalid("ADMIN_TOKEN", "it's under 16 bytes, so it could be guessed")
  }

  http_config = http.Config { max_body: 1 << 20, staff_role: Int(Role.bookkeeper) }

  // Check the settings first, since a migration can't be undone.
  http_config.validate(host)

  // Changes to the books take turns, by the lock that an access.Editor holds.
  var opened = db.open_from_settings(db.all_read_committed())
  opened.migrate<database.Migrations>()
  with Db = opened { upgrade.screen_older_reasons() }

  // Up to four cores serve requests. They share what's created above, and the database's
  // connections.
  cores.each(config.core_count(port), _ => {
    with Db = opened {
      http.serve(
        host,
        port,
        http_config,
        request => access.sign_in(request, admin_token),
        http.json_errors,
        add_routes,
      )
    }
  })
}
