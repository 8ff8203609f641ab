// A service that tells backup agents which snapshots they may delete. Any number of copies can
// share the database. NOTES.md has the rules that must always hold, and README.md says what checks
// each.

import cores
import settings
import system
import server/config
import server/db { Db }
import server/http
import server/session
import server/session_sql
import ./access
import ./admin
import ./alerts { Mailer }
import ./database
import ./machines
import ./agent_keys
import ./silence
import ./snapshots

fn add_routes(edit router: http.Router<Text>, mailer: Mailer) {
  from mailer

  admin.add_routes(edit router)
  machines.add_routes(edit router)
  agent_keys.add_routes(edit router)
  snapshots.add_routes(edit router)
  router.background(silence.watch)
  router.background(() => mailer.send_alerts())
  router.health("/healthz", () => true)
}

fn main() {
  system.private_file_modes()
  session.bearer_only()
  host = settings.host("HOST") else "127.0.0.1"
  port = settings.port("PORT") else 8080
  http_config = http.Config { max_body: 65_536, staff_role: access.admin_role }

  // Check the settings first, since a migration can't be undone.
  http_config.validate(host)
  _ = Mailer.from_settings()

  // Agents tend to report at the same hour, and serializable transactions would keep undoing each
  // other. So each write for a machine locks that machine's row before it reads anything.
  var opened = db.open_from_settings(db.all_read_committed())
  opened.migrate<database.Migrations>()
  with Db = opened { admin.set_up_account() }

  cores.each(config.core_count(port), _ => {
    mailer = Mailer.from_settings()  // Each core needs its own.
    with Db = opened, session.Sessions = session_sql.in_db() {
      http.serve(host, port, http_config, access.sign_in, http.json_errors, router => {
        add_routes(edit router, mailer)
      })
    }
  })
}
