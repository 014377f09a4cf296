// A classifieds service that finds swap rings. Any number of copies can share the database.
// NOTES.md lists what must always hold, and README.md says what checks each of those rules.

import cores
import settings
import system
import server/config
import server/db { Db }
import server/http
import server/members_sql
import server/session
import server/session_sql
import ./accounts
import ./database
import ./dispute_routes
import ./listing_routes
import ./matching
import ./proposal_routes
import ./proposal_store

fn add_routes(edit router: http.Router<Text>, matching_settings: matching.Settings) {
  accounts.add_routes(edit router)
  listing_routes.add_routes(edit router)
  proposal_routes.add_routes(edit router)
  dispute_routes.add_routes(edit router)
  router.background(() => matching.run(matching_settings))
  router.background(proposal_store.watch_deadlines)
  router.health("/healthz", () => true)
}

fn main() {
  system.private_file_modes()
  host = settings.host("HOST") else "127.0.0.1"
  port = settings.port("PORT") else 8080
  matching_settings = matching.read_settings()
  http_config = http.Config { max_body: 65_536, staff_role: Int(accounts.Role.moderator) }

  // Check the settings first, since a migration can't be undone.
  http_config.validate(host)

  // Transactions behave as if they ran one at a time, across all copies of the server. So what a
  // handler has checked is still true when it commits.
  var opened = db.open_from_settings(db.all_serializable())
  opened.migrate<database.Migrations>()
  with Db = opened { accounts.add_first_admin() }

  cores.each(config.core_count(port), _ => {
    with Db = opened, session.Sessions = session_sql.in_db() {
      http.serve(
        host,
        port,
        http_config,
        request => members_sql.identify_caller(request, database.accounts),
        http.json_errors,
        (edit router: http.Router<Text>) => add_routes(edit router, matching_settings),
      )
    }
  })
}
