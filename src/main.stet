// The fan zone failover planner: an HTTP service on Postgres. Any number of copies can share the
// database. NOTES.md lists the rules that must always hold, and README.md says what checks each.

import backoff
import cores
import settings
import system
import server/config
import server/db { Db }
import server/db_query
import server/http
import server/members
import server/session { Sessions }
import server/session_sql
import server/slots
import ./access { Role }
import ./accounts
import ./browse
import ./clearing
import ./controller_keys
import ./database
import ./halls
import ./layout_routes
import ./layout_saving
import ./plans
import ./publishing
import ./reports
import ./strict { Inputs, Strict }

// Only these two make a hall's plan stale. Each claims that it then rebuilds the plan, or has
// queued the job that will.
claim never uses publishing.next_revision except [layout_saving.replace_layout, reports.acknowledge]

// A client's own search can be as slow as they like, so each has to wait for one of a few slots.
// Otherwise searches could hold every connection, and keep out reports and rebuilds.
claim before db_query.Query.page inside slots.run_when_free { true }
claim before db_query.Query.page_in inside slots.run_when_free { true }

fn add_routes(edit router: http.Router<Text>) {
  accounts.add_routes(edit router)
  browse.add_routes(edit router)
  clearing.add_routes(edit router)
  controller_keys.add_routes(edit router)
  halls.add_routes(edit router)
  layout_routes.add_routes(edit router)
  plans.add_routes(edit router)
  reports.add_routes(edit router)
  router.health("/healthz", () => true)
}

// A route's query parameters and its body are refused until its module's list of them is here.
const inputs: List<Inputs> = accounts.inputs
  + browse.inputs
  + clearing.inputs
  + controller_keys.inputs
  + halls.inputs
  + layout_routes.inputs
  + plans.inputs
  + reports.inputs

// For any route that doesn't set its own.
const max_body = 65_536

fn main() {
  system.private_file_modes()
  session.bearer_only()
  host = settings.host("HOST") else "127.0.0.1"
  port = settings.port("PORT") else 8080
  http_config = http.Config { max_body, staff_role: Int(Role.admin) }

  // Check the settings first, since a migration can't be undone.
  http_config.validate(host)

  // One event can fail many zones at once. Their reports queue for the hall's lock (access.stet),
  // where serializable transactions would conflict and run again.
  var opened = db.open_from_settings(db.all_read_committed())
  opened.migrate<database.Migrations>()

  // A lost connection mustn't end the server. Each name is only used once, so a repeat is safe.
  with Db = opened {
    backoff.retry(should_retry: e => e.status >= 500, () => {
      members.add_admin_from_env("ADMIN_NAME", "ADMIN_PASSWORD", database.accounts, Int(Role.admin))
    })
  }

  cores.each(config.core_count(port), _ => {
    with Db = opened, Sessions = session_sql.in_db() {
      http.serve(
        host,
        port,
        http_config,
        access.sign_in,
        http.json_errors,
        add_routes,
        order: Strict { inputs, max_body },
      )
    }
  })
}
