// Diagnoses logged transmission shifts, for a maker's network of dealers. Any number of copies can
// share the database. NOTES.md lists the rules that must always hold.

import cores
import settings
import sql
import system
import server/config
import server/db { Db }
import server/http
import server/members
import server/members_sql
import server/session
import server/session_sql
import ./access { ClaimReader, Technician }
import ./accounts
import ./claims
import ./database
import ./dealers
import ./gear_pairs
import ./parameters
import ./turns
import ./uploads
import ./verdicts

// The role of the maker's staff. Technicians have role 0.
const staff_role = 1

// These are the only ways to the tables that access.stet declares. So a shift is only reached
// through a Technician, and staff only see a claim's copy of one. Before you add a way, see what it
// could give away.
claim never uses sql.any_owned except [
  ClaimReader.claimed_shifts,
  ClaimReader.claims,
  Technician.admit,
  Technician.hold_shifts,
  Technician.own_dealer,
  Technician.shifts,
  Technician.writable_claimed_shifts,
  Technician.writable_claims,
  Technician.writable_logs,
  Technician.writable_shifts,
  access.Claims.column,
  access.Dealers.column,
  access.Logs.column,
  access.claims_for_staff,
  access.dealers_for_staff,
  access.gear_pairs,
  access.gear_pairs_for_staff,
  access.technicians_for_staff,
]

// Only an upload saves verdicts, so its claims cover them all. They only go when their log does.
claim never uses Technician.writable_shifts except [uploads.upload]
claim never uses Technician.writable_logs except [uploads.upload, uploads.withdraw]

// Only filing a warranty claim holds a shift, or writes to a sheet. Only its closing changes it.
claim never uses Technician.hold_shifts except [claims.file]
claim never uses Technician.writable_claimed_shifts except [claims.file]
claim never uses Technician.writable_claims except [claims.file, claims.cancel]
claim never uses access.claims_for_staff except [claims.approve, claims.reject]

// Saving rows in bulk takes no longer for the rows that the table already has.
claim before db.Tx.insert_all(_, _, _, _) inside db.change { database.turn_off_jit returned _ }

// The server's own limit is a log's, and every other route lowers it. No route may raise it, since
// only this much of a body is read before its request takes a turn.
const max_log_body = 10 << 20
const max_other_body = 64 << 10

fn add_routes(edit router: http.Router<Text>) {
  uploads.add_upload_route(edit router)
  router.with(http.Options { max_body: max_other_body }, group => {
    accounts.add_routes(edit group)
    gear_pairs.add_routes(edit group)
    dealers.add_routes(edit group)
    uploads.add_withdrawal_route(edit group)
    verdicts.add_routes(edit group)
    claims.add_routes(edit group)
  })

  router.health("/healthz", () => true)
}

// What every request but a health check goes through, in order, before its route runs.
data BeforeRoutes {}

BeforeRoutes is http.Order<Text> {
  fn answer(self, edit arrived: http.Arrived<Text>, steps: http.OrderSteps<Text>) -> http.Response {
    arrived.require_path()
    route = arrived.require_route()
    parameters.refuse_unknown(edit arrived, route)
    turns.run_in_turn(edit arrived, steps, route, max_log_body)
  }
}

// HOSTS lists the names that the server answers to, and DATABASE_URL names the database.
fn main() {
  system.private_file_modes()  // so that this machine's other users can't read what it saves
  host = settings.host("HOST") else "127.0.0.1"
  port = settings.port("PORT") else 8080
  http_config = http.Config { max_body: max_log_body, staff_role }

  // Check the settings first, since a migration can't be undone.
  http_config.validate(host)

  // Transactions behave as if they ran one at a time, across all copies of the server. So what a
  // handler has checked is still true when it commits.
  var opened = db.open_from_settings(db.all_serializable())
  opened.migrate<database.Migrations>()
  with Db = opened {
    members.add_admin_from_env("ADMIN_NAME", "ADMIN_PASSWORD", database.accounts, staff_role)
  }

  cores.each(config.core_count(port), _ => {
    with Db = opened, session.Sessions = session_sql.in_db() {
      http.serve(
        host,
        port,
        http_config,
        request => members_sql.identify_caller(request, database.accounts),
        http.json_errors,
        add_routes,
        order: BeforeRoutes {},
      )
    }
  })
}
