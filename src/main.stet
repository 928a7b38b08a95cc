// An interpreting agency's service, which settles booked, worked and canceled hours. Any number of
// copies can share the database. rules/ decides time and money, with no SQL, and ledger.stet
// applies that to a session after each change.
//
// changes.stet moves and cancels sessions, and staffing.stet puts interpreters on them and takes
// them off. Both save through sessions.stet, places.stet and cancellations.stet.
//
// What keeps each rule in NOTES.md:
// 1. Promises are kept. rules/notice sets each one, the database refuses to change it, and
//    rules/fees and rules/items pay it. cancellations.stet lets a corrected rate raise it, but not
//    lower it.
// 2. A minute offsets only one. rules/fees picks which, and ledger.stet settles every session that
//    a change could affect, and both ends of an old offset that moves. rules/bill_proofs has the
//    harm of billing both work and a fee.
// 3. A missing interpreter isn't billed. rules/items bills only timesheets and cancellations, and
//    an empty place has neither. rules/supply leaves out a fee whose interpreter wasn't there, and
//    cancellations.stet gives the agency the fees beside time that's given up. rules/bill_proofs
//    has the harms. rules/work says when a timesheet has to name its sessions, and timesheets.stet
//    refuses it if not.
// 4. Nothing is issued twice. rules/corrections issues only the difference, and the database
//    refuses to change an issued line.
// 5. Nobody is double-booked, and no minute has too many. rules/team decides who there's room for,
//    and the database refuses anything else, whichever route or copy tries.
// 6. People see only their own. A statement can only name a table through access.stet, and
//    rules/rate_proofs keeps each side's rates out of the other's amounts. places.stet settles only
//    the interpreter's lines when a rate is corrected.
// 7. A team that starts or stops together keeps its fees on the bill. rules/supply goes by when the
//    session really ran, and rules/bill_proofs has the harm.
// 8. An overrun keeps a dropped interpreter's fee on the bill. rules/supply picks who's counted as
//    supplied, and sessions.stet saves that and ends it for one who comes back.
// 9. Withdrawn time isn't booked again. places.stet records it on the place, rules/team gives
//    nobody time that they're unavailable for, and the database refuses a place that has any of it.

import cores
import keys
import settings
import system
import server/config
import server/db { Db }
import server/http
import ./access { Role }
import ./accounts
import ./agency
import ./bookings
import ./cancellations
import ./changes
import ./database
import ./places
import ./reports
import ./sessions
import ./staffing
import ./statements
import ./timesheets

// A change is a client's to pay for only if its caller was let in to act for a client.
claim before cancellations.take_time(_, _, _, payer, _) inside db.change {
  payer == :agency or any access.Caller.acts_for(_, role, _) returned _ { role == :client }
}

fn add_routes(edit router: http.Router<Text>) {
  accounts.add_routes(edit router)
  agency.add_routes(edit router)
  sessions.add_routes(edit router)

  // This leaves the longest series over 500 bytes for each session.
  router.with(http.Options { max_body: 256 << 10 }, large => bookings.add_routes(edit large))

  // These settle sessions a minute at a time, and one request can reach hundreds of them.
  router.with(http.Options { cpu: 5s }, settling => {
    staffing.add_routes(edit settling)
    places.add_routes(edit settling)
    timesheets.add_routes(edit settling)
    changes.add_routes(edit settling)
    cancellations.add_routes(edit settling)
  })

  statements.add_routes(edit router)
  reports.add_routes(edit router)
  router.health("/healthz", () => true)
}

// HOSTS lists the names that the server answers to, and DATABASE_URL names the database.
fn main() {
  system.private_file_modes()  // so that this machine's other users can't read what it saves
  host = settings.host("HOST") else "127.0.0.1"
  port = settings.port("PORT") else 8080
  admin_token = Keys.get("ADMIN_TOKEN") else fail config.invalid("ADMIN_TOKEN", "it isn't set")
  if not keys.has_min_size(admin_token, 16) {
    fail config.invalid("ADMIN_TOKEN", "it's under 16 bytes, so it could be guessed")
  }

  http_config = http.Config { max_body: 65_536, staff_role: Int(Role.scheduler) }

  // Check the settings first, since a migration can't be undone.
  http_config.validate(host)

  // Transactions behave as if they ran one at a time, across all copies of the server. So what a
  // handler has checked is still true when it commits.
  var opened = db.open_from_settings(db.all_serializable())
  opened.migrate<database.Migrations>()

  // Up to four cores serve requests. They share what's created above, and the database's
  // connections. Each has its own copy of anything that's created inside this call.
  cores.each(config.core_count(port), _ => {
    with Db = opened {
      http.serve(
        host,
        port,
        http_config,
        request => access.sign_in(request, admin_token),
        http.json_errors,
        add_routes,
      )
    }
  })
}
