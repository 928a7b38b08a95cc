// Time that was taken from interpreters, and the fees for it. All of it goes through `take_time`,
// which records what they were promised.
import error
import json { Json }
import sql { Row }
import server/db { Page, Tx }
import server/http
import server/owned
import server/verbs { Verbs }
import ./access { Caller, Scheduler }
import ./bodies { NoFields }
import ./ledger
import ./places { Place }
import ./rules/fees { Cancellation, Payer }
import ./rules/money { HourlyCents, Percent }
import ./rules/notice
import ./rules/span { Span }
import ./rules/supply
import ./sessions { Session }
import ./timesheets

pub fn add_routes(edit router: http.Router<Text>) {
  router.query("GET /cancellations", list_cancellations)
  router.change("POST /cancellations/:id/waive", waive)
}

// ## Finding them

// Gives each cancellation the rate that its fee is paid at. That follows a correction to its place,
// but never below the rate that was promised, which stays in its row's `hourly_cents`. It's the
// only way to read a Cancellation.
fn at_paid_rates(rows: sql.Rows<access.Cancellations>) -> sql.Rows<Cancellation> {
  """
    select id, session_id, interpreter_id, starts_at, ends_at, percent, payer, canceled_at,
      greatest(cancellation.hourly_cents, (
        select place.hourly_cents from {access.all_places()} where place.id = cancellation.place_id
      )) as paid_hourly_cents
    from {rows}
    """
}

pub fn find_all(edit tx: Tx, rows: sql.Rows<access.Cancellations>) -> List<Cancellation> {
  tx.all<Cancellation>("select * from {at_paid_rates(rows)} as paid order by id")
}

pub fn of_session(edit tx: Tx, session_id: Int) -> List<Cancellation> {
  find_all(edit tx, access.all_cancellations().where("session_id = {session_id}").read_only())
}

// ## Recording them

// Leaves the place with `new_time`, or releases it if that's none.
pub fn take_time(edit tx: Tx, session: Session, place: Place, payer: Payer, new_time: Span?) {
  (now, hold) = (Clock.now(), notice.Hold { time: place.time, least_percent: place.least_percent })
  loss = hold.loss(session.terms.value, now, new_time)
  for part in loss.parts {
    timesheets.check_not_worked(edit tx, place.interpreter_id, part)
    tx.execute("""
      insert into {access.all_cancellations()}
        (session_id, place_id, interpreter_id, starts_at, ends_at, hourly_cents, percent, payer,
          canceled_at)
      values ({session.id}, {place.id}, {place.interpreter_id}, {part.starts_at()}, {part.ends_at()},
        {place.hourly_cents}, {loss.percent}, {payer}, {now})
      """)
  }

  if new_time is some(time) {
    least_percent = hold.moved(session.terms.value, now, time).least_percent
    places.save(edit tx, place, Place { ..place, time, least_percent })
  } else {
    places.save(edit tx, place, Place { ..place, status: :released })
  }
}

// The agency didn't supply this interpreter after all, so it pays for what the client had cut from
// next to the time that's given up.
pub fn take_over_fees(edit tx: Tx, place: Place, given_up: [Span]) {
  all = of_session(edit tx, place.session_id)
  ids = given_up.flat_map(
    part => supply.fees_to_take_over(all, place.interpreter_id, part).map(it => it.id)
  )
  if ids.is_empty() { return }
  tx.execute("update {access.all_cancellations()} set payer = 'agency' where id = any({ids})")
}

// ## Listing and waiving them

data CancellationView is Json {
  id: Int,
  session_id: Int,
  interpreter_id: Int,
  time: Span,
  hourly_cents: HourlyCents,
  percent: Percent,
  payer: Payer,
  canceled_at: Moment,
}

CancellationView is Row { hourly_cents as "paid_hourly_cents" }

fn list_cancellations(
  caller: Caller,
  edit tx: Tx,
  filter: places.Filter,
  paging: owned.Wanted<500>,
) -> Page<CancellationView> {
  var rows = access.visible_cancellations(caller)
  if filter.session_id is some(id) { rows = rows.where("session_id = {id}") }
  if filter.interpreter_id is some(id) { rows = rows.where("interpreter_id = {id}") }
  tx.page<CancellationView>(at_paid_rates(rows), "id", paging.page())
}

// The agency takes over the client's fee, as when it turns out to have been at fault. The
// interpreter is paid the same.
fn waive(_: Scheduler, edit tx: Tx, id: Int, _body: NoFields) -> CancellationView {
  all = access.all_cancellations()
  tx.must_change("update {all} set payer = 'agency' where id = {id}")
  waived = error.found(tx.find<CancellationView>(at_paid_rates(all.read_only()), id))
  ledger.update(edit tx, [waived.session_id])
  waived
}
