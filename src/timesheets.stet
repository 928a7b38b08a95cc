// A timesheet says who worked and when. It's matched to the places that they hold at that time. A
// list of sessions that's sent with it is only checked, and isn't kept.
import error
import json { Json }
import sql { Row }
import server/db { Page, Tx }
import server/http { Created }
import server/owned
import server/row
import server/verbs { Verbs }
import ./access { Caller }
import ./accounts
import ./bodies { NoFields }
import ./ledger
import ./overlaps
import ./places
import ./rules/span { Span }
import ./rules/work

pub fn add_routes(edit router: http.Router<Text>) {
  router.change("POST /timesheets", submit)
  router.query("GET /timesheets", list_timesheets)
  router.change("DELETE /timesheets/:id", take_back)
}

data Timesheet is Row { id: Int, interpreter_id: Int, time: Span }

pub fn during(edit tx: Tx, interpreter_id: Int, time: Span) -> List<Span> {
  tx.all<Timesheet>("""
    select * from {access.all_timesheets().where(overlaps.with_time(time))}
    where interpreter_id = {interpreter_id}
    """)
    .map(timesheet => timesheet.time)
}

pub fn check_not_worked(edit tx: Tx, interpreter_id: Int, time: Span) {
  if not during(edit tx, interpreter_id, time).is_empty() {
    fail error.conflict("A timesheet says that time was worked.", code: "worked")
  }
}

pub data Matched is Json, Row {
  id: Int,
  interpreter_id: Int,
  time: Span,
  session_ids: List<Int>,
  unbooked_minutes: Int,
}

const place_overlaps_timesheet: Sql = overlaps.between("place", "timesheet")

pub fn matched(timesheets: sql.Rows<access.Timesheets>) -> sql.Rows<Matched> {
  """
    select timesheet.id, timesheet.interpreter_id, timesheet.starts_at, timesheet.ends_at,
      coalesce(booked.session_ids, '\{}') as session_ids,
      (extract(epoch from timesheet.ends_at - timesheet.starts_at - coalesce(booked.length, '0'))
        / 60)::bigint as unbooked_minutes
    from {timesheets} cross join lateral (
      select array_agg(place.session_id order by place.starts_at) as session_ids,
        sum(least(place.ends_at, timesheet.ends_at) - greatest(place.starts_at, timesheet.starts_at))
          as length
      from {access.all_places()}
      where place.interpreter_id = timesheet.interpreter_id and place.status = 'held'
        and {place_overlaps_timesheet}
    ) booked
    """
}

// Only a scheduler needs to name the interpreter.
data NewTimesheet is Json { interpreter_id: Int?, time: Span, session_ids: List<Int>? }

fn submit(caller: Caller, edit tx: Tx, new: NewTimesheet) -> Created<Matched> {
  interpreter_id = caller.acts_for(:interpreter, new.interpreter_id)
  accounts.check_exists(edit tx, :interpreter, interpreter_id)
  if new.time.ends_at() > Clock.now() {
    fail error.conflict("That time isn't over yet.", code: "not_over")
  }

  if not during(edit tx, interpreter_id, new.time).is_empty() {
    fail error.conflict("Another timesheet has some of that time.", code: "already_reported")
  }

  session_ids = sessions_during(edit tx, interpreter_id, new.time)
  if session_ids.is_empty() {
    fail error.conflict("The interpreter isn't booked for any of that time.", code: "not_booked")
  }

  if not work.says_which_sessions(session_ids, new.session_ids) {
    fail error.conflict(
      "List in session_ids exactly the sessions that the interpreter is booked for in that time, or have a scheduler withdraw them from any that they missed.",
      code: "which_sessions",
    )
  }

  id = row.required(tx.execute_one<Int>("""
    insert into {access.all_timesheets()} (interpreter_id, starts_at, ends_at)
    values ({interpreter_id}, {new.time.starts_at()}, {new.time.ends_at()}) returning id
    """))
  ledger.update(edit tx, session_ids)
  Created(row.required(tx.find<Matched>(matched(access.visible_timesheets(caller)), id)))
}

data Filter is http.Query { interpreter_id: Int? }

fn list_timesheets(
  caller: Caller,
  edit tx: Tx,
  filter: Filter,
  paging: owned.Wanted<500>,
) -> Page<Matched> {
  var rows = access.visible_timesheets(caller)
  if filter.interpreter_id is some(id) { rows = rows.where("interpreter_id = {id}") }
  tx.page<Matched>(matched(rows), "starts_at, id", paging.page())
}

// To correct a timesheet, take it back and send another.
fn take_back(caller: Caller, edit tx: Tx, id: Int, _body: NoFields) {
  timesheet = error.found(tx.find<Timesheet>(access.visible_timesheets(caller), id))
  tx.delete(access.all_timesheets(), timesheet)
  ledger.update(edit tx, sessions_during(edit tx, timesheet.interpreter_id, timesheet.time))
}

fn sessions_during(edit tx: Tx, interpreter_id: Int, time: Span) -> List<Int> {
  places.held_during(edit tx, interpreter_id, time).map(place => place.session_id)
}
