// A client's changes to its sessions: shortening, extending, moving and canceling them. A scheduler
// may also make them for it.
import error
import format { Flat }
import json { Json }
import server/db { Tx }
import server/http
import server/row
import server/verbs { Verbs }
import ./access { Caller }
import ./bodies { NoFields }
import ./cancellations
import ./ledger
import ./places { Place }
import ./rules/notice
import ./rules/span { Span }
import ./rules/team { Member, Unavailable }
import ./sessions { Session, SessionView }
import ./timesheets

pub fn add_routes(edit router: http.Router<Text>) {
  router.change("PUT /sessions/:id/time", reschedule)
  router.change("POST /sessions/:id/cancel", cancel_session)
  router.change("POST /bookings/:id/cancel", cancel_series)
}

// A session that the caller can't see gets 404. An interpreter who can see it gets 403.
fn changeable_session(edit tx: Tx, caller: Caller, id: Int) -> Session {
  session = sessions.find_visible(edit tx, caller, id)
  _ = caller.acts_for(:client, session.client_id)
  session.check_not_canceled()
  caller.check_may_schedule(session.time)
  session
}

// ## Changing the time

data NewTime { time: Span, leave_open: Bool }

// `leave_open` is sent beside a span's own fields.
data SentTime is Json { times: Flat<span.Times>, leave_open: Bool = false }

NewTime is StandIn {
  As = SentTime
  rejection = Span.rejection

  fn stand_in(self) -> SentTime {
    SentTime { times: Flat(@time.stand_in()), leave_open: @leave_open }
  }

  fn from_stand_in(take sent: SentTime) -> NewTime? {
    NewTime { time: try Span.from_stand_in(sent.times.value), leave_open: sent.leave_open }
  }
}

NewTime is Json

fn reschedule(caller: Caller, edit tx: Tx, id: Int, new: NewTime) -> SessionView {
  if new.leave_open and caller.role != :scheduler { fail error.forbidden() }
  session = changeable_session(edit tx, caller, id)
  caller.check_may_schedule(new.time)
  if new.time != session.time { change_time(edit tx, session, new) }
  sessions.view(edit tx, caller, id)
}

fn change_time(edit tx: Tx, session: Session, new: NewTime) {
  (now, held) = (Clock.now(), places.held_on(edit tx, session.id))
  is_how_it_ran = session.time.starts_at() <= now and new.time.overlaps(session.time)
  if is_how_it_ran { check_all_came(edit tx, held, new.time) }

  change = team.Change {
    before: session.time,
    after: new.time,
    size: notice.team_size_after(session.terms.value, now, session.team_size, new.time),
    unavailable: unavailable_during(edit tx, session.id, held, new.time),
    leaves_open: new.leave_open,
  }

  staying = change.team_after(places.members(held)) catch refusal { fail conflict_for(refusal) }
  changed = session.changed_by(change, now, held, cancellations.of_session(edit tx, session.id))
  move_places(edit tx, session, held, staying)
  sessions.save(edit tx, session, changed)

  // Only a scheduler can record how a session really ran. Pay depends on that, so it has no limit.
  if not is_how_it_ran { check_change_limit(edit tx, session) }
  ledger.update(edit tx, [session.id])
}

// Otherwise an interpreter who never came would be promised a fee. A place that's wholly inside the
// new time loses nothing, and one that's wholly outside it had nothing to come to.
fn check_all_came(edit tx: Tx, held: [Place], new_time: Span) {
  for place in held {
    if place.time.is_within(new_time) or not place.time.overlaps(new_time) { continue }
    if timesheets.during(edit tx, place.interpreter_id, place.time).is_empty() {
      fail error.conflict(
        "Each interpreter first needs a timesheet, or to be withdrawn.",
        code: "timesheet_missing",
      )
    }
  }
}

// Finds where a session's team withdrew from `time`, or are booked elsewhere in it.
fn unavailable_during(
  edit tx: Tx,
  session_id: Int,
  held: [Place],
  time: Span,
) -> List<Unavailable> {
  var unavailable = places.withdrawn_during(edit tx, session_id, time)
  for place in held {
    for other in places.held_during(edit tx, place.interpreter_id, time) {
      if other.id == place.id { continue }
      unavailable.push(Unavailable { interpreter_id: other.interpreter_id, time: other.time })
    }
  }

  unavailable
}

fn conflict_for(refusal: team.Refusal) -> error.Error {
  match refusal {
    :interpreter_busy => error.conflict(
      "An interpreter is booked elsewhere then, or withdrew from that time.",
      code: "interpreter_busy",
    )
    :would_leave_gap => error.conflict(
      "Someone would be released from time that nobody else covers, so ask a scheduler.",
      code: "would_leave_gap",
    )
  }
}

// Gives those who stay their new times, and releases the rest. The fees are the client's.
fn move_places(edit tx: Tx, session: Session, held: [Place], staying: [Member]) {
  for place in held {
    new_time = staying.first_where(it => it.interpreter_id == place.interpreter_id)?.time
    cancellations.take_time(edit tx, session, place, :client, new_time)
  }
}

const max_cancellations = 200

// This bounds the work of settling a session that was just moved, along with those that it affects.
// Other clients' don't count, or one could stop another's changes.
fn check_change_limit(edit tx: Tx, session: Session) {
  ids = ledger.affected_by(edit tx, [session.id]) + [session.id]
  count = tx.one<Int>("""
    select count(*) from {access.all_cancellations()}
    join {access.all_sessions()} on session.id = cancellation.session_id
    join {access.all_bookings()} on booking.id = session.booking_id
    where session.id = any({ids}) and booking.client_id = {session.client_id}
    """)
  if row.required(count) > max_cancellations {
    fail error.conflict(
      "The session, or others at the same time, have been changed too often.",
      code: "too_many_changes",
    )
  }
}

// ## Canceling

fn cancel(edit tx: Tx, session_ids: [Int]) {
  for id in session_ids {
    session = sessions.find(edit tx, id)
    for place in places.held_on(edit tx, id) {
      cancellations.take_time(edit tx, session, place, :client, none)
    }

    sessions.save(edit tx, session, Session { ..copy session, is_canceled: true })
  }

  ledger.update(edit tx, session_ids)
}

fn cancel_session(caller: Caller, edit tx: Tx, id: Int, _body: NoFields) -> SessionView {
  _ = changeable_session(edit tx, caller, id)
  cancel(edit tx, [id])
  sessions.view(edit tx, caller, id)
}

data Canceled is Json { session_ids: List<Int> }

// Cancels each session that hasn't begun.
fn cancel_series(caller: Caller, edit tx: Tx, id: Int, _body: NoFields) -> Canceled {
  client_id = tx.one<Int>("select client_id from {access.visible_bookings(caller)} where id = {id}")
  _ = caller.acts_for(:client, error.found(client_id))
  session_ids = tx.all<Int>("""
    select id from {access.all_sessions()}
    where booking_id = {id} and not is_canceled and starts_at > {Clock.now()} order by starts_at, id
    """)

  cancel(edit tx, session_ids)
  Canceled { session_ids }
}
