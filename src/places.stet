// A place is one interpreter's part in a session, for some or all of its time. Only this module
// writes them.
import error
import json { Json }
import sql { Row }
import server/db { Page, Tx }
import server/http
import server/owned
import server/row
import server/verbs { Verbs }
import ./access { Caller, Scheduler }
import ./accounts
import ./ledger
import ./overlaps
import ./rules/money { HourlyCents, Percent }
import ./rules/span { Span }
import ./rules/team { Member, Unavailable }

pub fn add_routes(edit router: http.Router<Text>) {
  router.change("PUT /places/:id/rate", correct_rate)
  router.query("GET /places", list_places)
}

// A place that's released was taken from the interpreter. One that's withdrawn was given up.
pub type Status = held | released | withdrawn
pub Status is Json
pub Status is Row

pub data Place is Json, Row {
  id: Int,
  session_id: Int,
  interpreter_id: Int,
  time: Span,
  hourly_cents: HourlyCents,
  status: Status,
  least_percent: Percent,
}

pub fn Place.check_held(self) {
  if @status != :held {
    fail error.conflict("The place is {@status}.", code: "not_held")
  }
}

pub fn members(held: [Place]) -> List<Member> {
  held.map(place => Member { interpreter_id: place.interpreter_id, time: place.time })
}

// ## Finding and saving them

pub fn held_on(edit tx: Tx, session_id: Int) -> List<Place> {
  tx.all<Place>("""
    select * from {access.all_places()} where session_id = {session_id} and status = 'held'
    order by id
    """)
}

pub fn held_during(edit tx: Tx, interpreter_id: Int, time: Span) -> List<Place> {
  tx.all<Place>("""
    select * from {access.all_places().where(overlaps.with_time(time))}
    where interpreter_id = {interpreter_id} and status = 'held' order by starts_at
    """)
}

pub fn add(
  edit tx: Tx,
  session_id: Int,
  interpreter_id: Int,
  time: Span,
  hourly_cents: HourlyCents,
) -> Place {
  row.required(tx.execute_one<Place>("""
    insert into {access.all_places()} (session_id, interpreter_id, starts_at, ends_at, hourly_cents)
    values ({session_id}, {interpreter_id}, {time.starts_at()}, {time.ends_at()}, {hourly_cents})
    returning *
    """))
}

// This leaves its withdrawn time as it is. `withdraw` and `lengthen` change that.
pub fn save(edit tx: Tx, before: Place, after: Place) {
  tx.save(access.all_places(), before, after)
}

// ## Withdrawn time

// A place's row also has `withdrawn`, the time that was given up from it and not assigned again.
// That isn't in `Place`, since it's in no reply, and can have any number of parts that are each
// longer than a Span. So these three functions are all that touch it. The database refuses a row
// whose time overlaps it, so each write sets both in one statement.

// Gives up all of the place but `keep`. One that's wholly withdrawn never gains time again, so
// there's nothing to remember.
pub fn withdraw(edit tx: Tx, place: Place, keep: Span?) {
  time = keep else return save(edit tx, place, Place { ..place, status: :withdrawn })
  tx.must_change("""
    update {access.all_places()}
    set starts_at = {time.starts_at()}, ends_at = {time.ends_at()},
      withdrawn = withdrawn + tstzmultirange(tstzrange(starts_at, ends_at))
        - tstzmultirange(tstzrange({time.starts_at()}, {time.ends_at()}))
    where id = {place.id}
    """)
}

// Assigns them `more`, which touches the place, even if they'd withdrawn from it.
pub fn lengthen(edit tx: Tx, place: Place, more: Span) -> Place {
  time = place.time.joined(more)
  tx.must_change("""
    update {access.all_places()}
    set starts_at = {time.starts_at()}, ends_at = {time.ends_at()},
      withdrawn = withdrawn - tstzmultirange(tstzrange({more.starts_at()}, {more.ends_at()}))
    where id = {place.id}
    """)
  Place { ..place, time }
}

// Returns the parts of `time` that were withdrawn from each of a session's held places.
pub fn withdrawn_during(edit tx: Tx, session_id: Int, time: Span) -> List<Unavailable> {
  tx.all<Unavailable>("""
    select interpreter_id, lower(part) as starts_at, upper(part) as ends_at
    from {access.all_places()},
      unnest(withdrawn * tstzmultirange(tstzrange({time.starts_at()}, {time.ends_at()}))) part
    where session_id = {session_id} and status = 'held'
    """)
}

// ## Routes

fn correct_rate(_: Scheduler, edit tx: Tx, id: Int, new: accounts.NewRate) -> Place {
  place = error.found(tx.find<Place>(access.all_places(), id))
  if new.hourly_cents == place.hourly_cents { return place }

  corrected = Place { ..place, hourly_cents: new.hourly_cents }
  save(edit tx, place, corrected)

  // Settling the client's lines too could change a bill that was made under an earlier rule.
  ledger.update(edit tx, [place.session_id], only_account: place.interpreter_id)
  corrected
}

pub data Filter is http.Query { session_id: Int?, interpreter_id: Int? }

fn list_places(
  caller: Caller,
  edit tx: Tx,
  filter: Filter,
  paging: owned.Wanted<500>,
) -> Page<Place> {
  var rows = access.visible_places(caller)
  if filter.session_id is some(id) { rows = rows.where("session_id = {id}") }
  if filter.interpreter_id is some(id) { rows = rows.where("interpreter_id = {id}") }
  tx.page<Place>(rows, "starts_at, id", paging.page())
}
