// A place is one interpreter's part in a session, for some or all of its time. Schedulers fill
// them.
import error
import json { Json }
import sql { Row }
import server/db { Page, Tx }
import server/http { Created }
import server/owned
import server/row
import server/verbs { Verbs }
import ./access { Caller, Scheduler }
import ./accounts
import ./ledger
import ./rules/money { HourlyCents, Percent }
import ./rules/span { Span }
import ./rules/team { Member }
import ./sessions

pub fn add_routes(edit router: http.Router<Text>) {
  router.change("POST /sessions/:id/places", fill)
  router.change("PUT /places/:id/rate", correct_rate)
  router.query("GET /places", list_places)
}

// A place that's released was taken from the interpreter. One that's withdrawn was given up.
pub type Status = held | released | withdrawn
pub Status is Json
pub Status is Row

pub data Place is Json, Row {
  id: Int,
  session_id: Int,
  interpreter_id: Int,
  time: Span,
  hourly_cents: HourlyCents,
  status: Status,
  least_percent: Percent,
}

pub fn Place.check_held(self) {
  if @status != :held {
    fail error.conflict("The place is {@status}.", code: "not_held")
  }
}

pub fn members(held: [Place]) -> List<Member> {
  held.map(place => Member { interpreter_id: place.interpreter_id, time: place.time })
}

pub fn held_on(edit tx: Tx, session_id: Int) -> List<Place> {
  tx.all<Place>("""
    select * from {access.all_places()} where session_id = {session_id} and status = 'held'
    order by id
    """)
}

// No span is longer than a day, and saying so keeps a search of the index short.
pub fn held_during(edit tx: Tx, interpreter_id: Int, time: Span) -> List<Place> {
  tx.all<Place>("""
    select * from {access.all_places()}
    where interpreter_id = {interpreter_id} and status = 'held' and ends_at > {time.starts_at()}
      and starts_at between {time.starts_at() - 24h} and {time.ends_at() - 1m}
    order by starts_at
    """)
}

// Returns the parts of `time` that were withdrawn from each of a session's held places.
pub fn withdrawn_during(edit tx: Tx, session_id: Int, time: Span) -> List<Member> {
  tx.all<Member>("""
    select interpreter_id, lower(part) as starts_at, upper(part) as ends_at
    from {access.all_places()},
      unnest(withdrawn * tstzmultirange(tstzrange({time.starts_at()}, {time.ends_at()}))) part
    where session_id = {session_id} and status = 'held'
    """)
}

fn busy() -> error.Error {
  error.conflict("The interpreter is already booked then.", code: "interpreter_busy")
}

pub fn check_within(time: Span, whole: Span, name: Literal) {
  if not time.is_within(whole) {
    fail error.conflict("That time isn't inside the {name}'s.", code: "not_within")
  }
}

const max_places = 10

// The time is the whole session's by default. The rate is the interpreter's usual one, unless
// another is agreed for this place.
data NewPlace is Json { interpreter_id: Int, time: Span?, hourly_cents: HourlyCents? }

fn fill(_: Scheduler, edit tx: Tx, id: Int, new: NewPlace) -> Created<Place> {
  session = sessions.find(edit tx, id)
  usual_rate = accounts.rate_of(edit tx, :interpreter, new.interpreter_id)
  session.check_not_canceled()
  time = new.time else session.time
  check_within(time, session.time, "session")

  held = held_on(edit tx, id)
  own = held.first_where(it => it.interpreter_id == new.interpreter_id)
  lengthened = if new.hourly_cents is none { own?.time.joined(time) } else { none }
  if not team.has_room(members(held), session.team_size, time)
      or (lengthened is none and held.size >= max_places) {
    fail error.conflict("The session has its whole team.", code: "team_full")
  }

  if not held_during(edit tx, new.interpreter_id, time).is_empty() { fail busy() }

  // Nobody holds two places on one session.
  place = if own is some(before) {
    after = Place { ..before, time: lengthened else fail busy() }
    tx.must_change("""
      update {access.all_places()}
      set withdrawn = withdrawn - tstzmultirange(tstzrange({time.starts_at()}, {time.ends_at()}))
      where id = {before.id}
      """)
    tx.save(access.all_places(), before, after)
    after
  } else {
    row.required(tx.execute_one<Place>("""
      insert into {access.all_places()} (session_id, interpreter_id, starts_at, ends_at, hourly_cents)
      values ({id}, {new.interpreter_id}, {time.starts_at()}, {time.ends_at()},
        {new.hourly_cents else usual_rate})
      returning *
      """))
  }

  // Someone who's back on the team has to be there, and gains nothing by leaving it again.
  if session.counted_as_supplied.has(new.interpreter_id) {
    others = session.counted_as_supplied.filter(who => who != new.interpreter_id)
    tx.must_change(
      "update {access.all_sessions()} set counted_as_supplied = {others}::bigint[] where id = {id}"
    )
  }

  ledger.update(edit tx, [id])
  Created(place)
}

fn correct_rate(_: Scheduler, edit tx: Tx, id: Int, new: accounts.NewRate) -> Place {
  place = error.found(tx.find<Place>(access.all_places(), id))
  if new.hourly_cents == place.hourly_cents { return place }

  corrected = Place { ..place, hourly_cents: new.hourly_cents }
  tx.save(access.all_places(), place, corrected)

  // Settling the client's lines too could change a bill that was made under an earlier rule.
  ledger.update(edit tx, [place.session_id], only_account: place.interpreter_id)
  corrected
}

pub data Filter is http.Query { session_id: Int?, interpreter_id: Int? }

fn list_places(
  caller: Caller,
  edit tx: Tx,
  filter: Filter,
  paging: owned.Wanted<500>,
) -> Page<Place> {
  var rows = access.visible_places(caller)
  if filter.session_id is some(id) { rows = rows.where("session_id = {id}") }
  if filter.interpreter_id is some(id) { rows = rows.where("interpreter_id = {id}") }
  tx.page<Place>(rows, "starts_at, id", paging.page())
}
