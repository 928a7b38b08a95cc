// Putting interpreters on a session, and taking them off some or all of one that goes ahead.
import error
import json { Json }
import server/db { Tx }
import server/http { Created }
import server/verbs { Verbs }
import ./access { Caller, Scheduler }
import ./accounts
import ./bodies
import ./cancellations
import ./ledger
import ./places { Place }
import ./rules/money { HourlyCents }
import ./rules/span { Span }
import ./rules/team
import ./sessions
import ./timesheets

pub fn add_routes(edit router: http.Router<Text>) {
  router.change("POST /sessions/:id/places", fill)
  router.change("POST /places/:id/release", release)
  router.change("POST /places/:id/withdraw", withdraw)
}

fn check_within(time: Span, whole: Span, name: Literal) {
  if not time.is_within(whole) {
    fail error.conflict("That time isn't inside the {name}'s.", code: "not_within")
  }
}

// ## Assigning

// The time is the whole session's by default. The rate is the interpreter's usual one, unless
// another is agreed for this place.
data NewPlace is Json { interpreter_id: Int, time: Span?, hourly_cents: HourlyCents? }

fn fill(_: Scheduler, edit tx: Tx, id: Int, new: NewPlace) -> Created<Place> {
  session = sessions.find(edit tx, id)
  usual_rate = accounts.rate_of(edit tx, :interpreter, new.interpreter_id)
  session.check_not_canceled()
  time = new.time else session.time
  check_within(time, session.time, "session")
  held = places.held_on(edit tx, id)
  if not team.has_room(places.members(held), session.team_size, time) { fail team_full() }

  place = if place_to_lengthen(held, new, time) is some(own) {
    check_not_booked(edit tx, new.interpreter_id, time)
    places.lengthen(edit tx, own, time)
  } else {
    check_may_add_place(edit tx, held, new.interpreter_id, time)
    places.add(edit tx, id, new.interpreter_id, time, new.hourly_cents else usual_rate)
  }

  sessions.save(edit tx, session, session.joined_by(new.interpreter_id))
  ledger.update(edit tx, [id])
  Created(place)
}

// A place has one rate, so a request that names a rate is always for a new one.
fn place_to_lengthen(held: [Place], new: NewPlace, time: Span) -> Place? {
  if new.hourly_cents is not none { return none }
  held.first_where(it => it.interpreter_id == new.interpreter_id and it.time.touches(time))
}

const max_places = 10

fn check_may_add_place(edit tx: Tx, held: [Place], interpreter_id: Int, time: Span) {
  if held.size >= max_places { fail team_full() }
  check_not_booked(edit tx, interpreter_id, time)

  // Nobody holds two places on one session.
  if held.any(it => it.interpreter_id == interpreter_id) { fail busy() }
}

fn check_not_booked(edit tx: Tx, interpreter_id: Int, time: Span) {
  if not places.held_during(edit tx, interpreter_id, time).is_empty() { fail busy() }
}

fn team_full() -> error.Error {
  error.conflict("The session has its whole team.", code: "team_full")
}

fn busy() -> error.Error {
  error.conflict("The interpreter is already booked then.", code: "interpreter_busy")
}

// ## Releasing and withdrawing

data Leaving is Json { keep: Span? }

// Returns the time that the place stays held for, if any. The body may be left out.
fn time_to_keep(place: Place, body: http.Body, leaving: http.Later<Leaving>) -> Span? {
  keep = if bodies.is_left_out(body) { none } else { leaving.read().keep }
  place.check_held()
  if keep is some(time) { check_within(time, place.time, "place") }
  keep
}

// The agency chose this, so it pays the fee.
fn release(_: Scheduler, edit tx: Tx, id: Int, body: http.Body, leaving: http.Later<Leaving>) {
  claim before cancellations.take_time(_, _, _, payer, _) { payer == :agency }

  place = error.found(tx.find<Place>(access.all_places(), id))
  keep = time_to_keep(place, body, leaving)
  if keep == place.time { return }
  cancellations.take_time(edit tx, sessions.find(edit tx, place.session_id), place, :agency, keep)
  cancellations.take_over_fees(edit tx, place, place.time.without(keep))
  ledger.update(edit tx, [place.session_id])
}

// The interpreter chose this, or didn't come, so there's no fee.
fn withdraw(caller: Caller, edit tx: Tx, id: Int, body: http.Body, leaving: http.Later<Leaving>) {
  place = error.found(tx.find<Place>(access.visible_places(caller), id))
  keep = time_to_keep(place, body, leaving)
  if keep == place.time { return }
  given_up = place.time.without(keep)
  for part in given_up { caller.check_may_schedule(part) }
  for part in given_up {
    timesheets.check_not_worked(edit tx, place.interpreter_id, part)
  }

  places.withdraw(edit tx, place, keep)
  cancellations.take_over_fees(edit tx, place, given_up)
  ledger.update(edit tx, [place.session_id])
}
