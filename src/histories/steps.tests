// The tests in this folder run random histories on the server and on ../model, and compare the two.
// This has the steps, which are each taken on both. draws.tests picks them, and checks.tests
// compares.
import json
import server/scenarios
import server/test_db
import ../helpers { Person, add_client, add_interpreter, number, scheduler, with_server }
import ../model/money { Line }
import ../model/state { Job, Model, Seat, Sheet, Terms }
import ../model/times { Time }

// `issued` has the lines that each account's statements have come to.
pub data Run {
  model: Model,
  clients: List<Person>,
  interpreters: List<Person>,
  issued: Map<Int, List<Line>> = Map(),
}

const starting_rate = 6000

// Starts a server and a model that have these people, and no bookings.
pub fn with_run(clients: [Str], interpreters: [Str], scene: fn(edit Run)) {
  with_server(() => {
    var run = Run {
      model: Model { rates: Map() },
      clients: clients.map(name => add_client(name, starting_rate)),
      interpreters: interpreters.map(name => add_interpreter(name, starting_rate)),
    }

    for person in run.everyone() { run.model.rates[person.id] = starting_rate }
    scene(edit run)
  })
}

pub fn Run.everyone(self) -> List<Person> { @clients + @interpreters }

pub fn Run.holder_of(self, seat: Seat) -> Person {
  @interpreters.first_where(it => it.id == seat.who) else panic("they're assigned")
}

// ## Steps

pub fn Run.book(edit self, client: Person, times: [Time]) {
  sessions = times.map(time => helpers.span_json(time.when())).join(",")
  body = "\{\"client_id\":{client.id},\"title\":\"Class\",\"sessions\":[{sessions}]}"
  reply = scheduler().post("/bookings", body)
  for i, time in times.sorted_by(time => time.from) {
    @model.jobs.push(Job {
      id: reply.int_at("sessions.{i}.id"),
      booking: reply.int_at("id"),
      client: client.id,
      rate: @model.rates[client.id],
      terms: @model.terms,
      time,
      team: @model.terms.team(time),
    })
  }
}

pub fn Run.assign(edit self, job: Int, interpreter: Person, agreed: Int?, part: Time? = none) {
  (id, who, time) = (@model.jobs[job].id, interpreter.id, part else @model.jobs[job].time)
  reply = if part is none {
    helpers.try_assign(id, interpreter, agreed)
  } else {
    helpers.try_assign(id, interpreter, agreed, time.when())
  }

  if is_refused(reply, @model.refusal_to_assign(job, who, agreed, time), 201) { return }
  seat_id = @model.assign(job, who, agreed, time, new_id: reply.int_at("id"))
  expect reply.int_at("id") == seat_id
}

// They're the first two interpreters.
pub fn Run.assign_ann_and_bo(edit self, job: Int) {
  for person in copy @interpreters[..2] { @assign(job, person, none) }
}

// Checks that the reply is a conflict with this code, or has the usual status if there's none.
fn is_refused(reply: scenarios.Reply, code: Text?, usual_status: Int) -> Bool {
  expect reply.status() == if code is none { usual_status } else { 409 }
  if code is some(expected) { expect reply.text_at("code") == expected }
  code is not none
}

pub fn Run.change(edit self, job: Int, to: Time?, leaves_open: Bool = false) {
  id = @model.jobs[job].id
  reply = if to is some(time) and leaves_open {
    helpers.move_leaving_open(scheduler(), id, time.when())
  } else if to is some(time) {
    helpers.move_session(scheduler(), id, time.when())
  } else {
    helpers.cancel(scheduler(), id)
  }

  objections = @model.objections(job, to, leaves_open)
  expect reply.status() == if objections.is_empty() { 200 } else { 409 }
  if objections.is_empty() { return @model.apply(job, to, leaves_open) }
  expect objections.has(reply.text_at("code"))
}

pub fn Run.cancel_series(edit self, booking: Int) {
  reply = scheduler().post("/bookings/{booking}/cancel", "")
  ahead = List
    .filled_by(@model.jobs.size, i => i)
    .filter(i => @model.jobs[i].booking == booking and not @model.jobs[i].is_canceled)
    .filter(i => @model.jobs[i].time.from > @model.now)
    .sorted_by(i => (@model.jobs[i].time.from, @model.jobs[i].id))
  expect reply.json_at("session_ids") == json.encode(ahead.map(i => @model.jobs[i].id))
  for job in ahead { @model.apply(job, none) }
}

// A scheduler does it, unless it's `by` the interpreter.
pub fn Run.remove(edit self, seat: Seat, is_release: Bool, keep: Time? = none, by: Person? = none) {
  (how, caller) = (if is_release { "release" } else { "withdraw" }, by?.http else scheduler())
  reply = if keep is some(time) {
    helpers.give_up(caller, how, seat.id, time.when())
  } else {
    caller.post("/places/{seat.id}/{how}", "")
  }

  if is_refused(reply, @model.refusal_to_remove(seat, keep, by is not none), 204) { return }
  @model.remove(seat, is_release, keep)
}

pub fn Run.send(
  edit self,
  interpreter: Person,
  time: Time,
  listed: List<Int>?,
  is_own: Bool = true,
) {
  reply = if is_own {
    interpreter.report(time.when(), listed)
  } else {
    helpers.report_for(interpreter, time.when(), listed)
  }

  if @model.refusal_of_timesheet(interpreter.id, time, listed) is some(code) {
    expect reply.status() == 409 and reply.text_at("code") == code
  } else {
    expect reply.status() == 201
    @model.sheets.push(Sheet { id: reply.int_at("id"), who: interpreter.id, time })
  }
}

// Lists the sessions only where that's needed.
pub fn Run.report(edit self, interpreter: Person, time: Time) {
  met = @model.sessions_during(interpreter.id, time)
  @send(interpreter, time, if met.size > 1 { some(met) } else { none })
}

pub fn Run.take_back(edit self, at: Int) {
  expect scheduler().delete("/timesheets/{@model.sheets.remove(at).id}").status() == 204
}

// Takes back every timesheet, or every one of this interpreter's.
pub fn Run.take_back_all(edit self, of: Person? = none) {
  while @model.sheets.find_where(it => it.who == (of?.id else it.who)) is some(at) {
    @take_back(at)
  }
}

pub fn Run.waive(edit self, at: Int) {
  id = number(test_db.rows("select id from cancellation order by id")[at][0])
  expect scheduler().post("/cancellations/{id}/waive", "").status() == 200
  @model.promises[at].is_billed = false
}

// There's a statement to issue only if the account's lines have changed since its last.
pub fn Run.issue(edit self, to: Person) {
  (due, before) =
    (money.lines(@model).filter(line => line.account == to.id), @issued.get(to.id) else [])
  reply = helpers.issue(to)
  expect reply.status() == if due == before { 409 } else { 201 }
  if due != before {
    expect reply.int_at("total_cents") == due.sum(it => it.cents) - before.sum(it => it.cents)
  }

  @issued[to.id] = due
}

pub fn Run.pass_until(edit self, now: Int) {
  helpers.let_pass(1m * (now - @model.now))
  @model.now = now
}

pub fn Run.set_terms(edit self, take terms: Terms) {
  expect scheduler().put("/terms", json.encode(terms)).status() == 200
  @model.terms = terms
}

pub fn Run.set_rate(edit self, id: Int, rate: Int) {
  expect scheduler().put("/accounts/{id}/rate", "\{\"hourly_cents\":{rate}}").status() == 200
  @model.rates[id] = rate
}

pub fn Run.correct_rate(edit self, seat_id: Int, status: Str, rate: Int) {
  reply = helpers.correct_rate(scheduler(), seat_id, rate)
  expect reply.status() == 200
  expect reply.int_at("hourly_cents") == rate and reply.text_at("status") == status
  @model.correct_rate(seat_id, rate)
}
