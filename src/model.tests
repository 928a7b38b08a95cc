// Runs random histories on the server and on a plain model, and compares everyone's money after
// each step. The model follows SPEC.md and NOTES.md, and calls none of the server's code. It counts
// in half-hour slots from 10:00 on March 2, at rates that need no rounding.
import keys
import random
import server/scenarios
import server/test_db
import ./helpers { Person, add_client, add_interpreter, scheduler, with_server }

with scenarios
with keys.Keys, keys.KeyChecks = helpers.test_keys()

data Slots { from: Int, to: Int }

fn Slots.all(self) -> List<Int> { List.filled_by(@to - @from, i => @from + i) }

fn Slots.has(self, slot: Int) -> Bool { @from <= slot < @to }

fn Slots.meets(self, other: Slots) -> Bool { @all().any(slot => other.has(slot)) }

fn clock_time(slot: Int) -> Text { "{10 + slot / 2}:{(slot % 2 * 30).zero_pad(2)}" }

fn Slots.when(self) -> Text { "02 {clock_time(@from)}-{clock_time(@to)}" }

// Rates are in cents for a slot.
const client_rate = 4500

data Job { id: Int, client: Int, slots: Slots, team: Int, is_canceled: Bool = false }
data Seat { id: Int, job: Int, who: Int, rate: Int, least_percent: Int = 0 }
data Promise { job: Int, who: Int, slot: Int, cents: Int, client_cents: Int }
data Sheet { id: Int, who: Int, slots: Slots }

// `job` is an index into `jobs`. `now` is in slots too, so it starts at -50.
data Model {
  now: Int = -50,
  jobs: List<Job> = [],
  seats: List<Seat> = [],
  promises: List<Promise> = [],
  sheets: List<Sheet> = [],
}

fn Model.has_reported(self, who: Int, slot: Int) -> Bool {
  @sheets.any(sheet => sheet.who == who and sheet.slots.has(slot))
}

fn Model.worked(self, seat: Seat) -> List<Int> {
  @jobs[seat.job].slots.all().filter(slot => @has_reported(seat.who, slot))
}

fn Model.is_busy(self, who: Int, slots: Slots, except_job: Int = -1) -> Bool {
  @seats.any(
    seat => seat.who == who and seat.job != except_job and @jobs[seat.job].slots.meets(slots)
  )
}

// Leaves the seat with only `kept`. Returns false if that would take away time that was worked.
fn Model.take_from(edit self, seat: Seat, kept: Slots?, is_billed: Bool) -> Bool {
  slots = @jobs[seat.job].slots

  // The real clock is a moment past `now`, so exactly 24 hours is just under.
  notice = slots.from - @now
  percent = max(seat.least_percent, if notice <= 48 { 100 } else if notice <= 96 { 50 } else { 0 })
  lost = slots.all().filter(slot => not (kept is some(it) and it.has(slot)))
  if lost.any(slot => @has_reported(seat.who, slot)) { return false }

  for slot in lost {
    cents = seat.rate * percent / 100
    same = @promises.find_where(it => it.job == seat.job and it.who == seat.who and it.slot == slot)
    if cents == 0 or (same is some(at) and @promises[at].cents > cents) { continue }
    if same is some(at) { _ = @promises.remove(at) }
    client_cents = if is_billed { client_rate * percent / 100 } else { 0 }
    @promises.push(Promise { job: seat.job, who: seat.who, slot, cents, client_cents })
  }

  at = @seats.find(seat) else panic("the seat is held")
  if kept is some(it) {
    if not it.meets(slots) {
      @seats[at].least_percent = 0
    } else if not lost.is_empty() {
      @seats[at].least_percent = percent
    }
  } else {
    _ = @seats.remove(at)
  }

  true
}

// Cancels the job if `to` is none. Returns none if the change has to be refused.
fn Model.changed(self, job: Int, to: Slots?) -> Model? {
  before = @jobs[job]
  if before.is_canceled { return none }
  if to == before.slots { return self }

  var next = copy self, staying = 0
  if to is some(slots) {
    needed = if slots.to - slots.from > 2 { 2 } else { 1 }
    next.jobs[job].team = if slots.from <= @now { max(needed, before.team) } else { needed }
  }

  team = @seats.filter(seat => seat.job == job)
  is_cut_short = to is some(slots)
    and before.slots.from <= @now
    and slots.meets(before.slots)
    and before.slots.all().any(slot => not slots.has(slot))
  if is_cut_short and team.any(seat => @worked(seat).is_empty()) { return none }

  for seat in team {
    stays =
      to is some(slots) and staying < next.jobs[job].team and not @is_busy(seat.who, slots, job)
    if stays { staying += 1 }
    if not next.take_from(seat, if stays { to } else { none }, true) { return none }
  }

  if to is some(slots) {
    if slots.meets(before.slots) and staying < min(team.size, next.jobs[job].team) { return none }
    next.jobs[job].slots = slots
  } else {
    next.jobs[job].is_canceled = true
  }

  next
}

fn Model.balances(self) -> Map<Int, Int> {
  var cents = Map<Int, Int>(), unused_work = Map<(Int, Int), Int>()
  for seat in @seats {
    job = @jobs[seat.job]
    partners = @seats.filter(it => it.job == seat.job and it.who != seat.who)
    for slot in @worked(seat) {
      cents.get_or_insert(job.client, 0) += client_rate
      cents.get_or_insert(seat.who, 0) += seat.rate
      unused_work[(seat.who, slot)] = seat.rate
      is_alone = partners.all(it => not @worked(it).is_empty() and not @worked(it).has(slot))
      if job.team == 2 and is_alone { cents.get_or_insert(seat.who, 0) += seat.rate / 2 }
    }
  }

  for promise in @promises {
    if unused_work.swap_remove((promise.who, promise.slot)) is some(earned) {
      cents.get_or_insert(promise.who, 0) += max(promise.cents - earned, 0)
    } else {
      cents.get_or_insert(promise.who, 0) += promise.cents
      cents.get_or_insert(@jobs[promise.job].client, 0) += promise.client_cents
    }
  }

  cents.retain((_, amount) => amount != 0)
  cents
}

fn server_balances() -> Map<Int, Int> {
  rows = test_db.rows("select account_id, sum(cents) from line group by 1 having sum(cents) <> 0")
  Map.of(rows, row => (number(row[0]), number(row[1])))
}

fn number(cell: Text?) -> Int {
  (cell else panic("it isn't null")).to_int() else panic("it's a number")
}

fn any_slots(edit rng: random.Rng) -> Slots {
  from = rng.below(5)
  Slots { from, to: from + 1 + rng.below(min(4, 6 - from)) }
}

fn Model.book(edit self, client: Person, slots: Slots) {
  times = helpers.span_json(slots.when())
  body = "\{\"client_id\":{client.id},\"title\":\"Class\",\"sessions\":[{times}]}"
  id = scheduler().post("/bookings", body).int_at("sessions.0.id")
  @jobs.push(Job {
    id,
    client: client.id,
    slots,
    team: if slots.to - slots.from > 2 { 2 } else { 1 },
  })
}

fn Model.assign(edit self, job: Int, interpreter: Person, rate: Int) {
  (wanted, who) = (@jobs[job], interpreter.id)
  has_room = not wanted.is_canceled and @seats.count(seat => seat.job == job) < wanted.team
  reply = helpers.try_assign(wanted.id, interpreter, rate * 2)
  expect reply.status() == if has_room and not @is_busy(who, wanted.slots) { 201 } else { 409 }
  if reply.status() == 201 { @seats.push(Seat { id: reply.int_at("id"), job, who, rate }) }
}

fn Model.change(edit self, job: Int, to: Slots?) {
  id = @jobs[job].id
  reply = if to is some(slots) {
    helpers.move_session(scheduler(), id, slots.when())
  } else {
    helpers.cancel(scheduler(), id)
  }

  next = @changed(job, to)
  expect reply.status() == if next is none { 409 } else { 200 }
  if next is some(model) { self = model }
}

fn Model.remove(edit self, seat: Seat, is_release: Bool) {
  reply =
    scheduler().post("/places/{seat.id}/{if is_release { "release" } else { "withdraw" }}", "")
  expect reply.status() == if @worked(seat).is_empty() { 204 } else { 409 }
  if reply.status() == 409 { return }
  if is_release { _ = @take_from(seat, none, false) } else { @seats.retain(it => it != seat) }
}

fn Model.report(edit self, interpreter: Person, slots: Slots) {
  who = interpreter.id
  is_new = not slots.all().any(slot => @has_reported(who, slot))
  reply = interpreter.report(slots.when())
  expect reply.status()
    == if slots.to <= @now and is_new and @is_busy(who, slots) { 201 } else { 409 }
  if reply.status() == 201 { @sheets.push(Sheet { id: reply.int_at("id"), who, slots }) }
}

fn Model.step(edit self, edit rng: random.Rng, clients: [Person], interpreters: [Person]) {
  (client, interpreter) = (clients[rng.below(2)], interpreters[rng.below(3)])
  (job, slots) = (@jobs.size - 1 - rng.below(4), any_slots(edit rng))
  match rng.below(20) {
    0..=1 => @book(client, slots)
    2..=7 => @assign(job, interpreter, [1000, 3000, 5000][rng.below(3)])
    8..=10 => @change(job, slots)
    11 => @change(job, none)
    12 => if not @seats.is_empty() {
      @remove(copy @seats[rng.below(@seats.size)], rng.below(2) == 0)
    }
    13..=16 => @report(interpreter, slots)
    17 => if not @sheets.is_empty() {
      sheet = @sheets.remove(rng.below(@sheets.size))
      expect scheduler().delete("/timesheets/{sheet.id}").status() == 204
    }
    else =>
      expect helpers.issue(if job % 2 == 0 { client } else { interpreter }).status() is 201 | 409
  }
}

test "the server's money agrees with a plain model" {
  set_time_limit(5m)
  var rng = random.new(each(0..16))
  with_server(() => {
    clients = [add_client("clinic"), add_client("school")]
    interpreters = [add_interpreter("ann"), add_interpreter("bo"), add_interpreter("cy")]
    var model = Model {}
    for i in 0..4 { model.book(clients[i % 2], any_slots(edit rng)) }

    // First the notice is about 24 hours, then the sessions are under way, and then they're over.
    for now in [-46, 2, 10] {
      helpers.let_pass(30m * (now - model.now))
      model.now = now
      for _ in 0..40 {
        model.step(edit rng, clients, interpreters)
        expect server_balances() == model.balances()
      }
    }
  })
}
