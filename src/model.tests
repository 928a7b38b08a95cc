// Runs random histories on the server and on a plain model, and compares every line of everyone's
// money after each step, and the reports now and then. The model follows SPEC.md and NOTES.md, and
// calls none of the server's code. It counts in minutes from 10:00 on March 2.
import json { Json }
import keys
import random
import server/scenarios
import server/test_db
import ./helpers { Person, add_client, add_interpreter, number, scheduler, with_server }

with scenarios
with keys.Keys, keys.KeyChecks = helpers.test_keys()

data Time { from: Int, to: Int }

fn Time.all(self) -> List<Int> { List.filled_by(@to - @from, i => @from + i) }

fn Time.has(self, minute: Int) -> Bool { @from <= minute < @to }

fn Time.meets(self, other: Time) -> Bool { @all().any(minute => other.has(minute)) }

fn Time.holds(self, part: Time) -> Bool { part.all().all(minute => @has(minute)) }

fn Time.nearest(self, minute: Int) -> Int { min(max(minute, @from), @to - 1) }

// Joins minutes that follow each other.
fn runs(minutes: [Int]) -> List<Time> {
  minutes.filter(minute => not minutes.has(minute - 1)).map(from => {
    var to = from
    while minutes.has(to) { to += 1 }
    Time { from, to }
  })
}

fn clock_time(minute: Int) -> Text { "{10 + minute / 60}:{(minute % 60).zero_pad(2)}" }

fn Time.when(self) -> Text { "02 {clock_time(@from)}-{clock_time(@to)}" }

data Tier { under_hours: Int, percent: Int }
data Terms is Json { cancellation: List<Tier>, team_over_minutes: Int, solo_premium_percent: Int }

fn Terms.team(self, time: Time) -> Int {
  if time.all().size > @team_over_minutes { 2 } else { 1 }
}

data Job {
  id: Int,
  booking: Int,
  client: Int,
  rate: Int,
  terms: Terms,
  time: Time,
  team: Int,
  is_canceled: Bool = false,
  // If it gained its second place once it had begun, this has everyone who's been on it since.
  team_since_overrun: List<Int>? = none,
}

// `job` is an index into the model's `jobs`.
data Seat { id: Int, job: Int, who: Int, time: Time, rate: Int, least_percent: Int = 0 }

// `rate` is what it's paid at, which a correction to its seat can raise above `promised_rate`.
data Promise {
  job: Int,
  seat_id: Int,
  who: Int,
  time: Time,
  rate: Int,
  promised_rate: Int,
  percent: Int,
  is_billed: Bool,
  made_at: Int,
}

data Sheet { id: Int, who: Int, time: Time }

// The real clock is a moment past `now`.
data Model {
  now: Int = -25 * 60,
  terms: Terms = Terms {
    cancellation: [Tier { under_hours: 24, percent: 100 }, Tier { under_hours: 48, percent: 50 }],
    team_over_minutes: 60,
    solo_premium_percent: 50,
  },
  rates: Map<Int, Int>,
  jobs: List<Job> = [],
  seats: List<Seat> = [],
  // The seats that are no longer held, each with its status.
  gone: List<(Seat, Text)> = [],
  // Each is a seat's id and a minute.
  withdrawn: Set<(Int, Int)> = Set(),
  promises: List<Promise> = [],
  sheets: List<Sheet> = [],
  issued: Map<Int, List<Line>> = Map(),
}

// ## Changes

fn Model.has_reported(self, who: Int, minute: Int) -> Bool {
  @sheets.any(sheet => sheet.who == who and sheet.time.has(minute))
}

fn Model.worked(self, seat: Seat) -> List<Int> {
  seat.time.all().filter(minute => @has_reported(seat.who, minute))
}

fn Model.is_busy(self, who: Int, time: Time, except_job: Int = -1) -> Bool {
  @seats.any(seat => seat.who == who and seat.job != except_job and seat.time.meets(time))
}

// Whether a change to the seat's job may give it this time.
fn Model.is_free(self, seat: Seat, time: Time) -> Bool {
  not @is_busy(seat.who, time, seat.job)
    and not time.all().any(minute => @withdrawn.has((seat.id, minute)))
}

fn Model.open_at(self, job: Int, minute: Int) -> Int {
  @jobs[job].team - @seats.count(seat => seat.job == job and seat.time.has(minute))
}

// The time, with the interpreter's paid time that the job has canceled on either side.
fn Model.stretch(self, job: Int, who: Int, around: Time) -> Time {
  var time = around
  while @promised(who, time.from - 1).any(i => @promises[i].job == job) { time.from -= 1 }
  while @promised(who, time.to).any(i => @promises[i].job == job) { time.to += 1 }
  time
}

// Leaves the seat with only `kept`.
fn Model.take_from(edit self, seat: Seat, kept: Time?, is_billed: Bool) {
  time = seat.time
  var percent = seat.least_percent
  for tier in @jobs[seat.job].terms.cancellation {
    if time.from - @now <= 60 * tier.under_hours { percent = max(percent, tier.percent) }
  }

  lost = time.all().filter(minute => not (kept is some(it) and it.has(minute)))
  for run in runs(lost) {
    @promises.push(Promise {
      job: seat.job,
      seat_id: seat.id,
      who: seat.who,
      time: run,
      rate: seat.rate,
      promised_rate: seat.rate,
      percent,
      is_billed,
      made_at: @now,
    })
  }

  at = @seats.find(seat) else panic("the seat is held")
  if kept is some(it) {
    @seats[at].time = it
    if not it.meets(time) {
      @seats[at].least_percent = 0
    } else if not lost.is_empty() {
      @seats[at].least_percent = percent
    }
  } else {
    @gone.push((@seats.remove(at), "released"))
  }
}

fn Model.team_at(self, job: Int, time: Time) -> Int {
  needed = @jobs[job].terms.team(time)
  if time.from <= @now { max(needed, @jobs[job].team) } else { needed }
}

fn Model.drops_to_one(self, job: Int, to: Time) -> Bool { @team_at(job, to) < @jobs[job].team }

// The time that a seat would have after a move, if any. It gets each new minute whose nearest old
// one it had.
fn Model.offered(self, seat: Seat, to: Time, leaves_open: Bool) -> Time? {
  before = @jobs[seat.job].time
  if not to.meets(before) {
    return if seat.time == before { to } else { none }
  }

  grown = try runs(to.all().filter(minute => seat.time.has(before.nearest(minute)))).first()
  if not leaves_open or @is_free(seat, grown) { return grown }
  runs(to.all().filter(minute => seat.time.has(minute))).first()
}

// Only a job that comes to need one can run out of room.
fn Model.has_room(self, job: Int, to: Time, staying: Map<Int, Time>, time: Time) -> Bool {
  @team_at(job, to) == 2 or not staying.any((_, other) => other.meets(time))
}

// The new time of each seat that stays, by its id.
fn Model.staying(self, job: Int, moved_to: Time?, leaves_open: Bool) -> Map<Int, Time> {
  var staying = Map<Int, Time>()
  to = moved_to else return staying
  team = @seats.filter(seat => seat.job == job)
  able = team.filter(seat => @offered(seat, to, leaves_open) == to and @is_free(seat, to))
  for seat in if @drops_to_one(job, to) and not able.is_empty() { able[..1] } else { team[..] } {
    time = @offered(seat, to, leaves_open) else continue
    if @is_free(seat, time) and @has_room(job, to, staying, time) { staying[seat.id] = time }
  }

  staying
}

// The code for each reason that there is to refuse a move, or a cancellation if `to` is none.
fn Model.objections(self, job: Int, to: Time?, leaves_open: Bool) -> List<Text> {
  (before, staying) = (@jobs[job].time, @staying(job, to, leaves_open))
  var codes = List<Text>()
  if @jobs[job].is_canceled { codes.push("canceled") }
  for seat in @seats.filter(seat => seat.job == job) {
    if @worked(seat).any(minute => not (staying.get(seat.id) is some(it) and it.has(minute))) {
      codes.push("worked")
    }

    if to is some(time) and time.meets(before) {
      is_divided = time.meets(seat.time) and not time.holds(seat.time)
      if before.from <= @now and is_divided and @worked(seat).is_empty() {
        codes.push("timesheet_missing")
      }

      wanted = @offered(seat, time, leaves_open) else continue
      is_covered = wanted.all().all(minute => staying.any((_, other) => other.has(minute)))
      if not @is_free(seat, wanted) and not (@drops_to_one(job, time) and is_covered) {
        codes.push("interpreter_busy")
      }

      if @drops_to_one(job, time) and not is_covered and not leaves_open {
        codes.push("would_leave_gap")
      }
    }
  }

  codes.filter(code => code != "would_leave_gap" or not codes.has("interpreter_busy"))
}

// Moves the job, or cancels it if `to` is none.
fn Model.apply(edit self, job: Int, to: Time?, leaves_open: Bool = false) {
  if to == @jobs[job].time { return }
  staying = @staying(job, to, leaves_open)
  if to is some(time) {
    if time.from > @now {
      @jobs[job].team_since_overrun = none
    } else if @jobs[job].team == 1 and @team_at(job, time) == 2 {
      @jobs[job].team_since_overrun = @seats.filter(seat => seat.job == job).map(seat => seat.who)
    }

    @jobs[job].team = @team_at(job, time)
  }

  for seat in @seats.filter(seat => seat.job == job) {
    @take_from(seat, staying.get(seat.id), true)
  }

  if to is some(time) { @jobs[job].time = time } else { @jobs[job].is_canceled = true }
}

// ## Money

// `label` has all that's on the line but its minutes and cents.
data Line { account: Int, label: Text, minutes: Int, cents: Int }

fn Line.text(self) -> Text { "{@account} {@label} {@minutes} {@cents}" }

// Exact amounts are in 6000ths of a cent.
fn paid(exact: Int) -> Int { (exact + 5999) / 6000 }

fn billed(exact: Int) -> Int { exact / 6000 }

fn Model.work_lines(self, seat: Seat) -> List<Line> {
  (job, worked) = (@jobs[seat.job], @worked(seat))
  partners = @seats.filter(it => it.job == seat.job and it.who != seat.who).map(it => @worked(it))
  alone = worked.count(minute => {
    job.team == 2 and partners.all(theirs => not theirs.is_empty() and not theirs.has(minute))
  })

  (about, premium) = ("{job.id} {seat.who} {seat.time.when()}", job.terms.solo_premium_percent)
  [
    Line {
      account: job.client,
      label: "{about} work {job.rate} 100",
      minutes: worked.size,
      cents: billed(worked.size * job.rate * 100),
    },
    Line {
      account: seat.who,
      label: "{about} work {seat.rate} 100",
      minutes: worked.size,
      cents: paid(worked.size * seat.rate * 100),
    },
    Line {
      account: seat.who,
      label: "{about} solo_premium {seat.rate} {premium}",
      minutes: if premium > 0 { alone } else { 0 },
      cents: paid(alone * seat.rate * premium),
    },
  ]
}

// The indexes of the paid promises for this minute of the interpreter's, oldest first.
fn Model.promised(self, who: Int, minute: Int) -> List<Int> {
  List.filled_by(@promises.size, i => i).filter(i => {
    @promises[i].who == who and @promises[i].percent > 0 and @promises[i].time.has(minute)
  })
}

// Of a job's promises for one minute, the one that's worth most counts, or the latest of those.
fn Model.minutes_that_count(self, at: Int, worth: fn(Promise) -> Int) -> List<Int> {
  promise = @promises[at]
  promise.time.all().filter(minute => {
    rivals = @promised(promise.who, minute).filter(i => @promises[i].job == promise.job)
    rivals.max_by(i => (worth(@promises[i]), i)) == at
  })
}

// The rate of the work that offsets this minute, or 0.
fn Model.replacement(self, at: Int, minute: Int) -> Int {
  who = @promises[at].who
  seat = @seats.first_where(seat => seat.who == who and seat.time.has(minute)) else return 0
  owing = @promised(who, minute).map(i => @promises[i].job)
  offset_job = if owing.has(seat.job) { seat.job } else { owing[0] }
  if offset_job == @promises[at].job and @has_reported(who, minute) { seat.rate } else { 0 }
}

// Whether the timesheets show that the interpreter was there for this canceled minute.
fn Model.was_there(self, seat: Seat, minute: Int) -> Bool {
  (time, own) = (@jobs[seat.job].time, @worked(seat))
  if time.has(minute) or own.is_empty() { return own.has(minute) }
  ran = @seats.filter(it => it.job == seat.job).flat_map(it => @worked(it)).sorted()
  if minute < time.from {
    own[0] - ran[0] <= 10
  } else {
    ran[ran.size - 1] - own[own.size - 1] <= 10
  }
}

// Leaves out the minutes for which the agency didn't supply the interpreter.
fn Model.supplied(self, promise: Promise, minutes: [Int]) -> List<Int> {
  (job, team) = (@jobs[promise.job], @seats.filter(seat => seat.job == promise.job))
  is_apart = job.is_canceled or not promise.time.meets(@stretch(promise.job, promise.who, job.time))
  has_begun = promise.made_at >= job.time.from or team.any(seat => not @worked(seat).is_empty())
  needs_one =
    job.team == 1 or (job.team_since_overrun is some(since) and not since.has(promise.who))
  minutes.filter(minute => {
    came = team.filter(seat => if has_begun {
      @was_there(seat, minute)
    } else {
      seat.time.has(job.time.nearest(minute))
    })

    are_two = came.any(a => came.any(b => a.who != b.who and a.time.meets(b.time)))
    is_apart
      or came.any(seat => seat.who == promise.who)
      or (team.all(seat => seat.who != promise.who) and (needs_one or are_two))
  })
}

fn Model.fee_lines(self, at: Int) -> List<Line> {
  promise = @promises[at]
  (job, percent) = (@jobs[promise.job], promise.percent)
  owed = @minutes_that_count(at, it => it.rate * it.percent)
  kept = owed.sum(minute => max(0, promise.rate * percent - 100 * @replacement(at, minute)))
  billable = @minutes_that_count(at, it => it.percent)
  charged = if promise.is_billed { @supplied(promise, billable) } else { [] }
  unreplaced = charged.count(minute => @replacement(at, minute) == 0)

  about = "{job.id} {promise.who} {promise.time.when()}"
  [
    (promise.who, promise.rate, owed, paid(owed.size * promise.rate * percent), paid(kept)),
    (
      job.client,
      job.rate,
      charged,
      billed(charged.size * job.rate * percent),
      billed(unreplaced * job.rate * percent),
    ),
  ].flat_map(((account, rate, minutes, full, left)) => [
    Line {
      account,
      label: "{about} cancellation_fee {rate} {percent}",
      minutes: minutes.size,
      cents: full,
    },
    Line {
      account,
      label: "{about} offset {rate} {percent}",
      minutes: minutes.count(minute => @replacement(at, minute) > 0),
      cents: left - full,
    },
  ])
}

fn Model.lines(self) -> List<Line> {
  var lines = @seats.flat_map(seat => @work_lines(seat))
  for at in 0..@promises.size { lines.append(@fee_lines(at)) }
  lines.filter(line => line.minutes > 0).sorted_by(line => line.text())
}

// Compares how many times each line stands, once reversals are taken off.
fn Model.check_lines(self) {
  var extra: Map<Text, Int> = Map.of(standing_lines(), row => (row[0] else "", number(row[1])))
  for line in @lines() { extra.get_or_insert(line.text(), 0) -= 1 }
  extra.retain((_, count) => count != 0)
  expect extra.entry_list() == []
}

fn standing_lines() -> List<List<Text?>> {
  test_db.rows("""
    select concat_ws(' ', account_id, session_id, interpreter_id,
        to_char(starts_at at time zone 'UTC', 'DD HH24:MI-')
          || to_char(ends_at at time zone 'UTC', 'HH24:MI'),
        kind, hourly_cents, percent, abs(minutes), cents * sign(minutes)::int),
      sum(sign(minutes)::int)
    from line group by 1 order by 1
    """)
}

// A request that settled a session twice would have replaced lines that it wrote itself.
fn check_settles_once(request: fn()) {
  before = helpers.last_line_id()
  written = helpers.lines_written(request)
  expect number(test_db.rows("select count(*) from line where id > {before}")[0][0]) == written
}

// ## Reports

// Each item is its time, whose or which it is, and its count.
data Reported { time: Time, id: Int, count: Int }

fn Model.idle(self, who: Int) -> List<Reported> {
  idle = Time { from: 0, to: 300 }.all().filter(minute => {
    not @promised(who, minute).is_empty()
      and not @is_busy(who, Time { from: minute, to: minute + 1 })
  })

  runs(idle).map(time => Reported { time, id: who, count: time.to - time.from })
}

fn Model.unfilled(self, at: Int) -> Reported {
  job = @jobs[at]
  most = job.time.all().map(minute => @open_at(at, minute)).max() else panic("it has a minute")
  Reported { time: job.time, id: job.id, count: if job.is_canceled { 0 } else { most } }
}

fn Model.idle_ids(self, time: Time) -> Text {
  json.encode(@rates.keys().sorted().filter(who => {
    not @is_busy(who, time) and time.all().any(minute => not @promised(who, minute).is_empty())
  }))
}

// Writes them as `helpers.gaps_in` does.
fn Model.gaps(self, job: Int) -> Text {
  [1, 2]
    .flat_map(open => runs(@jobs[job].time.all().filter(minute => @open_at(job, minute) == open)))
    .sorted_by(gap => gap.from)
    .map(gap => "{gap.when()} {@open_at(job, gap.from)} {@idle_ids(gap)}")
    .join(", ")
}

fn Model.check_gaps(self) {
  listed = json.parse(scheduler().get("/reports/unfilled?from=2027-03-01T00:00:00Z").body)
  found = listed.at("items").items().map(it => {
    "{it.at("session_id").int()} {it.at("idle_interpreter_ids").json()} {helpers.gaps_in(it)}"
  })

  expect found
    == List
      .filled_by(@jobs.size, i => i)
      .filter(i => @unfilled(i).count > 0)
      .sorted_by(i => (@jobs[i].time.from, @jobs[i].id))
      .map(i => "{@jobs[i].id} {@idle_ids(@jobs[i].time)} {@gaps(i)}")
}

fn Model.unworked(self, seat: Seat) -> Reported {
  time = seat.time
  missed = if time.to <= @now { time.all().size - @worked(seat).size } else { 0 }
  Reported { time, id: seat.id, count: missed }
}

fn Model.unbooked(self, sheet: Sheet) -> Reported {
  extra = sheet.time.all().count(minute => {
    not @is_busy(sheet.who, Time { from: minute, to: minute + 1 })
  })

  Reported { time: sheet.time, id: sheet.id, count: extra }
}

// A report has each item that overlaps the period, whole and in order.
fn check_report(name: Str, id: Str, count: Str, items: [Reported]) {
  for (from, to) in [(0, 300), (0, 17), (37, 38), (60, 77), (98, 121)] {
    period = "from=2027-03-02T{clock_time(from)}:00Z&to=2027-03-02T{clock_time(to)}:00Z"
    listed = json.parse(scheduler().get("/reports/{name}?{period}").body)
    found = listed.at("items").items().map(it => {
      "{helpers.short_time(it.at("time"))} {it.at(id).int()} {it.at(count).int()}"
    })

    expect found
      == items
        .filter(it => it.count > 0 and it.time.meets(Time { from, to }))
        .sorted_by(it => (it.time.from, it.id))
        .map(it => "{it.time.when()} {it.id} {it.count}")
  }
}

fn Model.check_reports(self) {
  check_report("idle", "interpreter_id", "minutes", @rates.keys().flat_map(who => @idle(who)))
  check_report(
    "unfilled",
    "session_id",
    "open_places",
    List.filled_by(@jobs.size, i => @unfilled(i)),
  )
  @check_gaps()
  check_report("unworked", "place_id", "unworked_minutes", @seats.map(seat => @unworked(seat)))
  check_report("unbooked", "id", "unbooked_minutes", @sheets.map(sheet => @unbooked(sheet)))
}

// ## Steps, which are each taken on both

fn Model.book(edit self, client: Person, times: [Time]) {
  sessions = times.map(time => helpers.span_json(time.when())).join(",")
  body = "\{\"client_id\":{client.id},\"title\":\"Class\",\"sessions\":[{sessions}]}"
  reply = scheduler().post("/bookings", body)
  for i, time in times.sorted_by(time => time.from) {
    @jobs.push(Job {
      id: reply.int_at("sessions.{i}.id"),
      booking: reply.int_at("id"),
      client: client.id,
      rate: @rates[client.id],
      terms: @terms,
      time,
      team: @terms.team(time),
    })
  }
}

fn Model.assign(edit self, job: Int, interpreter: Person, agreed: Int?, part: Time? = none) {
  (wanted, who, time) = (@jobs[job], interpreter.id, part else @jobs[job].time)
  own = @seats.find_where(seat => seat.job == job and seat.who == who)
  joined = runs(time.all() + if own is some(at) { @seats[at].time.all() } else { [] })
  is_second = own is not none and (agreed is not none or joined.size > 1)
  places = @seats.count(seat => seat.job == job) + Int(own is none or is_second)
  code: Text? = if wanted.is_canceled {
    "canceled"
  } else if not wanted.time.holds(time) {
    "not_within"
  } else if places > 10 or time.all().any(minute => @open_at(job, minute) == 0) {
    "team_full"
  } else if is_second or @is_busy(who, time) {
    "interpreter_busy"
  } else {
    none
  }

  reply = if part is none {
    helpers.try_assign(wanted.id, interpreter, agreed)
  } else {
    helpers.try_assign(wanted.id, interpreter, agreed, time.when())
  }

  if is_refused(reply, code, 201) { return }
  if own is some(at) {
    expect reply.int_at("id") == @seats[at].id
    @seats[at].time = joined[0]
    for minute in time.all() { _ = @withdrawn.swap_remove((@seats[at].id, minute)) }
  } else {
    @seats.push(Seat { id: reply.int_at("id"), job, who, time, rate: agreed else @rates[who] })
    if edit @jobs[job].team_since_overrun is some(since) { since.push(who) }
  }
}

// Checks that the reply is a conflict with this code, or has the usual status if there's none.
fn is_refused(reply: scenarios.Reply, code: Text?, usual_status: Int) -> Bool {
  expect reply.status() == if code is none { usual_status } else { 409 }
  if code is some(expected) { expect reply.text_at("code") == expected }
  code is not none
}

fn Model.change(edit self, job: Int, to: Time?, leaves_open: Bool = false) {
  id = @jobs[job].id
  reply = if to is some(time) and leaves_open {
    helpers.move_leaving_open(scheduler(), id, time.when())
  } else if to is some(time) {
    helpers.move_session(scheduler(), id, time.when())
  } else {
    helpers.cancel(scheduler(), id)
  }

  objections = @objections(job, to, leaves_open)
  expect reply.status() == if objections.is_empty() { 200 } else { 409 }
  if objections.is_empty() { return @apply(job, to, leaves_open) }
  expect objections.has(reply.text_at("code"))
}

fn Model.cancel_series(edit self, booking: Int) {
  reply = scheduler().post("/bookings/{booking}/cancel", "")
  ahead = List
    .filled_by(@jobs.size, i => i)
    .filter(i => @jobs[i].booking == booking and not @jobs[i].is_canceled)
    .filter(i => @jobs[i].time.from > @now)
    .sorted_by(i => (@jobs[i].time.from, @jobs[i].id))
  expect reply.json_at("session_ids") == json.encode(ahead.map(i => @jobs[i].id))
  for job in ahead { @apply(job, none) }
}

// A scheduler does it, unless it's `by` the interpreter.
fn Model.remove(edit self, seat: Seat, is_release: Bool, keep: Time? = none, by: Person? = none) {
  (how, caller) = (if is_release { "release" } else { "withdraw" }, by?.http else scheduler())
  reply = if keep is some(time) {
    helpers.give_up(caller, how, seat.id, time.when())
  } else {
    caller.post("/places/{seat.id}/{how}", "")
  }

  lost = seat.time.all().filter(minute => not (keep is some(it) and it.has(minute)))
  code: Text? = if keep is some(time) and not seat.time.holds(time) {
    "not_within"
  } else if by is not none and lost.any(minute => minute <= @now) {
    "started"
  } else if lost.any(minute => @has_reported(seat.who, minute)) {
    "worked"
  } else {
    none
  }

  if is_refused(reply, code, 204) { return }
  for stretch in runs(lost).map(run => @stretch(seat.job, seat.who, run)) {
    for edit promise in @promises {
      if promise.job == seat.job and promise.who == seat.who and promise.time.meets(stretch) {
        promise.is_billed = false
      }
    }
  }

  if is_release { return @take_from(seat, keep, false) }
  for minute in lost { @withdrawn.add((seat.id, minute)) }
  at = @seats.find(seat) else panic("the seat is held")
  if keep is some(time) {
    @seats[at].time = time
  } else {
    @gone.push((@seats.remove(at), "withdrawn"))
  }
}

// The sessions in which the interpreter has a seat for some of this time.
fn Model.sessions_during(self, who: Int, time: Time) -> List<Int> {
  @seats.filter(seat => seat.who == who and seat.time.meets(time)).map(seat => @jobs[seat.job].id)
}

// The code that a timesheet is refused with, if any.
fn Model.refusal(self, who: Int, time: Time, listed: List<Int>?) -> Text? {
  met = @sessions_during(who, time)
  if time.to > @now { return "not_over" }
  if time.all().any(minute => @has_reported(who, minute)) { return "already_reported" }
  if met.is_empty() { return "not_booked" }
  is_clear = if listed is some(ids) {
    ids.all(id => met.has(id)) and met.all(id => ids.has(id))
  } else {
    met.size == 1
  }

  if is_clear { none } else { "which_sessions" }
}

fn Model.send(edit self, interpreter: Person, time: Time, listed: List<Int>?, is_own: Bool = true) {
  reply = if is_own {
    interpreter.report(time.when(), listed)
  } else {
    helpers.report_for(interpreter, time.when(), listed)
  }

  if @refusal(interpreter.id, time, listed) is some(code) {
    expect reply.status() == 409 and reply.text_at("code") == code
  } else {
    expect reply.status() == 201
    @sheets.push(Sheet { id: reply.int_at("id"), who: interpreter.id, time })
  }
}

// Lists the sessions only where that's needed.
fn Model.report(edit self, interpreter: Person, time: Time) {
  met = @sessions_during(interpreter.id, time)
  @send(interpreter, time, if met.size > 1 { some(met) } else { none })
}

fn Model.take_back(edit self, at: Int) {
  expect scheduler().delete("/timesheets/{@sheets.remove(at).id}").status() == 204
}

fn Model.waive(edit self, at: Int) {
  id = number(test_db.rows("select id from cancellation order by id")[at][0])
  expect scheduler().post("/cancellations/{id}/waive", "").status() == 200
  @promises[at].is_billed = false
}

// There's a statement to issue only if the account's lines have changed since its last.
fn Model.issue(edit self, to: Person) {
  (due, before) = (@lines().filter(line => line.account == to.id), @issued.get(to.id) else [])
  reply = helpers.issue(to)
  expect reply.status() == if due == before { 409 } else { 201 }
  if due != before {
    expect reply.int_at("total_cents") == due.sum(it => it.cents) - before.sum(it => it.cents)
  }

  @issued[to.id] = due
}

fn Model.pass_until(edit self, now: Int) {
  helpers.let_pass(1m * (now - @now))
  @now = now
}

fn Model.set_terms(edit self, take terms: Terms) {
  expect scheduler().put("/terms", json.encode(terms)).status() == 200
  @terms = terms
}

fn Model.set_rate(edit self, id: Int, rate: Int) {
  expect scheduler().put("/accounts/{id}/rate", "\{\"hourly_cents\":{rate}}").status() == 200
  @rates[id] = rate
}

// It's as if they'd been assigned at this rate, except that no promise is broken.
fn Model.correct_rate(edit self, seat_id: Int, status: Str, rate: Int) {
  reply = helpers.correct_rate(scheduler(), seat_id, rate)
  expect reply.status() == 200
  expect reply.int_at("hourly_cents") == rate and reply.text_at("status") == status
  if @seats.find_where(it => it.id == seat_id) is some(at) { @seats[at].rate = rate }
  for edit promise in @promises {
    if promise.seat_id == seat_id { promise.rate = max(rate, promise.promised_rate) }
  }
}

// ## Random histories

fn one_of<T: Copy>(edit rng: random.Rng, choices: [T]) -> T { choices[rng.below(choices.size)] }

// Times often share an edge, or miss it by a minute.
fn any_time(edit rng: random.Rng) -> Time {
  edges = [0, 17, 37, 61, 77, 98, 121]
  first = rng.below(5)
  last = first + 1 + rng.below(min(4, 6 - first))
  Time { from: edges[first] + rng.below(8) / 7, to: edges[last] - rng.below(8) / 7 }
}

fn any_rate(edit rng: random.Rng) -> Int { one_of(edit rng, [1, 1999, 6000, 6007, 10_000_000]) }

fn any_terms(edit rng: random.Rng) -> Terms {
  Terms {
    cancellation: List.filled_by(1 + rng.below(3), _ => Tier {
      under_hours: one_of(edit rng, [0, 1, 23, 24, 24, 48, 48]),
      percent: one_of(edit rng, [0, 33, 50, 87, 100]),
    }),
    team_over_minutes: one_of(edit rng, [0, 37, 60]),
    solo_premium_percent: one_of(edit rng, [0, 33, 100]),
  }
}

fn Model.step(edit self, edit rng: random.Rng, clients: [Person], interpreters: [Person]) {
  (client, interpreter) = (one_of(edit rng, clients), one_of(edit rng, interpreters))
  anyone = one_of(edit rng, [client, interpreter])
  (job, time) = (@jobs.size - 1 - rng.below(4), any_time(edit rng))
  own_seat = rng.choice(@seats.filter(seat => seat.who == interpreter.id))
  match rng.below(40) {
    0..=1 => @book(client, if rng.below(2) == 0 { [time] } else { [time, any_time(edit rng)] })
    2..=11 => @assign(job, interpreter, if rng.below(2) == 0 { any_rate(edit rng) } else { none })
    12..=17 => @change(job, time)
    // Goes back to time that it gave up.
    18..=19 => if rng.choice(@promises) is some(promise) { @change(promise.job, promise.time) }
    20 => @change(job, none)
    21 => @cancel_series(@jobs[job].booking)
    22..=24 => if own_seat is some(seat) { @remove(seat, rng.below(2) == 0) }
    25..=29 => @report(interpreter, time)
    30..=31 => if own_seat is some(seat) { @report(interpreter, seat.time) }
    32..=33 => if not @sheets.is_empty() { @take_back(rng.below(@sheets.size)) }
    34 => if not @promises.is_empty() { @waive(rng.below(@promises.size)) }
    35 => @set_terms(any_terms(edit rng))
    36 => @set_rate(anyone.id, any_rate(edit rng))
    else => @issue(anyone)
  }
}

test "the server's money agrees with a plain model" {
  set_time_limit(5m)
  seed = each(0..32)
  var rng = random.new(seed)
  with_server(() => {
    clients = [add_client("clinic"), add_client("school")]
    interpreters = [add_interpreter("ann"), add_interpreter("bo"), add_interpreter("cy")]
    var model = Model { rates: Map() }
    for person in clients[..] + interpreters { model.set_rate(person.id, any_rate(edit rng)) }
    if seed % 2 == 1 { model.set_terms(any_terms(edit rng)) }
    for i in 0..4 { model.book(clients[i % 2], [any_time(edit rng)]) }

    // First the notice is about 24 hours, then the sessions are under way, and then they're over.
    for now in [61 - 24 * 60, 61, 300] {
      model.pass_until(now)
      for _ in 0..50 {
        check_settles_once(() => model.step(edit rng, clients, interpreters))
        model.check_lines()
      }

      model.check_reports()
    }
  })
}

// Starts late and ends early by amounts that are often 10 or 11 apart, and may overrun instead.
fn roughly(edit rng: random.Rng, time: Time) -> Time {
  slips = [-5, 0, 0, 1, 10, 11, 12, 22]
  Time { from: time.from + one_of(edit rng, slips), to: time.to - one_of(edit rng, slips) }
}

type History = cut_ahead | cut_after | partner_dropped | partner_replaced

test "a session that's cut at both ends agrees with the model, whoever is late or leaves early" {
  set_time_limit(2m)
  (history, seed) = (each(History.all), each(0..2))
  var rng = random.new(seed)
  with_server(() => {
    clinic = add_client("clinic")
    (ann, bo, cy) = (add_interpreter("ann"), add_interpreter("bo"), add_interpreter("cy"))
    var model = Model { rates: Map() }
    for person in [clinic, ann, bo, cy] { model.set_rate(person.id, 6000) }
    model.book(clinic, [Time { from: 0, to: 150 }])
    for person in [ann, bo] { model.assign(0, person, none) }

    // An hour needs only Ann, so Bo is off the team even if it's then extended.
    (hour, longer) = (Time { from: 40, to: 100 }, Time { from: 30, to: 110 })
    if history is :partner_dropped | :partner_replaced { model.change(0, hour) }
    if history is :cut_ahead | :partner_replaced { model.change(0, longer) }
    if history is :partner_replaced { model.assign(0, cy, none) }
    model.pass_until(300)
    if history is :cut_after {
      for person in [ann, bo] { model.report(person, longer) }
      model.change(0, longer)
    }

    // Each step corrects one interpreter's timesheets, sometimes with a break in the middle.
    for _ in 0..40 {
      seat = one_of(edit rng, model.seats)
      person = [ann, bo, cy].first_where(it => it.id == seat.who) else panic("they're assigned")
      while model.sheets.find_where(it => it.who == seat.who) is some(at) { model.take_back(at) }
      time = roughly(edit rng, model.jobs[0].time)
      match rng.below(8) {
        0 => {}
        1..=2 => for part in [Time { ..time, to: 65 }, Time { ..time, from: 77 }] {
          model.report(person, part)
        }
        else => model.report(person, time)
      }

      model.check_lines()
    }
  })
}

test "changes to a worked session between other jobs agree with the model" {
  set_time_limit(2m)
  var rng = random.new(each(0..4))
  with_server(() => {
    (clinic, team) = (add_client("clinic"), [add_interpreter("ann"), add_interpreter("bo")])
    var model = Model { rates: Map() }
    for person in [clinic][..] + team { model.set_rate(person.id, 6000) }
    booked = Time { from: 30, to: 120 }
    model.book(clinic, [Time { from: 0, to: 29 }, booked, Time { from: 120, to: 150 }])
    for person in team { model.assign(1, person, none) }
    for job in [0, 2] { model.assign(job, one_of(edit rng, team), none) }
    model.pass_until(300)

    for _ in 0..25 {
      person = one_of(edit rng, team)
      while model.sheets.find_where(it => it.who == person.id) is some(at) { model.take_back(at) }
      if rng.below(6) > 0 { model.report(person, roughly(edit rng, booked)) }
      model.change(1, roughly(edit rng, booked))
      model.check_lines()
    }
  })
}

// What the first session's client is billed for this interpreter.
fn billed_for(interpreter: Person) -> Int {
  number(
    test_db.rows("""
      select coalesce(sum(cents), 0) from line
      where session_id = 1 and interpreter_id = {interpreter.id} and account_id <> interpreter_id
      """)[0][0]
  )
}

// Ann and Bo were booked from 0 to 150, and a late cut to an hour from 40 has dropped Bo.
fn with_bo_dropped(scene: fn(edit Model, Person, [Person])) {
  with_server(() => {
    clinic = add_client("clinic")
    people = [add_interpreter("ann"), add_interpreter("bo"), add_interpreter("cy")]
    var model = Model { rates: Map() }
    for person in [clinic][..] + people { model.set_rate(person.id, 6000) }
    model.book(clinic, [Time { from: 0, to: 150 }])
    for person in people[..2] { model.assign(0, person, none) }
    model.pass_until(-600)
    model.change(0, Time { from: 40, to: 100 })
    scene(edit model, clinic, people)
  })
}

test "whatever is recorded about how a session ran, a dropped partner's fee stays on the bill" {
  set_time_limit(2m)
  var rng = random.new(each(0..4))
  with_bo_dropped((edit model, _, people) => {
    (ann, bo, cy) = (people[0], people[1], people[2])
    model.pass_until(300)
    for _ in 0..25 {
      while not model.sheets.is_empty() { model.take_back(0) }
      ran = roughly(edit rng, Time { from: 35, to: one_of(edit rng, [105, 160]) })
      for person in [ann, cy] {
        if rng.below(2) == 0 { model.assign(0, person, none) }
        if rng.below(4) > 0 { model.report(person, ran) }
      }

      model.change(0, ran)
      if rng.choice(copy model.seats) is some(seat) and rng.below(4) == 0 {
        model.remove(seat, rng.below(2) == 0)
      }

      expect billed_for(bo) == 15000
      model.check_lines()
    }
  })
}

test "a session that gains its second place agrees with the model, whoever joins or leaves it" {
  set_time_limit(3m)
  (now, seed) = (each(39, 40, 110), each(0..6))
  var rng = random.new(now + 1000 * seed)
  with_bo_dropped((edit model, clinic, people) => {
    // One of them has another job, so a move to that time leaves them behind.
    model.book(clinic, [Time { from: 10, to: 20 }])
    model.assign(1, people[seed % 2], none)
    model.pass_until(now)
    for _ in 0..25 {
      (person, seat) = (one_of(edit rng, people), rng.choice(model.seats.filter(it => it.job == 0)))
      match rng.below(10) {
        0..=4 => {
          from = one_of(edit rng, [0, 40, 40, 40, 41, 100, 111])
          model.change(0, Time { from, to: from + one_of(edit rng, [40, 60, 61, 100]) })
        }
        5..=6 => model.assign(0, person, none)
        7 => if seat is some(it) { model.remove(it, rng.below(2) == 0) }
        8 => model.report(person, Time { from: 30, to: one_of(edit rng, [39, 100, 105]) })
        else => if not model.sheets.is_empty() { model.take_back(0) }
      }

      model.check_lines()
    }
  })
}

// The sessions whose clients are billed for some work.
fn sessions_with_work() -> List<Int> {
  test_db.rows("select distinct session_id from line where kind = 'work'").map(it => number(it[0]))
}

test "whatever a timesheet overlaps and lists, it's never billed to two sessions without naming both" {
  set_time_limit(2m)
  var rng = random.new(each(0..4))
  with_server(() => {
    (clinic, bo) = (add_client("clinic"), add_interpreter("bo"))
    var model = Model { rates: Map() }
    for person in [clinic, bo] { model.set_rate(person.id, 6000) }
    edges = [0, 17, 37, 61, 98, 121]
    model.book(clinic, List.filled_by(5, i => Time { from: edges[i], to: edges[i + 1] }))
    for job in 0..5 { model.assign(job, bo, none) }

    // The last session isn't over.
    model.pass_until(120)
    for _ in 0..60 {
      while not model.sheets.is_empty() { model.take_back(0) }
      if rng.below(4) == 0 and rng.choice(copy model.seats) is some(seat) {
        model.remove(seat, rng.below(2) == 0)
      }

      model.assign(rng.below(5), bo, none)

      // A list is often right, or else has a session too few or too many.
      time = any_time(edit rng)
      var ids = model.sessions_during(bo.id, time)
      rng.shuffle(edit ids)
      if rng.below(3) == 0 { _ = ids.pop() }
      if rng.below(3) == 0 { ids.push(1 + rng.below(6)) }
      listed = if rng.below(3) == 0 { none } else { some(ids) }
      model.send(bo, time, listed, is_own: rng.below(2) == 0)

      worked = sessions_with_work()
      expect worked.all(id => if listed is some(named) { named.has(id) } else { worked == [id] })
      if rng.below(4) == 0 { model.send(bo, any_time(edit rng), none) }
      model.check_lines()
    }
  })
}

test "sessions that gave up and got back the same minutes agree with the model" {
  set_time_limit(2m)
  var rng = random.new(each(0..8))
  with_server(() => {
    (clients, ann) = ([add_client("clinic"), add_client("school")], add_interpreter("ann"))
    var model = Model { rates: Map() }
    for person in clients[..] + [ann] { model.set_rate(person.id, any_rate(edit rng)) }
    for i in 0..3 { model.book(clients[i % 2], [any_time(edit rng)]) }
    model.pass_until(300)

    // Each round, she works some of one session, and is then taken off it with a fee.
    for _ in 0..15 {
      job = rng.below(3)
      model.change(job, any_time(edit rng))
      model.assign(job, ann, any_rate(edit rng))
      model.report(ann, part_of(edit rng, model.jobs[job].time))
      model.check_lines()

      while not model.sheets.is_empty() { model.take_back(0) }
      model.change(job, Time { from: 200, to: 260 })
      model.remove(copy model.seats[0], true)
      model.check_lines()
    }
  })
}

type Churn = free_moves | late_moves | releases

// The model has no limit on changes.
test "however often a session was changed, what happened at it is settled as the model says" {
  set_time_limit(2m)
  churn = each(Churn.all)
  var rng = random.new(Int(churn))
  with_server(() => {
    (clinic, team) = (add_client("clinic"), [add_interpreter("ann"), add_interpreter("bo")])
    var model = Model { rates: Map() }
    for person in [clinic][..] + team { model.set_rate(person.id, 6000) }
    tier = Tier { under_hours: if churn == :free_moves { 1 } else { 48 }, percent: 100 }
    model.set_terms(Terms { ..model.terms, cancellation: [tier], team_over_minutes: 0 })
    (booked, elsewhere) = (Time { from: 30, to: 90 }, Time { from: 200, to: 201 })
    model.book(clinic, [elsewhere])
    for person in team { model.assign(0, person, none) }

    // Each round records two cancellations.
    for round in 1..100 {
      if churn == :releases {
        for person in team {
          model.remove(copy model.seats[0], true)
          model.assign(0, person, none)
        }
      } else {
        model.change(0, Time { from: 200 + round, to: 201 + round })
      }
    }

    model.change(0, booked)
    model.pass_until(400)

    // It began and ended early or late, and a scheduler records that.
    for _ in 0..10 {
      while not model.sheets.is_empty() { model.take_back(0) }
      ran = roughly(edit rng, booked)
      for person in team { model.report(person, ran) }
      model.change(0, ran)
      model.check_lines()
    }
  })
}

// ## Handovers

// Compares each session's team. Beside that, whatever the model says, no minute has too many, and
// no more work is billed than the session has room for.
fn Model.check_teams(self) {
  listed = json.parse(scheduler().get("/sessions").body)
  work = test_db.rows("""
    select session_id, sum(minutes) from line
    where kind = 'work' and account_id <> interpreter_id group by 1 order by 1
    """)
  for session in listed.at("items").items() {
    job = @jobs.find_where(it => it.id == session.at("id").int()) else panic("it was booked")
    team = session.at("team")
      .items()
      .map(it => (it.at("interpreter_id").int(), helpers.short_time(it.at("time"))))
    seats = @seats.filter(seat => seat.job == job)
    expect team == seats.map(seat => (seat.who, seat.time.when()))

    (size, minutes) = (session.at("team_size").int(), @jobs[job].time.all())
    expect minutes.all(minute => seats.count(seat => seat.time.has(minute)) <= size)
    expect work.all(row => number(row[0]) != @jobs[job].id or number(row[1]) <= size * minutes.size)
  }
}

// Moves either end of a time, or neither, and mostly inward.
fn part_of(edit rng: random.Rng, time: Time) -> Time {
  slips = [-1, 0, 0, 0, 0, 0, 0, 5, 11, 20, 20, 40, 40]
  from = max(0, time.from + one_of(edit rng, slips))
  Time { from, to: max(from + 1, time.to - one_of(edit rng, slips)) }
}

// The first two jobs get most steps. The third is mostly there to keep someone busy.
fn Model.handover_step(edit self, edit rng: random.Rng, people: [Person]) {
  (job, person) = (one_of(edit rng, [0, 0, 0, 1, 2]), one_of(edit rng, people))
  time = @jobs[job].time
  gap = rng.choice(runs(time.all().filter(minute => @open_at(job, minute) > 0))) else time
  seat = rng.choice(@seats.filter(it => it.job == job)) else return @assign(job, person, none)
  holder = people.first_where(it => it.id == seat.who) else panic("they're assigned")
  match rng.below(24) {
    0..=5 => {
      agreed = if rng.below(4) == 0 { some(any_rate(edit rng)) } else { none }
      @assign(job, person, agreed, part_of(edit rng, gap))
    }
    6 => @assign(job, holder, none, gap)
    7..=10 => @remove(seat, rng.below(2) == 0, part_of(edit rng, seat.time))
    11 => @remove(seat, false, part_of(edit rng, seat.time), holder)
    12 => @remove(seat, rng.below(2) == 0)
    13..=17 => {
      slips = [-30, -11, 0, 0, 11, 30]
      from = (time.from + one_of(edit rng, slips)).clamp(0, 200)
      to = (time.to + one_of(edit rng, slips)).clamp(from + 1, 290)
      @change(job, Time { from, to }, rng.below(2) == 0)
    }
    18 => @change(job, any_time(edit rng), rng.below(2) == 0)
    19..=22 =>
      @report(holder, if rng.below(2) == 0 { seat.time } else { part_of(edit rng, seat.time) })
    else => if not @sheets.is_empty() { @take_back(rng.below(@sheets.size)) }
  }
}

test "sessions whose places have their own hours agree with the model" {
  set_time_limit(5m)
  seed = each(0..24)
  var rng = random.new(seed)
  with_server(() => {
    clients = [add_client("clinic"), add_client("school")]
    people = ["ann", "bo", "cy", "di"].map(name => add_interpreter(name))
    var model = Model { rates: Map() }
    for person in clients[..] + people { model.set_rate(person.id, any_rate(edit rng)) }
    if seed % 2 == 1 {
      model.set_terms(Terms { ..model.terms, team_over_minutes: 90 })
    }

    model.book(clients[0], [Time { from: 30, to: 140 }])
    model.book(clients[1], [Time { from: 0, to: 30 }, Time { from: 140, to: 210 }])
    for person in people[..2] { model.assign(0, person, none) }

    // First the places are on either side of 24 hours' notice, then some have begun, and then
    // they're over.
    for now in [61 - 24 * 60, 70, 300] {
      model.pass_until(now)
      for _ in 0..35 {
        check_settles_once(() => model.handover_step(edit rng, people))
        model.check_teams()
        model.check_lines()
        model.check_gaps()
      }

      model.check_reports()
    }
  })
}

test "a dropped partner's fee is billed only if the two who came ever had the same minute" {
  (overlap, handover) = (each(-1, 0, 1), each(45, 80, 115))
  with_bo_dropped((edit model, _, people) => {
    (ann, bo, cy) = (people[0], people[1], people[2])
    (anns, cys) = (Time { from: 40, to: handover + overlap }, Time { from: handover, to: 120 })
    model.change(0, Time { from: 40, to: 120 })
    model.remove(copy model.seats[0], false, anns)
    model.assign(0, cy, none, cys)
    model.check_lines()

    model.pass_until(300)
    for (person, time) in [(ann, anns), (cy, cys)] { model.report(person, time) }
    model.check_lines()
    expect (billed_for(bo) > 0) == (overlap > 0)
  })
}

test "a session that drops to one agrees with the model, however its hours were shared out" {
  set_time_limit(3m)
  var rng = random.new(each(0..8))
  with_server(() => {
    (clinic, people) =
      (add_client("clinic"), ["ann", "bo", "cy", "di"].map(name => add_interpreter(name)))
    var model = Model { rates: Map() }
    for person in [clinic][..] + people { model.set_rate(person.id, 6000) }

    // One of them has a job just before it, and one just after.
    model.book(clinic, [Time { from: 0, to: 30 }, Time { from: 130, to: 160 }])
    for job in 0..2 { model.assign(job, one_of(edit rng, people), none) }
    for job in 2..14 {
      model.book(clinic, [Time { from: 30, to: 130 }])
      for _ in 0..6 {
        from = one_of(edit rng, [30, 30, 50, 70, 71])
        to = one_of(edit rng, [from + 20, 100, 130, 130])
        model.assign(job, one_of(edit rng, people), none, Time { from, to })
      }

      while model.jobs[job].team == 2 {
        from = one_of(edit rng, [10, 30, 40, 60, 90, 130])
        model.change(job, Time { from, to: from + one_of(edit rng, [40, 60]) }, rng.below(4) == 0)
        model.check_teams()
      }

      model.check_lines()
      model.change(job, none)
    }
  })
}

// Whatever the model's teams are, no place has a minute that was withdrawn from it.
fn Model.check_withdrawals_stand(self) {
  held = test_db.rows("""
    select id, extract(epoch from starts_at - '2027-03-02 10:00Z')::int / 60,
      extract(epoch from ends_at - '2027-03-02 10:00Z')::int / 60
    from place where status = 'held'
    """)
  for row in held {
    time = Time { from: number(row[1]), to: number(row[2]) }
    expect time.all().filter(minute => @withdrawn.has((number(row[0]), minute))) == []
  }
}

test "however a session is cut, restored and moved, nobody gets back time that they withdrew from" {
  set_time_limit(3m)
  var rng = random.new(each(0..8))
  with_server(() => {
    (clinic, team) = (add_client("clinic"), [add_interpreter("ann"), add_interpreter("bo")])
    var model = Model { rates: Map() }
    for person in [clinic][..] + team { model.set_rate(person.id, 6000) }
    model.book(clinic, [Time { from: 0, to: 121 }])
    for _ in 0..40 {
      person = one_of(edit rng, team)
      seat = model.seats.first_where(it => it.who == person.id) else {
        model.assign(0, person, none)
        continue
      }

      // Part of the place is given up, and the session is often cut to match.
      kept = part_of(edit rng, seat.time)
      if rng.below(2) == 0 { model.remove(seat, rng.below(4) == 0, kept) }
      if rng.below(2) == 0 { model.change(0, kept) }
      model.change(0, any_time(edit rng), rng.below(2) == 0)
      model.check_withdrawals_stand()
      model.check_teams()

      // Some of it may be assigned again, or they may start afresh.
      end = model.seats.first_where(it => it.id == seat.id)?.time.to else continue
      match rng.below(6) {
        0..=2 => model.assign(0, person, none, Time { from: end, to: end + 1 + rng.below(20) })
        3 => model.remove(one_of(edit rng, model.seats), false)
        else => {}
      }
    }

    model.check_lines()
  })
}

// ## Corrected rates

// Every line but this interpreter's new ones.
fn lines_apart_from(who: Int) -> List<List<Text?>> {
  test_db.rows(
    "select * from line where (account_id <> {who} or statement_id is not null) order by id"
  )
}

// Whatever the model's lines say, they're paid at least the best promise for each canceled minute.
fn Model.check_promises_kept(self, who: Int) {
  promised = Time { from: 0, to: 300 }.all().sum(minute => {
    @promised(who, minute).map(i => @promises[i].promised_rate * @promises[i].percent).max() else 0
  })

  pay = test_db.rows("select coalesce(sum(cents), 0) from line where account_id = {who}")
  expect 6000 * number(pay[0][0]) >= promised
}

test "a corrected rate agrees with the model, changes nobody else's lines and breaks no promise" {
  set_time_limit(5m)
  seed = each(0..16)
  var rng = random.new(seed)
  with_server(() => {
    clients = [add_client("clinic"), add_client("school")]
    people = ["ann", "bo", "cy"].map(name => add_interpreter(name))
    var model = Model { rates: Map() }
    for person in clients[..] + people { model.set_rate(person.id, any_rate(edit rng)) }
    if seed % 4 == 3 { model.set_terms(any_terms(edit rng)) }
    for i in 0..4 { model.book(clients[i % 2], [any_time(edit rng)]) }

    for now in [61 - 24 * 60, 70, 300] {
      model.pass_until(now)
      for _ in 0..12 {
        for _ in 0..2 { model.step(edit rng, clients, people) }
        model.handover_step(edit rng, people)

        // One place that's held is corrected, and one that isn't.
        held: List<(Seat, Text)> = model.seats.map(seat => (seat, "held"))
        for places in [held, copy model.gone] {
          (seat, status) = rng.choice(places) else continue
          others = lines_apart_from(seat.who)
          check_settles_once(() => model.correct_rate(seat.id, status, any_rate(edit rng)))
          expect lines_apart_from(seat.who) == others
          model.check_promises_kept(seat.who)
          model.check_lines()
        }

        model.issue(one_of(edit rng, clients[..] + people))
      }

      model.check_teams()
    }
  })
}
