// A plain model of the agency's records, and of what each request does to them. It follows SPEC.md,
// README.md and NOTES.md, and nothing in this folder calls the server's code.
import json { Json }
import ./times { Time, runs }

pub data Tier { under_hours: Int, percent: Int }

pub data Terms is Json {
  cancellation: List<Tier>,
  team_over_minutes: Int,
  solo_premium_percent: Int,
}

pub fn Terms.team(self, time: Time) -> Int {
  if time.all().size > @team_over_minutes { 2 } else { 1 }
}

pub data Job {
  id: Int,
  booking: Int,
  client: Int,
  rate: Int,
  terms: Terms,
  time: Time,
  team: Int,
  is_canceled: Bool = false,
  // If it gained its second place once it had begun, this has everyone who's been on it since.
  team_since_overrun: List<Int>? = none,
}

// `job` is an index into the model's `jobs`.
pub data Seat { id: Int, job: Int, who: Int, time: Time, rate: Int, least_percent: Int = 0 }

// `rate` is what it's paid at, which a correction to its seat can raise above `promised_rate`.
pub data Promise {
  job: Int,
  seat_id: Int,
  who: Int,
  time: Time,
  rate: Int,
  promised_rate: Int,
  percent: Int,
  is_billed: Bool,
  made_at: Int,
}

pub data Sheet { id: Int, who: Int, time: Time }

// The real clock is a moment past `now`.
pub data Model {
  now: Int = times.clock_start,
  terms: Terms = Terms {
    cancellation: [Tier { under_hours: 24, percent: 100 }, Tier { under_hours: 48, percent: 50 }],
    team_over_minutes: 60,
    solo_premium_percent: 50,
  },
  rates: Map<Int, Int>,
  jobs: List<Job> = [],
  seats: List<Seat> = [],
  // The seats that are no longer held, each with its status.
  gone: List<(Seat, Text)> = [],
  // Each is a seat's id and a minute.
  withdrawn: Set<(Int, Int)> = Set(),
  promises: List<Promise> = [],
  sheets: List<Sheet> = [],
}

// ## Who has what

pub fn Model.has_reported(self, who: Int, minute: Int) -> Bool {
  @sheets.any(sheet => sheet.who == who and sheet.time.has(minute))
}

pub fn Model.worked(self, seat: Seat) -> List<Int> {
  seat.time.all().filter(minute => @has_reported(seat.who, minute))
}

pub fn Model.is_busy(self, who: Int, time: Time, except_job: Int = -1) -> Bool {
  @seats.any(seat => seat.who == who and seat.job != except_job and seat.time.meets(time))
}

// Whether a change to the seat's job may give it this time.
fn Model.is_free(self, seat: Seat, time: Time) -> Bool {
  not @is_busy(seat.who, time, seat.job)
    and not time.all().any(minute => @withdrawn.has((seat.id, minute)))
}

pub fn Model.open_at(self, job: Int, minute: Int) -> Int {
  @jobs[job].team - @seats.count(seat => seat.job == job and seat.time.has(minute))
}

// The indexes of the paid promises for this minute of the interpreter's, oldest first.
pub fn Model.promised(self, who: Int, minute: Int) -> List<Int> {
  List.filled_by(@promises.size, i => i).filter(i => {
    @promises[i].who == who and @promises[i].percent > 0 and @promises[i].time.has(minute)
  })
}

// The time, with the interpreter's paid time that the job has canceled on either side.
pub fn Model.stretch(self, job: Int, who: Int, around: Time) -> Time {
  var time = around
  while @promised(who, time.from - 1).any(i => @promises[i].job == job) { time.from -= 1 }
  while @promised(who, time.to).any(i => @promises[i].job == job) { time.to += 1 }
  time
}

// ## Changing and canceling a job

// Leaves the seat with only `kept`.
fn Model.take_from(edit self, seat: Seat, kept: Time?, is_billed: Bool) {
  time = seat.time
  var percent = seat.least_percent
  for tier in @jobs[seat.job].terms.cancellation {
    if time.from - @now <= 60 * tier.under_hours { percent = max(percent, tier.percent) }
  }

  lost = seat.minutes_outside(kept)
  for run in runs(lost) {
    @promises.push(Promise {
      job: seat.job,
      seat_id: seat.id,
      who: seat.who,
      time: run,
      rate: seat.rate,
      promised_rate: seat.rate,
      percent,
      is_billed,
      made_at: @now,
    })
  }

  at = @seats.find(seat) else panic("the seat is held")
  if kept is some(it) {
    @seats[at].time = it
    if not it.meets(time) {
      @seats[at].least_percent = 0
    } else if not lost.is_empty() {
      @seats[at].least_percent = percent
    }
  } else {
    @gone.push((@seats.remove(at), "released"))
  }
}

fn Model.team_at(self, job: Int, time: Time) -> Int {
  needed = @jobs[job].terms.team(time)
  if time.from <= @now { max(needed, @jobs[job].team) } else { needed }
}

fn Model.drops_to_one(self, job: Int, to: Time) -> Bool { @team_at(job, to) < @jobs[job].team }

// The time that a seat would have after a move, if any. It gets each new minute whose nearest old
// one it had.
fn Model.offered(self, seat: Seat, to: Time, leaves_open: Bool) -> Time? {
  before = @jobs[seat.job].time
  if not to.meets(before) {
    return if seat.time == before { to } else { none }
  }

  grown = try runs(to.all().filter(minute => seat.time.has(before.nearest(minute)))).first()
  if not leaves_open or @is_free(seat, grown) { return grown }
  runs(to.all().filter(minute => seat.time.has(minute))).first()
}

// Only a job that comes to need one can run out of room.
fn Model.has_room(self, job: Int, to: Time, staying: Map<Int, Time>, time: Time) -> Bool {
  @team_at(job, to) == 2 or not staying.any((_, other) => other.meets(time))
}

// The new time of each seat that stays, by its id.
fn Model.staying(self, job: Int, moved_to: Time?, leaves_open: Bool) -> Map<Int, Time> {
  var staying = Map<Int, Time>()
  to = moved_to else return staying
  team = @seats.filter(seat => seat.job == job)
  able = team.filter(seat => @offered(seat, to, leaves_open) == to and @is_free(seat, to))
  for seat in if @drops_to_one(job, to) and not able.is_empty() { able[..1] } else { team[..] } {
    time = @offered(seat, to, leaves_open) else continue
    if @is_free(seat, time) and @has_room(job, to, staying, time) { staying[seat.id] = time }
  }

  staying
}

// The code for each reason that there is to refuse a move, or a cancellation if `to` is none.
pub fn Model.objections(self, job: Int, to: Time?, leaves_open: Bool) -> List<Text> {
  (before, staying) = (@jobs[job].time, @staying(job, to, leaves_open))
  var codes = List<Text>()
  if @jobs[job].is_canceled { codes.push("canceled") }
  for seat in @seats.filter(seat => seat.job == job) {
    if @worked(seat).any(minute => not (staying.get(seat.id) is some(it) and it.has(minute))) {
      codes.push("worked")
    }

    if to is some(time) and time.meets(before) {
      is_divided = time.meets(seat.time) and not time.holds(seat.time)
      if before.from <= @now and is_divided and @worked(seat).is_empty() {
        codes.push("timesheet_missing")
      }

      wanted = @offered(seat, time, leaves_open) else continue
      is_covered = wanted.all().all(minute => staying.any((_, other) => other.has(minute)))
      if not @is_free(seat, wanted) and not (@drops_to_one(job, time) and is_covered) {
        codes.push("interpreter_busy")
      }

      if @drops_to_one(job, time) and not is_covered and not leaves_open {
        codes.push("would_leave_gap")
      }
    }
  }

  codes.filter(code => code != "would_leave_gap" or not codes.has("interpreter_busy"))
}

// Moves the job, or cancels it if `to` is none.
pub fn Model.apply(edit self, job: Int, to: Time?, leaves_open: Bool = false) {
  if to == @jobs[job].time { return }
  staying = @staying(job, to, leaves_open)
  if to is some(time) {
    if time.from > @now {
      @jobs[job].team_since_overrun = none
    } else if @jobs[job].team == 1 and @team_at(job, time) == 2 {
      @jobs[job].team_since_overrun = @seats.filter(seat => seat.job == job).map(seat => seat.who)
    }

    @jobs[job].team = @team_at(job, time)
  }

  for seat in @seats.filter(seat => seat.job == job) {
    @take_from(seat, staying.get(seat.id), true)
  }

  if to is some(time) { @jobs[job].time = time } else { @jobs[job].is_canceled = true }
}

// ## Assigning

// The code that it's refused with, if any.
pub fn Model.refusal_to_assign(self, job: Int, who: Int, agreed: Int?, time: Time) -> Text? {
  own = @seats.first_where(seat => seat.job == job and seat.who == who)
  is_second = own is some(it) and (agreed is not none or runs(time.all() + it.time.all()).size > 1)
  places = @seats.count(seat => seat.job == job) + Int(own is none or is_second)
  if @jobs[job].is_canceled { return "canceled" }
  if not @jobs[job].time.holds(time) { return "not_within" }
  if places > 10 or time.all().any(minute => @open_at(job, minute) == 0) { return "team_full" }
  if is_second or @is_busy(who, time) { "interpreter_busy" } else { none }
}

// Returns the seat's id, which is `new_id` unless they had one to lengthen.
pub fn Model.assign(edit self, job: Int, who: Int, agreed: Int?, time: Time, new_id: Int) -> Int {
  if @seats.find_where(seat => seat.job == job and seat.who == who) is some(at) {
    @seats[at].time = runs(time.all() + @seats[at].time.all())[0]
    for minute in time.all() { _ = @withdrawn.swap_remove((@seats[at].id, minute)) }
    return @seats[at].id
  }

  @seats.push(Seat { id: new_id, job, who, time, rate: agreed else @rates[who] })
  if edit @jobs[job].team_since_overrun is some(since) { since.push(who) }
  new_id
}

// It's as if they'd been assigned at this rate, except that no promise is broken.
pub fn Model.correct_rate(edit self, seat_id: Int, rate: Int) {
  if @seats.find_where(it => it.id == seat_id) is some(at) { @seats[at].rate = rate }
  for edit promise in @promises {
    if promise.seat_id == seat_id { promise.rate = max(rate, promise.promised_rate) }
  }
}

// ## Releasing and withdrawing

fn Seat.minutes_outside(self, kept: Time?) -> List<Int> {
  @time.all().filter(minute => not (kept is some(it) and it.has(minute)))
}

// The code that it's refused with, if any. `is_own` says that the interpreter asks.
pub fn Model.refusal_to_remove(self, seat: Seat, keep: Time?, is_own: Bool) -> Text? {
  lost = seat.minutes_outside(keep)
  if keep is some(time) and not seat.time.holds(time) { return "not_within" }
  if is_own and lost.any(minute => minute <= @now) { return "started" }
  if lost.any(minute => @has_reported(seat.who, minute)) { "worked" } else { none }
}

pub fn Model.remove(edit self, seat: Seat, is_release: Bool, keep: Time?) {
  lost = seat.minutes_outside(keep)
  for stretch in runs(lost).map(run => @stretch(seat.job, seat.who, run)) {
    for edit promise in @promises {
      if promise.job == seat.job and promise.who == seat.who and promise.time.meets(stretch) {
        promise.is_billed = false
      }
    }
  }

  if is_release { return @take_from(seat, keep, false) }
  for minute in lost { @withdrawn.add((seat.id, minute)) }
  at = @seats.find(seat) else panic("the seat is held")
  if keep is some(time) {
    @seats[at].time = time
  } else {
    @gone.push((@seats.remove(at), "withdrawn"))
  }
}

// ## Timesheets

// The sessions in which the interpreter has a seat for some of this time.
pub fn Model.sessions_during(self, who: Int, time: Time) -> List<Int> {
  @seats.filter(seat => seat.who == who and seat.time.meets(time)).map(seat => @jobs[seat.job].id)
}

// The code that a timesheet is refused with, if any.
pub fn Model.refusal_of_timesheet(self, who: Int, time: Time, listed: List<Int>?) -> Text? {
  met = @sessions_during(who, time)
  if time.to > @now { return "not_over" }
  if time.all().any(minute => @has_reported(who, minute)) { return "already_reported" }
  if met.is_empty() { return "not_booked" }
  is_clear = if listed is some(ids) {
    ids.all(id => met.has(id)) and met.all(id => ids.has(id))
  } else {
    met.size == 1
  }

  if is_clear { none } else { "which_sessions" }
}
