// What the model bills and pays.
import ./state { Model, Promise, Seat }

// `label` has all that's on the line but its minutes and cents.
pub data Line { account: Int, label: Text, minutes: Int, cents: Int }

pub fn Line.text(self) -> Text { "{@account} {@label} {@minutes} {@cents}" }

// Exact amounts are in 6000ths of a cent.
fn paid(exact: Int) -> Int { (exact + 5999) / 6000 }

fn billed(exact: Int) -> Int { exact / 6000 }

fn Model.work_lines(self, seat: Seat) -> List<Line> {
  (job, worked) = (@jobs[seat.job], @worked(seat))
  partners = @seats.filter(it => it.job == seat.job and it.who != seat.who).map(it => @worked(it))
  alone = worked.count(minute => {
    job.team == 2 and partners.all(theirs => not theirs.is_empty() and not theirs.has(minute))
  })

  (about, premium) = ("{job.id} {seat.who} {seat.time.when()}", job.terms.solo_premium_percent)
  [
    Line {
      account: job.client,
      label: "{about} work {job.rate} 100",
      minutes: worked.size,
      cents: billed(worked.size * job.rate * 100),
    },
    Line {
      account: seat.who,
      label: "{about} work {seat.rate} 100",
      minutes: worked.size,
      cents: paid(worked.size * seat.rate * 100),
    },
    Line {
      account: seat.who,
      label: "{about} solo_premium {seat.rate} {premium}",
      minutes: if premium > 0 { alone } else { 0 },
      cents: paid(alone * seat.rate * premium),
    },
  ]
}

// Of a job's promises for one minute, the one that's worth most counts, or the latest of those.
fn Model.minutes_that_count(self, at: Int, worth: fn(Promise) -> Int) -> List<Int> {
  promise = @promises[at]
  promise.time.all().filter(minute => {
    rivals = @promised(promise.who, minute).filter(i => @promises[i].job == promise.job)
    rivals.max_by(i => (worth(@promises[i]), i)) == at
  })
}

// The rate of the work that offsets this minute, or 0.
fn Model.replacement(self, at: Int, minute: Int) -> Int {
  who = @promises[at].who
  seat = @seats.first_where(seat => seat.who == who and seat.time.has(minute)) else return 0
  owing = @promised(who, minute).map(i => @promises[i].job)
  offset_job = if owing.has(seat.job) { seat.job } else { owing[0] }
  if offset_job == @promises[at].job and @has_reported(who, minute) { seat.rate } else { 0 }
}

// Whether the timesheets show that the interpreter was there for this canceled minute.
fn Model.was_there(self, seat: Seat, minute: Int) -> Bool {
  (time, own) = (@jobs[seat.job].time, @worked(seat))
  if time.has(minute) or own.is_empty() { return own.has(minute) }
  ran = @seats.filter(it => it.job == seat.job).flat_map(it => @worked(it)).sorted()
  if minute < time.from {
    own[0] - ran[0] <= 10
  } else {
    ran[ran.size - 1] - own[own.size - 1] <= 10
  }
}

// Leaves out the minutes for which the agency didn't supply the interpreter.
fn Model.supplied(self, promise: Promise, minutes: [Int]) -> List<Int> {
  (job, team) = (@jobs[promise.job], @seats.filter(seat => seat.job == promise.job))
  is_apart = job.is_canceled or not promise.time.meets(@stretch(promise.job, promise.who, job.time))
  has_begun = promise.made_at >= job.time.from or team.any(seat => not @worked(seat).is_empty())
  needs_one =
    job.team == 1 or (job.team_since_overrun is some(since) and not since.has(promise.who))
  minutes.filter(minute => {
    came = team.filter(seat => if has_begun {
      @was_there(seat, minute)
    } else {
      seat.time.has(job.time.nearest(minute))
    })

    are_two = came.any(a => came.any(b => a.who != b.who and a.time.meets(b.time)))
    is_apart
      or came.any(seat => seat.who == promise.who)
      or (team.all(seat => seat.who != promise.who) and (needs_one or are_two))
  })
}

fn Model.fee_lines(self, at: Int) -> List<Line> {
  promise = @promises[at]
  (job, percent) = (@jobs[promise.job], promise.percent)
  owed = @minutes_that_count(at, it => it.rate * it.percent)
  kept = owed.sum(minute => max(0, promise.rate * percent - 100 * @replacement(at, minute)))
  billable = @minutes_that_count(at, it => it.percent)
  charged = if promise.is_billed { @supplied(promise, billable) } else { [] }
  unreplaced = charged.count(minute => @replacement(at, minute) == 0)

  about = "{job.id} {promise.who} {promise.time.when()}"
  [
    (promise.who, promise.rate, owed, paid(owed.size * promise.rate * percent), paid(kept)),
    (
      job.client,
      job.rate,
      charged,
      billed(charged.size * job.rate * percent),
      billed(unreplaced * job.rate * percent),
    ),
  ].flat_map(((account, rate, minutes, full, left)) => [
    Line {
      account,
      label: "{about} cancellation_fee {rate} {percent}",
      minutes: minutes.size,
      cents: full,
    },
    Line {
      account,
      label: "{about} offset {rate} {percent}",
      minutes: minutes.count(minute => @replacement(at, minute) > 0),
      cents: left - full,
    },
  ])
}

// Everyone's lines, as they'd be if none had been issued.
pub fn lines(model: Model) -> List<Line> {
  var all = model.seats.flat_map(seat => model.work_lines(seat))
  for at in 0..model.promises.size { all.append(model.fee_lines(at)) }
  all.filter(line => line.minutes > 0).sorted_by(line => line.text())
}
