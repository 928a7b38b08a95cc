// What's owed for canceled time, and how replacement work reduces it. It's decided a minute at a
// time. Amounts are in money.stet's exact units.
part diary_proofs

import json { Json }
import sql { Row }
import ./money { HourlyCents, Percent }
import ./span { Minutes, Span }
import ./work { PlaceWork }

pub type Payer = client | agency
pub Payer is Json
pub Payer is Row

// Time that was taken from an interpreter, and its fee. `paid_hourly_cents` is the rate that they
// were promised, or a higher one that its place has since been corrected to. Later ones have higher
// ids.
pub data Cancellation is Row {
  id: Int,
  session_id: Int,
  interpreter_id: Int,
  time: Span,
  paid_hourly_cents: HourlyCents,
  percent: Percent,
  payer: Payer,
  canceled_at: Moment,
}

pub fn Cancellation.fee_per_minute(self) -> Int { @paid_hourly_cents * @percent }

// To settle a cancellation, this needs every cancellation and place of that interpreter's that
// overlaps it, itself included. diary_proofs.stet proves that any others make no difference.
pub data Diary { cancellations: List<Cancellation>, places: List<PlaceWork> }

// A session that's moved away and back can take the same minute from an interpreter again. That
// minute is owed once, on the better promise, or on the later one if they're equal.
fn Cancellation.supersedes(self, other: Cancellation, minute: Int) -> Bool {
  @session_id == other.session_id
    and @interpreter_id == other.interpreter_id
    and @time.covers(minute)
    and (@fee_per_minute() > other.fee_per_minute()
      or (@fee_per_minute() == other.fee_per_minute() and @id > other.id))
}

pub fn Diary.owes(self, canceled: Cancellation, minute: Int) -> Bool {
  canceled.percent > 0
    and canceled.time.covers(minute)
    and not @cancellations.any(other => other.supersedes(canceled, minute))
}

// The client's bill mustn't depend on the interpreter's rates. So for that, it's the higher percent
// that counts, or the later cancellation if they're equal.
fn Cancellation.outranks(self, other: Cancellation, minute: Int) -> Bool {
  @session_id == other.session_id
    and @interpreter_id == other.interpreter_id
    and @time.covers(minute)
    and (@percent > other.percent or (@percent == other.percent and @id > other.id))
}

pub fn Diary.charges(self, canceled: Cancellation, minute: Int) -> Bool {
  claim result
    == (canceled.percent > 0
      and canceled.time.start <= minute < canceled.time.end
      and every it in @cancellations {
        if it.session_id == canceled.session_id
            and it.interpreter_id == canceled.interpreter_id
            and it.time.start <= minute < it.time.end {
          (it.percent, it.id) <= (canceled.percent, canceled.id)
        }
      })

  canceled.percent > 0
    and canceled.time.covers(minute)
    and not @cancellations.any(other => other.outranks(canceled, minute))
}

fn Cancellation.promises(self, interpreter_id: Int, minute: Int) -> Bool {
  @interpreter_id == interpreter_id and @percent > 0 and @time.covers(minute)
}

// Of the sessions that owe the interpreter for a minute, whether this one canceled it first.
fn Diary.is_first(self, canceled: Cancellation, minute: Int) -> Bool {
  @cancellations.any(own => {
    own.session_id == canceled.session_id
      and own.promises(canceled.interpreter_id, minute)
      and @cancellations.all(other => {
        other.session_id == canceled.session_id
          or own.id < other.id
          or not other.promises(canceled.interpreter_id, minute)
      })
  })
}

// Where several sessions owe the interpreter for a minute, work replaces its own session's fee if
// there is one, and otherwise the first. That doesn't depend on rates either, or on who pays.
fn Diary.has_turn(self, canceled: Cancellation, worked_session_id: Int, minute: Int) -> Bool {
  if @cancellations.any(it => {
    it.session_id == worked_session_id and it.promises(canceled.interpreter_id, minute)
  }) {
    return canceled.session_id == worked_session_id
  }

  @is_first(canceled, minute)
}

fn Diary.place_worked(self, interpreter_id: Int, minute: Int) -> read PlaceWork? {
  @places.first_where(place => place.interpreter_id == interpreter_id and place.is_worked(minute))
}

// Whether work replaces this minute for the cancellation's session.
pub fn Diary.is_replaced(self, canceled: Cancellation, minute: Int) -> Bool {
  spec is_worked = any place in @places {
    place.interpreter_id == canceled.interpreter_id and place.is_worked(minute)
  }

  claim if result { is_worked }

  // Work always replaces a paid minute, unless another session canceled it first, or canceled it
  // and is where it was worked.
  claim if is_worked
      and @cancellations.has(canceled)
      and canceled.percent > 0
      and canceled.time.covers(minute) {
    result or any other in @cancellations {
      other.session_id != canceled.session_id
        and other.promises(canceled.interpreter_id, minute)
        and (other.id <= canceled.id or any place in @places {
          place.session_id == other.session_id
            and place.interpreter_id == canceled.interpreter_id
            and place.is_worked(minute)
        })
    }
  }

  place = @place_worked(canceled.interpreter_id, minute) else return false
  @has_turn(canceled, place.session_id, minute)
}

// Returns the rate of the work that replaces this canceled minute, if any does.
pub fn Diary.replacement_rate(self, canceled: Cancellation, minute: Int) -> HourlyCents? {
  claim (result is not none) == (@owes(canceled, minute) and @is_replaced(canceled, minute))
  claim if result is some(rate) {
    @owes(canceled, minute) and any place in @places {
      place.interpreter_id == canceled.interpreter_id
        and place.is_worked(minute)
        and place.hourly_cents == rate
    }
  }

  place = try @place_worked(canceled.interpreter_id, minute)
  if @owes(canceled, minute) and @has_turn(canceled, place.session_id, minute) {
    place.hourly_cents
  } else {
    none
  }
}

// A replacement that pays less than the fee only offsets as much as it pays.
pub fn Diary.offset(self, canceled: Cancellation, minute: Int) -> Int {
  claim if @replacement_rate(canceled, minute) is some(rate) {
    result == min(canceled.paid_hourly_cents * canceled.percent, rate * 100)
  } else {
    result == 0
  }

  rate = @replacement_rate(canceled, minute) else return 0
  min(canceled.fee_per_minute(), rate * 100)
}

// `remaining` is what's left of the interpreter's fee after the offsets.
pub data Fee { minutes: Minutes, replaced_minutes: Minutes, remaining: Int }

pub fn Diary.fee(self, canceled: Cancellation) -> Fee {
  spec minutes = range_list(canceled.time.start, canceled.time.end)
  claim result.minutes == minutes.count(minute => @owes(canceled, minute))
  claim result.replaced_minutes
    == minutes.count(minute => @replacement_rate(canceled, minute) is not none)
  claim result.remaining == minutes.sum(minute => @kept(canceled, minute))
  claim result.replaced_minutes <= result.minutes <= canceled.time.minutes()
  claim (result.minutes - result.replaced_minutes) * canceled.fee_per_minute()
    <= result.remaining
    <= result.minutes * canceled.fee_per_minute()

  var fee = Fee { minutes: 0, replaced_minutes: 0, remaining: 0 }
  for minute in canceled.time.start..canceled.time.end {
    if not @owes(canceled, minute) { continue }
    fee.minutes += 1
    if @replacement_rate(canceled, minute) is not none { fee.replaced_minutes += 1 }
    fee.remaining += canceled.fee_per_minute() - @offset(canceled, minute)
  }

  fee
}

// ## What's proved of every minute

pub spec fn Diary.kept(self, canceled: Cancellation, minute: Int) -> Int {
  if @owes(canceled, minute) { canceled.fee_per_minute() - @offset(canceled, minute) } else { 0 }
}

// All that the interpreter gets for one minute, in fees and for work.
spec fn Diary.received(self, interpreter_id: Int, minute: Int) -> Int {
  @cancellations.sum(it => if it.interpreter_id == interpreter_id { @kept(it, minute) } else { 0 })
    + @places.sum(it => {
      if it.interpreter_id == interpreter_id and it.is_worked(minute) {
        it.hourly_cents * 100
      } else {
        0
      }
    })
}

// The cancellation that this minute is owed on, which is `canceled` unless another supersedes it.
spec fn best_promise(all: [Cancellation], canceled: Cancellation, minute: Int) -> Cancellation {
  claim result == canceled or (all.has(result) and result.supersedes(canceled, minute))
  claim every other in all { not other.supersedes(result, minute) }

  last = all.last() else return canceled
  best = best_promise(all[..all.size - 1], canceled, minute)
  if last.supersedes(best, minute) { last } else { best }
}

pub proof fn never_less_than_promised(diary: Diary, canceled: Cancellation, minute: Int) {
  require diary.cancellations.has(canceled), canceled.time.start <= minute < canceled.time.end
  claim diary.received(canceled.interpreter_id, minute)
    >= canceled.paid_hourly_cents * canceled.percent

  best = best_promise(diary.cancellations, canceled, minute)
  prove diary.received(canceled.interpreter_id, minute)
    >= diary.kept(best, minute) + diary.offset(best, minute)
}

pub proof fn a_minute_replaces_only_one(
  diary: Diary,
  a: Cancellation,
  b: Cancellation,
  minute: Int,
) {
  require diary.cancellations.has(a), diary.cancellations.has(b)
  require a.id != b.id, a.interpreter_id == b.interpreter_id
  claim diary.replacement_rate(a, minute) is none or diary.replacement_rate(b, minute) is none

  // Nor are two sessions' clients credited for it.
  claim if diary.is_replaced(a, minute) and diary.is_replaced(b, minute) {
    a.session_id == b.session_id
  }
}

// So by the claim above, no other session's fee is offset by it.
pub proof fn work_replaces_its_own_sessions_fee(
  diary: Diary,
  place: PlaceWork,
  canceled: Cancellation,
  minute: Int,
) {
  require diary.places.has(place), diary.cancellations.has(canceled), diary.has_no_double_booking()
  require place.session_id == canceled.session_id, place.interpreter_id == canceled.interpreter_id
  require place.is_worked(minute), canceled.percent > 0, canceled.time.covers(minute)
  claim diary.is_replaced(canceled, minute)
}

pub proof fn a_session_owes_a_minute_once(
  diary: Diary,
  a: Cancellation,
  b: Cancellation,
  minute: Int,
) {
  require diary.cancellations.has(a), diary.cancellations.has(b)
  require a.id != b.id, a.interpreter_id == b.interpreter_id, a.session_id == b.session_id
  claim not (diary.owes(a, minute) and diary.owes(b, minute))
  claim not (diary.charges(a, minute) and diary.charges(b, minute))
}

// A client can't lose a fee, or lower it, by taking the same minute again.
pub proof fn a_minute_taken_twice_is_still_charged(
  diary: Diary,
  canceled: Cancellation,
  minute: Int,
) {
  require diary.cancellations.has(canceled), canceled.percent > 0, canceled.time.covers(minute)
  claim any it in diary.cancellations {
    it.session_id == canceled.session_id
      and it.interpreter_id == canceled.interpreter_id
      and it.percent >= canceled.percent
      and diary.charges(it, minute)
  }

  prove diary.charges(top_ranked(diary.cancellations, canceled, minute), minute)
}

// The cancellation that this minute is charged on, which is `canceled` unless another outranks it.
spec fn top_ranked(all: [Cancellation], canceled: Cancellation, minute: Int) -> Cancellation {
  claim result == canceled or (all.has(result) and result.outranks(canceled, minute))
  claim every other in all { not other.outranks(result, minute) }

  last = all.last() else return canceled
  top = top_ranked(all[..all.size - 1], canceled, minute)
  if last.outranks(top, minute) { last } else { top }
}
