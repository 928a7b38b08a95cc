// What a client must never be billed for, and what it must be. `Session.bill` claims that it
// charges a fee for just the minutes that pass `is_billed`. `time` is the session's.
part of items

spec fn Session.has_worked(self, who: Int, minute: Int) -> Bool {
  any place in @team { place.interpreter_id == who and place.is_worked(minute) }
}

// The canceled time is an interpreter's who was expected in this minute: they're on the team, or
// the session needs two and had fewer. They didn't work it, though the session went ahead.
spec fn Session.went_without(self, canceled: Cancellation, minute: Int) -> Bool {
  (any place in @team { place.worked_minutes() > 0 })
    and not @has_worked(canceled.interpreter_id, minute)
    and ((any place in @team { place.interpreter_id == canceled.interpreter_id })
      or (@team_size == 2 and @team.count(place => place.is_worked(minute)) < 2))
}

pub proof fn a_missed_minute_is_not_billed(
  session: Session,
  time: Span,
  diary: Diary,
  canceled: Cancellation,
  minute: Int,
) {
  require session.time == time, time.start <= minute < time.end
  require session.went_without(canceled, minute)
  claim not session.is_billed(canceled, diary, minute)
}

pub proof fn an_early_end_is_not_billed_for_one_who_had_left(
  session: Session,
  time: Span,
  diary: Diary,
  canceled: Cancellation,
  minute: Int,
) {
  require session.time == time, minute >= time.end
  require supply.is_one_stretch(session.cancellations, canceled, time)
  require session.went_without(canceled, time.end - 1)
  claim not session.is_billed(canceled, diary, minute)
}

pub proof fn a_late_start_is_not_billed_for_one_who_had_not_come(
  session: Session,
  time: Span,
  diary: Diary,
  canceled: Cancellation,
  minute: Int,
) {
  require session.time == time, minute < time.start
  require supply.is_one_stretch(session.cancellations, canceled, time)
  require session.went_without(canceled, time.start)
  claim not session.is_billed(canceled, diary, minute)
}

// However the session was cut or moved before, a no-show costs the client nothing, apart from a fee
// for a separate time.
pub proof fn a_no_show_costs_nothing(session: Session, time: Span, diary: Diary, who: Int) {
  require session.time == time, session.team_size == 2, session.team.size <= 2
  require session.team.count(place => place.interpreter_id != who) == 1
  require every place in session.team {
    (place.worked_minutes() == 0) == (place.interpreter_id == who)
  }

  require every it in session.cancellations {
    it.interpreter_id != who or supply.is_one_stretch(session.cancellations, it, time)
  }

  claim session.billed_for(who, diary) == 0

  prove any place in session.team { place.worked_minutes() > 0 }

  prove every it in session.cancellations {
    if it.interpreter_id == who { session.billed_for_canceling(it, diary) == 0 }
  } by {
    prove every minute in it.time.start..it.time.end { not session.is_billed(it, diary, minute) }
  }
}

// A bill that left out every fee would pass the claims above, so this says when one is due: the
// session is off, or it's a separate time, or the interpreter is still expected, or they were there
// for all that was kept.
pub proof fn a_fair_fee_is_billed(
  session: Session,
  diary: Diary,
  canceled: Cancellation,
  minute: Int,
) {
  require canceled.payer == :client, canceled.percent > 0, canceled.time.covers(minute)
  require not diary.is_replaced(canceled, minute)

  // The session took this minute from them only once.
  require every other in diary.cancellations {
    other == canceled
      or other.session_id != canceled.session_id
      or other.interpreter_id != canceled.interpreter_id
      or not other.time.covers(minute)
  }

  require if session.time is some(time) {
    not supply.is_one_stretch(session.cancellations, canceled, time)
      or (canceled.canceled_at < time.starts_at()
        and (every place in session.team { place.worked_minutes() == 0 })
        and any place in session.team { place.interpreter_id == canceled.interpreter_id })
      or every kept in time.start..time.end { session.has_worked(canceled.interpreter_id, kept) }
  }

  claim session.is_billed(canceled, diary, minute)
}
