// What a client must never be billed for, and what it must be. `SessionHours.bill` claims that it
// charges a fee for just the minutes that pass `is_billed`. `time` is the session's.
part of items

spec fn SessionHours.has_worked(self, who: Int, minute: Int) -> Bool {
  any place in @team { place.interpreter_id == who and place.is_worked(minute) }
}

spec fn works_in(place: PlaceWork, start: Int, end: Int) -> Bool {
  any minute in start..end { place.is_worked(minute) }
}

spec fn SessionHours.has_work(self, start: Int, end: Int) -> Bool {
  any place in @team { works_in(place, start, end) }
}

spec fn SessionHours.is_on_team(self, canceled: Cancellation) -> Bool {
  any place in @team { place.interpreter_id == canceled.interpreter_id }
}

// Two whose places overlap each worked some of these minutes.
spec fn SessionHours.had_two(self, start: Int, end: Int) -> Bool {
  any i in 0..@team.size {
    any j in 0..i {
      @team[i].time.start < @team[j].time.end
        and @team[j].time.start < @team[i].time.end
        and works_in(@team[i], start, end)
        and works_in(@team[j], start, end)
    }
  }
}

// The fee's interpreter worked some of these minutes. If they're off the team and it needs two,
// then two others did, unless they're counted as supplied.
spec fn SessionHours.had(self, canceled: Cancellation, start: Int, end: Int) -> Bool {
  if @is_on_team(canceled) {
    any place in @team {
      place.interpreter_id == canceled.interpreter_id and works_in(place, start, end)
    }
  } else {
    @team_size == 1 or @counted_as_supplied.has(canceled.interpreter_id) or @had_two(start, end)
  }
}

// ## What must never be billed

// A client that pays for a minute's work doesn't also pay a fee for it, whoever else canceled it.
pub proof fn a_worked_minute_is_not_billed_a_fee_too(
  session: SessionHours,
  diary: Diary,
  place: PlaceWork,
  canceled: Cancellation,
  minute: Int,
) {
  require diary.places.has(place), diary.cancellations.has(canceled), diary.has_no_double_booking()
  require place.session_id == canceled.session_id, place.interpreter_id == canceled.interpreter_id
  require place.is_worked(minute)
  claim not session.is_billed(canceled, diary, minute)
}

// The session went ahead, but without the fee's interpreter in this minute of it.
pub proof fn a_missed_minute_is_not_billed(
  session: SessionHours,
  time: Span,
  diary: Diary,
  canceled: Cancellation,
  minute: Int,
) {
  require session.time == time, time.start <= minute < time.end
  require any place in session.team { place.worked_minutes() > 0 }
  require not session.had(canceled, minute, minute + 1)
  claim not session.is_billed(canceled, diary, minute)
}

// The session was still going in the minute `worked`, and they'd left over 10 minutes before it, or
// never came.
pub proof fn an_early_end_is_not_billed_for_one_who_had_left(
  session: SessionHours,
  time: Span,
  diary: Diary,
  canceled: Cancellation,
  minute: Int,
  worked: Int,
) {
  require session.time == time, minute >= time.end
  require supply.is_one_stretch(session.cancellations, canceled, time)
  require time.covers(worked), session.has_work(worked, worked + 1)
  require not session.had(canceled, max(worked - 10, time.start), time.end)
  claim not session.is_billed(canceled, diary, minute)
}

// The session had begun by the minute `worked`, and they came over 10 minutes after it, or never.
pub proof fn a_late_start_is_not_billed_for_one_who_had_not_come(
  session: SessionHours,
  time: Span,
  diary: Diary,
  canceled: Cancellation,
  minute: Int,
  worked: Int,
) {
  require session.time == time, minute < time.start
  require supply.is_one_stretch(session.cancellations, canceled, time)
  require time.covers(worked), session.has_work(worked, worked + 1)
  require not session.had(canceled, time.start, min(worked + 11, time.end))
  claim not session.is_billed(canceled, diary, minute)
}

// However the session was cut or moved before, a no-show costs the client nothing, apart from a fee
// for a separate time. For one who's off the team, that holds if nobody who worked had a partner,
// however many took turns, unless they're counted as supplied.
pub proof fn a_no_show_costs_nothing(session: SessionHours, time: Span, diary: Diary, who: Int) {
  require session.time == time, any place in session.team { place.worked_minutes() > 0 }
  require every place in session.team { place.interpreter_id != who or place.worked_minutes() == 0 }
  require (any place in session.team { place.interpreter_id == who })
    or (session.team_size == 2
      and not session.counted_as_supplied.has(who)
      and not session.had_two(time.start, time.end))

  require every it in session.cancellations {
    it.interpreter_id != who or supply.is_one_stretch(session.cancellations, it, time)
  }

  claim session.billed_for(who, diary) == 0

  prove every it in session.cancellations {
    if it.interpreter_id == who { session.billed_for_canceling(it, diary) == 0 }
  } by {
    prove every minute in it.time.start..it.time.end { not session.is_billed(it, diary, minute) }
  }
}

// Before anyone has worked, the agency has supplied nobody for a minute that no place covers, and
// no second interpreter for one that a single place covers. `edge` is the session's minute nearest
// to the fee's.
pub proof fn a_gap_is_not_billed(
  session: SessionHours,
  time: Span,
  diary: Diary,
  canceled: Cancellation,
  minute: Int,
  edge: Int,
) {
  require session.time == time, time.covers(edge)
  require minute == edge
    or (minute < edge and edge == time.start)
    or (minute > edge and edge == time.end - 1)
  require supply.is_one_stretch(session.cancellations, canceled, time)
  require every place in session.team { place.worked_minutes() == 0 }
  require every place in session.team {
    place.interpreter_id != canceled.interpreter_id or not place.time.covers(edge)
  }

  require session.is_on_team(canceled)
    or (session.team_size == 2
      and not session.counted_as_supplied.has(canceled.interpreter_id)
      and session.team.count(place => place.time.covers(edge)) < 2)
  claim not session.is_billed(canceled, diary, minute)
}

spec fn booked_at(team: [PlaceWork], minute: Int) -> Int {
  team.count(place => place.time.start <= minute < place.time.end)
}

// However many take turns, no more minutes count as work than the session has room for. The
// database checks that no minute has too many.
pub proof fn a_handover_bills_no_work_twice(session: SessionHours, time: Span) {
  require every place in session.team {
    time.start <= place.time.start and place.time.end <= time.end
  }

  require every minute: Int { booked_at(session.team, minute) <= session.team_size }

  claim session.team.sum(place => place.worked_minutes())
    <= session.team_size * (time.end - time.start)

  work_fits(session.team, session.team_size, time.start, time.end)
  prove every place in session.team {
    place.worked_minutes() == minutes_worked(place, time.start, time.end)
  }
}

spec fn minutes_worked(place: PlaceWork, start: Int, end: Int) -> Int {
  range_list(start, end).count(minute => place.is_worked(minute))
}

proof fn work_fits(team: [PlaceWork], size: TeamSize, start: Int, end: Int) {
  require start <= end
  require every minute: Int { booked_at(team, minute) <= size }
  claim team.sum(place => minutes_worked(place, start, end)) <= size * (end - start)
  decreases end - start

  if start < end {
    work_fits(team, size, start, end - 1)

    prove team.sum(place => minutes_worked(place, start, end))
      <= team.sum(place => minutes_worked(place, start, end - 1)) + booked_at(team, end - 1)
  }
}

// ## What must be billed
// A bill that left out every fee would pass the claims above.

// The client canceled this minute late, and only once, and it's neither waived nor replaced.
spec fn is_fair(canceled: Cancellation, diary: Diary, minute: Int) -> Bool {
  canceled.payer == :client
    and canceled.percent > 0
    and canceled.time.covers(minute)
    and not diary.is_replaced(canceled, minute)
    and every other in diary.cancellations {
      other == canceled
        or other.session_id != canceled.session_id
        or other.interpreter_id != canceled.interpreter_id
        or not other.time.covers(minute)
    }
}

// The session is off, or it's a separate time, or the interpreter is still expected in its minute
// nearest to the fee's, or they were there for all that was kept.
pub proof fn a_fair_fee_is_billed(
  session: SessionHours,
  diary: Diary,
  canceled: Cancellation,
  minute: Int,
) {
  require is_fair(canceled, diary, minute)
  require if session.time is some(time) {
    not supply.is_one_stretch(session.cancellations, canceled, time)
      or (canceled.canceled_at < time.starts_at()
        and (every place in session.team { place.worked_minutes() == 0 })
        and any place in session.team {
          place.interpreter_id == canceled.interpreter_id
            and place.time.covers(min(max(minute, time.start), time.end - 1))
        })
      or every kept in time.start..time.end { session.has_worked(canceled.interpreter_id, kept) }
  }

  claim session.is_billed(canceled, diary, minute)
}

// However late a whole team begins or early it finishes, if they do it together, that takes no fee
// for time outside the session off the bill. `edge` is the minute that they all began or ended
// with.
pub proof fn a_team_that_starts_or_stops_together_is_billed(
  session: SessionHours,
  time: Span,
  diary: Diary,
  canceled: Cancellation,
  minute: Int,
  edge: Int,
) {
  require session.time == time, time.covers(edge), not time.covers(minute)
  require is_fair(canceled, diary, minute)
  require session.is_on_team(canceled) or session.team.size >= session.team_size
  require every place in session.team { place.is_worked(edge) }
  require if minute < time.start {
    not session.has_work(time.start, edge)
  } else {
    not session.has_work(edge + 1, time.end)
  }

  claim session.is_billed(canceled, diary, minute)
}

// The session needed one, or has overrun already, and a change to a time that has begun leaves the
// fee's interpreter off its team. Its new size, team and timesheets can be anything, and the same
// then holds for the next such change.
pub proof fn an_overrun_keeps_a_dropped_interpreters_fee(
  before: SessionHours,
  after: SessionHours,
  now: Moment,
  time: Span,
  diary: Diary,
  canceled: Cancellation,
  minute: Int,
) {
  require before.cancellations.has(canceled)
  require before.team_size == 1 or before.counted_as_supplied.has(canceled.interpreter_id)
  require not before.is_on_team(canceled), not after.is_on_team(canceled)
  require after.time == time, time.starts_at() <= now
  require after.counted_as_supplied == supply.counted_after_change(
    before.counted_as_supplied,
    before.team_size,
    before.team.map(place => place.interpreter_id),
    before.cancellations,
    now,
    time,
  )
  claim after.counted_as_supplied.has(canceled.interpreter_id)
  claim after.is_billed(canceled, diary, minute) == before.is_billed(canceled, diary, minute)
  claim if is_fair(canceled, diary, minute) { after.is_billed(canceled, diary, minute) }
}

// Nobody worked after `last`.
pub proof fn an_early_end_is_billed_for_one_who_stayed(
  session: SessionHours,
  time: Span,
  diary: Diary,
  canceled: Cancellation,
  minute: Int,
  last: Int,
) {
  require session.time == time, minute >= time.end, is_fair(canceled, diary, minute)
  require time.covers(last), not session.has_work(last + 1, time.end)
  require session.had(canceled, max(last - 10, time.start), time.end)
  claim session.is_billed(canceled, diary, minute)
}

// Nobody worked before `first`.
pub proof fn a_late_start_is_billed_for_one_who_came_in_time(
  session: SessionHours,
  time: Span,
  diary: Diary,
  canceled: Cancellation,
  minute: Int,
  first: Int,
) {
  require session.time == time, minute < time.start, is_fair(canceled, diary, minute)
  require time.covers(first), not session.has_work(time.start, first)
  require session.had(canceled, time.start, min(first + 11, time.end))
  claim session.is_billed(canceled, diary, minute)
}
