// Whether the agency supplied the interpreter that a fee is for. If it didn't, the interpreter is
// still paid what was promised, but the client isn't billed.
import ./fees { Cancellation }
import ./items { SessionHours }
import ./span { Span }
import ./terms { TeamSize }
import ./work { PlaceWork }

// Every minute between the canceled time and `time` was canceled too, so they were one stretch.
pub spec fn is_one_stretch(all: [Cancellation], canceled: Cancellation, time: Span) -> Bool {
  every minute in min(canceled.time.end, time.end)..max(canceled.time.start, time.start) {
    any it in all {
      it.interpreter_id == canceled.interpreter_id and it.percent > 0 and it.time.covers(minute)
    }
  }
}

// What an interpreter does about `time` only bears on the fees that adjoin it. It says nothing of
// whether they'd have come on a day that the session was moved from. `all` are the session's.
pub fn adjoins(all: [Cancellation], canceled: Cancellation, time: Span) -> Bool {
  claim result == is_one_stretch(all, canceled, time)

  var reached = min(canceled.time.end, time.end)
  while reached < max(canceled.time.start, time.start) {
    // So far, there's no gap.
    invariant every minute in min(canceled.time.end, time.end)..reached {
      any it in all {
        it.interpreter_id == canceled.interpreter_id and it.percent > 0 and it.time.covers(minute)
      }
    }

    next = all.first_where(it => {
      it.interpreter_id == canceled.interpreter_id and it.percent > 0 and it.time.covers(reached)
    })

    reached = next?.time.end else return false
  }

  true
}

// Returns the fees that become the agency's when an interpreter gives up `time` from a place,
// unless it's the client who takes it.
pub fn fees_to_take_over(
  all: [Cancellation],
  interpreter_id: Int,
  time: Span,
) -> List<Cancellation> {
  claim every it in all {
    result.has(it)
      == (it.payer == :client
        and it.interpreter_id == interpreter_id
        and is_one_stretch(all, it, time))
  }

  all.filter(it => {
    it.payer == :client and it.interpreter_id == interpreter_id and adjoins(all, it, time)
  })
}

// ## A second place that's gained too late to ask for two

// Returns the interpreters whose fees are judged as for a session that needs one, after a change to
// `new_time`. `counted`, `old_size`, `team` and `all` are the session's from before the change.
pub fn counted_after_change(
  take counted: List<Int>,
  old_size: TeamSize,
  team: [Int],
  all: [Cancellation],
  now: Moment,
  new_time: Span,
) -> List<Int> {
  // Nobody is counted for a time that the agency can still staff. Nor is anyone added who was on
  // the team, or once the session needed two.
  claim every who in result {
    new_time.starts_at() <= now
      and if old_size == 1 { not team.has(who) } else { (old counted).has(who) }
  }

  if new_time.starts_at() > now { return [] }
  if old_size == 2 { return counted }

  // If the session still needs one, these make no difference, and its next change picks them again.
  Set.of(all.map(it => it.interpreter_id)).keys().filter(who => not team.has(who))
}

// ## Who was there
// One place counts as *attending* a fee's minute, and the session counts as *staffed* for the fee
// if the right places do. `attends` and `is_staffed` work out what these spec functions define.

// Until a session is known to have begun, everyone who's assigned to it is taken to be coming. From
// then on, attending needs a timesheet.
pub spec fn has_begun(session: SessionHours, time: Span, canceled: Cancellation) -> Bool {
  canceled.canceled_at >= time.starts_at()
    or any place in session.team { place.worked_minutes() > 0 }
}

// How long after a session really began an interpreter may come, and how long before it really
// ended they may leave. It really ran from the first to the last minute of its time that anyone
// worked.
const grace_minutes = 10

// A canceled minute of the session's own time has to be worked. For one before or after that, the
// interpreter has to have worked within the grace of the session's real start or end.
pub spec fn timesheets_show_attendance(
  team: [PlaceWork],
  time: Span,
  place: PlaceWork,
  minute: Int,
) -> Bool {
  if time.covers(minute) { return place.is_worked(minute) }
  any own in time.start..time.end {
    place.is_worked(own) and every member in team {
      every theirs in time.start..time.end {
        if member.is_worked(theirs) {
          if minute < time.start {
            own - theirs <= grace_minutes
          } else {
            theirs - own <= grace_minutes
          }
        }
      }
    }
  }
}

// Where being assigned is enough, the place has to cover the session's minute nearest to the fee's.
pub spec fn counts_as_attending(
  team: [PlaceWork],
  time: Span,
  place: PlaceWork,
  minute: Int,
  needs_timesheet: Bool,
) -> Bool {
  if needs_timesheet { return timesheets_show_attendance(team, time, place, minute) }
  place.time.start <= min(max(minute, time.start), time.end - 1) < place.time.end
}

// An interpreter who's on the team has to be there. For one who's off it, two whose places overlap
// have to be, unless they're counted as supplied.
spec fn counts_as_staffed(
  session: SessionHours,
  time: Span,
  who: Int,
  minute: Int,
  needs_timesheet: Bool,
) -> Bool {
  team = session.team
  if every place in team { place.interpreter_id != who } {
    session.team_size == 1 or session.counted_as_supplied.has(who) or any i in 0..team.size {
      any j in 0..i {
        team[i].time.overlaps(team[j].time)
          and counts_as_attending(team, time, team[i], minute, needs_timesheet)
          and counts_as_attending(team, time, team[j], minute, needs_timesheet)
      }
    }
  } else {
    any place in team {
      place.interpreter_id == who
        and counts_as_attending(team, time, place, minute, needs_timesheet)
    }
  }
}

pub spec fn was_supplied(session: SessionHours, canceled: Cancellation, minute: Int) -> Bool {
  time = session.time else return true
  not is_one_stretch(session.cancellations, canceled, time)
    or counts_as_staffed(
      session,
      time,
      canceled.interpreter_id,
      minute,
      has_begun(session, time, canceled),
    )
}

// Returns those of a cancellation's `minutes` for which the agency supplied the interpreter.
pub fn supplied(
  session: SessionHours,
  canceled: Cancellation,
  take minutes: List<Int>,
) -> List<Int> {
  claim result == (old minutes).filter(minute => was_supplied(session, canceled, minute))

  time = session.time else return minutes
  if not adjoins(session.cancellations, canceled, time) { return minutes }
  needs_timesheet = canceled.canceled_at >= time.starts_at()
    or session.team.any(place => place.worked_minutes() > 0)
  prove needs_timesheet == has_begun(session, time, canceled)

  // All minutes before the session get the same answer, and so do all after it.
  who = canceled.interpreter_id
  is_staffed_before = is_staffed(session, time, who, time.start - 1, needs_timesheet)
  is_staffed_after = is_staffed(session, time, who, time.end, needs_timesheet)
  prove every minute in minutes {
    if not time.covers(minute) {
      counts_as_staffed(session, time, who, minute, needs_timesheet)
        == if minute < time.start { is_staffed_before } else { is_staffed_after }
    }
  } by {
    spec edge = if minute < time.start { time.start - 1 } else { time.end }
    prove every place in session.team {
      counts_as_attending(session.team, time, place, minute, needs_timesheet)
        == counts_as_attending(session.team, time, place, edge, needs_timesheet)
    }
  }

  minutes.filter(minute => if minute < time.start {
    is_staffed_before
  } else if minute >= time.end {
    is_staffed_after
  } else {
    is_staffed(session, time, who, minute, needs_timesheet)
  })
}

fn is_staffed(
  session: SessionHours,
  time: Span,
  who: Int,
  minute: Int,
  needs_timesheet: Bool,
) -> Bool {
  claim result == counts_as_staffed(session, time, who, minute, needs_timesheet)

  team = session.team
  if team.any(place => place.interpreter_id == who) {
    return team.any(place => {
      place.interpreter_id == who and attends(team, time, place, minute, needs_timesheet)
    })
  }

  if session.team_size == 1 or session.counted_as_supplied.has(who) { return true }
  for i, place in team {
    if attends(team, time, place, minute, needs_timesheet) and team[..i].any(partner => {
      place.time.overlaps(partner.time) and attends(team, time, partner, minute, needs_timesheet)
    }) {
      return true
    }
  }

  false
}

fn attends(
  team: [PlaceWork],
  time: Span,
  place: PlaceWork,
  minute: Int,
  needs_timesheet: Bool,
) -> Bool {
  claim result == counts_as_attending(team, time, place, minute, needs_timesheet)

  if not needs_timesheet {
    return place.time.covers(minute.clamp(time.start, time.end - 1))
  }

  if time.covers(minute) { return place.is_worked(minute) }
  own = place.attendance(time) else return false
  team.all(member => {
    theirs = member.attendance(time) else return true
    missed = if minute < time.start { own.start - theirs.start } else { theirs.end - own.end }
    missed <= grace_minutes
  })
}
