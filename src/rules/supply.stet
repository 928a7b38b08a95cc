// Whether the agency supplied the interpreter that a fee is for. If it didn't, the interpreter is
// still paid what was promised, but the client isn't billed.
import ./fees { Cancellation }
import ./items { Session }
import ./span { Span }

// Every minute between the canceled time and `time` was canceled too, so they were one stretch.
pub spec fn is_one_stretch(all: [Cancellation], canceled: Cancellation, time: Span) -> Bool {
  every minute in min(canceled.time.end, time.end)..max(canceled.time.start, time.start) {
    any it in all {
      it.interpreter_id == canceled.interpreter_id and it.percent > 0 and it.time.covers(minute)
    }
  }
}

// What an interpreter does about `time` only bears on the fees that adjoin it. It says nothing of
// whether they'd have come on a day that the session was moved from. `all` are the session's.
pub fn adjoins(all: [Cancellation], canceled: Cancellation, time: Span) -> Bool {
  claim result == is_one_stretch(all, canceled, time)

  var reached = min(canceled.time.end, time.end)
  while reached < max(canceled.time.start, time.start) {
    // So far, there's no gap.
    invariant every minute in min(canceled.time.end, time.end)..reached {
      any it in all {
        it.interpreter_id == canceled.interpreter_id and it.percent > 0 and it.time.covers(minute)
      }
    }

    next = all.first_where(it => {
      it.interpreter_id == canceled.interpreter_id and it.percent > 0 and it.time.covers(reached)
    })

    reached = next?.time.end else return false
  }

  true
}

// Returns the fees that become the agency's when an interpreter leaves a place at `time`, unless
// it's the client who takes them off.
pub fn fees_to_take_over(
  all: [Cancellation],
  interpreter_id: Int,
  time: Span,
) -> List<Cancellation> {
  claim every it in all {
    result.has(it)
      == (it.payer == :client
        and it.interpreter_id == interpreter_id
        and is_one_stretch(all, it, time))
  }

  all.filter(it => {
    it.payer == :client and it.interpreter_id == interpreter_id and adjoins(all, it, time)
  })
}

// ## Who was there

// Until a session is known to have begun, everyone who's assigned to it is taken to be coming.
pub spec fn has_begun(session: Session, time: Span, canceled: Cancellation) -> Bool {
  canceled.canceled_at >= time.starts_at()
    or any place in session.team { place.worked_minutes() > 0 }
}

pub spec fn nearest_minute(time: Span, minute: Int) -> Int {
  if minute < time.start { time.start } else if minute >= time.end { time.end - 1 } else { minute }
}

// An interpreter who's on the team has to be there. For one who's off it, a team of two has to be.
spec fn is_there(session: Session, who: Int, minute: Int, needs_timesheet: Bool) -> Bool {
  if every place in session.team { place.interpreter_id != who } {
    session.team_size == 1
      or session.team.count(place => place.is_worked(minute) or not needs_timesheet) >= 2
  } else {
    any place in session.team {
      place.interpreter_id == who and (place.is_worked(minute) or not needs_timesheet)
    }
  }
}

// Nobody can report a canceled minute, so it's judged by the session's minute that's nearest to it.
pub spec fn was_supplied(session: Session, canceled: Cancellation, minute: Int) -> Bool {
  time = session.time else return true
  not is_one_stretch(session.cancellations, canceled, time)
    or is_there(
      session,
      canceled.interpreter_id,
      nearest_minute(time, minute),
      has_begun(session, time, canceled),
    )
}

// Returns those of a cancellation's `minutes` for which the agency supplied the interpreter.
pub fn supplied(session: Session, canceled: Cancellation, take minutes: List<Int>) -> List<Int> {
  claim result == (old minutes).filter(minute => was_supplied(session, canceled, minute))

  time = session.time else return minutes
  if not adjoins(session.cancellations, canceled, time) { return minutes }
  is_ahead = canceled.canceled_at < time.starts_at()
    and session.team.all(place => place.worked_minutes() == 0)
  prove is_ahead == not has_begun(session, time, canceled)
  minutes.filter(minute => {
    is_staffed(session, canceled.interpreter_id, minute.clamp(time.start, time.end - 1), is_ahead)
  })
}

fn is_staffed(session: Session, interpreter_id: Int, minute: Int, is_ahead: Bool) -> Bool {
  claim result == is_there(session, interpreter_id, minute, not is_ahead)

  if session.team.any(place => place.interpreter_id == interpreter_id) {
    session.team.any(place => {
      place.interpreter_id == interpreter_id and (is_ahead or place.is_worked(minute))
    })
  } else {
    session.team_size == 1 or session.team.count(place => is_ahead or place.is_worked(minute)) >= 2
  }
}
