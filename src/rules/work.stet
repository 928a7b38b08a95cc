// Matches timesheets to bookings. A minute is work only if it's both booked and reported.
import ./money { HourlyCents }
import ./span { Minutes, Span }

// Times alone can't tell an overrun into the next place from work at both. `overlapped` has the
// session of each place that a timesheet overlaps, and `listed` is what was sent with it.
pub fn says_which_sessions(overlapped: [Int], listed: List<Int>?) -> Bool {
  claim result
    == if listed is some(ids) {
      every id: Int { ids.has(id) == overlapped.has(id) }
    } else {
      overlapped.size < 2
    }

  // It never passes for two sessions without naming both.
  claim every a in overlapped {
    every b in overlapped {
      if result and a != b { listed is some(ids) and ids.has(a) and ids.has(b) }
    }
  }

  if listed is some(ids) { Set.of(ids) == Set.of(overlapped) } else { overlapped.size < 2 }
}

// A held place, with those of its interpreter's timesheets that overlap it.
pub data PlaceWork {
  session_id: Int,
  interpreter_id: Int,
  time: Span,
  hourly_cents: HourlyCents,
  timesheets: List<Span>,
}

pub fn PlaceWork.is_worked(self, minute: Int) -> Bool {
  claim result
    == (@time.start <= minute < @time.end
      and any timesheet in @timesheets { timesheet.start <= minute < timesheet.end })

  @time.covers(minute) and @timesheets.any(timesheet => timesheet.covers(minute))
}

pub fn PlaceWork.worked_minutes(self) -> Minutes {
  claim result == range_list(@time.start, @time.end).count(minute => @is_worked(minute))
  claim every minute: Int {
    if @is_worked(minute) { result > 0 }
  }

  @time.count(minute => @is_worked(minute))
}

// Returns the part of `time` from the first to the last minute of it that the interpreter worked.
pub fn PlaceWork.attendance(self, time: Span) -> Span? {
  claim if result is some(it) {
    time.start <= it.start
      and it.end <= time.end
      and @is_worked(it.start)
      and @is_worked(it.end - 1)
  }

  claim every minute in time.start..time.end {
    if @is_worked(minute) { result is some(it) and it.start <= minute < it.end }
  }

  (start, end) = (max(time.start, @time.start), min(time.end, @time.end))
  worked = @timesheets.filter(it => max(it.start, start) < min(it.end, end))
  (first, last) = (try worked.min_by(it => it.start), try worked.max_by(it => it.end))
  Span { start: max(first.start, start), end: min(last.end, end) }
}

spec fn PlaceWork.is_alone(self, team: [PlaceWork], minute: Int) -> Bool {
  @is_worked(minute) and every member in team {
    if member.is_worked(minute) { member.interpreter_id == @interpreter_id }
  }
}

// Returns how long the interpreter worked with nobody else from `team`. That's not known until
// everyone on the team has sent a timesheet, so until then it's 0.
pub fn PlaceWork.solo_minutes(self, team: [PlaceWork]) -> Minutes {
  claim result
    == if every member in team { member.worked_minutes() > 0 } {
      range_list(@time.start, @time.end).count(minute => @is_alone(team, minute))
    } else {
      0
    }

  claim result <= @worked_minutes()

  if team.any(member => member.worked_minutes() == 0) { return 0 }
  @time.count(minute => {
    @is_worked(minute)
      and not team.any(
        member => member.interpreter_id != @interpreter_id and member.is_worked(minute)
      )
  })
}
