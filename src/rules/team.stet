// Who is on a session, and when. Each place has its own time, inside the session's.
import json { Json }
import sql { Row }
import ./span { Span }
import ./terms { TeamSize }

// A held place, without its rate.
pub data Member is Json { interpreter_id: Int, time: Span }

spec fn on_duty(team: [Member], minute: Int) -> Int {
  team.count(it => it.time.start <= minute < it.time.end)
}

fn count_at(team: [Member], minute: Int) -> Int { team.count(it => it.time.covers(minute)) }

// Whether one more interpreter is needed in every minute of `time`.
pub fn has_room(team: [Member], size: TeamSize, time: Span) -> Bool {
  claim result == every minute in time.start..time.end { on_duty(team, minute) < size }

  for minute in time.start..time.end {
    if count_at(team, minute) >= size { return false }
  }

  true
}

// Whether nobody more is needed in any minute of `time`.
fn is_full(team: [Member], size: TeamSize, time: Span) -> Bool {
  claim result == every minute in time.start..time.end { on_duty(team, minute) >= size }

  for minute in time.start..time.end {
    if count_at(team, minute) < size { return false }
  }

  true
}

pub data Gap { time: Span, open_places: Int }

// Within the session's `time`, that many are open in each of its minutes, and not in the next one
// on either side.
spec fn is_gap(team: [Member], size: TeamSize, time: Span, gap: Gap) -> Bool {
  (start, end, present) = (gap.time.start, gap.time.end, size - gap.open_places)
  time.start <= start
    and end <= time.end
    and gap.open_places > 0
    and (every minute in start..end { on_duty(team, minute) == present })
    and (start == time.start or on_duty(team, start - 1) != present)
    and (end == time.end or on_duty(team, end) != present)
}

// Returns each longest stretch of a session's `time` that has the same number of places open, in
// order.
pub fn gaps(team: [Member], size: TeamSize, time: Span) -> List<Gap> {
  claim every gap in result { is_gap(team, size, time, gap) }
  claim every minute in time.start..time.end {
    if on_duty(team, minute) < size {
      any gap in result { gap.time.covers(minute) }
    }
  }

  claim every i in 1..result.size { result[i - 1].time.end <= result[i].time.start }

  var found = List<Gap>(), at = time.start
  while at < time.end {
    invariant every gap in found { is_gap(team, size, time, gap) and gap.time.end <= at }
    invariant every minute in time.start..at {
      if on_duty(team, minute) < size {
        any gap in found { gap.time.covers(minute) }
      }
    }

    (present, start) = (count_at(team, at), at)
    while at < time.end and count_at(team, at) == present {
      invariant every minute in start..at { on_duty(team, minute) == present }

      at += 1
    }

    if present < size {
      found.push(Gap { time: Span { start, end: at }, open_places: size - present })
    }
  }

  found
}

// ## When the session's time changes

// Time that a change can't give an interpreter, since they withdrew from it or are booked
// elsewhere.
pub data Unavailable is Row { interpreter_id: Int, time: Span }

// `size` is how many the session needs afterwards. `unavailable` has at least all that overlaps the
// new time. With `leaves_open`, a change that keeps some of the session's time gives nothing more
// to someone who isn't free for all that they'd gain.
pub data Change {
  before: Span,
  after: Span,
  size: TeamSize,
  unavailable: List<Unavailable>,
  leaves_open: Bool,
}

// Returns the time that a place comes to, if its interpreter is free and still needed.
fn Change.follow(self, place: Span) -> Span? {
  claim every minute: Int {
    (result is some(it) and it.covers(minute))
      == (@after.covers(minute)
        and if @before.overlaps(@after) {
          place.covers(minute)
            or (minute < place.start and place.start == @before.start)
            or (minute >= place.end and place.end == @before.end)
        } else {
          place == @before
        })
  }

  if not @before.overlaps(@after) {
    return if place == @before { @after } else { none }
  }

  start = if place.start == @before.start { @after.start } else { max(place.start, @after.start) }
  end = if place.end == @before.end { @after.end } else { min(place.end, @after.end) }
  if start < end { Span { start, end } } else { none }
}

fn Change.offer(self, member: Member) -> Member? {
  followed = Member { ..member, time: try @follow(member.time) }
  if @leaves_open and @before.overlaps(@after) and not @is_free(followed) {
    return Member { ..member, time: try member.time.shared_with(@after) }
  }

  followed
}

fn Change.is_free(self, member: Member) -> Bool {
  not @unavailable.any(
    it => it.interpreter_id == member.interpreter_id and it.time.overlaps(member.time)
  )
}

fn Change.can_do_all(self, member: Member) -> Bool {
  @follow(member.time) == @after and @is_free(Member { ..member, time: @after })
}

spec fn Change.holds(self, team: [Member]) -> Bool {
  every it in team {
    @before.start <= it.time.start and it.time.end <= @before.end
  }
}

spec fn Change.nearest_before(self, minute: Int) -> Int {
  min(max(minute, @before.start), @before.end - 1)
}

// They're unavailable for some of the new time. If time may be left open, that's so of time that
// they already have.
spec fn Change.may_be_stopped_by(self, member: Member) -> Bool {
  any other in @unavailable {
    other.interpreter_id == member.interpreter_id
      and other.time.overlaps(@after)
      and (not @leaves_open or other.time.overlaps(member.time))
  }
}

// After a change that keeps some of the time, they'd have this minute if they were free and needed.
spec fn Change.would_give(self, member: Member, minute: Int) -> Bool {
  @after.covers(minute) and member.time.covers(@nearest_before(minute))
}

spec fn Change.would_clash(self, member: Member) -> Bool {
  any other in @unavailable {
    other.interpreter_id == member.interpreter_id
      and any minute in other.time.start..other.time.end { @would_give(member, minute) }
  }
}

// They're free for all of the new time, and would have it if they were needed.
spec fn Change.could_cover(self, member: Member) -> Bool {
  (every other in @unavailable {
    other.interpreter_id != member.interpreter_id or not other.time.overlaps(@after)
  })
    and if @before.overlaps(@after) {
      @would_give(member, @after.start) and @would_give(member, @after.end - 1)
    } else {
      member.time == @before
    }
}

pub type Refusal = interpreter_busy | would_leave_gap

// Returns those of `team` who stay, with their new times. Those who were assigned first stay, if
// they're free, unless one person can do it all.
pub fn Change.team_after(self, team: [Member]) -> List<Member> {
  // No minute has too many, whatever the team was before.
  claim if succeeds {
    every minute: Int { on_duty(result, minute) <= @size }
  }

  // Nobody is given a minute that they're unavailable for, or that's outside the new time.
  claim if succeeds {
    every it in result {
      @after.start <= it.time.start and it.time.end <= @after.end and every other in @unavailable {
        other.interpreter_id != it.interpreter_id
          or other.time.end <= it.time.start
          or it.time.end <= other.time.start
      }
    }
  }

  // If some of the time is kept, whoever stays has just what they had of it. So a change never
  // undoes a handover.
  claim if succeeds and @before.overlaps(@after) and @holds(team) {
    every it in result {
      any was in team {
        was.interpreter_id == it.interpreter_id and every minute in @before.start..@before.end {
          it.time.covers(minute) == (was.time.covers(minute) and @after.covers(minute))
        }
      }
    }
  }

  // It's busy only if someone isn't free, and not even then if time may be left open.
  claim if fails Refusal.interpreter_busy {
    @before.overlaps(@after) and any it in team { @may_be_stopped_by(it) }
  }

  // Only a session that comes to need fewer than it has is refused for a gap.
  claim if fails Refusal.would_leave_gap and @holds(team) {
    @before.overlaps(@after)
      and not @leaves_open
      and any minute: Int { on_duty(team, minute) > @size }
  }

  // Unless time may be left open, no minute is left short because someone wasn't free.
  claim if succeeds and @before.overlaps(@after) and @holds(team) and not @leaves_open {
    every was in team {
      every minute: Int {
        if @would_clash(was) and @would_give(was, minute) { on_duty(result, minute) == @size }
      }
    }
  }

  // Nor is anyone sent home from a minute that then has nobody, whatever the reason.
  claim if succeeds and @before.overlaps(@after) and @holds(team) and not @leaves_open {
    every was in team {
      every minute: Int {
        if @would_give(was, minute) { on_duty(result, minute) > 0 }
      }
    }
  }

  // If one is enough, it's the first who could cover it all.
  claim if @size == 1 and @holds(team) {
    every i in 0..team.size {
      if @could_cover(team[i]) and every j in 0..i { not @could_cover(team[j]) } {
        succeeds and result == [Member { ..team[i], time: @after }]
      }
    }
  }

  // Unless the session comes to need fewer than it has, nobody loses a minute that it keeps.
  claim if succeeds and @holds(team) and every minute: Int { on_duty(team, minute) <= @size } {
    every was in team {
      if was.time.overlaps(@after) {
        any it in result { it.interpreter_id == was.interpreter_id }
      }
    }
  }

  spec has_room_for_all = @before.overlaps(@after)
    and @holds(team)
    and every minute: Int { on_duty(team, minute) <= @size }
  if @size == 1 and team.first_where(it => @can_do_all(it)) is some(only) {
    // Anyone else who had a minute that's kept was a second in it.
    prove every was in team {
      if has_room_for_all and was.time.overlaps(@after) { was == only }
    } by {
      spec minute = max(was.time.start, @after.start)
      prove on_duty(team, minute) <= 1
    }

    return [Member { ..only, time: @after }]
  }

  var staying = List<Member>(), busy = List<Member>(), crowded_out = List<Member>()
  for done, member in team {
    // Each minute goes only to those who had the old time's nearest one.
    invariant if has_room_for_all {
      every minute in @after.start..@after.end {
        on_duty(staying, minute) + on_duty(busy, minute)
          <= on_duty(team[..done], @nearest_before(minute))
      }
    }

    invariant if has_room_for_all and busy.is_empty() {
      every was in team[..done] {
        if was.time.overlaps(@after) {
          any it in staying { it.interpreter_id == was.interpreter_id }
        }
      }
    }

    invariant if @before.overlaps(@after) and not busy.is_empty() {
      any it in team { @may_be_stopped_by(it) }
    }

    invariant if @before.overlaps(@after) and @holds(team) and not @leaves_open {
      every was in team[..done] {
        every minute: Int {
          if @would_clash(was) and @would_give(was, minute) {
            any it in busy { it.time.covers(minute) }
          }
        }
      }
    }

    invariant if @before.overlaps(@after) and @holds(team) and not @leaves_open {
      every was in team[..done] {
        every minute: Int {
          if @would_give(was, minute) {
            on_duty(staying, minute) > 0
              or (any it in busy { it.time.covers(minute) })
              or any it in crowded_out { it.time.covers(minute) }
          }
        }
      }
    }

    invariant if has_room_for_all { crowded_out.is_empty() }

    offer = @offer(member) else continue
    if not @is_free(offer) {
      busy.push(offer)
    } else if has_room(staying, @size, offer.time) {
      staying.push(offer)
    } else {
      crowded_out.push(offer)
    }
  }

  prove if has_room_for_all and not busy.is_empty() { has_room(staying, @size, busy[0].time) }

  if not @before.overlaps(@after) { return staying }

  // Otherwise the client would pay both a fee and a stand-in for time that it never gave up.
  if busy.any(it => not is_full(staying, @size, it.time)) { fail Refusal.interpreter_busy }
  if not @leaves_open and crowded_out.any(it => not is_full(staying, @size, it.time)) {
    fail Refusal.would_leave_gap
  }

  staying
}
