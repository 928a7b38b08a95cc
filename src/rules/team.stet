// Who is on a session, and when. Each place has its own time, inside the session's.
part team_proofs

import json { Json }
import sql { Row }
import ./span { Span }
import ./terms { TeamSize }

// A held place, without its rate.
pub data Member is Json { interpreter_id: Int, time: Span }

spec fn on_duty(team: [Member], minute: Int) -> Int {
  team.count(it => it.time.start <= minute < it.time.end)
}

fn count_at(team: [Member], minute: Int) -> Int { team.count(it => it.time.covers(minute)) }

// Whether one more interpreter is needed in every minute of `time`.
pub fn has_room(team: [Member], size: TeamSize, time: Span) -> Bool {
  claim result == every minute in time.start..time.end { on_duty(team, minute) < size }

  for minute in time.start..time.end {
    if count_at(team, minute) >= size { return false }
  }

  true
}

// Whether nobody more is needed in any minute of `time`.
fn is_full(team: [Member], size: TeamSize, time: Span) -> Bool {
  claim result == every minute in time.start..time.end { on_duty(team, minute) >= size }

  for minute in time.start..time.end {
    if count_at(team, minute) < size { return false }
  }

  true
}

pub data Gap { time: Span, open_places: Int }

// Within the session's `time`, that many are open in each of its minutes, and not in the next one
// on either side.
spec fn is_gap(team: [Member], size: TeamSize, time: Span, gap: Gap) -> Bool {
  (start, end, present) = (gap.time.start, gap.time.end, size - gap.open_places)
  time.start <= start
    and end <= time.end
    and gap.open_places > 0
    and (every minute in start..end { on_duty(team, minute) == present })
    and (start == time.start or on_duty(team, start - 1) != present)
    and (end == time.end or on_duty(team, end) != present)
}

// Returns each longest stretch of a session's `time` that has the same number of places open, in
// order.
pub fn gaps(team: [Member], size: TeamSize, time: Span) -> List<Gap> {
  claim every gap in result { is_gap(team, size, time, gap) }
  claim every minute in time.start..time.end {
    if on_duty(team, minute) < size {
      any gap in result { gap.time.covers(minute) }
    }
  }

  claim every i in 1..result.size { result[i - 1].time.end <= result[i].time.start }

  var found = List<Gap>(), at = time.start
  while at < time.end {
    invariant every gap in found { is_gap(team, size, time, gap) and gap.time.end <= at }
    invariant every minute in time.start..at {
      if on_duty(team, minute) < size {
        any gap in found { gap.time.covers(minute) }
      }
    }

    (present, start) = (count_at(team, at), at)
    while at < time.end and count_at(team, at) == present {
      invariant every minute in start..at { on_duty(team, minute) == present }

      at += 1
    }

    if present < size {
      found.push(Gap { time: Span { start, end: at }, open_places: size - present })
    }
  }

  found
}

// ## When the session's time changes

// Time that a change can't give an interpreter, since they withdrew from it or are booked
// elsewhere.
pub data Unavailable is Row { interpreter_id: Int, time: Span }

// `size` is how many the session needs afterwards. `unavailable` has at least all that overlaps the
// new time. With `leaves_open`, a change that keeps some of the session's time gives nothing more
// to someone who isn't free for all that they'd gain.
pub data Change {
  before: Span,
  after: Span,
  size: TeamSize,
  unavailable: List<Unavailable>,
  leaves_open: Bool,
}

pub type Refusal = interpreter_busy | would_leave_gap

// Returns those of `team` who stay, with their new times. team_proofs.stet defines what's claimed.
pub fn Change.team_after(self, team: [Member]) -> List<Member> {
  claim if succeeds { @has_nobody_extra(result) }
  claim if succeeds { @gives_only_free_time(result) }
  claim if succeeds { @undoes_no_handover(team, result) }
  claim if succeeds { @leaves_no_busy_minute_short(team, result) }
  claim if succeeds { @leaves_no_minute_empty(team, result) }
  claim if succeeds { @drops_nobody_needlessly(team, result) }
  claim if succeeds { @keeps_the_first_who_could_cover(team, result) }
  claim if fails { not @needs_one_and_has_cover(team) }
  claim if fails Refusal.interpreter_busy { @may_be_refused_as_busy(team) }
  claim if fails Refusal.would_leave_gap { @may_be_refused_for_a_gap(team) }

  proof anyone_else_was_a_second(self, team)
  offers = @offer_in_turn(@candidates(team))
  if @refusal(offers) is some(reason) { fail reason }
  offers.staying
}

// If one is enough, the first who can do all of the new time has it alone.
fn Change.candidates(self, team: [Member]) -> List<Member> {
  claim (result == team and not @needs_one_and_has_cover(team)) or @is_just_the_one(team, result)

  if @size == 1 and team.first_where(it => @can_do_all(it)) is some(only) { [only] } else { team }
}

// Everyone who was offered some time, with that time, by what came of it.
data Offers { staying: List<Member>, busy: List<Member>, crowded_out: List<Member> }

// Those who were assigned first stay, if they're free and there's still room.
fn Change.offer_in_turn(self, team: [Member]) -> Offers {
  claim @accounts_for(team, team.size, result)
  claim @leaves_room_for_the_busy(team, result)

  var offers = Offers { staying: [], busy: [], crowded_out: [] }
  for done, member in team {
    invariant @accounts_for(team, done, offers)

    offer = @offer(member) else continue
    if not @is_free(offer) {
      offers.busy.push(offer)
    } else if has_room(offers.staying, @size, offer.time) {
      offers.staying.push(offer)
    } else {
      offers.crowded_out.push(offer)
    }
  }

  offers
}

// Those who stay have to cover the time of those who don't, or the client would pay both a fee and
// a stand-in for time that it never gave up. A move to a wholly different time gives up all of it.
fn Change.refusal(self, offers: Offers) -> Refusal? {
  if not @before.overlaps(@after) { return none }
  if not @covers(offers.staying, offers.busy) { return :interpreter_busy }
  if not @leaves_open and not @covers(offers.staying, offers.crowded_out) {
    return :would_leave_gap
  }

  none
}

fn Change.covers(self, staying: [Member], others: [Member]) -> Bool {
  others.all(it => is_full(staying, @size, it.time))
}

// Returns the time that a place comes to, if its interpreter is free and still needed.
fn Change.follow(self, place: Span) -> Span? {
  claim every minute: Int {
    (result is some(it) and it.covers(minute))
      == (@after.covers(minute)
        and if @before.overlaps(@after) {
          place.covers(minute)
            or (minute < place.start and place.start == @before.start)
            or (minute >= place.end and place.end == @before.end)
        } else {
          place == @before
        })
  }

  if not @before.overlaps(@after) {
    return if place == @before { @after } else { none }
  }

  start = if place.start == @before.start { @after.start } else { max(place.start, @after.start) }
  end = if place.end == @before.end { @after.end } else { min(place.end, @after.end) }
  if start < end { Span { start, end } } else { none }
}

fn Change.offer(self, member: Member) -> Member? {
  followed = Member { ..member, time: try @follow(member.time) }
  if @leaves_open and @before.overlaps(@after) and not @is_free(followed) {
    return Member { ..member, time: try member.time.shared_with(@after) }
  }

  followed
}

fn Change.is_free(self, member: Member) -> Bool {
  not @unavailable.any(
    it => it.interpreter_id == member.interpreter_id and it.time.overlaps(member.time)
  )
}

fn Change.can_do_all(self, member: Member) -> Bool {
  @follow(member.time) == @after and @is_free(Member { ..member, time: @after })
}
