// Who is on a session, and when. Each place has its own time, inside the session's.
import json { Json }
import ./span { Span }
import ./terms { TeamSize }

// A held place, without its rate.
pub data Member is Json { interpreter_id: Int, time: Span }

spec fn on_duty(team: [Member], minute: Int) -> Int {
  team.count(it => it.time.start <= minute < it.time.end)
}

fn count_at(team: [Member], minute: Int) -> Int { team.count(it => it.time.covers(minute)) }

// Whether one more interpreter is needed in every minute of `time`.
pub fn has_room(team: [Member], size: TeamSize, time: Span) -> Bool {
  claim result == every minute in time.start..time.end { on_duty(team, minute) < size }

  time.all().all(minute => count_at(team, minute) < size)
}

pub data Gap { time: Span, open_places: Int }

// Returns each longest stretch of a session's `time` that has the same number of places open, in
// order.
pub fn gaps(team: [Member], size: TeamSize, time: Span) -> List<Gap> {
  var found = List<Gap>(), start = time.start
  while start < time.end {
    (present, first) = (count_at(team, start), start)
    while start < time.end and count_at(team, start) == present { start += 1 }
    if present < size {
      found.push(Gap { time: Span { start: first, end: start }, open_places: size - present })
    }
  }

  found
}

// ## When the session's time changes

// `size` is how many the session needs afterwards. `elsewhere` has its team's places on other
// sessions, or at least those that overlap the new time. With `leaves_open`, a change that keeps
// some of the session's time gives nothing more to someone who isn't free for all that they'd gain.
pub data Change {
  before: Span,
  after: Span,
  size: TeamSize,
  elsewhere: List<Member>,
  leaves_open: Bool,
}

// Returns the time that a place comes to, if its interpreter is free and still needed.
fn Change.follow(self, place: Span) -> Span? {
  claim every minute: Int {
    (result is some(it) and it.covers(minute))
      == (@after.covers(minute)
        and if @before.overlaps(@after) {
          place.covers(minute)
            or (minute < place.start and place.start == @before.start)
            or (minute >= place.end and place.end == @before.end)
        } else {
          place == @before
        })
  }

  if not @before.overlaps(@after) {
    return if place == @before { @after } else { none }
  }

  start = if place.start == @before.start { @after.start } else { max(place.start, @after.start) }
  end = if place.end == @before.end { @after.end } else { min(place.end, @after.end) }
  if start < end { Span { start, end } } else { none }
}

fn Change.offer(self, member: Member) -> Member? {
  followed = Member { ..member, time: try @follow(member.time) }
  if @leaves_open and @before.overlaps(@after) and not @is_free(followed) {
    return Member { ..member, time: try member.time.shared_with(@after) }
  }

  followed
}

fn Change.is_free(self, member: Member) -> Bool {
  not @elsewhere.any(
    it => it.interpreter_id == member.interpreter_id and it.time.overlaps(member.time)
  )
}

// Returns those of `team` who stay, with their new times, or none if the change has to be refused.
// Those who were assigned first stay, if they're free.
pub fn Change.team_after(self, team: [Member]) -> List<Member>? {
  offers = team.filter_map(member => @offer(member))
  var staying = List<Member>()
  for offer in offers {
    if @is_free(offer) and has_room(staying, @size, offer.time) { staying.push(offer) }
  }

  // Otherwise the client would pay both a fee and a stand-in for time that it never gave up.
  is_short = offers.any(offer => not @is_free(offer) and has_room(staying, @size, offer.time))
  if is_short and @before.overlaps(@after) { none } else { staying }
}
