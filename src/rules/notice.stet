// What a change to a session takes from an interpreter, and what that promises them.
import ./money { Percent }
import ./span { Span }
import ./terms { TeamSize, Terms }

// An interpreter's booked time. `least_percent` is what an earlier change to it paid. Without that,
// a client could drop the first hours at short notice, and so get longer notice for the rest.
pub data Hold { time: Span, least_percent: Percent }

pub data Loss { parts: List<Span>, percent: Percent }

// `new_time` is the time that the interpreter is left with, if any.
pub fn Hold.loss(self, terms: Terms, now: Moment, new_time: Span?) -> Loss {
  // Each minute that's taken away is canceled once, and no other is.
  claim every minute: Int {
    result.parts.count(part => part.covers(minute))
      == Int(@time.covers(minute) and not (new_time is some(kept) and kept.covers(minute)))
  }

  claim result.percent >= terms.fee_percent(@time.starts_at() - now)
  claim result.percent >= @least_percent
  claim result.percent == terms.fee_percent(@time.starts_at() - now)
    or result.percent == @least_percent

  Loss {
    parts: @time.without(new_time),
    percent: max(@least_percent, terms.fee_percent(@time.starts_at() - now)),
  }
}

// A move that keeps none of the old time starts afresh, since all of that has been settled.
pub fn Hold.moved(self, terms: Terms, now: Moment, new_time: Span) -> Hold {
  spec keeps_some = new_time.start < @time.end and @time.start < new_time.end
  spec takes_some = @time.start < new_time.start or new_time.end < @time.end
  claim result.time == new_time
  claim result.least_percent
    == if not keeps_some {
      0
    } else if takes_some {
      max(@least_percent, terms.fee_percent(@time.starts_at() - now))
    } else {
      @least_percent
    }

  if not @time.overlaps(new_time) { return Hold { time: new_time, least_percent: 0 } }
  loss = @loss(terms, now, new_time)
  Hold {
    time: new_time,
    least_percent: if loss.parts.is_empty() { @least_percent } else { loss.percent },
  }
}

pub proof fn canceling_in_steps_never_pays_less(
  hold: Hold,
  terms: Terms,
  first: Moment,
  rest: Span,
  second: Moment,
) {
  require hold.time.start <= rest.start, rest.end <= hold.time.end, rest != hold.time
  claim hold.moved(terms, first, rest).loss(terms, second, none).percent
    >= hold.loss(terms, first, none).percent
}

// So no later cut, extension or shift wins that percent back, however many there are.
pub proof fn a_change_that_keeps_some_time_keeps_the_percent(
  hold: Hold,
  terms: Terms,
  now: Moment,
  new_time: Span,
  later: Moment,
  last_time: Span?,
) {
  require new_time.start < hold.time.end, hold.time.start < new_time.end
  claim hold.moved(terms, now, new_time).least_percent >= hold.least_percent
  claim hold.moved(terms, now, new_time).loss(terms, later, last_time).percent >= hold.least_percent
}

// A session that's cut short after it began keeps its team, who have already come.
pub fn team_size_after(terms: Terms, now: Moment, old_size: TeamSize, new_time: Span) -> TeamSize {
  needed = terms.team_size(new_time)
  if new_time.starts_at() <= now { max(old_size, needed) } else { needed }
}
