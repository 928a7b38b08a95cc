// A stretch of whole minutes. All of the service's hours are counted in these.
import json { Json }
import sql { Row }

// Minutes since 1970 began, in UTC, up to the end of the year 9999.
pub type Minute = Int where 0 <= it < 4_223_371_680

pub const max_minutes = 24 * 60
pub type Minutes = Int where 0 <= it <= max_minutes

// It includes `start` and leaves out `end`, so spans that only touch don't overlap.
pub data Span { start: Minute, end: Minute } where start < end <= start + max_minutes

pub fn Span.minutes(self) -> Minutes { @end - @start }

pub fn Span.covers(self, minute: Int) -> Bool { @start <= minute < @end }

pub fn Span.overlaps(self, other: Span) -> Bool { @start < other.end and other.start < @end }

pub fn Span.is_within(self, other: Span) -> Bool { other.start <= @start and @end <= other.end }

pub fn Span.all(self) -> List<Int> {
  claim result == range_list(@start, @end)

  List.filled_by(@minutes(), i => @start + i)
}

// Returns how many of its minutes pass the test.
pub fn Span.count(self, passes: fn(Int) -> Bool) -> Minutes {
  claim result == range_list(@start, @end).count(passes)

  var count = 0
  for minute in @start..@end {
    if passes(minute) { count += 1 }
  }

  count
}

// Returns the parts of this span that aren't in `kept`.
pub fn Span.without(self, kept: Span?) -> List<Span> {
  claim every minute: Int {
    result.count(part => part.covers(minute))
      == Int(@covers(minute) and not (kept is some(it) and it.covers(minute)))
  }

  other = kept else return [self]
  var parts = List<Span>()
  if @start < other.start {
    parts.push(Span { start: @start, end: min(@end, other.start) })
  }

  if other.end < @end {
    parts.push(Span { start: max(@start, other.end), end: @end })
  }

  parts
}

pub fn Span.shared_with(self, other: Span) -> Span? {
  if not @overlaps(other) { return none }
  Span { start: max(@start, other.start), end: min(@end, other.end) }
}

// Whether one ends just as the other starts.
pub fn Span.touches(self, other: Span) -> Bool { @end == other.start or other.end == @start }

pub fn Span.joined(self, other: Span) -> Span {
  require @touches(other), max(@end, other.end) - min(@start, other.start) <= max_minutes

  Span { start: min(@start, other.start), end: max(@end, other.end) }
}

pub fn Span.starts_at(self) -> Moment { Moment.from_ms(@start * 60_000) }

pub fn Span.ends_at(self) -> Moment { Moment.from_ms(@end * 60_000) }

// How a span looks in JSON and in a row.
pub data Times is Json, Row { starts_at: Moment, ends_at: Moment }

pub Span is StandIn {
  As = Times
  rejection = "must be whole minutes, and last from 1 minute to 24 hours"

  fn stand_in(self) -> Times { Times { starts_at: @starts_at(), ends_at: @ends_at() } }

  fn from_stand_in(take times: Times) -> Span? {
    (start, end) = (try whole_minute(times.starts_at), try whole_minute(times.ends_at))
    if start < end <= start + max_minutes { Span { start, end } } else { none }
  }
}

pub Span is Json

fn whole_minute(moment: Moment) -> Minute? {
  minute = try Minute.of(moment.ms() / 60_000)
  if Moment.from_ms(minute * 60_000) == moment { minute } else { none }
}
