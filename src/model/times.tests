// The model counts in minutes from 10:00 on March 2, and looks at them one by one.

pub data Time { from: Int, to: Int }

pub fn Time.all(self) -> List<Int> { List.filled_by(@to - @from, i => @from + i) }

pub fn Time.has(self, minute: Int) -> Bool { @from <= minute < @to }

pub fn Time.meets(self, other: Time) -> Bool { @all().any(minute => other.has(minute)) }

pub fn Time.holds(self, part: Time) -> Bool { part.all().all(minute => @has(minute)) }

pub fn Time.nearest(self, minute: Int) -> Int { min(max(minute, @from), @to - 1) }

// Joins minutes that follow each other.
pub fn runs(minutes: [Int]) -> List<Time> {
  minutes.filter(minute => not minutes.has(minute - 1)).map(from => {
    var to = from
    while minutes.has(to) { to += 1 }
    Time { from, to }
  })
}

pub fn clock_time(minute: Int) -> Text { "{10 + minute / 60}:{(minute % 60).zero_pad(2)}" }

pub fn Time.when(self) -> Text { "02 {clock_time(@from)}-{clock_time(@to)}" }

// Every session is booked and moved within this.
pub const whole_day = Time { from: 0, to: 300 }

// ## What the clock is set to

pub const clock_start = -25 * 60

// Time that starts by 11:01 has under 24 hours' notice, and later time has more.
pub const about_a_day_ahead = 61 - 24 * 60

pub const ten_hours_ahead = -10 * 60

// Some sessions have begun by each of these. Drawn times often start or end at the first.
pub const on_a_common_edge = 61
pub const under_way = 70

pub const all_over = whole_day.to
pub const long_after = all_over + 100
