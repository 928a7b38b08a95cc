// SQL that finds rows by their time, which is their `starts_at` and `ends_at`.
//
// The indexes are on `starts_at`, and a row that overlaps some time may have begun before it. But
// no span is longer than `span.max_minutes`, so each search says how far back it has to look.
// Without that it would give the same answer, and read all earlier rows.
import sql
import server/http
import ./rules/span { Span }

const look_back = 1m * span.max_minutes

// The rows whose span overlaps `time`.
pub fn with_time<T: sql.Named>(time: Span) -> sql.Where<T> {
  """
    starts_at > {time.starts_at() - look_back} and starts_at < {time.ends_at()}
      and ends_at > {time.starts_at()}
    """
}

// The same for a join, given the names of its two sides. `found` is the one that's searched, and
// only its rows have to be spans. Keep the result in a constant, so that a statement can take it.
pub fn between(found: Sql, wanted: Sql) -> Sql {
  """
    {found}.starts_at > {wanted}.starts_at - {look_back} and {found}.starts_at < {wanted}.ends_at
      and {found}.ends_at > {wanted}.starts_at
    """
}

// Shortens a search for the spans that end after `from`.
pub fn near_or_after<T: sql.Named>(from: Moment) -> sql.Where<T> {
  "starts_at > {from - look_back}"
}

// The `from` and `to` of a list or a report. Either may be left out.
pub data Period is http.Query { from: Moment?, to: Moment? }

// Keeps the rows that overlap the period, however long they are.
pub fn Period.filter<T: sql.Named>(self, take rows: sql.Rows<T>) -> sql.Rows<T> {
  if @from is some(from) { rows = rows.where("ends_at > {from}") }
  if @to is some(to) { rows = rows.where("starts_at < {to}") }
  rows
}
