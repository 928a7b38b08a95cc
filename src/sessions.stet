// Finds and lists sessions.
import json { Json }
import sql { Row }
import server/db { Page, Tx }
import server/http
import server/owned
import server/verbs { Verbs }
import ./access { Caller }
import ./rules/span { Span }
import ./rules/terms { TeamSize }

pub fn add_routes(edit router: http.Router<Text>) { router.query("GET /sessions", list_sessions) }

pub data SessionView is Json, Row {
  id: Int,
  booking_id: Int,
  time: Span,
  team_size: TeamSize,
  is_canceled: Bool,
}

fn views(caller: Caller) -> sql.Rows<SessionView> {
  """
    select id, booking_id, starts_at, ends_at, team_size, is_canceled
    from {access.visible_sessions(caller)}
    """
}

pub fn of_booking(edit tx: Tx, caller: Caller, booking_id: Int) -> List<SessionView> {
  tx.all<SessionView>("""
    select * from {views(caller)} as session where booking_id = {booking_id} order by starts_at, id
    """)
}

// Keeps what overlaps this period. Either end may be left out.
pub data Period is http.Query { from: Moment?, to: Moment? }

fn list_sessions(
  caller: Caller,
  edit tx: Tx,
  period: Period,
  paging: owned.Wanted<500>,
) -> Page<SessionView> {
  var rows = views(caller)
  if period.from is some(from) { rows = rows.where("ends_at > {from}") }
  if period.to is some(to) { rows = rows.where("starts_at < {to}") }
  tx.page<SessionView>(rows, "starts_at, id", paging.page())
}
