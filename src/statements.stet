// Shows clients and interpreters their lines.
import format { Flat }
import json { Json }
import sql { Row }
import server/db { Page, Tx }
import server/http
import server/owned
import server/verbs { Verbs }
import ./access { Caller }
import ./rules/items { Item }

pub fn add_routes(edit router: http.Router<Text>) { router.query("GET /lines", list_lines) }

data Line is Json, Row {
  id: Int,
  account_id: Int,
  statement_id: Int?,
  booking_id: Int,
  title: Text,
  session_id: Int,
  interpreter: Text,
  item: Flat<Item>,
}

fn lines(caller: Caller) -> sql.Rows<Line> {
  """
    select line.*, session.booking_id, booking.title, account.name as interpreter
    from {access.visible_lines(caller)}
    join {access.all_sessions()} on session.id = line.session_id
    join {access.all_bookings()} on booking.id = session.booking_id
    join {access.all_accounts()} on account.id = line.interpreter_id
    """
}

data LineFilter is http.Query { account_id: Int?, session_id: Int? }

fn list_lines(
  caller: Caller,
  edit tx: Tx,
  filter: LineFilter,
  paging: owned.Wanted<1000>,
) -> Page<Line> {
  var rows = lines(caller)
  if filter.account_id is some(id) { rows = rows.where("account_id = {id}") }
  if filter.session_id is some(id) { rows = rows.where("session_id = {id}") }
  tx.page<Line>(rows, "id", paging.page())
}
