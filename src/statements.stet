// A statement gathers an account's new lines, as a bill, a credit or an interpreter's pay.
import error
import format { Flat }
import json { Json }
import sql { Row }
import server/db { Page, Tx }
import server/http { Created }
import server/owned
import server/row
import server/verbs { Verbs }
import ./access { Caller, Role, Scheduler }
import ./rules/items { Item }

pub fn add_routes(edit router: http.Router<Text>) {
  router.query("GET /lines", list_lines)
  router.change("POST /statements", issue)
  router.query("GET /statements", list_statements)
  router.query("GET /statements/:id", show_statement)
}

data Line is Json, Row {
  id: Int,
  account_id: Int,
  statement_id: Int?,
  booking_id: Int,
  title: Text,
  session_id: Int,
  interpreter: Text,
  item: Flat<Item>,
}

fn lines(caller: Caller) -> sql.Rows<Line> {
  """
    select line.*, session.booking_id, booking.title, account.name as interpreter
    from {access.visible_lines(caller)}
    join {access.all_sessions()} on session.id = line.session_id
    join {access.all_bookings()} on booking.id = session.booking_id
    join {access.all_accounts()} on account.id = line.interpreter_id
    """
}

data LineFilter is http.Query { account_id: Int?, session_id: Int? }

fn list_lines(
  caller: Caller,
  edit tx: Tx,
  filter: LineFilter,
  paging: owned.Wanted<1000>,
) -> Page<Line> {
  var rows = lines(caller)
  if filter.account_id is some(id) { rows = rows.where("account_id = {id}") }
  if filter.session_id is some(id) { rows = rows.where("session_id = {id}") }
  tx.page<Line>(rows, "id", paging.page())
}

type Kind = bill | credit | pay
Kind is Json
Kind is Row

data Statement is Json, Row {
  id: Int,
  account_id: Int,
  kind: Kind,
  issued_at: Moment,
  total_cents: Int,
}

data NewStatement is Json { account_id: Int }

fn issue(_: Scheduler, edit tx: Tx, new: NewStatement) -> Created<Statement> {
  role = error.found(
    tx.one<Role>("select role from {access.all_accounts()} where id = {new.account_id}")
  )
  unissued = access.all_lines().where("account_id = {new.account_id} and statement_id is null")
  total_cents = row.required(tx.one<Int?>("select sum(cents)::bigint from {unissued}"))
    else fail error.conflict("The account has no new lines.", code: "nothing_to_issue")

  kind: Kind = if role == :interpreter { :pay } else if total_cents < 0 { :credit } else { :bill }
  statement = row.required(tx.execute_one<Statement>("""
    insert into {access.all_statements()} (account_id, kind, issued_at, total_cents)
    values ({new.account_id}, {kind}, {Clock.now()}, {total_cents}) returning *
    """))
  tx.execute("update {unissued} set statement_id = {statement.id} where true")
  Created(statement)
}

data StatementFilter is http.Query { account_id: Int? }

fn list_statements(
  caller: Caller,
  edit tx: Tx,
  filter: StatementFilter,
  paging: owned.Wanted<500>,
) -> Page<Statement> {
  var rows = access.visible_statements(caller)
  if filter.account_id is some(id) { rows = rows.where("account_id = {id}") }
  tx.page<Statement>(rows, "id", paging.page())
}

data Itemized is Json { statement: Flat<Statement>, lines: Page<Line> }

fn show_statement(caller: Caller, edit tx: Tx, id: Int, paging: owned.Wanted<1000>) -> Itemized {
  Itemized {
    statement: Flat(error.found(tx.find<Statement>(access.visible_statements(caller), id))),
    lines: tx.page<Line>(lines(caller).where("statement_id = {id}"), "id", paging.page()),
  }
}
