import keys
import sql
import server/scenarios
import server/test_db
import ./helpers { add_client, add_interpreter, assign, cancel, let_pass, with_server }

with scenarios
with keys.Keys, keys.KeyChecks = helpers.test_keys()

// Returns the database's complaint about a statement that no route sends.
fn refusal(statement: Sql) -> Text {
  with db.Pool = db.new_pool(), db.Db = test_db.of_scene() {
    db.transaction(tx => tx.execute(db.unchecked(statement))) catch e { return "{e}" }
  }

  "accepted"
}

// How the library words a broken exclusion constraint.
const overlap: Str = "it already exists"

fn place_for(interpreter_id: Int, session_id: Int) -> Sql {
  """
    insert into place (session_id, interpreter_id, starts_at, ends_at, hourly_cents)
    select id, {interpreter_id}, starts_at, ends_at, 1 from session where id = {session_id}
    """
}

test "the database itself refuses a write that breaks a rule" {
  with_server(() => {
    (clinic, ann, bo) = (add_client("clinic"), add_interpreter("ann"), add_interpreter("bo"))
    _ = clinic.book_series(["01 10:00-11:00", "01 12:00-13:00", "01 12:30-13:30"])
    _ = (assign(1, ann), assign(2, ann), cancel(clinic.http, 1))
    let_pass(24h)
    _ = (ann.report("01 12:00-13:00"), helpers.issue(clinic))

    expect refusal(place_for(ann.id, 3)) == overlap
    expect refusal(place_for(bo.id, 2)).contains("team_fits_each_minute")
    expect refusal(place_for(bo.id, 1)).contains("team_fits_each_minute")
    expect refusal("update session set ends_at = ends_at - interval '1m'")
      .contains("places_are_within_their_session")
    expect refusal("update session set starts_at = starts_at + '1m'")
      .contains("places_are_within_their_session")
    expect refusal(
      "insert into timesheet select 9, interpreter_id, starts_at, ends_at from timesheet"
    ) == overlap
    expect refusal("update cancellation set percent = 0, payer = 'agency'")
      .contains("a_promise_is_final")
    expect refusal("update cancellation set hourly_cents = 1, payer = 'agency'")
      .contains("a_promise_is_final")
    expect refusal("update cancellation set place_id = null, payer = 'agency'")
      .contains("a_promise_is_final")
    expect refusal("delete from cancellation").contains("a_promise_is_kept")
    expect refusal("update statement set kind = 'credit'").contains("a_statement_is_final")
    expect refusal("update line set minutes = 1").contains("an_issued_line_is_final")
    expect refusal("with gone as (delete from line) delete from statement")
      .contains("an_issued_line_is_kept")
    expect refusal("update line set account_id = 2, statement_id = 1 where statement_id is null")
      .contains("statement_adds_up")
  })
}

test "the database takes a handover, but not a minute's overlap or a second place for one person" {
  with_server(() => {
    (id, ann, bo) =
      (add_client("clinic").book("02 10:00-11:00"), add_interpreter("ann"), add_interpreter("bo"))
    _ = (assign(id, ann, when: "02 10:00-10:30"), assign(id, bo, when: "02 10:30-11:00"))
    expect refusal("update place set ends_at = ends_at + '1m' where id = 1")
      .contains("team_fits_each_minute")
    expect refusal("update place set interpreter_id = {ann.id}") == overlap
  })
}

test "the database refuses to give a place a minute that was withdrawn from it" {
  // That's how the library words a broken check.
  (how, answer) = each(("withdraw", "a value is invalid"), ("release", "accepted"))
  with_server(() => {
    place = assign(add_client("clinic").book("02 10:00-11:00"), add_interpreter("ann"))
    _ = helpers.give_up(helpers.scheduler(), how, place, "02 10:10-10:50")
    expect refusal("update place set ends_at = ends_at + '1m'") == answer
    expect refusal("update place set starts_at = starts_at - interval '1m'") == answer
  })
}
