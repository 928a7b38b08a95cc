// Scenes that start from sessions which were settled when work always offset the first fee.
import keys
import sql
import server/scenarios
import server/test_db
import ./helpers { correct_rate, number, scheduler }

with scenarios
with keys.Keys, keys.KeyChecks = helpers.test_keys()

// Each of five sessions has a place of Ann's and a fee for all of it, with the same id. She worked
// sessions 2 and 3, whose time had been restored. Each overlaps only those beside it in this row:
//
//     4: 09:00-09:45, 2: 09:30-10:15, 1: 10:00-11:00, 3: 10:30-11:30, 5: 11:00-12:00
const old_rows: List<Sql> = [
  """
    insert into account (name, role, hourly_cents)
    values ('clinic', 'client', 9000), ('ann', 'interpreter', 6000)
    """,
  "insert into booking (client_id, title, hourly_cents, terms) select 2, 'Class', 9000, terms from agency",
  """
    insert into session (booking_id, starts_at, ends_at, team_size, is_canceled)
    select 1, day + first::interval, day + last::interval, 1, turn not in (2, 3)
    from (values
      (1, '10:00', '11:00'), (2, '09:30', '10:15'), (3, '10:30', '11:30'), (4, '09:00', '09:45'),
      (5, '11:00', '12:00')
    ) old (turn, first, last), (values ('2027-02-01 00:00Z'::timestamptz)) at (day) order by turn
    """,
  """
    insert into place (session_id, interpreter_id, starts_at, ends_at, hourly_cents, status)
    select id, 3, starts_at, ends_at, 6000, case when is_canceled then 'released' else 'held' end
    from session order by id
    """,
  """
    insert into cancellation (session_id, place_id, interpreter_id, starts_at, ends_at, hourly_cents,
      percent, payer, canceled_at)
    select id, id, 3, starts_at, ends_at, 6000, 100, 'client', starts_at - interval '1h'
    from session order by id
    """,
  """
    insert into timesheet (interpreter_id, starts_at, ends_at)
    select 3, starts_at, ends_at from session where not is_canceled
    """,
  // Of their lines, only the offsets matter here.
  """
    insert into line (session_id, account_id, interpreter_id, kind, starts_at, ends_at, minutes,
      hourly_cents, percent, cents)
    select session.id, account.id, 3, 'offset', starts_at, ends_at, minutes, hourly_cents, 100,
      -minutes * hourly_cents / 60
    from (values (1, 45), (2, 30), (3, 30)) old (id, minutes) join session using (id), account
    where role <> 'scheduler'
    """,
]

const clinic = 2
const ann = 3

// The minutes that are offset in an account's lines for the first three sessions. Ann worked 105.
fn offsets(account_id: Int) -> List<Int> {
  List.filled_by(
    3,
    i => number(
      test_db.rows("""
        select coalesce(sum(minutes), 0) from line
        where kind = 'offset' and account_id = {account_id} and session_id = {i + 1}
        """)[0][0]
    ),
  )
}

fn with_old_rows(scene: fn()) {
  helpers.with_old_database("create table old_offset", old_rows, () => {
    expect offsets(clinic) == [45, 30, 30] and offsets(ann) == [45, 30, 30]
    scene()
  })
}

fn waive(id: Int) {
  expect scheduler().post("/cancellations/{id}/waive", "").status() == 200
}

test "whichever old session is settled again, an offset that moves is neither doubled nor lost" {
  id = each(1, 4, 5)
  with_old_rows(() => {
    waive(id)
    expect offsets(clinic) == [0, 45, 60] and offsets(ann) == [0, 45, 60]
  })
}

test "a corrected rate moves only the interpreter's old offsets, and the client's follow later" {
  id = each(1..=5)
  with_old_rows(() => {
    expect correct_rate(scheduler(), id, 7000).status() == 200
    expect offsets(clinic) == [45, 30, 30] and offsets(ann) == [0, 45, 60]
    waive(5)
    expect offsets(clinic) == [0, 45, 60] and offsets(ann) == [0, 45, 60]
  })
}

test "once the offsets have moved, a change again settles only the sessions that it affects" {
  with_old_rows(() => {
    waive(4)
    lines = scheduler().get("/lines?session_id=3").body
    waive(4)
    expect scheduler().get("/lines?session_id=3").body == lines
  })
}
