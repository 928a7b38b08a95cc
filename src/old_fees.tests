// Scenes that start from fees which were promised before a fee recorded its place.
import keys
import sql
import server/scenarios
import ./helpers { correct_rate, fee_rates, scheduler }

with scenarios
with keys.Keys, keys.KeyChecks = helpers.test_keys()

// Each session is from 10:00 to 10:30 on its own day, and Ann now holds it at 600. Before that:
// 1. It was cut.
// 2. It was cut, she withdrew from a place at 700, and it was cut again.
// 3. It was cut, she was released twice from the same time, and it was cut again.
// 4. It was cut, and she withdrew. It's Bo who holds it now.
const old_rows: List<Sql> = [
  """
    insert into account (name, role, hourly_cents)
    values ('clinic', 'client', 9000), ('ann', 'interpreter', 6000), ('bo', 'interpreter', 6000)
    """,
  "insert into booking (client_id, title, hourly_cents, terms) select 2, 'Class', 9000, terms from agency",
  """
    insert into session (booking_id, starts_at, ends_at, team_size)
    select 1, day, day + '30m', 1
    from generate_series('2027-03-01 10:00Z'::timestamptz, '2027-03-04 10:00Z', '24h') day
    """,
  """
    insert into place (session_id, interpreter_id, starts_at, ends_at, hourly_cents, status)
    select session.id, who, starts_at, starts_at + minutes * interval '1m', rate, status
    from (values
      (1, 1, 3, 30, 600, 'held'),
      (2, 2, 3, 45, 700, 'withdrawn'), (3, 2, 3, 30, 600, 'held'),
      (4, 3, 3, 45, 600, 'released'), (5, 3, 3, 45, 600, 'released'), (6, 3, 3, 30, 600, 'held'),
      (7, 4, 3, 30, 600, 'withdrawn'), (8, 4, 4, 30, 600, 'held')
    ) old (turn, session_id, who, minutes, rate, status)
    join session on session.id = session_id order by turn
    """,
  """
    insert into cancellation
      (session_id, interpreter_id, starts_at, ends_at, hourly_cents, percent, payer, canceled_at)
    select session.id, 3, starts_at + first * interval '1m', starts_at + last * interval '1m', rate,
      100, payer, now()
    from (values
      (1, 1, 30, 60, 600, 'client'),
      (2, 2, 45, 60, 700, 'agency'), (3, 2, 30, 45, 600, 'client'),
      (4, 3, 45, 60, 600, 'agency'), (5, 3, 0, 45, 600, 'agency'), (6, 3, 0, 45, 600, 'agency'),
      (7, 3, 30, 45, 600, 'client'),
      (8, 4, 30, 60, 600, 'agency')
    ) old (turn, session_id, first, last, rate, payer)
    join session on session.id = session_id order by turn
    """,
]

fn with_old_rows(scene: fn()) {
  helpers.with_old_database("alter table cancellation add column place_id", old_rows, scene)
}

test "a fee from before rates could be corrected follows the place that it came from" {
  with_old_rows(() => {
    expect fee_rates() == [600, 700, 600, 600, 600, 600, 600, 600]
    for place in [1, 3, 6, 8] {
      expect correct_rate(scheduler(), place, 6000).status() == 200
    }

    expect fee_rates() == [6000, 700, 6000, 600, 600, 600, 6000, 600]
    expect helpers.summary(scheduler().get("/lines?session_id=1&account_id=3").json_at("items"))
      == "cancellation_fee 30 3000"
  })
}

test "an old fee with no recorded place stays as it is" {
  with_old_rows(() => {
    before = fee_rates()
    for place in [2, 4, 5, 7] {
      expect correct_rate(scheduler(), place, 6000).status() == 200
    }

    expect fee_rates() == before
  })
}
