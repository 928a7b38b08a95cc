// Scenes in which a scheduler corrects the rate of a place.
import json
import keys
import sql
import tasks
import server/db
import server/scenarios
import server/test_db
import ./database
import ./helpers {
  add_client, assign, cancel, correct_rate, issue, issued_cents, let_pass, move_session, scheduler,
  take_off, total_cents, wait_until, with_server,
}
import ./main
import ./jobs { Job, Totals, anns_place, book_ann }

with scenarios
with keys.Keys, keys.KeyChecks = helpers.test_keys()

fn correct_ann(hourly_cents: Int) {
  expect correct_rate(scheduler(), anns_place, hourly_cents).status() == 200
}

// Ann has worked the first of two days at 600.
fn first_of_two_days() -> Job {
  job = jobs.book_series(["03 10:00-11:00", "04 10:00-11:00"])
  for id in [1, 2] { _ = assign(id, job.ann, 600) }
  wait_until(job.starts_at + 2h)
  _ = job.ann.report("03 10:00-11:00")
  expect job.totals() == Totals { bill: 9000, ann: 600 }
  job
}

test "a correction changes that place's rate and pay, and nothing else" {
  with_server(() => {
    job = first_of_two_days()
    (places, accounts) = (scheduler().get("/places"), scheduler().get("/accounts"))
    reply = correct_rate(scheduler(), anns_place, 6000)
    expect reply.status() == 200
    expect reply.body == places.json_at("items.0").replace(":600,", ":6000,")
    expect job.totals() == Totals { bill: 9000, ann: 6000 }
    expect scheduler().get("/places").json_at("items")
      == "[{reply.body},{places.json_at("items.1")}]"

    correct_ann(7000)
    expect scheduler().get("/accounts").body == accounts.body
  })
}

fn statement(id: Int) -> Text { scheduler().get("/statements/{id}").body }

test "pay that was issued stands, and the difference is issued once" {
  with_server(() => {
    job = first_of_two_days()
    expect issued_cents(job.ann) == 600 and issued_cents(job.clinic) == 9000
    issued = [statement(1), statement(2)]

    correct_ann(6000)
    expect issued_cents(job.ann) == 5400
    expect issue(job.clinic).text_at("code") == "nothing_to_issue"
    correct_ann(6000)
    expect issue(job.ann).text_at("code") == "nothing_to_issue"
    expect [statement(1), statement(2)] == issued
  })
}

test "a rate can be corrected before, during or after a session that has no timesheet yet" {
  from_start = each(-48h, 30m, 11h)
  with_server(() => {
    job = book_ann("03 10:00-11:00", 600)
    wait_until(job.starts_at + from_start)
    correct_ann(6000)
    expect job.totals() == Totals { bill: 0 }
    let_pass(72h)
    _ = job.ann.report("03 10:00-11:00")
    expect job.totals() == Totals { bill: 9000, ann: 6000 }
  })
}

test "a lower rate lowers the premium too, and leaves the partner and the order of the team" {
  with_server(() => {
    job = book_ann("03 10:00-14:00", 60000)
    _ = assign(job.id, job.bo, when: "03 10:00-13:00")
    wait_until(job.starts_at + 5h)
    _ = (job.ann.report("03 10:00-14:00"), job.bo.report("03 10:00-13:00"))
    expect job.totals() == Totals { bill: 63000, ann: 270000, bo: 18000 }

    correct_ann(6000)
    expect job.ann.lines() == "work 240 24000, solo_premium 60 3000"
    expect job.totals() == Totals { bill: 63000, ann: 27000, bo: 18000 }
    expect helpers.team_of(job.id) == "ann 03 10:00-14:00, bo 03 10:00-13:00"
  })
}

test "correcting a replacement's rate changes what it offsets on the other session" {
  with_server(() => {
    (job, school) = (book_ann("03 10:00-11:00", 6000), add_client("school"))
    wait_until(job.starts_at - 10h)
    _ = cancel(job.clinic.http, job.id)
    place = assign(school.book("03 10:00-11:00"), job.ann, 600)
    let_pass(12h)
    _ = job.ann.report("03 10:00-11:00")
    expect job.ann.lines() == "work 60 600, cancellation_fee 60 6000, offset 60 -600"
    expect job.totals() == Totals { bill: 0, ann: 6000 } and total_cents(school) == 9000

    _ = correct_rate(scheduler(), place, 7200)
    expect job.ann.lines() == "work 60 7200, cancellation_fee 60 6000, offset 60 -6000"
    expect job.totals() == Totals { bill: 0, ann: 7200 } and total_cents(school) == 9000
  })
}

test "only a scheduler corrects a rate, within the limits and whatever the place's status" {
  how = each("withdraw", "release")
  with_server(() => {
    job = book_ann("03 10:00-11:00", 600)
    for by in [job.ann, job.clinic] {
      expect correct_rate(by.http, anns_place, 6000).status() == 403
    }

    for rate in [0, 10_000_001] {
      expect correct_rate(scheduler(), anns_place, rate).status() == 400
    }

    expect correct_rate(scheduler(), anns_place + 1, 6000).status() == 404
    for rate in [1, 10_000_000, 600] { correct_ann(rate) }

    take_off(how, anns_place)
    for rate in [600, 6000] {
      reply = correct_rate(scheduler(), anns_place, rate)
      expect reply.status() == 200 and reply.int_at("hourly_cents") == rate
      expect helpers.team_of(job.id) == ""
    }
  })
}

test "a correction leaves even a bill that today's rules would make differently" {
  with_server(() => {
    job = first_of_two_days()
    with db.Pool = db.new_pool(), db.Db = test_db.of_scene() {
      db.transaction(tx => tx.execute(db.unchecked("update line set cents = cents / 2")))
    }

    bill = job.clinic.http.get("/lines").body
    correct_ann(600)
    expect job.totals() == Totals { bill: 4500, ann: 300 }
    correct_ann(6000)
    expect job.totals() == Totals { bill: 4500, ann: 6000 }
      and job.clinic.http.get("/lines").body == bill
  })
}

test "when two corrections race a statement, she's paid once, at the rate that's left" {
  with_server(() => {
    job = first_of_two_days()
    statuses = simulate(only: [], () => tasks.map_index(3, i => if i == 1 {
      issue(job.ann).status()
    } else {
      correct_rate(scheduler(), anns_place, 6000 + i).status()
    }))

    expect statuses == [200, 201, 200]
    _ = issue(job.ann)
    rate = job.ann.http.get("/places").int_at("items.0.hourly_cents")
    expect rate is 6000 | 6002 and total_cents(job.clinic) == 9000
    expect test_db.rows("select sum(total_cents) from statement") == [["{rate}"]]
  })
}

// ## Fees

// Ann stopped a quarter of an hour early, and the session is cut to that.
fn cut_short(hourly_cents: Int) -> Job {
  job = book_ann("03 10:00-11:00", hourly_cents)
  wait_until(job.starts_at + 2h)
  _ = (job.ann.report("03 10:00-10:45"), move_session(scheduler(), job.id, "03 10:00-10:45"))
  expect job.totals() == Totals { bill: 9000, ann: hourly_cents }
  job
}

fn fee_rates() -> List<Int> {
  listed = json.parse(scheduler().get("/cancellations").body)
  listed.at("items").items().map(it => it.at("hourly_cents").int())
}

test "a higher rate raises the fee for time that was cut from the place" {
  with_server(() => {
    job = cut_short(600)
    correct_ann(6000)
    expect job.ann.lines() == "work 45 4500, cancellation_fee 15 1500"
    expect job.totals() == Totals { bill: 9000, ann: 6000 } and fee_rates() == [6000]
    expect scheduler().post("/cancellations/1/waive", "").int_at("hourly_cents") == 6000
    expect scheduler().post("/cancellations/2/waive", "").status() == 404
  })
}

test "a lower rate never takes a fee below what was promised" {
  with_server(() => {
    job = cut_short(60000)
    correct_ann(6000)
    expect job.ann.lines() == "work 45 4500, cancellation_fee 15 15000"
    expect total_cents(job.clinic) == 9000 and fee_rates() == [60000]
  })
}

test "a correction that was itself mistyped can be undone, as far as the promise" {
  with_server(() => {
    job = cut_short(600)
    for (rate, pay) in [(60000, 60000), (6000, 6000), (600, 600), (60, 45 + 150)] {
      correct_ann(rate)
      expect job.totals() == Totals { bill: 9000, ann: pay }
      _ = issue(job.ann)
    }

    expect test_db.rows("select sum(total_cents) from statement") == [["195"]]
  })
}

test "a fee follows its own place, even once that's given up, and not a later one" {
  how = each("withdraw", "release")
  with_server(() => {
    job = book_ann("03 10:00-11:00", 600)
    wait_until(job.starts_at - 10h)
    _ = move_session(job.clinic.http, job.id, "03 10:00-10:45")
    correct_ann(1200)
    take_off(how, anns_place)
    (first_fees, first_pay) = (fee_rates(), if how == "release" { 1200 } else { 300 })
    expect first_fees.all(rate => rate == 1200) and total_cents(job.ann) == first_pay

    again = assign(job.id, job.ann, 1200)
    _ = move_session(job.clinic.http, job.id, "03 10:00-11:15")
    _ = move_session(job.clinic.http, job.id, "03 10:00-11:00")
    _ = correct_rate(scheduler(), again, 6000)
    expect fee_rates() == first_fees + [6000] and total_cents(job.ann) == first_pay + 1500

    correct_ann(2400)
    expect fee_rates() == first_fees.map(_ => 2400) + [6000]
  })
}

test "a released place is corrected, and its fee follows as far as the promise" {
  with_server(() => {
    job = book_ann("03 10:00-11:00", 600)
    wait_until(job.starts_at - 10h)
    _ = cancel(job.clinic.http, job.id)
    expect issued_cents(job.ann) == 600

    reply = correct_rate(scheduler(), anns_place, 6000)
    expect reply.status() == 200 and reply.text_at("status") == "released"
    expect issued_cents(job.ann) == 5400 and job.totals() == Totals { bill: 9000, ann: 6000 }
    correct_ann(60)
    expect job.totals() == Totals { bill: 9000, ann: 600 }
  })
}

test "a mistaken raise is undone after she withdraws" {
  with_server(() => {
    job = book_ann("03 10:00-11:00", 6000)
    wait_until(job.starts_at - 10h)
    _ = move_session(job.clinic.http, job.id, "03 10:00-10:30")
    correct_ann(60000)
    _ = job.ann.http.post("/places/{anns_place}/withdraw", "")
    expect job.totals() == Totals { bill: 0, ann: 30000 }

    reply = correct_rate(scheduler(), anns_place, 6000)
    expect reply.status() == 200 and reply.text_at("status") == "withdrawn"
    expect job.totals() == Totals { bill: 0, ann: 3000 }
  })
}

test "when a lower rate races a cut, the fee is paid at the rate that it was promised at" {
  with_server(() => {
    job = book_ann("03 10:00-11:00", 60000)
    wait_until(job.starts_at - 10h)
    statuses = simulate(only: [], () => tasks.map_index(2, i => if i == 0 {
      correct_rate(scheduler(), anns_place, 6000).status()
    } else {
      move_session(job.clinic.http, job.id, "03 10:00-10:45").status()
    }))

    promised = helpers.number(test_db.rows("select hourly_cents from cancellation")[0][0])
    expect statuses == [200, 200] and promised is 6000 | 60000
    expect job.totals() == Totals { bill: 2250, ann: promised / 4 }
  })
}

// Each session is from 10:00 to 10:30 on its own day, and Ann now holds it at 600. Before that:
// 1. It was cut.
// 2. It was cut, she withdrew from a place at 700, and it was cut again.
// 3. It was cut, she was released twice from the same time, and it was cut again.
// 4. It was cut, and she withdrew. It's Bo who holds it now.
const old_rows: List<Sql> = [
  """
    insert into account (name, role, hourly_cents)
    values ('clinic', 'client', 9000), ('ann', 'interpreter', 6000), ('bo', 'interpreter', 6000)
    """,
  "insert into booking (client_id, title, hourly_cents, terms) select 2, 'Class', 9000, terms from agency",
  """
    insert into session (booking_id, starts_at, ends_at, team_size)
    select 1, day, day + '30m', 1
    from generate_series('2027-03-01 10:00Z'::timestamptz, '2027-03-04 10:00Z', '24h') day
    """,
  """
    insert into place (session_id, interpreter_id, starts_at, ends_at, hourly_cents, status)
    select session.id, who, starts_at, starts_at + minutes * interval '1m', rate, status
    from (values
      (1, 1, 3, 30, 600, 'held'),
      (2, 2, 3, 45, 700, 'withdrawn'), (3, 2, 3, 30, 600, 'held'),
      (4, 3, 3, 45, 600, 'released'), (5, 3, 3, 45, 600, 'released'), (6, 3, 3, 30, 600, 'held'),
      (7, 4, 3, 30, 600, 'withdrawn'), (8, 4, 4, 30, 600, 'held')
    ) old (turn, session_id, who, minutes, rate, status)
    join session on session.id = session_id order by turn
    """,
  """
    insert into cancellation
      (session_id, interpreter_id, starts_at, ends_at, hourly_cents, percent, payer, canceled_at)
    select session.id, 3, starts_at + first * interval '1m', starts_at + last * interval '1m', rate,
      100, payer, now()
    from (values
      (1, 1, 30, 60, 600, 'client'),
      (2, 2, 45, 60, 700, 'agency'), (3, 2, 30, 45, 600, 'client'),
      (4, 3, 45, 60, 600, 'agency'), (5, 3, 0, 45, 600, 'agency'), (6, 3, 0, 45, 600, 'agency'),
      (7, 3, 30, 45, 600, 'client'),
      (8, 4, 30, 60, 600, 'agency')
    ) old (turn, session_id, first, last, rate, payer)
    join session on session.id = session_id order by turn
    """,
]

test "a fee from before rates could be corrected follows the place that it came from" {
  // The server runs the rest as it starts, from add_cancellation_place on.
  test_db.run(main.main, database.Migrations.steps[..24], inserts: old_rows, () => {
    expect fee_rates() == [600, 700, 600, 600, 600, 600, 600, 600]
    for place in [1, 3, 6, 8] {
      expect correct_rate(scheduler(), place, 6000).status() == 200
    }

    expect fee_rates() == [6000, 700, 6000, 600, 600, 600, 6000, 600]
    expect helpers.summary(scheduler().get("/lines?session_id=1&account_id=3").json_at("items"))
      == "cancellation_fee 30 3000"
  })
}

test "an old fee with no recorded place stays as it is" {
  test_db.run(main.main, database.Migrations.steps[..24], inserts: old_rows, () => {
    before = fee_rates()
    for place in [2, 4, 5, 7] {
      expect correct_rate(scheduler(), place, 6000).status() == 200
    }

    expect fee_rates() == before
  })
}
