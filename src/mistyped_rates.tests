// Scenes in which a scheduler corrects the rate of a place.
import keys
import tasks
import server/db
import server/scenarios
import server/test_db
import ./helpers {
  add_client, assign, cancel, correct_rate, fee_rates, issue, issued_cents, let_pass, move_session,
  scheduler, take_off, total_cents, wait_until, with_server,
}
import ./jobs { Job, Totals, anns_place, book_ann }

with scenarios
with keys.Keys, keys.KeyChecks = helpers.test_keys()

fn correct_ann(hourly_cents: Int) {
  expect correct_rate(scheduler(), anns_place, hourly_cents).status() == 200
}

// Ann has worked the first of two days at 600.
fn first_of_two_days() -> Job {
  job = jobs.book_series(["03 10:00-11:00", "04 10:00-11:00"])
  for id in [1, 2] { _ = assign(id, job.ann, 600) }
  wait_until(job.starts_at + 2h)
  _ = job.ann.report("03 10:00-11:00")
  expect job.totals() == Totals { bill: 9000, ann: 600 }
  job
}

test "a correction changes that place's rate and pay, and nothing else" {
  with_server(() => {
    job = first_of_two_days()
    (places, accounts) = (scheduler().get("/places"), scheduler().get("/accounts"))
    reply = correct_rate(scheduler(), anns_place, 6000)
    expect reply.status() == 200
    expect reply.body == places.json_at("items.0").replace(":600,", ":6000,")
    expect job.totals() == Totals { bill: 9000, ann: 6000 }
    expect scheduler().get("/places").json_at("items")
      == "[{reply.body},{places.json_at("items.1")}]"

    correct_ann(7000)
    expect scheduler().get("/accounts").body == accounts.body
  })
}

fn statement(id: Int) -> Text { scheduler().get("/statements/{id}").body }

test "pay that was issued stands, and the difference is issued once" {
  with_server(() => {
    job = first_of_two_days()
    expect issued_cents(job.ann) == 600 and issued_cents(job.clinic) == 9000
    issued = [statement(1), statement(2)]

    correct_ann(6000)
    expect issued_cents(job.ann) == 5400
    expect issue(job.clinic).text_at("code") == "nothing_to_issue"
    correct_ann(6000)
    expect issue(job.ann).text_at("code") == "nothing_to_issue"
    expect [statement(1), statement(2)] == issued
  })
}

test "a rate can be corrected before, during or after a session that has no timesheet yet" {
  from_start = each(-48h, 30m, 11h)
  with_server(() => {
    job = book_ann("03 10:00-11:00", 600)
    wait_until(job.starts_at + from_start)
    correct_ann(6000)
    expect job.totals() == Totals { bill: 0 }
    let_pass(72h)
    _ = job.ann.report("03 10:00-11:00")
    expect job.totals() == Totals { bill: 9000, ann: 6000 }
  })
}

test "a lower rate lowers the premium too, and leaves the partner and the order of the team" {
  with_server(() => {
    job = book_ann("03 10:00-14:00", 60000)
    _ = assign(job.id, job.bo, when: "03 10:00-13:00")
    wait_until(job.starts_at + 5h)
    _ = (job.ann.report("03 10:00-14:00"), job.bo.report("03 10:00-13:00"))
    expect job.totals() == Totals { bill: 63000, ann: 270000, bo: 18000 }

    correct_ann(6000)
    expect job.ann.lines() == "work 240 24000, solo_premium 60 3000"
    expect job.totals() == Totals { bill: 63000, ann: 27000, bo: 18000 }
    expect helpers.team_of(job.id) == "ann 03 10:00-14:00, bo 03 10:00-13:00"
  })
}

test "correcting a replacement's rate changes what it offsets on the other session" {
  with_server(() => {
    (job, school) = (book_ann("03 10:00-11:00", 6000), add_client("school"))
    wait_until(job.starts_at - 10h)
    _ = cancel(job.clinic.http, job.id)
    place = assign(school.book("03 10:00-11:00"), job.ann, 600)
    let_pass(12h)
    _ = job.ann.report("03 10:00-11:00")
    expect job.ann.lines() == "work 60 600, cancellation_fee 60 6000, offset 60 -600"
    expect job.totals() == Totals { bill: 0, ann: 6000 } and total_cents(school) == 9000

    _ = correct_rate(scheduler(), place, 7200)
    expect job.ann.lines() == "work 60 7200, cancellation_fee 60 6000, offset 60 -6000"
    expect job.totals() == Totals { bill: 0, ann: 7200 } and total_cents(school) == 9000
  })
}

test "only a scheduler corrects a rate, within the limits and whatever the place's status" {
  how = each("withdraw", "release")
  with_server(() => {
    job = book_ann("03 10:00-11:00", 600)
    for by in [job.ann, job.clinic] {
      expect correct_rate(by.http, anns_place, 6000).status() == 403
    }

    for rate in [0, 10_000_001] {
      expect correct_rate(scheduler(), anns_place, rate).status() == 400
    }

    expect correct_rate(scheduler(), anns_place + 1, 6000).status() == 404
    for rate in [1, 10_000_000, 600] { correct_ann(rate) }

    take_off(how, anns_place)
    for rate in [600, 6000] {
      reply = correct_rate(scheduler(), anns_place, rate)
      expect reply.status() == 200 and reply.int_at("hourly_cents") == rate
      expect helpers.team_of(job.id) == ""
    }
  })
}

test "a correction leaves even a bill that today's rules would make differently" {
  with_server(() => {
    job = first_of_two_days()
    with db.Pool = db.new_pool(), db.Db = test_db.of_scene() {
      db.transaction(tx => tx.execute(db.unchecked("update line set cents = cents / 2")))
    }

    bill = job.clinic.http.get("/lines").body
    correct_ann(600)
    expect job.totals() == Totals { bill: 4500, ann: 300 }
    correct_ann(6000)
    expect job.totals() == Totals { bill: 4500, ann: 6000 }
      and job.clinic.http.get("/lines").body == bill
  })
}

test "when two corrections race a statement, she's paid once, at the rate that's left" {
  with_server(() => {
    job = first_of_two_days()
    statuses = simulate(only: [], () => tasks.map_index(3, i => if i == 1 {
      issue(job.ann).status()
    } else {
      correct_rate(scheduler(), anns_place, 6000 + i).status()
    }))

    expect statuses == [200, 201, 200]
    _ = issue(job.ann)
    rate = job.ann.http.get("/places").int_at("items.0.hourly_cents")
    expect rate is 6000 | 6002 and total_cents(job.clinic) == 9000
    expect test_db.rows("select sum(total_cents) from statement") == [["{rate}"]]
  })
}

// ## Fees

// Ann stopped a quarter of an hour early, and the session is cut to that.
fn cut_short(hourly_cents: Int) -> Job {
  job = book_ann("03 10:00-11:00", hourly_cents)
  wait_until(job.starts_at + 2h)
  _ = (job.ann.report("03 10:00-10:45"), move_session(scheduler(), job.id, "03 10:00-10:45"))
  expect job.totals() == Totals { bill: 9000, ann: hourly_cents }
  job
}

test "a higher rate raises the fee for time that was cut from the place" {
  with_server(() => {
    job = cut_short(600)
    correct_ann(6000)
    expect job.ann.lines() == "work 45 4500, cancellation_fee 15 1500"
    expect job.totals() == Totals { bill: 9000, ann: 6000 } and fee_rates() == [6000]
    expect scheduler().post("/cancellations/1/waive", "").int_at("hourly_cents") == 6000
    expect scheduler().post("/cancellations/2/waive", "").status() == 404
  })
}

test "a lower rate never takes a fee below what was promised" {
  with_server(() => {
    job = cut_short(60000)
    correct_ann(6000)
    expect job.ann.lines() == "work 45 4500, cancellation_fee 15 15000"
    expect total_cents(job.clinic) == 9000 and fee_rates() == [60000]
  })
}

test "a correction that was itself mistyped can be undone, as far as the promise" {
  with_server(() => {
    job = cut_short(600)
    for (rate, pay) in [(60000, 60000), (6000, 6000), (600, 600), (60, 45 + 150)] {
      correct_ann(rate)
      expect job.totals() == Totals { bill: 9000, ann: pay }
      _ = issue(job.ann)
    }

    expect test_db.rows("select sum(total_cents) from statement") == [["195"]]
  })
}

test "a fee follows its own place, even once that's given up, and not a later one" {
  how = each("withdraw", "release")
  with_server(() => {
    job = book_ann("03 10:00-11:00", 600)
    wait_until(job.starts_at - 10h)
    _ = move_session(job.clinic.http, job.id, "03 10:00-10:45")
    correct_ann(1200)
    take_off(how, anns_place)
    (first_fees, first_pay) = (fee_rates(), if how == "release" { 1200 } else { 300 })
    expect first_fees.all(rate => rate == 1200) and total_cents(job.ann) == first_pay

    again = assign(job.id, job.ann, 1200)
    _ = move_session(job.clinic.http, job.id, "03 10:00-11:15")
    _ = move_session(job.clinic.http, job.id, "03 10:00-11:00")
    _ = correct_rate(scheduler(), again, 6000)
    expect fee_rates() == first_fees + [6000] and total_cents(job.ann) == first_pay + 1500

    correct_ann(2400)
    expect fee_rates() == first_fees.map(_ => 2400) + [6000]
  })
}

test "a released place is corrected, and its fee follows as far as the promise" {
  with_server(() => {
    job = book_ann("03 10:00-11:00", 600)
    wait_until(job.starts_at - 10h)
    _ = cancel(job.clinic.http, job.id)
    expect issued_cents(job.ann) == 600

    reply = correct_rate(scheduler(), anns_place, 6000)
    expect reply.status() == 200 and reply.text_at("status") == "released"
    expect issued_cents(job.ann) == 5400 and job.totals() == Totals { bill: 9000, ann: 6000 }
    correct_ann(60)
    expect job.totals() == Totals { bill: 9000, ann: 600 }
  })
}

test "a mistaken raise is undone after she withdraws" {
  with_server(() => {
    job = book_ann("03 10:00-11:00", 6000)
    wait_until(job.starts_at - 10h)
    _ = move_session(job.clinic.http, job.id, "03 10:00-10:30")
    correct_ann(60000)
    _ = job.ann.http.post("/places/{anns_place}/withdraw", "")
    expect job.totals() == Totals { bill: 0, ann: 30000 }

    reply = correct_rate(scheduler(), anns_place, 6000)
    expect reply.status() == 200 and reply.text_at("status") == "withdrawn"
    expect job.totals() == Totals { bill: 0, ann: 3000 }
  })
}

test "when a lower rate races a cut, the fee is paid at the rate that it was promised at" {
  with_server(() => {
    job = book_ann("03 10:00-11:00", 60000)
    wait_until(job.starts_at - 10h)
    statuses = simulate(only: [], () => tasks.map_index(2, i => if i == 0 {
      correct_rate(scheduler(), anns_place, 6000).status()
    } else {
      move_session(job.clinic.http, job.id, "03 10:00-10:45").status()
    }))

    promised = helpers.number(test_db.rows("select hourly_cents from cancellation")[0][0])
    expect statuses == [200, 200] and promised is 6000 | 60000
    expect job.totals() == Totals { bill: 2250, ann: promised / 4 }
  })
}
