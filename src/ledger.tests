import keys
import tasks
import time
import server/scenarios
import ./helpers {
  Person, add_client, add_interpreter, assign, cancel, issued_cents, let_pass, lines_written,
  move_session, scheduler, take_off, total_cents, wait_until, with_server,
}
import ./jobs { Job, Totals, book_ann, book_pair, book_unfilled, bos_place }

with scenarios
with keys.Keys, keys.KeyChecks = helpers.test_keys()

test "a late cancellation's fee shrinks once the replacement is worked" {
  with_server(() => {
    (clinic, school, ann) = (add_client("clinic"), add_client("school"), add_interpreter("ann"))
    (first, second) = (clinic.book("01 12:00-13:00"), school.book("01 12:20-13:20"))
    _ = (assign(first, ann), cancel(clinic.http, first), assign(second, ann, 4500))
    expect clinic.lines() == "cancellation_fee 60 9000"
    let_pass(24h)

    timesheet = ann.report("01 12:20-13:20").int_at("id")
    expect clinic.lines() == "cancellation_fee 60 9000, offset 40 -6000"
    expect school.lines() == "work 60 9000"
    expect ann.lines() == "work 60 4500, cancellation_fee 60 6000, offset 40 -3000"

    _ = ann.http.delete("/timesheets/{timesheet}")
    expect clinic.lines() == "cancellation_fee 60 9000" and school.lines() == ""
    expect ann.lines() == "cancellation_fee 60 6000"
  })
}

test "when the replacement is canceled too, later work offsets only the first fee" {
  with_server(() => {
    (clinic, school, ann) = (add_client("clinic"), add_client("school"), add_interpreter("ann"))
    for client in [clinic, school] {
      id = client.book("01 12:00-13:00")
      _ = (assign(id, ann), cancel(client.http, id))
    }

    _ = assign(add_client("court").book("01 12:00-13:00"), ann)
    let_pass(24h)
    _ = ann.report("01 12:00-13:00")
    expect clinic.lines() == "cancellation_fee 60 9000, offset 60 -9000"
    expect school.lines() == "cancellation_fee 60 9000"
  })
}

test "a partner who doesn't come isn't billed, and the other earns the premium" {
  with_server(() => {
    (clinic, ann, bo) = (add_client("clinic"), add_interpreter("ann"), add_interpreter("bo"))
    id = clinic.book("01 12:00-14:00")
    (_, absent) = (assign(id, ann), assign(id, bo))
    let_pass(24h)
    _ = ann.report("01 12:00-14:00")
    expect ann.lines() == "work 120 12000"

    expect bo.http.post("/places/{absent}/withdraw", "").text_at("code") == "started"
    _ = scheduler().post("/places/{absent}/withdraw", "")
    expect ann.lines() == "work 120 12000, solo_premium 120 6000"
    expect clinic.lines() == "work 120 18000" and bo.lines() == ""
  })
}

test "canceling a half-filled session costs one fee" {
  with_server(() => {
    (clinic, ann) = (add_client("clinic"), add_interpreter("ann"))
    id = clinic.book("02 12:00-14:00")
    _ = (assign(id, ann), cancel(clinic.http, id))
    expect clinic.lines() == "cancellation_fee 120 9000"
  })
}

test "an hour that's moved away, moved back and canceled is owed once" {
  with_server(() => {
    (clinic, ann) = (add_client("clinic"), add_interpreter("ann"))
    id = clinic.book("01 12:00-13:00")
    _ = assign(id, ann)
    for when in ["08 12:00-13:00", "01 12:00-13:00"] { _ = move_session(clinic.http, id, when) }
    _ = cancel(clinic.http, id)
    expect clinic.lines() == "cancellation_fee 60 9000"
      and ann.lines() == "cancellation_fee 60 6000"
  })
}

test "work offsets its own session's fee, though another canceled that time first" {
  with_server(() => {
    (job, school) = (book_unfilled("02 10:00-11:00"), add_client("school"))
    class = school.book("02 10:00-11:00")
    wait_until(job.starts_at - 10h)
    _ = (assign(class, job.ann), cancel(school.http, class), assign(job.id, job.ann))
    for when in ["02 10:00-10:30", "02 10:00-11:00"] { job.move_by_clinic(when) }
    let_pass(24h)
    _ = job.ann.report("02 10:00-11:00")
    expect job.clinic.lines() == "work 60 9000, cancellation_fee 30 4500, offset 30 -4500"
    expect school.lines() == "cancellation_fee 60 9000, offset 30 -4500"
    expect total_cents(job.ann) == 9000

    // It's the same if the agency pays that fee.
    _ = scheduler().post("/cancellations/2/waive", "")
    expect job.totals() == Totals { bill: 9000, ann: 9000 } and total_cents(school) == 4500
  })
}

test "an overrun is paid once a scheduler extends the session" {
  with_server(() => {
    (clinic, ann) = (add_client("clinic"), add_interpreter("ann"))
    id = clinic.book("01 12:00-12:30")
    _ = assign(id, ann)
    let_pass(24h)
    _ = ann.report("01 12:00-12:45")
    expect ann.lines() == "work 30 3000"
    _ = move_session(scheduler(), id, "01 12:00-12:45")
    expect ann.lines() == "work 45 4500" and clinic.lines() == "work 45 6750"
  })
}

test "a session that ends early isn't billed for a partner who never came" {
  with_server(() => {
    (clinic, ann, bo) = (add_client("clinic"), add_interpreter("ann"), add_interpreter("bo"))
    id = clinic.book("01 12:00-14:00")
    (_, absent) = (assign(id, ann), assign(id, bo))
    let_pass(24h)
    _ = ann.report("01 12:00-13:00")
    expect move_session(scheduler(), id, "01 12:00-13:00").text_at("code") == "timesheet_missing"

    _ = scheduler().post("/places/{absent}/withdraw", "")
    expect move_session(scheduler(), id, "01 12:00-13:00").status() == 200
    expect clinic.lines() == "work 60 9000, cancellation_fee 60 9000" and bo.lines() == ""
  })
}

test "a fee that's waived is credited to the client, and still paid to the interpreter" {
  with_server(() => {
    (clinic, ann) = (add_client("clinic"), add_interpreter("ann"))
    id = clinic.book("01 12:00-13:00")
    _ = (assign(id, ann), cancel(clinic.http, id), helpers.issue(clinic))
    expect clinic.http.post("/cancellations/1/waive", "").status() == 403
    expect scheduler().post("/cancellations/1/waive", "").text_at("payer") == "agency"
    expect clinic.lines() == "cancellation_fee 60 9000, cancellation_fee -60 -9000"
    expect ann.lines() == "cancellation_fee 60 6000"
  })
}

// ## A second interpreter who wasn't there

test "a fee is credited when its interpreter turns out not to have come" {
  with_server(() => {
    job = book_pair("01 10:00-12:00")
    let_pass(24h)
    _ = job.ann.report("01 10:00-11:00")
    timesheet = job.bo.report("01 10:00-11:00").int_at("id")
    job.move_by_scheduler("01 10:00-11:00")
    expect helpers.issue(job.clinic).int_at("total_cents") == 4 * 9000

    _ = scheduler().delete("/timesheets/{timesheet}")
    take_off("withdraw", bos_place)
    expect helpers.issue(job.clinic).int_at("total_cents") == -2 * 9000
    expect job.bo.lines() == "cancellation_fee 60 6000"
  })
}

test "moving a session away and back doesn't bill the time that a no-show missed" {
  with_server(() => {
    job = book_pair("01 10:00-12:00")
    let_pass(24h)
    for when in ["08 10:00-12:00", "01 10:00-12:00"] { job.move_by_scheduler(when) }
    _ = job.ann.report("01 10:00-12:00")
    take_off("withdraw", bos_place)
    expect job.clinic.lines() == "work 120 18000, cancellation_fee 120 18000, offset 120 -18000"
    expect job.bo.lines() == "cancellation_fee 120 12000"
  })
}

test "the agency takes over each cut from a place that it gives up, whatever happens next" {
  how = each("withdraw", "release")
  with_server(() => {
    job = book_pair("01 10:00-12:00")
    for when in ["01 10:00-11:40", "01 10:00-11:20"] { job.move_by_scheduler(when) }
    take_off(how, bos_place)
    _ = cancel(job.clinic.http, job.id)
    expect helpers.issue(job.clinic).int_at("total_cents") == 18000
  })
}

test "when a withdrawal races a client's cut, only the one who stays is billed" {
  with_server(() => {
    job = book_pair("01 10:00-12:00")
    statuses = simulate(only: [], () => tasks.map_index(2, i => if i == 0 {
      move_session(job.clinic.http, job.id, "01 10:00-11:20").status()
    } else {
      job.bo.http.post("/places/{bos_place}/withdraw", "").status()
    }))

    expect statuses == [200, 204]
    _ = assign(job.id, job.cy)
    expect job.clinic.lines() == "cancellation_fee 40 6000"
  })
}

test "giving up the day that a session moved to leaves the first day's fee with the client" {
  with_server(() => {
    job = book_pair("01 10:00-12:00")
    job.move_by_scheduler("08 10:00-12:00")
    take_off("withdraw", bos_place)
    expect job.clinic.lines() == "cancellation_fee 120 18000, cancellation_fee 120 18000"
  })
}

test "an early end is billed only for whoever was there within 10 minutes of it" {
  (bos_time, bos_lines) = each(
    ("01 10:00-10:10", "work 10 1500, cancellation_fee 60 9000"),
    ("01 10:00-10:49", "work 49 7350, cancellation_fee 60 9000"),
    ("01 10:00-10:59", "work 59 8850, cancellation_fee 60 9000, cancellation_fee 60 9000"),
    ("01 10:59-11:00", "work 1 150, cancellation_fee 60 9000, cancellation_fee 60 9000"),
  )
  with_server(() => {
    job = book_pair("01 10:00-12:00")
    let_pass(24h)
    _ = (job.ann.report("01 10:00-11:00"), job.bo.report(bos_time))
    job.move_by_scheduler("01 10:00-11:00")
    expect job.clinic.lines() == "work 60 9000, {bos_lines}"
    expect job.bo.lines().ends_with("cancellation_fee 60 6000")
  })
}

test "the fee for an early end lasts only as long as the timesheet" {
  with_server(() => {
    job = book_pair("01 10:00-12:00")
    let_pass(24h)
    _ = (job.ann.report("01 10:00-11:00"), job.bo.report("01 10:00-11:00"))
    job.move_by_scheduler("01 10:00-11:00")
    _ = scheduler().delete("/timesheets/2")
    expect job.clinic.lines() == "work 60 9000, cancellation_fee 60 9000"
    _ = scheduler().delete("/timesheets/1")
    expect job.clinic.lines() == ""
    _ = job.bo.report("01 10:00-11:00")
    expect job.clinic.lines() == "work 60 9000, cancellation_fee 60 9000"
  })
}

test "restored time that a partner misses isn't billed, though he can't be withdrawn" {
  with_server(() => {
    job = book_pair("01 10:00-12:00")
    for when in ["08 10:00-12:00", "01 10:00-12:00"] { job.move_by_scheduler(when) }
    expect helpers.issue(job.clinic).int_at("total_cents") == 2 * 18000
    let_pass(24h)
    _ = (job.ann.report("01 10:00-12:00"), job.bo.report("01 10:00-10:10"))
    expect helpers.issue(job.clinic).int_at("total_cents") == 18000 + 1500 - 2 * 18000
  })
}

test "a second place that's wanted again isn't billed while the agency leaves it empty" {
  with_server(() => {
    job = book_pair("01 10:00-12:00")
    job.move_by_scheduler("01 10:00-11:00")
    expect job.clinic.lines() == "cancellation_fee 60 9000, cancellation_fee 120 18000"
    job.move_by_scheduler("01 10:00-12:00")
    expect job.clinic.lines() == "cancellation_fee 60 9000"
    _ = assign(job.id, job.cy)
    expect job.clinic.lines() == "cancellation_fee 60 9000, cancellation_fee 120 18000"
    expect job.bo.lines() == "cancellation_fee 120 12000"
  })
}

// ## A session that doesn't run to the minute

// Books Ann and Bo from 10:00 to 14:00 tomorrow, and waits until that's ten hours off.
fn book_long_pair() -> Job {
  job = book_pair("02 10:00-14:00")
  wait_until(job.starts_at - 10h)
  job
}

test "a team that finishes early together is still billed both fees" {
  (worked, work, bill, pay) = each(
    ("02 10:00-11:55", "work 115 17250", 70500, 23500),
    ("02 10:00-11:30", "work 90 13500", 63000, 21000),
  )
  with_server(() => {
    job = book_long_pair()
    job.move_by_clinic("02 10:00-12:00")
    let_pass(24h)
    job.report(worked, worked)
    expect job.clinic.lines()
      == "{work}, {work}, cancellation_fee 120 18000, cancellation_fee 120 18000"
    expect issued_cents(job.clinic) == bill
    expect issued_cents(job.ann) == pay and issued_cents(job.bo) == pay
  })
}

test "fees that were already billed aren't credited when the team finishes early" {
  with_server(() => {
    job = book_long_pair()
    job.move_by_clinic("02 10:00-12:00")
    expect issued_cents(job.clinic) == 36000
    let_pass(24h)
    job.report("02 10:00-11:55", "02 10:00-11:55")

    next = helpers.issue(job.clinic)
    expect next.text_at("kind") == "bill" and next.int_at("total_cents") == 34500
    lines = job.clinic.http.get("/statements/{next.int_at("id")}").json_at("lines.items")
    expect helpers.summary(lines) == "work 115 17250, work 115 17250"
  })
}

test "a cut that's made after the team finished early is billed too" {
  with_server(() => {
    job = book_long_pair()
    let_pass(24h)
    job.report("02 10:00-11:55", "02 10:00-11:55")
    job.move_by_scheduler("02 10:00-12:00")
    expect issued_cents(job.clinic) == 70500
  })
}

test "a partner may leave 10 minutes before the real end, or come 10 after the real start" {
  (kept, anns_time, bos_time, bill, bos_pay) = each(
    ("02 10:00-12:00", "02 10:00-12:00", "02 10:00-11:50", 70500, 23000),
    ("02 10:00-12:00", "02 10:00-12:00", "02 10:00-11:49", 52350, 22900),
    ("02 12:00-14:00", "02 12:02-14:00", "02 12:12-14:00", 69900, 22800),
    ("02 12:00-14:00", "02 12:02-14:00", "02 12:13-14:00", 51750, 22700),
    // Time that's reported outside the session doesn't move its real end or start.
    ("02 10:00-12:00", "02 10:00-12:30", "02 10:00-11:50", 70500, 23000),
    ("02 12:00-14:00", "02 11:30-14:00", "02 12:10-14:00", 70500, 23000),
  )
  with_server(() => {
    job = book_long_pair()
    job.move_by_clinic(kept)
    let_pass(24h)
    job.report(anns_time, bos_time)
    expect issued_cents(job.clinic) == bill and issued_cents(job.bo) == bos_pay
  })
}

test "when one finishes early and the other never came, only the first one's fee is billed" {
  is_withdrawn = each(false, true)
  with_server(() => {
    job = book_long_pair()
    job.move_by_clinic("02 10:00-12:00")
    let_pass(24h)
    _ = job.ann.report("02 10:00-11:55")
    if is_withdrawn { take_off("withdraw", bos_place) }
    expect issued_cents(job.clinic) == 35250 and issued_cents(job.bo) == 12000
  })
}

test "a single interpreter who finishes a minute early is still billed the fee" {
  with_server(() => {
    job = book_ann("02 10:00-11:00")
    wait_until(job.starts_at - 10h)
    job.move_by_clinic("02 10:00-10:30")
    let_pass(24h)
    _ = job.ann.report("02 10:00-10:29")
    expect issued_cents(job.clinic) == 8850 and issued_cents(job.ann) == 5900
  })
}

// ## An overrun after a partner was dropped

// Books Ann and Bo from 10:00 to 12:00, and cuts that to an hour with ten hours' notice, which
// drops Bo. Then it waits until this long after 10:00.
fn drop_bo(until: Duration) -> Job {
  job = book_pair("02 10:00-12:00")
  wait_until(job.starts_at - 10h)
  job.move_by_clinic("02 10:00-11:00")
  expect job.clinic.lines() == "cancellation_fee 60 9000, cancellation_fee 120 18000"
  wait_until(job.starts_at + until)
  job
}

test "recording an overrun leaves a dropped partner's fee on the bill" {
  with_server(() => {
    job = drop_bo(until: 2h)
    _ = job.ann.report("02 10:00-11:05")
    expect issued_cents(job.clinic) == 36000
    issued = job.clinic.lines()

    job.move_by_scheduler("02 10:00-11:05")
    expect job.clinic.lines() == "{issued}, work 65 9750, offset 5 -750, work -60 -9000"
    expect total_cents(job.clinic) == 36000
    expect total_cents(job.ann) == 15250 and total_cents(job.bo) == 12000

    // Ann's fee loses the five minutes that she didn't work.
    job.move_by_scheduler("02 10:00-11:10")
    expect total_cents(job.clinic) == 9750 + 7500 + 18000 and total_cents(job.bo) == 12000
  })
}

test "an extension asks for two again only if it's made before the start" {
  is_ahead = each(false, true)
  with_server(() => {
    job = drop_bo(until: if is_ahead { -1m } else { 0m })
    if is_ahead {
      job.move_by_clinic("02 10:00-11:05")
    } else {
      job.move_by_scheduler("02 10:00-11:05")
    }

    expect total_cents(job.clinic) == if is_ahead { 9000 } else { 27000 }
    expect total_cents(job.bo) == 12000
  })
}

type Return = late | absent | withdrawn

test "a dropped partner who's put back on the team has to be there" {
  how = each(Return.all)
  with_server(() => {
    job = drop_bo(until: 5m)
    job.move_by_scheduler("02 10:00-12:00")
    new_place = assign(job.id, job.bo)
    let_pass(2h)
    _ = job.ann.report("02 10:00-12:00")
    match how {
      :late => _ = job.bo.report("02 10:30-12:00")
      :absent => {}
      :withdrawn => take_off("withdraw", new_place)
    }

    expect total_cents(job.clinic) == if how == :late { 31500 } else { 18000 }
    expect total_cents(job.bo) == 12000
  })
}

test "someone who leaves the team at or after its overrun isn't counted as supplied" {
  was_dropped = each(false, true)
  with_server(() => {
    job = drop_bo(until: 5h)
    if was_dropped {
      job.move_by_scheduler("02 10:00-12:00")
      _ = assign(job.id, job.bo)
    }

    // Both are busy at the new time, so it leaves them behind.
    other = add_client("school").book("03 12:00-14:00")
    _ = (
      move_session(scheduler(), other, "02 12:00-14:00"),
      assign(other, job.ann),
      assign(other, job.bo),
    )
    job.move_by_scheduler("02 12:00-14:00")
    expect job.clinic.lines() == if was_dropped { "" } else { "cancellation_fee 120 18000" }
  })
}

test "a session that gained its second place before the start isn't changed by an overrun" {
  with_server(() => {
    job = drop_bo(until: -1m)
    job.move_by_clinic("02 10:00-11:01")
    let_pass(2h)
    _ = job.ann.report("02 10:00-11:05")
    job.move_by_scheduler("02 10:00-11:05")
    expect total_cents(job.clinic) == 18000
  })
}

test "a session that's extended and then moved ahead asks for two again" {
  with_server(() => {
    job = drop_bo(until: 0m)
    job.move_by_scheduler("02 10:00-11:05")
    let_pass(10m)
    job.move_by_scheduler("02 12:00-14:00")
    expect total_cents(job.clinic) == 18000
    _ = assign(job.id, job.cy)
    expect total_cents(job.clinic) == 36000 and total_cents(job.bo) == 12000
  })
}

// ## Finding a session's part of the diary

// Books Ann for 24 hours, starting this many minutes after 10:00 on March 2.
fn book_day(client: Person, ann: Person, offset: Int) -> (Int, Text) {
  start = (time.parse("2027-03-02T10:00:00Z") else panic("it's a time")) + 1m * offset
  day = "\{\"starts_at\":\"{start}\",\"ends_at\":\"{start + 24h}\"}"
  id = client.http.post("/bookings", "\{\"title\":\"Day\",\"sessions\":[{day}]}")
    .int_at("sessions.0.id")
  _ = assign(id, ann)
  (id, day)
}

test "the longest sessions offset each other's fees in the one minute that they share" {
  offset = each(-1439, 1439)
  with_server(() => {
    (clinic, school, ann) = (add_client("clinic"), add_client("school"), add_interpreter("ann"))
    terms = `{"cancellation":[{"under_hours":99,"percent":100}],"team_over_minutes":1440,"solo_premium_percent":0}`
    _ = scheduler().put("/terms", terms)
    _ = cancel(clinic.http, book_day(clinic, ann, 0).0)
    _ = cancel(school.http, book_day(school, ann, offset).0)
    (_, day) = book_day(add_client("court"), ann, offset)
    let_pass(96h)

    _ = ann.http.post("/timesheets", "\{\"time\":{day}}")
    expect clinic.lines() == "cancellation_fee 1440 216000, offset 1 -150"
    expect school.lines() == "cancellation_fee 1440 216000, offset 1439 -215850"
  })
}

// ## The work of settling

test "canceling a series settles each session once, though they all gave up the same hour" {
  with_server(() => {
    (clinic, ann) = (add_client("clinic"), add_interpreter("ann"))
    _ = clinic.book_series(["11 10:00-11:00", "12 10:00-11:00", "13 10:00-11:00", "14 10:00-11:00"])
    for id in 1..=4 {
      _ = assign(id, ann)
      for when in ["01 12:00-13:00", "1{id} 10:00-11:00"] {
        _ = move_session(clinic.http, id, when)
      }
    }

    // Each has a line for the client and one for Ann.
    expect lines_written(() => { _ = clinic.http.post("/bookings/1/cancel", "") }) == 4 * 2
  })
}

test "a timesheet for several sessions settles the one that they replace once" {
  with_server(() => {
    (clinic, ann) = (add_client("clinic"), add_interpreter("ann"))
    off = clinic.book("01 12:00-13:00")
    _ = (assign(off, ann), cancel(clinic.http, off))
    for when in ["01 12:00-12:20", "01 12:20-12:40", "01 12:40-13:00"] {
      _ = assign(clinic.book(when), ann)
    }

    // Each side has three lines of work, a fee and an offset.
    let_pass(24h)
    expect lines_written(() => { _ = ann.report("01 12:00-13:00", some([2, 3, 4])) }) == 2 * 5
  })
}
