// Scenes in which a fee is billed only if its interpreter was there.
import keys
import tasks
import server/scenarios
import ./helpers {
  add_client, add_interpreter, assign, cancel, issued_cents, let_pass, move_session, scheduler,
  take_off, total_cents, wait_until, with_server,
}
import ./jobs { Job, book_ann, book_pair, bos_place }

with scenarios
with keys.Keys, keys.KeyChecks = helpers.test_keys()

// ## A second interpreter who wasn't there

test "a partner who doesn't come isn't billed, and the other earns the premium" {
  with_server(() => {
    (clinic, ann, bo) = (add_client("clinic"), add_interpreter("ann"), add_interpreter("bo"))
    id = clinic.book("01 12:00-14:00")
    (_, absent) = (assign(id, ann), assign(id, bo))
    let_pass(24h)
    _ = ann.report("01 12:00-14:00")
    expect ann.lines() == "work 120 12000"

    expect bo.http.post("/places/{absent}/withdraw", "").text_at("code") == "started"
    _ = scheduler().post("/places/{absent}/withdraw", "")
    expect ann.lines() == "work 120 12000, solo_premium 120 6000"
    expect clinic.lines() == "work 120 18000" and bo.lines() == ""
  })
}

test "a session that ends early isn't billed for a partner who never came" {
  with_server(() => {
    (clinic, ann, bo) = (add_client("clinic"), add_interpreter("ann"), add_interpreter("bo"))
    id = clinic.book("01 12:00-14:00")
    (_, absent) = (assign(id, ann), assign(id, bo))
    let_pass(24h)
    _ = ann.report("01 12:00-13:00")
    expect move_session(scheduler(), id, "01 12:00-13:00").text_at("code") == "timesheet_missing"

    _ = scheduler().post("/places/{absent}/withdraw", "")
    expect move_session(scheduler(), id, "01 12:00-13:00").status() == 200
    expect clinic.lines() == "work 60 9000, cancellation_fee 60 9000" and bo.lines() == ""
  })
}

test "a fee is credited when its interpreter turns out not to have come" {
  with_server(() => {
    job = book_pair("01 10:00-12:00")
    let_pass(24h)
    _ = job.ann.report("01 10:00-11:00")
    timesheet = job.bo.report("01 10:00-11:00").int_at("id")
    job.move_by_scheduler("01 10:00-11:00")
    expect helpers.issue(job.clinic).int_at("total_cents") == 4 * 9000

    _ = scheduler().delete("/timesheets/{timesheet}")
    take_off("withdraw", bos_place)
    expect helpers.issue(job.clinic).int_at("total_cents") == -2 * 9000
    expect job.bo.lines() == "cancellation_fee 60 6000"
  })
}

test "moving a session away and back doesn't bill the time that a no-show missed" {
  with_server(() => {
    job = book_pair("01 10:00-12:00")
    let_pass(24h)
    for when in ["08 10:00-12:00", "01 10:00-12:00"] { job.move_by_scheduler(when) }
    _ = job.ann.report("01 10:00-12:00")
    take_off("withdraw", bos_place)
    expect job.clinic.lines() == "work 120 18000, cancellation_fee 120 18000, offset 120 -18000"
    expect job.bo.lines() == "cancellation_fee 120 12000"
  })
}

test "the agency takes over each cut from a place that it gives up, whatever happens next" {
  how = each("withdraw", "release")
  with_server(() => {
    job = book_pair("01 10:00-12:00")
    for when in ["01 10:00-11:40", "01 10:00-11:20"] { job.move_by_scheduler(when) }
    take_off(how, bos_place)
    _ = cancel(job.clinic.http, job.id)
    expect helpers.issue(job.clinic).int_at("total_cents") == 18000
  })
}

test "when a withdrawal races a client's cut, only the one who stays is billed" {
  with_server(() => {
    job = book_pair("01 10:00-12:00")
    statuses = simulate(only: [], () => tasks.map_index(2, i => if i == 0 {
      move_session(job.clinic.http, job.id, "01 10:00-11:20").status()
    } else {
      job.bo.http.post("/places/{bos_place}/withdraw", "").status()
    }))

    expect statuses == [200, 204]
    _ = assign(job.id, job.cy)
    expect job.clinic.lines() == "cancellation_fee 40 6000"
  })
}

test "giving up the day that a session moved to leaves the first day's fee with the client" {
  with_server(() => {
    job = book_pair("01 10:00-12:00")
    job.move_by_scheduler("08 10:00-12:00")
    take_off("withdraw", bos_place)
    expect job.clinic.lines() == "cancellation_fee 120 18000, cancellation_fee 120 18000"
  })
}

test "an early end is billed only for whoever was there within 10 minutes of it" {
  (bos_time, bos_lines) = each(
    ("01 10:00-10:10", "work 10 1500, cancellation_fee 60 9000"),
    ("01 10:00-10:49", "work 49 7350, cancellation_fee 60 9000"),
    ("01 10:00-10:59", "work 59 8850, cancellation_fee 60 9000, cancellation_fee 60 9000"),
    ("01 10:59-11:00", "work 1 150, cancellation_fee 60 9000, cancellation_fee 60 9000"),
  )
  with_server(() => {
    job = book_pair("01 10:00-12:00")
    let_pass(24h)
    _ = (job.ann.report("01 10:00-11:00"), job.bo.report(bos_time))
    job.move_by_scheduler("01 10:00-11:00")
    expect job.clinic.lines() == "work 60 9000, {bos_lines}"
    expect job.bo.lines().ends_with("cancellation_fee 60 6000")
  })
}

test "the fee for an early end lasts only as long as the timesheet" {
  with_server(() => {
    job = book_pair("01 10:00-12:00")
    let_pass(24h)
    _ = (job.ann.report("01 10:00-11:00"), job.bo.report("01 10:00-11:00"))
    job.move_by_scheduler("01 10:00-11:00")
    _ = scheduler().delete("/timesheets/2")
    expect job.clinic.lines() == "work 60 9000, cancellation_fee 60 9000"
    _ = scheduler().delete("/timesheets/1")
    expect job.clinic.lines() == ""
    _ = job.bo.report("01 10:00-11:00")
    expect job.clinic.lines() == "work 60 9000, cancellation_fee 60 9000"
  })
}

test "restored time that a partner misses isn't billed, though he can't be withdrawn" {
  with_server(() => {
    job = book_pair("01 10:00-12:00")
    for when in ["08 10:00-12:00", "01 10:00-12:00"] { job.move_by_scheduler(when) }
    expect helpers.issue(job.clinic).int_at("total_cents") == 2 * 18000
    let_pass(24h)
    _ = (job.ann.report("01 10:00-12:00"), job.bo.report("01 10:00-10:10"))
    expect helpers.issue(job.clinic).int_at("total_cents") == 18000 + 1500 - 2 * 18000
  })
}

test "a second place that's wanted again isn't billed while the agency leaves it empty" {
  with_server(() => {
    job = book_pair("01 10:00-12:00")
    job.move_by_scheduler("01 10:00-11:00")
    expect job.clinic.lines() == "cancellation_fee 60 9000, cancellation_fee 120 18000"
    job.move_by_scheduler("01 10:00-12:00")
    expect job.clinic.lines() == "cancellation_fee 60 9000"
    _ = assign(job.id, job.cy)
    expect job.clinic.lines() == "cancellation_fee 60 9000, cancellation_fee 120 18000"
    expect job.bo.lines() == "cancellation_fee 120 12000"
  })
}

// ## A session that doesn't run to the minute

// Books Ann and Bo from 10:00 to 14:00 tomorrow, and waits until that's ten hours off.
fn book_long_pair() -> Job {
  job = book_pair("02 10:00-14:00")
  wait_until(job.starts_at - 10h)
  job
}

test "a team that finishes early together is still billed both fees" {
  (worked, work, bill, pay) = each(
    ("02 10:00-11:55", "work 115 17250", 70500, 23500),
    ("02 10:00-11:30", "work 90 13500", 63000, 21000),
  )
  with_server(() => {
    job = book_long_pair()
    job.move_by_clinic("02 10:00-12:00")
    let_pass(24h)
    job.report(worked, worked)
    expect job.clinic.lines()
      == "{work}, {work}, cancellation_fee 120 18000, cancellation_fee 120 18000"
    expect issued_cents(job.clinic) == bill
    expect issued_cents(job.ann) == pay and issued_cents(job.bo) == pay
  })
}

test "fees that were already billed aren't credited when the team finishes early" {
  with_server(() => {
    job = book_long_pair()
    job.move_by_clinic("02 10:00-12:00")
    expect issued_cents(job.clinic) == 36000
    let_pass(24h)
    job.report("02 10:00-11:55", "02 10:00-11:55")

    next = helpers.issue(job.clinic)
    expect next.text_at("kind") == "bill" and next.int_at("total_cents") == 34500
    lines = job.clinic.http.get("/statements/{next.int_at("id")}").json_at("lines.items")
    expect helpers.summary(lines) == "work 115 17250, work 115 17250"
  })
}

test "a cut that's made after the team finished early is billed too" {
  with_server(() => {
    job = book_long_pair()
    let_pass(24h)
    job.report("02 10:00-11:55", "02 10:00-11:55")
    job.move_by_scheduler("02 10:00-12:00")
    expect issued_cents(job.clinic) == 70500
  })
}

test "a partner may leave 10 minutes before the real end, or come 10 after the real start" {
  (kept, anns_time, bos_time, bill, bos_pay) = each(
    ("02 10:00-12:00", "02 10:00-12:00", "02 10:00-11:50", 70500, 23000),
    ("02 10:00-12:00", "02 10:00-12:00", "02 10:00-11:49", 52350, 22900),
    ("02 12:00-14:00", "02 12:02-14:00", "02 12:12-14:00", 69900, 22800),
    ("02 12:00-14:00", "02 12:02-14:00", "02 12:13-14:00", 51750, 22700),
    // Time that's reported outside the session doesn't move its real end or start.
    ("02 10:00-12:00", "02 10:00-12:30", "02 10:00-11:50", 70500, 23000),
    ("02 12:00-14:00", "02 11:30-14:00", "02 12:10-14:00", 70500, 23000),
  )
  with_server(() => {
    job = book_long_pair()
    job.move_by_clinic(kept)
    let_pass(24h)
    job.report(anns_time, bos_time)
    expect issued_cents(job.clinic) == bill and issued_cents(job.bo) == bos_pay
  })
}

test "when one finishes early and the other never came, only the first one's fee is billed" {
  is_withdrawn = each(false, true)
  with_server(() => {
    job = book_long_pair()
    job.move_by_clinic("02 10:00-12:00")
    let_pass(24h)
    _ = job.ann.report("02 10:00-11:55")
    if is_withdrawn { take_off("withdraw", bos_place) }
    expect issued_cents(job.clinic) == 35250 and issued_cents(job.bo) == 12000
  })
}

test "a single interpreter who finishes a minute early is still billed the fee" {
  with_server(() => {
    job = book_ann("02 10:00-11:00")
    wait_until(job.starts_at - 10h)
    job.move_by_clinic("02 10:00-10:30")
    let_pass(24h)
    _ = job.ann.report("02 10:00-10:29")
    expect issued_cents(job.clinic) == 8850 and issued_cents(job.ann) == 5900
  })
}
