// Scenes in which fees are offset, waived and settled.
import keys
import time
import server/scenarios
import ./helpers {
  Person, add_client, add_interpreter, assign, cancel, let_pass, lines_written, move_session,
  scheduler, total_cents, wait_until, with_server,
}
import ./jobs { Totals, book_ann, book_unfilled }

with scenarios
with keys.Keys, keys.KeyChecks = helpers.test_keys()

test "a late cancellation's fee shrinks once the replacement is worked" {
  with_server(() => {
    (clinic, school, ann) = (add_client("clinic"), add_client("school"), add_interpreter("ann"))
    (first, second) = (clinic.book("01 12:00-13:00"), school.book("01 12:20-13:20"))
    _ = (assign(first, ann), cancel(clinic.http, first), assign(second, ann, 4500))
    expect clinic.lines() == "cancellation_fee 60 9000"
    let_pass(24h)

    timesheet = ann.report("01 12:20-13:20").int_at("id")
    expect clinic.lines() == "cancellation_fee 60 9000, offset 40 -6000"
    expect school.lines() == "work 60 9000"
    expect ann.lines() == "work 60 4500, cancellation_fee 60 6000, offset 40 -3000"

    _ = ann.http.delete("/timesheets/{timesheet}")
    expect clinic.lines() == "cancellation_fee 60 9000" and school.lines() == ""
    expect ann.lines() == "cancellation_fee 60 6000"
  })
}

test "when the replacement is canceled too, later work offsets only the first fee" {
  with_server(() => {
    (clinic, school, ann) = (add_client("clinic"), add_client("school"), add_interpreter("ann"))
    for client in [clinic, school] {
      id = client.book("01 12:00-13:00")
      _ = (assign(id, ann), cancel(client.http, id))
    }

    _ = assign(add_client("court").book("01 12:00-13:00"), ann)
    let_pass(24h)
    _ = ann.report("01 12:00-13:00")
    expect clinic.lines() == "cancellation_fee 60 9000, offset 60 -9000"
    expect school.lines() == "cancellation_fee 60 9000"
  })
}

test "canceling a half-filled session costs one fee" {
  with_server(() => {
    (clinic, ann) = (add_client("clinic"), add_interpreter("ann"))
    id = clinic.book("02 12:00-14:00")
    _ = (assign(id, ann), cancel(clinic.http, id))
    expect clinic.lines() == "cancellation_fee 120 9000"
  })
}

test "an hour that's moved away, moved back and canceled is owed once" {
  with_server(() => {
    (clinic, ann) = (add_client("clinic"), add_interpreter("ann"))
    id = clinic.book("01 12:00-13:00")
    _ = assign(id, ann)
    for when in ["08 12:00-13:00", "01 12:00-13:00"] { _ = move_session(clinic.http, id, when) }
    _ = cancel(clinic.http, id)
    expect clinic.lines() == "cancellation_fee 60 9000"
      and ann.lines() == "cancellation_fee 60 6000"
  })
}

test "work offsets its own session's fee, though another canceled that time first" {
  with_server(() => {
    (job, school) = (book_unfilled("02 10:00-11:00"), add_client("school"))
    class = school.book("02 10:00-11:00")
    wait_until(job.starts_at - 10h)
    _ = (assign(class, job.ann), cancel(school.http, class), assign(job.id, job.ann))
    for when in ["02 10:00-10:30", "02 10:00-11:00"] { job.move_by_clinic(when) }
    let_pass(24h)
    _ = job.ann.report("02 10:00-11:00")
    expect job.clinic.lines() == "work 60 9000, cancellation_fee 30 4500, offset 30 -4500"
    expect school.lines() == "cancellation_fee 60 9000, offset 30 -4500"
    expect total_cents(job.ann) == 9000

    // It's the same if the agency pays that fee.
    _ = scheduler().post("/cancellations/2/waive", "")
    expect job.totals() == Totals { bill: 9000, ann: 9000 } and total_cents(school) == 4500
  })
}

test "a fee that's waived is credited to the client, and still paid to the interpreter" {
  with_server(() => {
    (clinic, ann) = (add_client("clinic"), add_interpreter("ann"))
    id = clinic.book("01 12:00-13:00")
    _ = (assign(id, ann), cancel(clinic.http, id), helpers.issue(clinic))
    expect clinic.http.post("/cancellations/1/waive", "").status() == 403
    expect scheduler().post("/cancellations/1/waive", "").text_at("payer") == "agency"
    expect clinic.lines() == "cancellation_fee 60 9000, cancellation_fee -60 -9000"
    expect ann.lines() == "cancellation_fee 60 6000"
  })
}

test "time that was cut twice stays on the bill until the later fee is waived" {
  with_server(() => {
    job = book_ann("03 10:00-11:00")
    wait_until(job.starts_at - 10h)
    for when in ["03 10:00-10:30", "03 10:00-11:00", "03 10:00-10:30"] { job.move_by_clinic(when) }
    expect scheduler().get("/cancellations").int_at("items.size") == 2
    expect job.totals() == Totals { bill: 4500, ann: 3000 }

    for (id, bill) in [(1, 4500), (2, 0)] {
      expect scheduler().post("/cancellations/{id}/waive", "").status() == 200
      expect job.totals() == Totals { bill, ann: 3000 }
    }
  })
}

// ## Finding a session's part of the diary

// Books Ann for 24 hours, starting this many minutes after 10:00 on March 2.
fn book_day(client: Person, ann: Person, offset: Int) -> (Int, Text) {
  start = (time.parse("2027-03-02T10:00:00Z") else panic("it's a time")) + 1m * offset
  day = "\{\"starts_at\":\"{start}\",\"ends_at\":\"{start + 24h}\"}"
  id = client.http.post("/bookings", "\{\"title\":\"Day\",\"sessions\":[{day}]}")
    .int_at("sessions.0.id")
  _ = assign(id, ann)
  (id, day)
}

test "the longest sessions offset each other's fees in the one minute that they share" {
  offset = each(-1439, 1439)
  with_server(() => {
    (clinic, school, ann) = (add_client("clinic"), add_client("school"), add_interpreter("ann"))
    terms = `{"cancellation":[{"under_hours":99,"percent":100}],"team_over_minutes":1440,"solo_premium_percent":0}`
    _ = scheduler().put("/terms", terms)
    _ = cancel(clinic.http, book_day(clinic, ann, 0).0)
    _ = cancel(school.http, book_day(school, ann, offset).0)
    (_, day) = book_day(add_client("court"), ann, offset)
    let_pass(96h)

    _ = ann.http.post("/timesheets", "\{\"time\":{day}}")
    expect clinic.lines() == "cancellation_fee 1440 216000, offset 1 -150"
    expect school.lines() == "cancellation_fee 1440 216000, offset 1439 -215850"
  })
}

// ## The work of settling

test "canceling a series settles each session once, though they all gave up the same hour" {
  with_server(() => {
    (clinic, ann) = (add_client("clinic"), add_interpreter("ann"))
    _ = clinic.book_series(["11 10:00-11:00", "12 10:00-11:00", "13 10:00-11:00", "14 10:00-11:00"])
    for id in 1..=4 {
      _ = assign(id, ann)
      for when in ["01 12:00-13:00", "1{id} 10:00-11:00"] {
        _ = move_session(clinic.http, id, when)
      }
    }

    // Each has a line for the client and one for Ann.
    expect lines_written(() => { _ = clinic.http.post("/bookings/1/cancel", "") }) == 4 * 2
  })
}

test "a timesheet for several sessions settles the one that they replace once" {
  with_server(() => {
    (clinic, ann) = (add_client("clinic"), add_interpreter("ann"))
    off = clinic.book("01 12:00-13:00")
    _ = (assign(off, ann), cancel(clinic.http, off))
    for when in ["01 12:00-12:20", "01 12:20-12:40", "01 12:40-13:00"] {
      _ = assign(clinic.book(when), ann)
    }

    // Each side has three lines of work, a fee and an offset.
    let_pass(24h)
    expect lines_written(() => { _ = ann.report("01 12:00-13:00", some([2, 3, 4])) }) == 2 * 5
  })
}
