// Scenes in which a session runs over, and a scheduler records that. timesheets.tests has those
// about a timesheet that runs into the next session.
import keys
import server/scenarios
import ./helpers {
  add_client, add_interpreter, assign, give_up, issued_cents, let_pass, move_session, scheduler,
  take_off, team_of, total_cents, wait_until, with_server,
}
import ./jobs { Job, Totals, anns_place, book_ann, book_pair, bos_place }

with scenarios
with keys.Keys, keys.KeyChecks = helpers.test_keys()

test "an overrun is paid once a scheduler extends the session" {
  with_server(() => {
    (clinic, ann) = (add_client("clinic"), add_interpreter("ann"))
    id = clinic.book("01 12:00-12:30")
    _ = assign(id, ann)
    let_pass(24h)
    _ = ann.report("01 12:00-12:45")
    expect ann.lines() == "work 30 3000"
    _ = move_session(scheduler(), id, "01 12:00-12:45")
    expect ann.lines() == "work 45 4500" and clinic.lines() == "work 45 6750"
  })
}

// These are README.md's steps.
test "a mistyped extension costs only the premium if she's withdrawn from it before the cut" {
  (is_withdrawn, totals) =
    each((true, Totals { bill: 9000, ann: 9000 }), (false, Totals { bill: 117000, ann: 81000 }))
  with_server(() => {
    job = book_ann("03 10:00-10:45")
    wait_until(job.starts_at + 24h)
    expect job.ann.report("03 10:00-11:00").status() == 201
    job.move_by_scheduler("03 10:00-23:00")
    if is_withdrawn {
      expect give_up(scheduler(), "withdraw", anns_place, "03 10:00-11:00").status() == 204
    }

    expect move_session(scheduler(), job.id, "03 10:00-11:00").int_at("team_size") == 2
    expect job.totals() == totals
    if is_withdrawn {
      expect job.ann.lines() == "work 60 6000, solo_premium 60 3000"
      expect scheduler().get("/cancellations").int_at("items.size") == 0
    }
  })
}

// ## With another job to go to

test "an overrun that's refused because a partner is booked next says so" {
  with_server(() => {
    (clinic, ann, bo) = (add_client("clinic"), add_interpreter("ann"), add_interpreter("bo"))
    id = clinic.book("01 10:00-12:00")
    _ = (assign(id, ann), assign(id, bo), assign(clinic.book("01 12:00-13:00"), bo))
    let_pass(24h)
    _ = (ann.report("01 10:00-12:15"), bo.report("01 10:00-12:00"))
    expect move_session(scheduler(), id, "01 10:00-12:15").text_at("code") == "interpreter_busy"
  })
}

test "an overrun is recorded for one of a team while her partner goes on to his next job" {
  with_server(() => {
    job = book_pair("03 10:00-12:00")
    _ = assign(add_client("school").book("03 12:00-13:00"), job.bo)
    wait_until(job.starts_at + 3h)
    _ = (job.ann.report("03 10:00-12:20"), job.bo.report("03 10:00-12:00"))
    expect move_session(scheduler(), job.id, "03 10:00-12:20").text_at("code") == "interpreter_busy"

    expect helpers.move_leaving_open(scheduler(), job.id, "03 10:00-12:20").status() == 200
    expect team_of(job.id) == "ann 03 10:00-12:20, bo 03 10:00-12:00"
    expect helpers.unfilled() == ["1 open: 03 12:00-12:20 1 []"]
    expect job.totals() == Totals { bill: 39000, ann: 15000, bo: 12000 }
  })
}

// These are README.md's steps.
test "an overrun that made someone late for their next job is paid on the first" {
  with_server(() => {
    (job, school) = (book_pair("03 10:00-12:00"), add_client("school"))
    class = school.book("03 09:30-10:00")
    _ = assign(class, job.bo)
    wait_until(job.starts_at + 3h)
    expect give_up(scheduler(), "withdraw", bos_place, "03 10:20-12:00").status() == 204
    expect move_session(scheduler(), class, "03 09:30-10:20").status() == 200
    _ = (job.ann.report("03 10:00-12:00"), job.bo.report("03 09:30-12:00", some([class, job.id])))
    expect job.totals() == Totals { bill: 33000, ann: 13000, bo: 15000 }
      and total_cents(school) == 7500
  })
}

// ## After a partner was dropped

// Books Ann and Bo from 10:00 to 12:00, and cuts that to an hour with ten hours' notice, which
// drops Bo. Then it waits until this long after 10:00.
fn drop_bo(until: Duration) -> Job {
  job = book_pair("02 10:00-12:00")
  wait_until(job.starts_at - 10h)
  job.move_by_clinic("02 10:00-11:00")
  expect job.clinic.lines() == "cancellation_fee 60 9000, cancellation_fee 120 18000"
  wait_until(job.starts_at + until)
  job
}

test "recording an overrun leaves a dropped partner's fee on the bill" {
  with_server(() => {
    job = drop_bo(until: 2h)
    _ = job.ann.report("02 10:00-11:05")
    expect issued_cents(job.clinic) == 36000
    issued = job.clinic.lines()

    job.move_by_scheduler("02 10:00-11:05")
    expect job.clinic.lines() == "{issued}, work 65 9750, offset 5 -750, work -60 -9000"
    expect total_cents(job.clinic) == 36000
    expect total_cents(job.ann) == 15250 and total_cents(job.bo) == 12000

    // Ann's fee loses the five minutes that she didn't work.
    job.move_by_scheduler("02 10:00-11:10")
    expect total_cents(job.clinic) == 9750 + 7500 + 18000 and total_cents(job.bo) == 12000
  })
}

test "an extension asks for two again only if it's made before the start" {
  is_ahead = each(false, true)
  with_server(() => {
    job = drop_bo(until: if is_ahead { -1m } else { 0m })
    if is_ahead {
      job.move_by_clinic("02 10:00-11:05")
    } else {
      job.move_by_scheduler("02 10:00-11:05")
    }

    expect total_cents(job.clinic) == if is_ahead { 9000 } else { 27000 }
    expect total_cents(job.bo) == 12000
  })
}

type Return = late | absent | withdrawn

test "a dropped partner who's put back on the team has to be there" {
  how = each(Return.all)
  with_server(() => {
    job = drop_bo(until: 5m)
    job.move_by_scheduler("02 10:00-12:00")
    new_place = assign(job.id, job.bo)
    let_pass(2h)
    _ = job.ann.report("02 10:00-12:00")
    match how {
      :late => _ = job.bo.report("02 10:30-12:00")
      :absent => {}
      :withdrawn => take_off("withdraw", new_place)
    }

    expect total_cents(job.clinic) == if how == :late { 31500 } else { 18000 }
    expect total_cents(job.bo) == 12000
  })
}

test "someone who leaves the team at or after its overrun isn't counted as supplied" {
  was_dropped = each(false, true)
  with_server(() => {
    job = drop_bo(until: 5h)
    if was_dropped {
      job.move_by_scheduler("02 10:00-12:00")
      _ = assign(job.id, job.bo)
    }

    // Both are busy at the new time, so it leaves them behind.
    other = add_client("school").book("03 12:00-14:00")
    _ = (
      move_session(scheduler(), other, "02 12:00-14:00"),
      assign(other, job.ann),
      assign(other, job.bo),
    )
    job.move_by_scheduler("02 12:00-14:00")
    expect job.clinic.lines() == if was_dropped { "" } else { "cancellation_fee 120 18000" }
  })
}

test "a session that gained its second place before the start isn't changed by an overrun" {
  with_server(() => {
    job = drop_bo(until: -1m)
    job.move_by_clinic("02 10:00-11:01")
    let_pass(2h)
    _ = job.ann.report("02 10:00-11:05")
    job.move_by_scheduler("02 10:00-11:05")
    expect total_cents(job.clinic) == 18000
  })
}

test "a session that's extended and then moved ahead asks for two again" {
  with_server(() => {
    job = drop_bo(until: 0m)
    job.move_by_scheduler("02 10:00-11:05")
    let_pass(10m)
    job.move_by_scheduler("02 12:00-14:00")
    expect total_cents(job.clinic) == 18000
    _ = assign(job.id, job.cy)
    expect total_cents(job.clinic) == 36000 and total_cents(job.bo) == 12000
  })
}
