// Scenes in which a change of time would give someone back minutes that they withdrew from.
import keys
import tasks
import server/scenarios
import ./helpers {
  assign, give_up, move_session, scheduler, team_of, total_cents, wait_until, with_server,
}
import ./jobs { Job, Totals, anns_place, book_pair, bos_place }

with scenarios
with keys.Keys, keys.KeyChecks = helpers.test_keys()

// With ten hours to go, Bo withdraws from the last hour of four, and the clinic cuts that hour.
fn cut_withdrawn_hour() -> Job {
  job = book_pair("03 10:00-14:00")
  wait_until(job.starts_at - 10h)
  expect give_up(job.bo.http, "withdraw", bos_place, "03 10:00-13:00").status() == 204
  expect move_session(job.clinic.http, job.id, "03 10:00-13:00").status() == 200
  job
}

test "a withdrawn hour isn't booked again until a scheduler assigns it" {
  with_server(() => {
    job = cut_withdrawn_hour()
    reply = move_session(job.clinic.http, job.id, "03 10:00-14:00")
    expect reply.status() == 409 and reply.text_at("code") == "interpreter_busy"

    expect helpers.move_leaving_open(scheduler(), job.id, "03 10:00-14:00").status() == 200
    expect team_of(job.id) == "ann 03 10:00-14:00, bo 03 10:00-13:00"
    expect helpers.unfilled() == ["1 open: 03 13:00-14:00 1 []"] and total_cents(job.clinic) == 9000

    expect assign(job.id, job.bo, when: "03 13:00-14:00") == bos_place
    for when in ["03 10:00-13:00", "03 10:00-14:00"] {
      expect move_session(job.clinic.http, job.id, when).status() == 200
    }

    expect team_of(job.id) == "ann 03 10:00-14:00, bo 03 10:00-14:00"
    expect total_cents(job.clinic) == 18000
  })
}

test "a move leaves someone behind only if it has time that he withdrew from" {
  (when, team, bill) = each(
    ("03 13:00-16:00", "ann 03 13:00-16:00", 36000),
    ("03 14:00-17:00", "ann 03 14:00-17:00, bo 03 14:00-17:00", 63000),
  )
  with_server(() => {
    job = cut_withdrawn_hour()
    expect move_session(job.clinic.http, job.id, when).status() == 200
    expect team_of(job.id) == team and job.totals() == Totals { bill: bill, ann: 24000, bo: 18000 }
  })
}

test "a drop to one passes over the first assigned if it has time that she withdrew from" {
  with_server(() => {
    job = book_pair("03 10:00-14:00")
    wait_until(job.starts_at - 10h)
    expect give_up(job.ann.http, "withdraw", anns_place, "03 11:00-14:00").status() == 204
    for when in ["03 11:00-14:00", "03 10:30-11:30"] { job.move_by_clinic(when) }
    expect job.ann.http.get("/places").text_at("items.0.status") == "released"
    expect team_of(job.id) == "bo 03 10:30-11:30"
    expect job.totals() == Totals { bill: 58500, ann: 18000, bo: 21000 }
  })
}

test "withdrawn time is remembered on another day, and ends only where it's assigned again" {
  with_server(() => {
    job = cut_withdrawn_hour()
    _ = move_session(job.clinic.http, job.id, "10 10:00-13:00")
    _ = move_session(job.clinic.http, job.id, "03 10:00-13:00")
    _ = helpers.move_leaving_open(scheduler(), job.id, "03 10:00-13:30")
    expect assign(job.id, job.bo, when: "03 13:00-13:30") == bos_place
    expect move_session(job.clinic.http, job.id, "03 10:00-13:31").text_at("code")
      == "interpreter_busy"
  })
}

test "released time doesn't count as withdrawn, and a new place starts afresh" {
  is_new_place = each(false, true)
  with_server(() => {
    job = book_pair("03 10:00-14:00")
    _ = give_up(
      scheduler(),
      if is_new_place { "withdraw" } else { "release" },
      bos_place,
      "03 10:00-13:00",
    )
    _ = move_session(job.clinic.http, job.id, "03 10:00-13:00")
    if is_new_place {
      _ = (job.bo.http.post("/places/{bos_place}/withdraw", ""), assign(job.id, job.bo))
    }

    expect move_session(job.clinic.http, job.id, "03 10:00-14:00").status() == 200
    expect team_of(job.id) == "ann 03 10:00-14:00, bo 03 10:00-14:00"
  })
}

test "when a withdrawal races a cut, it's remembered either way" {
  with_server(() => {
    job = book_pair("03 10:00-14:00")
    statuses = simulate(only: [], () => tasks.map_index(2, i => if i == 0 {
      give_up(job.bo.http, "withdraw", bos_place, "03 10:00-12:00").status()
    } else {
      move_session(job.clinic.http, job.id, "03 10:00-13:00").status()
    }))

    expect statuses == [204, 200]
    expect move_session(job.clinic.http, job.id, "03 10:00-12:00").status() == 200
    expect move_session(job.clinic.http, job.id, "03 10:00-13:00").text_at("code")
      == "interpreter_busy"
    expect team_of(job.id) == "ann 03 10:00-12:00, bo 03 10:00-12:00"
  })
}
