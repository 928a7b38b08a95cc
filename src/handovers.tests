// Scenes in which interpreters share out a session's hours, from assigning them to the money.
import json
import keys
import tasks
import server/scenarios
import ./helpers {
  add_client, assign, give_up, let_pass, move_session, scheduler, team_of, total_cents, try_assign,
  wait_until, with_server,
}
import ./jobs { Job, Totals, anns_place, book_ann, book_pair, bos_place }

with scenarios
with keys.Keys, keys.KeyChecks = helpers.test_keys()

// Ann has 10:00 to 14:00, and Bo hands over to Cy at 12:00.
fn book_halves() -> Job {
  job = book_ann("03 10:00-14:00")
  _ = (
    assign(job.id, job.bo, when: "03 10:00-12:00"),
    assign(job.id, job.cy, when: "03 12:00-14:00"),
  )
  job
}

test "canceling gives each place the notice to its own start" {
  with_server(() => {
    job = book_halves()
    wait_until(job.starts_at - 23h)
    expect helpers.cancel(job.clinic.http, job.id).status() == 200
    expect job.totals() == Totals { bill: 63000, ann: 24000, bo: 12000, cy: 6000 }
  })
}

test "a move, a shift and a cut each take just what they have to from each place" {
  (when, team, totals) = each(
    (
      "10 10:00-14:00",
      "ann 10 10:00-14:00",
      Totals { bill: 63000, ann: 24000, bo: 12000, cy: 6000 },
    ),
    (
      "03 11:00-15:00",
      "ann 03 11:00-15:00, bo 03 11:00-12:00, cy 03 12:00-15:00",
      Totals { bill: 18000, ann: 6000, bo: 6000 },
    ),
    (
      "03 11:30-12:30",
      "ann 03 11:30-12:30",
      Totals { bill: 54000, ann: 18000, bo: 12000, cy: 6000 },
    ),
  )
  with_server(() => {
    job = book_halves()
    wait_until(job.starts_at - 23h)
    expect move_session(job.clinic.http, job.id, when).status() == 200
    expect team_of(job.id) == team and job.totals() == totals
  })
}

test "an early end needs no timesheet from a substitute whose place hadn't begun" {
  with_server(() => {
    job = book_halves()
    wait_until(job.starts_at + 1h + 45m)
    _ = job.ann.report("03 10:00-11:30")
    expect move_session(scheduler(), job.id, "03 10:00-11:30").text_at("code")
      == "timesheet_missing"

    _ = job.bo.report("03 10:00-11:30")
    expect move_session(scheduler(), job.id, "03 10:00-11:30").status() == 200
    expect scheduler().get("/places?interpreter_id={job.cy.id}").text_at("items.0.status")
      == "released"
    expect job.totals() == Totals { bill: 72000, ann: 24000, bo: 12000, cy: 12000 }
  })
}

test "the fee of a substitute whose place hadn't begun waits until a scheduler cuts the session" {
  with_server(() => {
    job = book_halves()
    wait_until(job.starts_at - 10h)
    _ = move_session(job.clinic.http, job.id, "03 10:00-13:00")
    let_pass(24h)
    _ = (job.ann.report("03 10:00-11:30"), job.bo.report("03 10:00-11:30"))
    expect job.totals() == Totals { bill: 36000, ann: 15000, bo: 9000, cy: 6000 }

    expect move_session(scheduler(), job.id, "03 10:00-11:30").status() == 200
    expect job.totals() == Totals { bill: 72000, ann: 24000, bo: 12000, cy: 12000 }
  })
}

test "an early end needs no timesheet for a place that it leaves whole" {
  with_server(() => {
    job = book_halves()
    wait_until(job.starts_at + 4h)
    _ = (job.ann.report("03 10:00-13:00"), job.cy.report("03 12:00-13:00"))
    expect move_session(scheduler(), job.id, "03 10:00-13:00").status() == 200
    expect job.totals() == Totals { bill: 54000, ann: 24000, cy: 12000 }
  })
}

// ## Giving up part of a place

// Bo falls ill, and Cy takes over half an hour after he leaves. Returns Cy's place.
fn Job.hand_over(self) -> Int {
  wait_until(@starts_at + 45m)
  expect give_up(@bo.http, "withdraw", bos_place, "03 10:00-10:30").text_at("code") == "started"
  expect give_up(@bo.http, "withdraw", bos_place, "03 09:00-11:00").text_at("code") == "not_within"
  expect give_up(@bo.http, "withdraw", bos_place, "03 10:00-11:00").status() == 204

  expect try_assign(@id, @cy).text_at("code") == "team_full"
  expect try_assign(@id, @cy, when: "03 10:59-14:00").text_at("code") == "team_full"
  expect try_assign(@id, @cy, when: "03 11:30-14:01").text_at("code") == "not_within"
  place = assign(@id, @cy, when: "03 11:30-14:00")
  expect team_of(@id) == "ann 03 10:00-14:00, bo 03 10:00-11:00, cy 03 11:30-14:00"
  expect helpers.unfilled() == ["1 open: 03 11:00-11:30 1 []"]

  let_pass(4h)
  _ = (@ann.report("03 10:00-14:00"), @bo.report("03 10:00-11:00"))
  expect @totals() == Totals { bill: 45000, ann: 24000, bo: 6000 }
  _ = @cy.report("03 11:30-14:00")
  place
}

test "a substitute is paid for his hours, and the premium is only for the gap before them" {
  with_server(() => {
    job = book_pair("03 10:00-14:00")
    _ = job.hand_over()
    expect job.totals() == Totals { bill: 67500, ann: 25500, bo: 6000, cy: 15000 }
    expect scheduler().get("/reports/unworked").int_at("items.size") == 0
  })
}

test "a substitute who came early has his place lengthened" {
  with_server(() => {
    job = book_pair("03 10:00-14:00")
    cys_place = job.hand_over()
    expect give_up(scheduler(), "withdraw", bos_place, "03 10:00-10:30").text_at("code") == "worked"
    expect try_assign(job.id, job.cy, when: "03 11:10-11:20").text_at("code") == "interpreter_busy"
    expect try_assign(job.id, job.cy, 6000, "03 11:20-11:30").text_at("code") == "interpreter_busy"

    longer = try_assign(job.id, job.cy, when: "03 11:20-11:30")
    expect longer.int_at("id") == cys_place
    expect helpers.short_time(json.parse(longer.body).at("time")) == "03 11:20-14:00"
    _ = job.cy.report("03 11:20-11:30")
    expect job.totals() == Totals { bill: 69000, ann: 25000, bo: 6000, cy: 16000 }
    expect helpers.unfilled() == ["1 open: 03 11:00-11:20 1 []"]
  })
}

test "the agency pays for the part that it releases, and other work in that part offsets it" {
  with_server(() => {
    (job, school) = (book_pair("03 10:00-14:00"), add_client("school"))
    wait_until(job.starts_at - 10h)
    expect give_up(scheduler(), "release", bos_place, "03 10:00-12:00").status() == 204
    expect total_cents(job.bo) == 12000 and job.clinic.lines() == ""
    idle = json.parse(scheduler().get("/reports/idle").body)
    expect idle.at("items").items().map(it => helpers.short_time(it.at("time")))
      == ["03 12:00-14:00"]
    expect helpers.unfilled() == ["1 open: 03 12:00-14:00 1 [{job.bo.id}]"]
    expect scheduler().get("/reports/unfilled").json_at("items.0.idle_interpreter_ids") == "[]"

    _ = assign(school.book("03 12:30-13:30"), job.bo)
    let_pass(24h)
    _ = (
      job.ann.report("03 10:00-14:00"),
      job.bo.report("03 10:00-12:00"),
      job.bo.report("03 12:30-13:30"),
    )
    expect job.totals() == Totals { bill: 54000, ann: 30000, bo: 24000 }
      and total_cents(school) == 9000
    expect job.bo.lines().contains("offset 60 -6000")
  })
}

test "the agency takes over only the fees that adjoin the time given up" {
  with_server(() => {
    job = book_pair("03 09:00-15:00")
    wait_until(job.starts_at - 9h)
    _ = move_session(job.clinic.http, job.id, "03 10:00-14:00")
    _ = give_up(scheduler(), "withdraw", bos_place, "03 10:00-11:00")
    _ = assign(job.id, job.cy, when: "03 11:00-14:00")
    let_pass(24h)
    _ = (
      job.ann.report("03 10:00-14:00"),
      job.bo.report("03 10:00-11:00"),
      job.cy.report("03 11:00-14:00"),
    )

    fees = job.bo.http.get("/cancellations")
    expect fees.text_at("items.0.payer") == "client" and fees.text_at("items.1.payer") == "agency"
    expect job.totals() == Totals { bill: 99000, ann: 36000, bo: 18000, cy: 18000 }
  })
}

test "two who take turns aren't the team that a dropped partner's fee needs" {
  with_server(() => {
    job = book_pair("03 10:00-14:00")
    wait_until(job.starts_at - 10h)
    for when in ["03 10:00-11:00", "03 10:00-12:00"] {
      _ = move_session(job.clinic.http, job.id, when)
    }

    _ = give_up(scheduler(), "withdraw", anns_place, "03 10:00-11:55")
    _ = assign(job.id, job.cy, when: "03 11:55-12:00")
    expect total_cents(job.clinic) == 0

    let_pass(24h)
    _ = (job.ann.report("03 10:00-11:55"), job.cy.report("03 11:55-12:00"))
    expect job.totals() == Totals { bill: 18000, ann: 29750, bo: 24000, cy: 750 }
  })
}

test "keeping everything changes nothing, even once it's worked" {
  how = each("withdraw", "release")
  with_server(() => {
    job = book_pair("03 10:00-14:00")
    wait_until(job.starts_at - 10h)
    _ = move_session(job.clinic.http, job.id, "03 10:00-12:00")
    let_pass(24h)
    _ = job.bo.report("03 10:00-12:00")
    before = helpers.all_rows()
    by = if how == "withdraw" { job.bo.http } else { scheduler() }
    expect give_up(by, how, bos_place, "03 10:00-12:00").status() == 204
    expect helpers.all_rows() == before
  })
}

test "a body that can't be read gives up nothing, and one with nothing to keep gives up all" {
  (how, whole) = (each("withdraw", "release"), each("\{}", "null", `{"keep":null}`))
  with_server(() => {
    (job, half) = (book_pair("03 10:00-14:00"), helpers.span_json("03 10:00-12:00"))
    for body in [half, "\{\"time\":{half}}", "\{\"keep\":{half}", `{"keep":{}}`] {
      expect scheduler().post("/places/{bos_place}/{how}", body).status() == 400
    }

    expect scheduler().post("/places/{bos_place}/{how}", whole).status() == 204
    expect team_of(job.id) == "ann 03 10:00-14:00"
  })
}

test "releasing a place's first hours doesn't buy longer notice for the rest" {
  with_server(() => {
    job = book_pair("03 10:00-14:00")
    wait_until(job.starts_at - 23h)
    _ = give_up(scheduler(), "release", bos_place, "03 12:00-14:00")
    _ = helpers.cancel(job.clinic.http, job.id)
    expect job.totals() == Totals { bill: 54000, ann: 24000, bo: 24000 }
  })
}

test "when a handover races a client's extension, no minute has too many" {
  with_server(() => {
    job = book_pair("03 10:00-14:00")
    statuses = simulate(only: [], () => tasks.map_index(3, i => match i {
      0 => give_up(job.bo.http, "withdraw", bos_place, "03 10:00-11:00").status()
      1 => try_assign(job.id, job.cy, when: "03 11:00-14:00").status()
      else => move_session(job.clinic.http, job.id, "03 10:00-15:00").status()
    }))

    expect statuses[0] == 204 and statuses[1] is 201 | 409 and statuses[2] == 200
    cys: List<Text> = if statuses[1] == 409 {
      [""]
    } else {
      [", cy 03 11:00-14:00", ", cy 03 11:00-15:00"]
    }

    expect cys.any(cy => team_of(job.id) == "ann 03 10:00-15:00, bo 03 10:00-11:00{cy}")
  })
}

test "when a substitute races a cut that needs one, he's either refused or released with his fee" {
  with_server(() => {
    job = book_pair("03 10:00-14:00")
    _ = give_up(job.bo.http, "withdraw", bos_place, "03 10:00-11:00")
    wait_until(job.starts_at - 10h)
    statuses = simulate(only: [], () => tasks.map_index(2, i => if i == 0 {
      try_assign(job.id, job.cy, when: "03 11:00-12:00").status()
    } else {
      move_session(job.clinic.http, job.id, "03 11:00-12:00").status()
    }))

    expect team_of(job.id) == "ann 03 11:00-12:00" and statuses[1] == 200
    expect [(201, 6000), (409, 0)].has((statuses[0], total_cents(job.cy)))
  })
}
