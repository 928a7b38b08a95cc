// Scenes in which interpreters share out a session's hours, from assigning them to the money.
import keys
import server/scenarios
import ./helpers {
  Person, add_client, add_interpreter, assign, let_pass, move_session, scheduler, team_of,
  total_cents, with_server,
}

with scenarios
with keys.Keys, keys.KeyChecks = helpers.test_keys()

data Job { id: Int, clinic: Person, ann: Person, bo: Person, cy: Person }

// Books Ann for all of a session on March 3, whose 10:00 is 49 hours off. Her place is number 1.
fn book_ann(when: Str = "03 10:00-14:00") -> Job {
  clinic = add_client("clinic")
  (ann, bo, cy) = (add_interpreter("ann"), add_interpreter("bo"), add_interpreter("cy"))
  id = clinic.book(when)
  _ = assign(id, ann)
  Job { id, clinic, ann, bo, cy }
}

// The clinic's bill, and then Ann's, Bo's and Cy's pay.
fn Job.totals(self) -> (Int, Int, Int, Int) {
  (total_cents(@clinic), total_cents(@ann), total_cents(@bo), total_cents(@cy))
}

// Ann has 10:00 to 14:00, and Bo hands over to Cy at 12:00.
fn book_halves() -> Job {
  job = book_ann()
  _ = (
    assign(job.id, job.bo, when: "03 10:00-12:00"),
    assign(job.id, job.cy, when: "03 12:00-14:00"),
  )
  job
}

test "canceling gives each place the notice to its own start" {
  with_server(() => {
    job = book_halves()
    let_pass(26h)
    expect helpers.cancel(job.clinic.http, job.id).status() == 200
    expect job.totals() == (63000, 24000, 12000, 6000)
  })
}

test "a move, a shift and a cut each take just what they have to from each place" {
  (when, team, totals) = each(
    ("10 10:00-14:00", "ann 10 10:00-14:00", (63000, 24000, 12000, 6000)),
    (
      "03 11:00-15:00",
      "ann 03 11:00-15:00, bo 03 11:00-12:00, cy 03 12:00-15:00",
      (18000, 6000, 6000, 0),
    ),
    ("03 11:30-12:30", "ann 03 11:30-12:30", (54000, 18000, 12000, 6000)),
  )
  with_server(() => {
    job = book_halves()
    let_pass(26h)
    expect move_session(job.clinic.http, job.id, when).status() == 200
    expect team_of(job.id) == team and job.totals() == totals
  })
}

test "an early end needs no timesheet from a substitute whose place hadn't begun" {
  with_server(() => {
    job = book_halves()
    let_pass(50h + 45m)
    _ = job.ann.report("03 10:00-11:30")
    expect move_session(scheduler(), job.id, "03 10:00-11:30").text_at("code")
      == "timesheet_missing"

    _ = job.bo.report("03 10:00-11:30")
    expect move_session(scheduler(), job.id, "03 10:00-11:30").status() == 200
    expect scheduler().get("/places?interpreter_id={job.cy.id}").text_at("items.0.status")
      == "released"
    expect job.totals() == (72000, 24000, 12000, 12000)
  })
}

test "an early end needs no timesheet for a place that it leaves whole" {
  with_server(() => {
    job = book_halves()
    let_pass(53h)
    _ = (job.ann.report("03 10:00-13:00"), job.cy.report("03 12:00-13:00"))
    expect move_session(scheduler(), job.id, "03 10:00-13:00").status() == 200
    expect job.totals() == (54000, 24000, 0, 12000)
  })
}
