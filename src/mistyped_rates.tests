// Scenes in which a scheduler corrects the rate of a place.
import keys
import tasks
import server/db
import server/scenarios
import server/test_db
import ./helpers {
  Person, add_client, add_interpreter, assign, cancel, correct_rate, issue, issued_cents, let_pass,
  scheduler, total_cents, with_server,
}

with scenarios
with keys.Keys, keys.KeyChecks = helpers.test_keys()

data Job { id: Int, place: Int, clinic: Person, ann: Person }

// Books Ann for all of a session on March 3, whose 10:00 is 49 hours off.
fn book_ann(hourly_cents: Int, when: Str = "03 10:00-11:00") -> Job {
  (clinic, ann) = (add_client("clinic"), add_interpreter("ann"))
  id = clinic.book(when)
  Job { id, place: assign(id, ann, hourly_cents), clinic, ann }
}

fn Job.correct(self, hourly_cents: Int) {
  expect correct_rate(scheduler(), @place, hourly_cents).status() == 200
}

// The clinic's bill, and Ann's pay.
fn Job.totals(self) -> (Int, Int) { (total_cents(@clinic), total_cents(@ann)) }

// Ann has worked the first of two days at 600.
fn first_of_two_days() -> Job {
  (clinic, ann) = (add_client("clinic"), add_interpreter("ann"))
  _ = clinic.book_series(["03 10:00-11:00", "04 10:00-11:00"])
  job = Job { id: 1, place: assign(1, ann, 600), clinic, ann }
  _ = assign(2, job.ann, 600)
  let_pass(51h)
  _ = job.ann.report("03 10:00-11:00")
  expect job.totals() == (9000, 600)
  job
}

test "a correction changes that place's rate and pay, and nothing else" {
  with_server(() => {
    job = first_of_two_days()
    (places, accounts) = (scheduler().get("/places"), scheduler().get("/accounts"))
    reply = correct_rate(scheduler(), job.place, 6000)
    expect reply.status() == 200
    expect reply.body == places.json_at("items.0").replace(":600,", ":6000,")
    expect job.totals() == (9000, 6000)
    expect scheduler().get("/places").json_at("items")
      == "[{reply.body},{places.json_at("items.1")}]"

    job.correct(7000)
    expect scheduler().get("/accounts").body == accounts.body
  })
}

test "pay that was issued stands, and the difference is issued once" {
  with_server(() => {
    job = first_of_two_days()
    expect issued_cents(job.ann) == 600 and issued_cents(job.clinic) == 9000
    paths = ["/statements/1", "/statements/2"]
    before = paths.map(path => scheduler().get(path).body)

    job.correct(6000)
    expect issued_cents(job.ann) == 5400
    expect issue(job.clinic).text_at("code") == "nothing_to_issue"
    job.correct(6000)
    expect issue(job.ann).text_at("code") == "nothing_to_issue"
    expect paths.map(path => scheduler().get(path).body) == before
  })
}

test "a rate can be corrected before, during or after a session that has no timesheet yet" {
  wait = each(1h, 49h + 30m, 60h)
  with_server(() => {
    job = book_ann(600)
    let_pass(wait)
    job.correct(6000)
    expect job.totals() == (0, 0)
    let_pass(72h)
    _ = job.ann.report("03 10:00-11:00")
    expect job.totals() == (9000, 6000)
  })
}

test "a lower rate lowers the premium too, and leaves the partner and the order of the team" {
  with_server(() => {
    (job, bo) = (book_ann(60000, "03 10:00-14:00"), add_interpreter("bo"))
    _ = assign(job.id, bo, when: "03 10:00-13:00")
    let_pass(54h)
    _ = (job.ann.report("03 10:00-14:00"), bo.report("03 10:00-13:00"))
    expect job.totals() == (63000, 270000) and total_cents(bo) == 18000

    job.correct(6000)
    expect job.ann.lines() == "work 240 24000, solo_premium 60 3000"
    expect job.totals() == (63000, 27000) and total_cents(bo) == 18000
    expect helpers.team_of(job.id) == "ann 03 10:00-14:00, bo 03 10:00-13:00"
  })
}

test "correcting a replacement's rate changes what it offsets on the other session" {
  with_server(() => {
    (job, school) = (book_ann(6000), add_client("school"))
    let_pass(39h)
    _ = cancel(job.clinic.http, job.id)
    place = assign(school.book("03 10:00-11:00"), job.ann, 600)
    let_pass(12h)
    _ = job.ann.report("03 10:00-11:00")
    expect job.ann.lines() == "work 60 600, cancellation_fee 60 6000, offset 60 -600"
    expect job.totals() == (0, 6000) and total_cents(school) == 9000

    _ = correct_rate(scheduler(), place, 7200)
    expect job.ann.lines() == "work 60 7200, cancellation_fee 60 6000, offset 60 -6000"
    expect job.totals() == (0, 7200) and total_cents(school) == 9000
  })
}

test "only a scheduler corrects a rate, within the limits and on a place that's held" {
  how = each("withdraw", "release")
  with_server(() => {
    job = book_ann(600)
    for by in [job.ann, job.clinic] {
      expect correct_rate(by.http, job.place, 6000).status() == 403
    }

    for rate in [0, 10_000_001] {
      expect correct_rate(scheduler(), job.place, rate).status() == 400
    }

    expect correct_rate(scheduler(), job.place + 1, 6000).status() == 404
    for rate in [1, 10_000_000, 600] { job.correct(rate) }

    _ = scheduler().post("/places/{job.place}/{how}", "")
    for rate in [600, 6000] {
      reply = correct_rate(scheduler(), job.place, rate)
      expect reply.status() == 409 and reply.text_at("code") == "not_held"
    }
  })
}

test "a correction leaves even a bill that today's rules would make differently" {
  with_server(() => {
    job = first_of_two_days()
    with db.Pool = db.new_pool(), db.Db = test_db.of_scene() {
      db.transaction(tx => tx.execute(db.unchecked("update line set cents = cents / 2")))
    }

    bill = job.clinic.http.get("/lines").body
    job.correct(600)
    expect job.totals() == (4500, 300)
    job.correct(6000)
    expect job.totals() == (4500, 6000) and job.clinic.http.get("/lines").body == bill
  })
}

test "when two corrections race a statement, she's paid once, at the rate that's left" {
  with_server(() => {
    job = first_of_two_days()
    statuses = simulate(only: [], () => tasks.map_index(3, i => if i == 1 {
      issue(job.ann).status()
    } else {
      correct_rate(scheduler(), job.place, 6000 + i).status()
    }))

    expect statuses == [200, 201, 200]
    _ = issue(job.ann)
    rate = job.ann.http.get("/places").int_at("items.0.hourly_cents")
    expect rate is 6000 | 6002 and total_cents(job.clinic) == 9000
    expect test_db.rows("select sum(total_cents) from statement") == [["{rate}"]]
  })
}
