import keys
import tasks
import server/scenarios
import server/test_db
import ./helpers {
  Person, add_client, add_interpreter, assign, cancel, let_pass, scheduler, summary, total_cents,
  wait_until, with_server,
}
import ./jobs { Job, book_ann }

with scenarios
with keys.Keys, keys.KeyChecks = helpers.test_keys()

// Issues a statement, and returns it as its owner sees it.
fn next_statement(owner: Person) -> Text {
  seen = owner.http.get("/statements/{helpers.issue(owner).int_at("id")}")
  "{seen.text_at("kind")} {seen.int_at("total_cents")}: {summary(seen.json_at("lines.items"))}"
}

test "a fee that's been billed is credited when the time is worked for someone else" {
  with_server(() => {
    (clinic, school, ann) = (add_client("clinic"), add_client("school"), add_interpreter("ann"))
    id = clinic.book("01 12:00-13:00")
    _ = (assign(id, ann), cancel(clinic.http, id))
    expect next_statement(clinic) == "bill 9000: cancellation_fee 60 9000"
    expect next_statement(ann) == "pay 6000: cancellation_fee 60 6000"
    first_bill = clinic.http.get("/statements/1")
    expect first_bill.text_at("lines.items.0.interpreter") == "ann"
    expect first_bill.text_at("lines.items.0.title") == "clinic's class"

    _ = assign(school.book("01 12:30-13:30"), ann)
    let_pass(24h)
    _ = ann.report("01 12:30-13:30")
    expect next_statement(clinic) == "credit -4500: offset 30 -4500"
    expect next_statement(ann) == "pay 3000: work 60 6000, offset 30 -3000"
    expect helpers.issue(clinic).text_at("code") == "nothing_to_issue"

    expect clinic.http.get("/statements/1").body == first_bill.body
    expect clinic.http.get("/statements").int_at("items.size") == 2
    expect school.http.get("/statements/1").status() == 404
    expect clinic.http.post("/statements", `{"account_id":2}`).status() == 403
  })
}

test "a corrected timesheet reverses the line that was billed" {
  with_server(() => {
    (clinic, ann) = (add_client("clinic"), add_interpreter("ann"))
    _ = assign(clinic.book("01 12:00-13:00"), ann)
    let_pass(24h)
    _ = ann.report("01 12:00-13:00")
    expect next_statement(clinic) == "bill 9000: work 60 9000"

    _ = (scheduler().delete("/timesheets/1"), ann.report("01 12:10-13:00"))
    expect next_statement(clinic) == "credit -1500: work 50 7500, work -60 -9000"
    expect next_statement(ann) == "pay 5000: work 50 5000"
  })
}

// Issues statements to the clinic, Ann and Bo, and returns the kind and total of each.
fn next_statements(job: Job) -> List<Text> {
  [job.clinic, job.ann, job.bo].map(owner => {
    issued = helpers.issue(owner)
    "{issued.text_at("kind")} {issued.int_at("total_cents")}"
  })
}

test "a partner's premium is taken back while a timesheet is deleted, and paid again after" {
  with_server(() => {
    job = book_ann("03 10:00-14:00")
    _ = assign(job.id, job.bo, when: "03 10:00-11:00")
    wait_until(job.starts_at + 24h)
    _ = job.ann.report("03 10:00-14:00")
    timesheet = job.bo.report("03 10:00-11:00").int_at("id")
    expect next_statements(job) == ["bill 45000", "pay 33000", "pay 6000"]

    expect job.bo.http.delete("/timesheets/{timesheet}").status() == 204
    expect next_statements(job) == ["credit -9000", "pay -9000", "pay -6000"]
    _ = job.bo.report("03 10:00-11:00")
    expect next_statements(job) == ["bill 9000", "pay 9000", "pay 6000"]
  })
}

test "a line is billed once, when two schedulers issue while a timesheet comes in" {
  with_server(() => {
    (clinic, ann) = (add_client("clinic"), add_interpreter("ann"))
    _ = assign(clinic.book("01 12:00-13:00"), ann)
    let_pass(24h)
    _ = ann.report("01 12:00-12:30")

    statuses = tasks.map_index(3, i => {
      if i == 1 { ann.report("01 12:30-13:00").status() } else { helpers.issue(clinic).status() }
    })

    expect statuses[1] == 201 and statuses.all(status => status is 201 | 409)
    _ = helpers.issue(clinic)
    expect test_db.rows("select sum(total_cents) from statement") == [["9000"]]
  })
}

// Sends both requests under the same keys each time, and returns the second's reply.
fn cancel_and_bill(client: Person, session_id: Int) -> scenarios.Reply {
  _ = cancel(client.http.with_header("idempotency-key", "cancel"), session_id)
  scheduler()
    .with_header("idempotency-key", "bill")
    .post("/statements", "\{\"account_id\":{client.id}}")
}

test "whatever fails, a retried cancellation is billed once" {
  set_time_limit(5m)
  with_server(() => {
    (clinic, ann) = (add_client("clinic"), add_interpreter("ann"))
    id = clinic.book("01 12:00-13:00")
    _ = assign(id, ann)
    _ = simulate(() => cancel_and_bill(clinic, id))
    expect cancel_and_bill(clinic, id).status() == 201
    expect test_db.rows("select total_cents from statement") == [["9000"]]
    expect ann.lines() == "cancellation_fee 60 6000"
  })
}
