import keys
import tasks
import server/scenarios
import ./helpers { add_client, add_interpreter, assign, let_pass, scheduler, with_server }

with scenarios
with keys.Keys, keys.KeyChecks = helpers.test_keys()

test "a timesheet is matched to each session that it overlaps" {
  with_server(() => {
    (clinic, ann, bo) = (add_client("clinic"), add_interpreter("ann"), add_interpreter("bo"))
    for when in ["01 10:00-11:00", "01 11:15-12:00"] { _ = assign(clinic.book(when), ann) }
    expect ann.report("01 10:00-11:00").text_at("code") == "not_over"
    let_pass(24h)

    expect bo.report("01 10:00-11:00").text_at("code") == "not_booked"
    expect ann.report("01 11:00-11:15").text_at("code") == "not_booked"
    expect clinic.report("01 10:00-11:00").status() == 403
    sent = ann.report("01 10:30-12:05")
    expect sent.json_at("session_ids") == "[1,2]" and sent.int_at("unbooked_minutes") == 20
  })
}

test "a minute is reported once, until its timesheet is taken back" {
  with_server(() => {
    (clinic, ann, bo) = (add_client("clinic"), add_interpreter("ann"), add_interpreter("bo"))
    _ = assign(clinic.book("01 10:00-11:00"), ann)
    let_pass(24h)

    statuses = tasks.map_index(2, i => ann.report("01 10:{i}0-11:00").status())
    expect statuses.sorted() == [201, 409]
    expect ann.report("01 10:59-11:30").text_at("code") == "already_reported"

    id = scheduler().get("/timesheets?interpreter_id={ann.id}").int_at("items.0.id")
    expect bo.http.get("/timesheets").int_at("items.size") == 0
    expect bo.http.delete("/timesheets/{id}").status() == 404
    expect ann.http.delete("/timesheets/{id}").status() == 204
    expect ann.report("01 10:59-11:30").status() == 201
  })
}
