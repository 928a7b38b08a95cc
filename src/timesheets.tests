import keys
import tasks
import server/scenarios
import ./helpers {
  Person, add_client, add_interpreter, assign, issued_cents, let_pass, scheduler, with_server,
}

with scenarios
with keys.Keys, keys.KeyChecks = helpers.test_keys()

test "a timesheet is matched to each session that it overlaps" {
  with_server(() => {
    (clinic, ann, bo) = (add_client("clinic"), add_interpreter("ann"), add_interpreter("bo"))
    for when in ["01 10:00-11:00", "01 11:15-12:00"] { _ = assign(clinic.book(when), ann) }
    expect ann.report("01 10:00-11:00").text_at("code") == "not_over"
    let_pass(24h)

    expect bo.report("01 10:00-11:00").text_at("code") == "not_booked"
    expect ann.report("01 11:00-11:15").text_at("code") == "not_booked"
    expect clinic.report("01 10:00-11:00").status() == 403
    expect helpers.report_for(clinic, "01 10:00-11:00").status() == 404
    sent = ann.report("01 10:30-12:05", some([1, 2]))
    expect sent.json_at("session_ids") == "[1,2]" and sent.int_at("unbooked_minutes") == 20
  })
}

test "a minute is reported once, until its timesheet is taken back" {
  with_server(() => {
    (clinic, ann, bo) = (add_client("clinic"), add_interpreter("ann"), add_interpreter("bo"))
    _ = assign(clinic.book("01 10:00-11:00"), ann)
    let_pass(24h)

    statuses = tasks.map_index(2, i => ann.report("01 10:{i}0-11:00").status())
    expect statuses.sorted() == [201, 409]
    expect ann.report("01 10:59-11:30").text_at("code") == "already_reported"

    id = scheduler().get("/timesheets?interpreter_id={ann.id}").int_at("items.0.id")
    expect bo.http.get("/timesheets").int_at("items.size") == 0
    expect bo.http.delete("/timesheets/{id}").status() == 404
    expect ann.http.delete("/timesheets/{id}").status() == 204
    expect ann.report("01 10:59-11:30").status() == 201
  })
}

// ## A job that runs into the next one

// The school's session is 1, and the clinic's is 2.
data Morning { school: Person, clinic: Person, ann: Person, bo: Person, bos_clinic_place: Int }

// Bo had a school, and then a clinic with Ann, who has reported all of it.
fn school_then_clinic() -> Morning {
  (school, clinic) = (add_client("school"), add_client("clinic"))
  (ann, bo) = (add_interpreter("ann"), add_interpreter("bo"))
  (first, second) = (school.book("02 09:00-10:00"), clinic.book("02 10:00-12:00"))
  (_, _, bos_clinic_place) = (assign(first, bo), assign(second, ann), assign(second, bo))
  let_pass(27h)
  expect ann.report("02 10:00-12:00").status() == 201
  Morning { school, clinic, ann, bo, bos_clinic_place }
}

fn Morning.withdraw_bo(self) -> Int {
  scheduler().post("/places/{@bos_clinic_place}/withdraw", "").status()
}

test "a timesheet that runs into the next place is refused unless it names just those two" {
  with_server(() => {
    morning = school_then_clinic()
    third = morning.school.book("03 09:00-10:00")
    _ = assign(third, morning.bo)
    lists: List<List<Int>?> = [none, some([]), some([1]), some([1, 2, third])]
    for list in lists {
      own = morning.bo.report("02 09:00-10:30", list)
      for reply in [own, helpers.report_for(morning.bo, "02 09:00-10:30", list)] {
        expect reply.status() == 409 and reply.text_at("code") == "which_sessions"
        expect reply.contains("session_ids") and reply.contains("withdraw")
      }
    }

    expect morning.bo.http.get("/timesheets").int_at("items.size") == 0
    expect issued_cents(morning.clinic) == 18000 and morning.school.lines() == ""
  })
}

test "an overrun is recorded by withdrawing the interpreter from the session that they missed" {
  with_server(() => {
    morning = school_then_clinic()
    expect morning.withdraw_bo() == 204
    expect morning.bo.report("02 09:00-10:30", some([1, 2])).text_at("code") == "which_sessions"
    sent = morning.bo.report("02 09:00-10:30")
    expect sent.int_at("unbooked_minutes") == 30
    expect scheduler().get("/reports/unbooked").int_at("items.0.id") == sent.int_at("id")

    expect helpers.move_session(scheduler(), 1, "02 09:00-10:30").status() == 200
    expect issued_cents(morning.school) == 13500 and issued_cents(morning.clinic) == 18000
    expect issued_cents(morning.bo) == 13500 and issued_cents(morning.ann) == 18000
  })
}

test "someone who works both sessions names both, or sends a timesheet for each" {
  list: List<Int>? = each(some([1, 2]), some([2, 1]), some([2, 1, 2]), none)
  with_server(() => {
    morning = school_then_clinic()
    if list is none {
      for when in ["02 09:00-10:00", "02 10:00-12:00"] { _ = morning.bo.report(when) }
    } else {
      expect morning.bo.report("02 09:00-12:00", list).json_at("session_ids") == "[1,2]"
    }

    expect issued_cents(morning.school) == 9000 and issued_cents(morning.clinic) == 36000
    expect issued_cents(morning.bo) == 18000 and issued_cents(morning.ann) == 12000
  })
}

test "the other refusals come before the question of which sessions" {
  with_server(() => {
    morning = school_then_clinic()
    expect morning.bo.report("02 09:00-13:00").text_at("code") == "not_over"
    expect morning.bo.report("02 08:00-09:00", some([1])).text_at("code") == "not_booked"
    _ = morning.bo.report("02 09:00-10:00")
    expect morning.bo.report("02 09:00-10:30").text_at("code") == "already_reported"
  })
}

test "a stored timesheet counts for a place that's later assigned or moved onto it" {
  is_moved = each(false, true)
  with_server(() => {
    (school, clinic, bo) = (add_client("school"), add_client("clinic"), add_interpreter("bo"))
    _ = assign(school.book("02 09:00-10:00"), bo)
    next = clinic.book(if is_moved { "09 10:00-11:00" } else { "02 10:00-11:00" })
    let_pass(27h)
    expect bo.report("02 09:00-10:30").status() == 201
    _ = assign(next, bo)
    if is_moved {
      _ = helpers.move_session(scheduler(), next, "02 10:00-11:00")
    }

    expect clinic.lines() == "work 30 4500"
  })
}

test "when a withdrawal races a timesheet that names the session, only one of them is accepted" {
  with_server(() => {
    morning = school_then_clinic()
    statuses = simulate(only: [], () => tasks.map_index(2, i => if i == 0 {
      morning.withdraw_bo()
    } else {
      morning.bo.report("02 09:00-10:30", some([1, 2])).status()
    }))

    outcome = (statuses[0], statuses[1], issued_cents(morning.clinic))
    expect outcome == (204, 409, 18000) or outcome == (409, 201, 22500)
  })
}
