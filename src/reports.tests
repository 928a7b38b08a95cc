import keys
import server/scenarios
import ./helpers {
  add_client, add_interpreter, assign, cancel, let_pass, scheduler, short_time, with_server,
}

with scenarios
with keys.Keys, keys.KeyChecks = helpers.test_keys()

// Writes each of a report's items as its time and one number.
fn report(path: Str, field: Str) -> Text {
  listed = json.parse(scheduler().get("/reports/{path}").body)
  var found = List<Text>()
  for item in listed.at("items").items() {
    found.push("{short_time(item.at("time"))} {item.at(field).int()}")
  }

  found.join(", ")
}

test "unfilled places are listed with the idle interpreters who could take them" {
  with_server(() => {
    (clinic, ann, bo) = (add_client("clinic"), add_interpreter("ann"), add_interpreter("bo"))
    off = clinic.book("01 12:00-14:00")
    _ = (assign(off, ann), assign(off, bo), cancel(clinic.http, off))
    (open, _) = (clinic.book("01 13:00-15:00"), clinic.book("02 10:00-11:00"))
    expect report("unfilled", "open_places") == "01 13:00-15:00 2, 02 10:00-11:00 1"

    _ = assign(clinic.book("01 14:30-15:30"), bo)
    expect scheduler().get("/reports/unfilled").json_at("items.0.idle_interpreter_ids")
      == "[{ann.id}]"
    expect helpers.unfilled()
      == ["2 open: 01 13:00-15:00 2 [{ann.id}]", "1 open: 02 10:00-11:00 1 []"]
    _ = assign(open, ann)
    expect report("unfilled?to=2027-03-02T10:00:00Z", "open_places") == "01 13:00-15:00 1"

    let_pass(12h)
    expect report("unfilled", "open_places") == "02 10:00-11:00 1"
    expect report("unfilled?from=0000-01-01T00:00:00Z", "open_places")
      == "01 13:00-15:00 1, 02 10:00-11:00 1"
    expect clinic.http.get("/reports/unfilled").status() == 403
  })
}

test "paid idle time leaves out what's booked again or unpaid, and counts a minute once" {
  with_server(() => {
    (clinic, ann) = (add_client("clinic"), add_interpreter("ann"))
    for when in ["01 12:00-14:00", "01 13:00-15:00", "09 10:00-11:00"] {
      id = clinic.book(when)
      _ = (assign(id, ann), cancel(clinic.http, id))
    }

    expect report("idle", "minutes") == "01 12:00-15:00 180"
    _ = assign(clinic.book("01 12:30-13:30"), ann)
    expect report("idle", "minutes") == "01 12:00-12:30 30, 01 13:30-15:00 90"
    expect report("idle?from=2027-03-01T12:30:00Z", "minutes") == "01 13:30-15:00 90"
    expect report("idle?to=2027-03-01T13:30:00Z", "minutes") == "01 12:00-12:30 30"
    next = scheduler().get("/reports/idle?limit=1").text_at("next")
    expect report("idle?after={next}", "minutes") == "01 13:30-15:00 90"
  })
}

test "a stretch of paid idle time is the same whatever period it's found in" {
  with_server(() => {
    (clinic, ann) = (add_client("clinic"), add_interpreter("ann"))
    id = clinic.book("01 12:00-15:00")
    _ = (assign(id, ann), helpers.move_session(clinic.http, id, "01 13:00-14:00"))
    _ = cancel(clinic.http, id)
    expect report("idle?to=2027-03-01T12:30:00Z", "minutes") == "01 12:00-15:00 180"
    expect report("idle?from=2027-03-01T14:30:00Z", "minutes") == "01 12:00-15:00 180"

    // It now runs on until 14:00 the next day.
    rest = `{"starts_at":"2027-03-01T15:00:00Z","ends_at":"2027-03-02T14:00:00Z"}`
    next = clinic.http.post("/bookings", "\{\"title\":\"Night\",\"sessions\":[{rest}]}")
      .int_at("sessions.0.id")
    _ = (assign(next, ann), cancel(clinic.http, next))
    expect report("idle?from=2027-03-02T13:30:00Z", "minutes") == "01 12:00-14:00 1560"
  })
}

test "timesheets that differ from their bookings are listed, as is money to issue" {
  with_server(() => {
    (clinic, ann) = (add_client("clinic"), add_interpreter("ann"))
    for when in ["01 10:00-11:00", "01 12:00-13:00", "01 14:00-15:00", "09 10:00-11:00"] {
      _ = assign(clinic.book(when), ann)
    }

    let_pass(24h)
    _ = (ann.report("01 10:00-11:00"), ann.report("01 12:10-13:05"))
    expect report("unworked", "unworked_minutes") == "01 12:00-13:00 10, 01 14:00-15:00 60"
    expect report("unbooked", "unbooked_minutes") == "01 12:10-13:05 5"

    _ = helpers.issue(clinic)
    expect scheduler().get("/reports/unissued").json_at("items")
      == `[{"account_id":3,"name":"ann","role":"interpreter","total_cents":11000}]`
  })
}
