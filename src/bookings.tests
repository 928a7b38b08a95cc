import keys
import server/scenarios
import ./helpers { add_client, add_interpreter, scheduler, span_json, with_server }

with scenarios
with keys.Keys, keys.KeyChecks = helpers.test_keys()

test "a series has its sessions in order, and the longer ones need two" {
  with_server(() => {
    (clinic, school) = (add_client("clinic"), add_client("school"))
    booked = clinic.book_series(["09 10:00-11:01", "02 10:00-11:00"])
    expect booked.status() == 201 and booked.int_at("hourly_cents") == 9000
    expect booked.text_at("sessions.0.time.starts_at") == "2027-03-02T10:00:00.000Z"
    expect booked.int_at("sessions.0.team_size") == 1 and booked.int_at("sessions.1.team_size") == 2

    expect clinic.http.get("/bookings/1").body == booked.body
    expect clinic.http.get("/sessions?from=2027-03-02T11:00:00Z").int_at("items.size") == 1
    expect clinic.http.get("/sessions?to=2027-03-02T10:00:00Z").int_at("items.size") == 0
    next = clinic.http.get("/sessions?limit=1").text_at("next")
    expect clinic.http.get("/sessions?after={next}").int_at("items.0.team_size") == 2
    expect school.http.get("/bookings/1").status() == 404
    expect school.http.get("/bookings").int_at("items.size") == 0
    expect school.http.get("/sessions").int_at("items.size") == 0
  })
}

test "a client books only for itself and in the future, unlike a scheduler" {
  with_server(() => {
    (clinic, school, ann) = (add_client("clinic"), add_client("school"), add_interpreter("ann"))
    expect clinic.book_series([]).status() == 400
    expect clinic.book_series(["02 11:00-10:00"]).status() == 400
    expect clinic.book_series(["02 10:00-11:00", "01 08:00-10:00"]).text_at("code") == "started"
    expect ann.book_series(["02 10:00-11:00"]).status() == 403

    rest = `"title":"Call","sessions":[` + span_json("01 08:00-10:00") + "]}"
    expect school.http.post("/bookings", "\{\"client_id\":{clinic.id},{rest}").status() == 403
    expect scheduler().post("/bookings", "\{{rest}").status() == 400
    expect scheduler().post("/bookings", "\{\"client_id\":{ann.id},{rest}").status() == 404
    expect scheduler().post("/bookings", "\{\"client_id\":{clinic.id},{rest}").status() == 201
    expect clinic.http.get("/sessions").int_at("items.size") == 1
  })
}

test "new terms and rates apply only to new bookings" {
  with_server(() => {
    clinic = add_client("clinic")
    before = clinic.book_series(["02 10:00-11:30"])
    changed = `{"cancellation":[],"team_over_minutes":90,"solo_premium_percent":10}`
    expect clinic.http.put("/terms", changed).status() == 403
    expect scheduler().put("/terms", changed).status() == 200
    expect clinic.http.get("/terms").body == changed
    _ = scheduler().put("/accounts/{clinic.id}/rate", `{"hourly_cents":100}`)

    after = clinic.book_series(["02 10:00-11:30"])
    expect after.int_at("sessions.0.team_size") == 1 and after.int_at("hourly_cents") == 100
    expect clinic.http.get("/bookings/1").body == before.body
  })
}

test "the longest series is accepted when its JSON is laid out for reading" {
  with_server(() => {
    session = """
              \{
                  "starts_at": "2027-03-02T10:00:00.000000-05:00",
                  "ends_at": "2027-03-02T11:00:00.000000-05:00"
              }
      """
    (clinic, sessions) = (add_client("clinic"), List.filled(500, session).join(",\n"))
    booked = clinic.http.post("/bookings", "\{\"title\": \"Term\", \"sessions\": [\n{sessions}\n]}")
    expect booked.status() == 201 and booked.int_at("sessions.size") == 500
  })
}
