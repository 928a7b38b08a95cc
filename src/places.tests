import keys
import tasks
import server/scenarios
import ./helpers { add_client, add_interpreter, assign, scheduler, try_assign, with_server }

with scenarios
with keys.Keys, keys.KeyChecks = helpers.test_keys()

test "a session takes no more than its team, and an interpreter one session at a time" {
  with_server(() => {
    (clinic, ann, bo) = (add_client("clinic"), add_interpreter("ann"), add_interpreter("bo"))
    (short, long) = (clinic.book("02 10:00-11:00"), clinic.book("02 10:59-13:00"))
    expect try_assign(short, clinic).status() == 404
    expect try_assign(short, ann).status() == 201
    expect try_assign(short, bo).text_at("code") == "team_full"
    expect try_assign(long, ann).text_at("code") == "interpreter_busy"
    expect try_assign(long, bo).status() == 201
    expect try_assign(long, bo).text_at("code") == "interpreter_busy"
    expect try_assign(clinic.book("02 11:00-12:00"), ann).status() == 201
    expect clinic.http.get("/sessions").json_at("items.1.interpreter_ids") == "[{bo.id}]"
  })
}

test "an interpreter sees their own sessions and terms, and neither side sees the other's rate" {
  with_server(() => {
    (clinic, ann, bo) = (add_client("clinic"), add_interpreter("ann"), add_interpreter("bo"))
    _ = assign(
      clinic.book_series(["02 10:00-11:00", "09 10:00-11:00"]).int_at("sessions.0.id"),
      ann,
      7000,
    )
    seen = ann.http.get("/bookings/1")
    expect seen.int_at("sessions.size") == 1 and seen.int_at("terms.cancellation.size") == 2
    expect not seen.contains("hourly_cents")
    expect ann.http.get("/places").int_at("items.0.hourly_cents") == 7000
    expect clinic.http.get("/places").int_at("items.size") == 0
    expect bo.http.get("/places?interpreter_id={ann.id}").int_at("items.size") == 0
    expect bo.http.get("/bookings/1").status() == 404
    expect bo.http.post("/sessions/2/places", "\{\"interpreter_id\":{bo.id}}").status() == 403
  })
}

test "when schedulers race, one place goes to one interpreter" {
  with_server(() => {
    (clinic, people) = (add_client("clinic"), [add_interpreter("ann"), add_interpreter("bo")])
    ids = [clinic.book("02 10:00-11:00"), clinic.book("02 10:30-11:30")]
    statuses = tasks.map_index(4, i => try_assign(ids[i / 2], people[i % 2]).status())
    expect statuses.sorted() == [201, 201, 409, 409]
    places = scheduler().get("/places")
    expect places.int_at("items.0.session_id") != places.int_at("items.1.session_id")
    expect places.int_at("items.0.interpreter_id") != places.int_at("items.1.interpreter_id")
  })
}

test "a session shows its held places in the order first assigned" {
  with_server(() => {
    (clinic, ann, bo) = (add_client("clinic"), add_interpreter("ann"), add_interpreter("bo"))
    id = clinic.book("02 10:00-14:00")
    expect clinic.http.get("/bookings/1").json_at("sessions.0.team") == "[]"
    (bos, _) = (assign(id, bo), assign(id, ann))
    expect helpers.team_of(id) == "bo 02 10:00-14:00, ann 02 10:00-14:00"

    _ = scheduler().post("/places/{bos}/withdraw", "")
    seen = clinic.http.get("/sessions")
    expect seen.json_at("items.0.team")
      == "[\{\"interpreter_id\":{ann.id},\"time\":{seen.json_at("items.0.time")}}]"
  })
}

// ## Part of a session

test "a place may have part of a session, and is refused for the first reason that applies" {
  with_server(() => {
    (clinic, ann, bo) = (add_client("clinic"), add_interpreter("ann"), add_interpreter("bo"))
    (id, other) = (clinic.book("02 10:00-11:00"), clinic.book("02 10:20-10:40"))
    _ = (assign(id, ann, when: "02 10:00-10:30"), assign(other, bo))
    for (when, code) in [
      ("02 09:59-10:30", "not_within"),
      ("02 10:29-11:01", "not_within"),
      ("02 10:29-11:00", "team_full"),
      ("02 10:39-11:00", "interpreter_busy"),
    ] {
      expect try_assign(id, bo, when: when).text_at("code") == code
    }

    _ = assign(id, bo, when: "02 10:40-11:00")
    expect helpers.team_of(id) == "ann 02 10:00-10:30, bo 02 10:40-11:00"
    _ = helpers.cancel(clinic.http, id)
    expect try_assign(id, bo, when: "02 09:59-10:30").text_at("code") == "canceled"
  })
}

test "a session takes ten places, and any of them can still be lengthened at its own rate" {
  with_server(() => {
    id = add_client("clinic").book("02 10:00-11:00")
    people = List.filled_by(11, i => add_interpreter("number {i}"))
    for i in 0..10 { _ = assign(id, people[i], 7000, "02 10:1{i}-10:{11 + i}") }
    expect try_assign(id, people[10], when: "02 10:20-11:00").text_at("code") == "team_full"

    longer = try_assign(id, people[9], when: "02 10:20-11:00")
    expect longer.status() == 201 and longer.int_at("id") == 10
    expect longer.int_at("hourly_cents") == 7000
    expect try_assign(id, people[0], when: "02 10:00-10:10").int_at("id") == 1
    expect helpers.unfilled() == []
  })
}

test "when schedulers race for parts of a session, each minute goes to one interpreter" {
  with_server(() => {
    id = add_client("clinic").book("02 10:00-11:00")
    people = List.filled_by(4, i => add_interpreter("number {i}"))
    times = ["02 10:00-10:30", "02 10:00-10:30", "02 10:30-11:00", "02 10:30-11:00"]
    statuses = tasks.map_index(4, i => try_assign(id, people[i], when: times[i]).status())
    expect statuses[0] + statuses[1] == 201 + 409 and statuses[2] + statuses[3] == 201 + 409
    expect helpers.unfilled() == []
  })
}
