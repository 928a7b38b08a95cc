import server/access_test { Customer }
import server/scenarios
import ./helpers { add_client, add_interpreter, assign, scheduler, span_json, with_server }

with scenarios
with keys.Keys, keys.KeyChecks = helpers.test_keys()

// A client and an interpreter, with one of everything between them.
fn set_up(name: Str) -> Customer {
  (client, interpreter) = (add_client(name), add_interpreter("{name} signs"))
  _ = scheduler()
    .post("/accounts", json.object().put("name", name).put("role", "scheduler").finish())
  times = span_json("01 06:00-08:00")
  past = scheduler()
    .post("/bookings", "\{\"client_id\":{client.id},\"title\":\"{name}\",\"sessions\":[{times}]}")
  _ = assign(past.int_at("sessions.0.id"), interpreter)
  _ = interpreter.report("01 06:00-07:00")

  series = client.book_series(["02 10:00-11:00", "03 10:00-11:00"])
  (first, second) = (series.int_at("sessions.0.id"), series.int_at("sessions.1.id"))
  (_, place) = (assign(first, interpreter), assign(second, interpreter, when: "03 10:00-10:55"))
  _ = helpers.correct_rate(scheduler(), place, 6500)
  _ = helpers.give_up(interpreter.http, "withdraw", place, "03 10:00-10:50")
  _ = helpers.give_up(scheduler(), "release", place, "03 10:00-10:40")
  _ = helpers.move_leaving_open(client.http, first, "02 10:00-10:30", leave_open: false)
  _ = (helpers.issue(client), helpers.issue(interpreter))

  Customer {
    people: [client.http, interpreter.http],
    staff: [scheduler()],
    staff_only: [
      "POST PUT /accounts/*",
      "PUT /terms",
      "/sessions/:id/places",
      "/places/:id/rate",
      "/places/:id/release",
      "/cancellations/:id/waive",
      "POST /statements",
      "/reports/*",
    ],
  }
}

// This finds each route by itself, and fails if one customer can see or change another's data.
test "each route keeps customers apart" {
  set_time_limit(10m)
  access_test.run(with_server, set_up, [:shared("GET /terms")])
}

// The test above can't judge these lists, since they have no text.
test "only its interpreter and schedulers see a place, a timesheet or a cancellation" {
  with_server(() => {
    (own, other) = (set_up("ann"), set_up("bo"))
    for (path, count) in [("/places", 3), ("/timesheets", 1), ("/cancellations", 2)] {
      expect own.people[0].get(path).int_at("items.size") == 0
      expect own.people[1].get(path).int_at("items.size") == count
      expect own.people[1].get("{path}?interpreter_id=3").int_at("items.size") == count
      expect other.people[1].get("{path}?interpreter_id=3").int_at("items.size") == 0
      expect scheduler().get(path).int_at("items.size") == 2 * count
    }
  })
}
