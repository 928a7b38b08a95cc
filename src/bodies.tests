// Scenes in which a write is sent something that it doesn't take.
import keys
import server/scenarios { Reply }
import ./helpers {
  add_client, add_interpreter, all_rows, cancel, scheduler, span_json, total_cents, wait_until,
  with_server,
}
import ./jobs { book_ann, book_pair }

with scenarios
with keys.Keys, keys.KeyChecks = helpers.test_keys()

test "canceling or waiving refuses a body that asks for only a part" {
  with_server(() => {
    job = book_pair("03 10:00-14:00")
    wait_until(job.starts_at - 10h)

    before = all_rows()
    for body in ["\{\"keep\":{span_json("03 10:00-13:00")}}", "the last hour"] {
      expect job.clinic.http.post("/sessions/{job.id}/cancel", body).status() == 400
    }

    expect job.clinic.http.post("/bookings/1/cancel", "\{\"session_ids\":[{job.id}]}").status()
      == 400
    expect all_rows() == before and job.clinic.lines() == ""

    expect job.clinic.http.post("/sessions/{job.id}/cancel", "\{}").status() == 200
    expect total_cents(job.clinic) == 72000
    expect scheduler().post("/cancellations/1/waive", `{"percent": 50}`).status() == 400
    expect total_cents(job.clinic) == 72000
    expect scheduler().post("/cancellations/1/waive", "").status() == 200
    expect total_cents(job.clinic) == 36000
  })
}

test "a body that isn't taken gets 400 even from someone who may not cancel the session" {
  with_server(() => {
    (job, school) = (book_ann("03 10:00-11:00"), add_client("school"))
    wait_until(job.starts_at - 10h)

    before = all_rows()
    (path, keep) = ("/sessions/{job.id}/cancel", "\{\"keep\":{span_json("03 10:00-10:30")}}")
    for (by, refusal) in [(school, 404), (job.ann, 403)] {
      expect by.http.post(path, keep).status() == 400
      expect by.http.post(path, "\{}").status() == refusal
    }

    expect all_rows() == before and scheduler().get("/lines").int_at("items.size") == 0
  })
}

// `fields` are those of a request that's accepted, without the braces.
data Write { route: Text, id: Int = 1, fields: Text = "" }

fn Write.send(self, body: Str) -> Reply {
  (method, path) = @route.cut(' ')
  scheduler().call(method, (path else panic("it has a path")).replace(":id", "{@id}"), body)
}

// One request for each route that writes, in an order in which they're all accepted.
fn every_write() -> List<Write> {
  (past, ahead) = (span_json("01 06:00-07:00"), span_json("02 10:00-12:00"))
  terms = `"cancellation":[],"team_over_minutes":60,"solo_premium_percent":0`
  [
    Write { route: "POST /accounts", fields: `"name":"cy","role":"client","hourly_cents":9000` },
    Write { route: "POST /accounts/:id/token", id: 4 },
    Write { route: "PUT /accounts/:id/rate", id: 4, fields: `"hourly_cents":9500` },
    Write {
      route: "POST /bookings",
      fields: "\"client_id\":4,\"title\":\"Class\",\"sessions\":[{past},{ahead}]",
    },
    Write { route: "PUT /terms", fields: terms },
    Write { route: "POST /sessions/:id/places", fields: `"interpreter_id":2` },
    Write { route: "PUT /places/:id/rate", fields: `"hourly_cents":6500` },
    Write { route: "POST /timesheets", fields: "\"interpreter_id\":2,\"time\":{past}" },
    Write { route: "POST /statements", fields: `"account_id":4` },
    Write { route: "DELETE /timesheets/:id" },
    Write { route: "POST /places/:id/withdraw", fields: "\"keep\":{span_json("01 06:00-06:50")}" },
    Write { route: "POST /places/:id/release" },
    Write {
      route: "PUT /sessions/:id/time",
      fields: `"starts_at":"2027-03-01T06:00:00Z","ends_at":"2027-03-01T06:30:00Z"`,
    },
    Write { route: "POST /cancellations/:id/waive" },
    Write { route: "POST /sessions/:id/cancel" },
    Write { route: "POST /bookings/:id/cancel" },
  ]
}

test "no write goes ahead with a body that it doesn't understand" {
  nothing = each("", "null", "\{}", " \{ }\n")
  with_server(() => {
    _ = (add_interpreter("ann"), add_interpreter("bo"))

    // So a new route fails this test until it has a request above.
    routes = scenarios.served_routes().filter(it => it.0 != "GET").map(it => "{it.0} {it.1}")
    expect routes.sorted() == every_write().map(it => it.route).sorted()

    var accepted = List<Text>()
    for write in every_write() {
      comma = if write.fields.is_empty() { "" } else { "," }
      odd: List<Text> = [
        "\{{write.fields}{comma}\"only\":1}",
        "\{{write.fields}{comma}\"only\":null}",
        "\{{write.fields}",
        "\{{write.fields}} \{}",
        "[]",
        "0",
        "false",
        `""`,
        "only=1",
      ]

      before = all_rows()
      if odd.any(body => write.send(body).status() != 400) or all_rows() != before {
        accepted.push(write.route)
        continue
      }

      body: Text = if write.fields.is_empty() { nothing } else { "\{{write.fields}}" }
      expect write.send(body).status() is 200..=204

      // By now many would be conflicts, and 400 comes first.
      expect odd.all(it => write.send(it).status() == 400)
    }

    expect accepted == []
  })
}

test "a body that isn't taken gets 400 even under a key that's been used" {
  with_server(() => {
    clinic = add_client("clinic")
    (path, keyed) = (
      "/sessions/{clinic.book("03 10:00-14:00")}/cancel",
      clinic.http.with_header("idempotency-key", "one"),
    )
    expect ["[]", "", "[]", ""].map(body => keyed.post(path, body).status()) == [400, 200, 400, 200]
  })
}
