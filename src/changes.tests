import keys
import random
import server/scenarios
import ./helpers {
  Person, add_client, add_interpreter, assign, let_pass, move_session, scheduler, short_time,
  team_of, with_server,
}
import ./jobs { book_pair }

with scenarios
with keys.Keys, keys.KeyChecks = helpers.test_keys()

fn promises(interpreter: Person) -> Text {
  listed = json.parse(interpreter.http.get("/cancellations").body)
  var found = List<Text>()
  for it in listed.at("items").items() {
    found.push("{short_time(it.at("time"))} {it.at("percent").int()}% {it.at("payer").text()}")
  }

  found.join(", ")
}

test "canceling a series promises each session its own notice, and leaves those that began" {
  with_server(() => {
    (clinic, ann) = (add_client("clinic"), add_interpreter("ann"))
    _ = clinic.book_series(["01 10:00-11:00", "02 10:00-11:00", "03 10:00-11:00", "04 10:00-11:00"])
    for id in 1..=4 { _ = assign(id, ann) }
    let_pass(2h)

    expect ann.http.post("/bookings/1/cancel", "").status() == 403
    expect clinic.http.post("/bookings/1/cancel", "").json_at("session_ids") == "[2,3,4]"
    expect promises(ann)
      == "02 10:00-11:00 100% client, 03 10:00-11:00 50% client, 04 10:00-11:00 0% client"
    expect helpers.cancel(clinic.http, 1).text_at("code") == "started"
    expect helpers.cancel(clinic.http, 2).text_at("code") == "canceled"
    expect helpers.try_assign(2, ann).text_at("code") == "canceled"
    expect helpers.cancel(add_client("school").http, 1).status() == 404
  })
}

test "a session that's shortened to need one interpreter releases the second" {
  with_server(() => {
    (clinic, ann, bo) = (add_client("clinic"), add_interpreter("ann"), add_interpreter("bo"))
    id = clinic.book("02 08:00-12:00")
    _ = (assign(id, ann), assign(id, bo))
    expect move_session(ann.http, id, "02 10:00-11:00").status() == 403
    expect move_session(clinic.http, id, "02 10:00-11:00").json_at("interpreter_ids")
      == "[{ann.id}]"
    expect promises(bo) == "02 08:00-12:00 100% client"

    // The new start is 25 hours off, but that gains the client nothing.
    _ = helpers.cancel(clinic.http, id)
    expect promises(ann)
      == "02 08:00-10:00 100% client, 02 11:00-12:00 100% client, 02 10:00-11:00 100% client"
  })
}

test "a busy interpreter stops an extension, and is left behind by a move" {
  with_server(() => {
    (clinic, ann) = (add_client("clinic"), add_interpreter("ann"))
    (first, second) = (clinic.book("02 10:00-11:00"), clinic.book("02 11:00-12:00"))
    _ = (assign(first, ann), assign(second, ann))
    expect move_session(clinic.http, first, "02 10:00-11:01").text_at("code") == "interpreter_busy"
    expect move_session(clinic.http, first, "01 08:00-09:00").text_at("code") == "started"
    expect promises(ann) == ""
    expect move_session(clinic.http, first, "02 11:30-12:30").json_at("interpreter_ids") == "[]"
    expect promises(ann) == "02 10:00-11:00 50% client"
  })
}

test "only a scheduler may leave time open" {
  with_server(() => {
    job = book_pair("03 10:00-14:00")
    for by in [job.clinic.http, job.ann.http] {
      expect helpers.move_leaving_open(by, job.id, "03 10:00-15:00").status() == 403
    }

    expect team_of(job.id) == "ann 03 10:00-14:00, bo 03 10:00-14:00"
    expect helpers.move_leaving_open(job.clinic.http, job.id, "03 10:00-15:00", false).status()
      == 200
  })
}

test "the agency owes a fee for a release, and nobody does for a withdrawal" {
  with_server(() => {
    (clinic, ann, bo) = (add_client("clinic"), add_interpreter("ann"), add_interpreter("bo"))
    id = clinic.book("01 12:00-14:00")
    (anns, bos) = (assign(id, ann), assign(id, bo))
    expect ann.http.post("/places/{anns}/release", "").status() == 403
    expect ann.http.post("/places/{bos}/withdraw", "").status() == 404
    expect scheduler().post("/places/{anns}/release", "").status() == 204
    expect scheduler().post("/places/{anns}/withdraw", "").text_at("code") == "not_held"
    expect bo.http.post("/places/{bos}/withdraw", "").status() == 204
    expect promises(ann) == "01 12:00-14:00 100% agency" and promises(bo) == ""
  })
}

test "a scheduler records an early end, but can't take away time that was worked" {
  with_server(() => {
    (clinic, ann) = (add_client("clinic"), add_interpreter("ann"))
    id = clinic.book("01 12:00-14:00")
    place = assign(id, ann)
    let_pass(24h)
    _ = ann.report("01 12:00-12:45")

    expect helpers.cancel(scheduler(), id).text_at("code") == "worked"
    expect scheduler().post("/places/{place}/withdraw", "").text_at("code") == "worked"
    expect move_session(scheduler(), id, "01 12:00-12:44").text_at("code") == "worked"
    expect move_session(scheduler(), id, "01 12:00-12:45").int_at("team_size") == 2
    expect promises(ann) == "01 12:45-14:00 100% client"
  })
}

// ## The limit on changes

test "free moves don't stop a scheduler from recording an early end" {
  with_server(() => {
    (clinic, ann, bo) = (add_client("clinic"), add_interpreter("ann"), add_interpreter("bo"))
    id = clinic.book("04 10:00-14:00")
    _ = (assign(id, ann), assign(id, bo))
    for _ in 0..50 {
      for when in ["05 10:00-14:00", "04 10:00-14:00"] { _ = move_session(clinic.http, id, when) }
    }

    expect move_session(clinic.http, id, "04 10:00-10:10").text_at("code") == "too_many_changes"
    let_pass(96h)
    _ = (ann.report("04 10:00-10:10"), bo.report("04 10:00-10:10"))
    expect move_session(scheduler(), id, "04 10:00-10:10").status() == 200
    expect ann.lines() == "work 10 1000, cancellation_fee 230 23000"
  })
}

// Ann and Bo are on each of the client's sessions, which are on later days than the 10th.
fn book_far_off(client: Person, team: [Person], days: [Int]) -> List<Int> {
  days.map(day => {
    id = client.book("{day} 10:00-12:00")
    for person in team { _ = assign(id, person) }
    id
  })
}

// Moves a session to `late` and back, which records four cancellations. Returns the refusal, if
// any.
fn visit(client: Person, id: Int, day: Int, late: Str) -> Text? {
  for when in [late, "{day} 10:00-12:00"] {
    reply = move_session(client.http, id, when)
    if reply.status() != 200 { return reply.text_at("code") }
  }

  none
}

test "a client can't get round the limit by piling several sessions on one time" {
  with_server(() => {
    (clinic, team) = (add_client("clinic"), [add_interpreter("ann"), add_interpreter("bo")])
    ids = book_far_off(clinic, team, [11, 12])
    for _ in 0..50 { expect visit(clinic, ids[0], 11, "01 12:00-14:00") is none }

    expect visit(clinic, ids[1], 12, "01 12:00-14:00") == "too_many_changes"
  })
}

test "sessions that gave up the same time share one limit, which stops nothing else" {
  set_time_limit(2m)
  count = each(1, 3, 8)
  var rng = random.new(count)
  with_server(() => {
    (clinic, school) = (add_client("clinic"), add_client("school"))
    team = [add_interpreter("ann"), add_interpreter("bo")]
    ids = book_far_off(clinic, team, List.filled_by(count, i => 11 + i))

    // These all have the minute at 13:00.
    times = ["01 11:00-13:01", "01 12:00-14:00", "01 13:00-15:00"]
    for _ in 0..50 {
      at = rng.below(count)
      expect visit(clinic, ids[at], 11 + at, times[rng.below(3)]) is none
    }

    for at, id in ids {
      expect visit(clinic, id, 11 + at, times[rng.below(3)]) == "too_many_changes"
    }

    expect visit(clinic, book_far_off(clinic, team, [20])[0], 20, "01 15:00-17:00") is none
    expect visit(school, book_far_off(school, team, [21])[0], 21, times[1]) is none
    for id in ids { expect helpers.cancel(clinic.http, id).status() == 200 }
  })
}
