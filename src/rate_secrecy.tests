// Each scene is played twice, with two different rates, and the other side must be sent the same.
import keys
import server/scenarios { Reply }
import server/two_worlds
import ./helpers {
  Person, add_client, add_interpreter, assign, cancel, issue, let_pass, move_session, scheduler,
  with_server,
}

with scenarios
with keys.Keys, keys.KeyChecks = helpers.test_keys()

fn set_rate(person: Person, hourly_cents: Int) -> Reply {
  scheduler().put("/accounts/{person.id}/rate", "\{\"hourly_cents\":{hourly_cents}}")
}

// A fee that's issued and then partly offset, work alone, and an early end.
fn one_of_every_line(clinic: Person, school: Person, ann: Person) {
  (off, instead) = (clinic.book("01 12:00-13:00"), school.book("01 12:23-14:00"))
  _ = (assign(off, ann), cancel(clinic.http, off), assign(instead, ann))
  _ = assign(clinic.book("09 12:00-13:00"), ann)
  _ = (issue(clinic), issue(ann))
  let_pass(24h)
  _ = (ann.report("01 12:23-13:41"), move_session(scheduler(), instead, "01 12:23-13:41"))
  _ = (issue(clinic), issue(school), issue(ann))
}

test "clients can't tell an interpreter's rate" {
  set_time_limit(5m)
  two_worlds.run(with_server, worlds => {
    (clinic, school, ann) = (add_client("clinic"), add_client("school"), add_interpreter("ann"))
    _ = worlds.secretly_either(
      owner: ann.http,
      outsiders: [clinic.http, school.http],
      () => set_rate(ann, 1),
      () => set_rate(ann, 10_000_000),
    )
    one_of_every_line(clinic, school, ann)
  })
}

test "neither an interpreter nor another client can tell a client's rate" {
  set_time_limit(5m)
  two_worlds.run(with_server, worlds => {
    (clinic, school, ann) = (add_client("clinic"), add_client("school"), add_interpreter("ann"))
    _ = worlds.secretly_either(
      owner: clinic.http,
      outsiders: [ann.http, school.http],
      () => set_rate(clinic, 1),
      () => set_rate(clinic, 10_000_000),
    )
    one_of_every_line(clinic, school, ann)
  })
}

// The clinic takes the same hour from Ann twice, and the school takes it in between. Her rates
// decide which of the clinic's promises is better for her.
test "no bill shows which of two rates was higher" {
  set_time_limit(5m)
  two_worlds.run(with_server, worlds => {
    (clinic, school, ann) = (add_client("clinic"), add_client("school"), add_interpreter("ann"))
    _ = worlds.secretly_either(
      owner: ann.http,
      outsiders: [clinic.http, school.http],
      () => set_rate(ann, 1000),
      () => set_rate(ann, 50_000),
    )

    (class, call) = (clinic.book("02 10:00-11:00"), school.book("02 10:00-11:00"))
    place = assign(class, ann)
    _ = scheduler().post("/places/{place}/release", "")
    _ = (assign(call, ann), cancel(school.http, call))
    let_pass(2h)
    _ = (assign(class, ann, 6000), cancel(clinic.http, class))
    _ = assign(school.book("02 10:30-11:00"), ann)

    // This shows two_worlds how to call these routes.
    later = clinic.book("09 12:00-13:00")
    _ = ann.http.post("/places/{assign(later, ann)}/withdraw", "")
    _ = (assign(later, ann), move_session(clinic.http, later, "09 12:00-12:30"))
    let_pass(48h)
    _ = ann.report("02 10:30-11:00")
  })
}
