// Scenes about who stays when a change leaves a session needing one interpreter.
import keys
import server/scenarios
import ./helpers {
  add_client, assign, move_session, scheduler, team_of, total_cents, wait_until, with_server,
}
import ./jobs { Job, Totals, book_ann, book_pair, book_unfilled }

with scenarios
with keys.Keys, keys.KeyChecks = helpers.test_keys()

// Assigns Ann, Bo and Cy in turn to their parts of 10:00 to 12:00, with ten hours to go.
fn book_parts(parts: [Str]) -> Job {
  job = book_unfilled("03 10:00-12:00")
  wait_until(job.starts_at - 10h)
  for i, when in parts { _ = assign(job.id, [job.ann, job.bo, job.cy][i], when: when) }
  job
}

test "a cut keeps the one who can cover it, though he was assigned second" {
  with_server(() => {
    job = book_parts(["03 10:00-10:15", "03 10:00-12:00"])
    expect move_session(job.clinic.http, job.id, "03 10:00-11:00").status() == 200
    expect team_of(job.id) == "bo 03 10:00-11:00" and helpers.unfilled() == []
    expect job.ann.http.get("/places").text_at("items.0.status") == "released"
    expect job.totals() == Totals { bill: 11250, ann: 1500, bo: 6000 }
  })
}

test "a cut that would send someone home and leave his time open needs a scheduler to say so" {
  with_server(() => {
    job = book_parts(["03 10:00-10:40", "03 10:20-12:00"])
    before = helpers.all_rows()
    for by in [job.clinic.http, scheduler()] {
      reply = move_session(by, job.id, "03 10:00-11:00")
      expect reply.status() == 409 and reply.text_at("code") == "would_leave_gap"
    }

    expect helpers.all_rows() == before
    expect helpers.move_leaving_open(scheduler(), job.id, "03 10:00-11:00").status() == 200
    expect team_of(job.id) == "ann 03 10:00-10:40"
    expect helpers.unfilled() == ["1 open: 03 10:40-11:00 1 [{job.bo.id}]"]
    expect job.totals() == Totals { bill: 15000, bo: 10000 }
  })
}

test "a cut goes ahead if two who take turns cover the time of the one who's sent home" {
  with_server(() => {
    job = book_parts(["03 10:00-10:40", "03 10:20-12:00", "03 10:40-12:00"])
    expect move_session(job.clinic.http, job.id, "03 10:00-11:00").status() == 200
    expect team_of(job.id) == "ann 03 10:00-10:40, cy 03 10:40-11:00"
    expect job.totals() == Totals { bill: 24000, bo: 10000, cy: 6000 }
  })
}

// ## When someone isn't free

// Ann has 10:00 to 12:00 and then a school, and there are ten hours to go.
fn book_before_school(bos_time: Str) -> Job {
  job = book_ann("03 10:00-12:00")
  _ = assign(job.id, job.bo, when: bos_time)
  _ = assign(add_client("school").book("03 12:00-13:00"), job.ann)
  wait_until(job.starts_at - 10h)
  job
}

test "a drop to one is refused if nobody covers some of the time of someone who isn't free" {
  with_server(() => {
    job = book_before_school("03 10:00-11:20")
    before = helpers.all_rows()
    expect move_session(scheduler(), job.id, "03 11:15-12:15").text_at("code") == "interpreter_busy"
    expect helpers.all_rows() == before

    expect helpers.move_leaving_open(scheduler(), job.id, "03 11:15-12:15").status() == 200
    expect team_of(job.id) == "ann 03 11:15-12:00"
    expect job.bo.http.get("/places").text_at("items.0.status") == "released"
    expect helpers.unfilled() == ["1 open: 03 12:00-12:15 1 []"]
    expect total_cents(job.clinic) == 23250
  })
}

test "a drop to one releases someone who isn't free if her partner covers all of her time" {
  with_server(() => {
    job = book_before_school("03 10:00-12:00")
    expect move_session(scheduler(), job.id, "03 11:15-12:15").status() == 200
    expect team_of(job.id) == "bo 03 11:15-12:15"
    expect job.ann.http.get("/places").text_at("items.0.status") == "released"
    expect total_cents(job.clinic) == 29250
  })
}

test "a move to a wholly different time goes ahead, even if nobody is free for it" {
  is_bo_busy = each(true, false)
  with_server(() => {
    job = book_pair("03 10:00-12:00")
    class = add_client("school").book("03 14:00-16:00")
    _ = assign(class, job.ann)
    if is_bo_busy { _ = assign(class, job.bo) }
    wait_until(job.starts_at - 10h)

    job.move_by_clinic("03 14:00-15:00")
    places = scheduler().get("/places?session_id={job.id}")
    expect places.text_at("items.0.status") == "released"
    if is_bo_busy {
      expect places.text_at("items.1.status") == "released"
      expect helpers.unfilled() == ["1 open: 03 14:00-15:00 1 []"]
    } else {
      // The only gap is the school's second place.
      expect team_of(job.id) == "bo 03 14:00-15:00"
      expect helpers.unfilled() == ["1 open: 03 14:00-16:00 1 []"]
    }

    expect job.totals() == Totals { bill: 36000, ann: 12000, bo: 12000 }
  })
}
