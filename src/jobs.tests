// The job that most scenes start from. It's one session of a clinic's, with three interpreters to
// hand, at the starting terms and the usual rates.
import json
import time
import ./helpers {
  Person, add_client, add_interpreter, assign, move_session, scheduler, span_json, total_cents,
}

// `starts_at` is the start that it was first booked for.
pub data Job { id: Int, starts_at: Moment, clinic: Person, ann: Person, bo: Person, cy: Person }

pub const anns_place = 1
pub const bos_place = 2

// The job is the first of these sessions, and nobody is assigned.
pub fn book_series(times: [Str]) -> Job {
  clinic = add_client("clinic")
  (ann, bo, cy) = (add_interpreter("ann"), add_interpreter("bo"), add_interpreter("cy"))
  start = json.parse(span_json(times[0])).at("starts_at").text()
  starts_at = time.parse(start) else panic("it's a time")
  Job { id: clinic.book_series(times).int_at("sessions.0.id"), starts_at, clinic, ann, bo, cy }
}

pub fn book_unfilled(when: Str) -> Job { book_series([when]) }

// Ann has all of it.
pub fn book_ann(when: Str, hourly_cents: Int? = none) -> Job {
  job = book_unfilled(when)
  expect assign(job.id, job.ann, hourly_cents) == anns_place
  job
}

// Ann and then Bo have all of it.
pub fn book_pair(when: Str) -> Job {
  job = book_ann(when)
  expect assign(job.id, job.bo) == bos_place
  job
}

// ## Steps that have to be accepted

pub fn Job.move_by_clinic(self, when: Str) {
  expect move_session(@clinic.http, @id, when).status() == 200
}

pub fn Job.move_by_scheduler(self, when: Str) {
  expect move_session(scheduler(), @id, when).status() == 200
}

pub fn Job.report(self, anns_time: Str, bos_time: Str) {
  expect @ann.report(anns_time).status() == 201 and @bo.report(bos_time).status() == 201
}

// ## Money

// The total of the clinic's lines, and of each interpreter's.
pub data Totals { bill: Int, ann: Int = 0, bo: Int = 0, cy: Int = 0 }

pub fn Job.totals(self) -> Totals {
  Totals {
    bill: total_cents(@clinic),
    ann: total_cents(@ann),
    bo: total_cents(@bo),
    cy: total_cents(@cy),
  }
}
