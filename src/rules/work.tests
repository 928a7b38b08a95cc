// A place from minute 600 to minute 720.
fn reported(interpreter_id: Int, timesheets: [(Int, Int)]) -> PlaceWork {
  PlaceWork {
    session_id: 1,
    interpreter_id,
    time: Span { start: 600, end: 720 },
    hourly_cents: 6000,
    timesheets: timesheets.map(((start, end)) => Span { start, end }),
  }
}

test "only minutes that are both booked and reported are work" {
  expect reported(1, []).worked_minutes() == 0
  expect reported(1, [(590, 730)]).worked_minutes() == 120
  expect reported(1, [(700, 730), (610, 640)]).worked_minutes() == 50
  expect reported(1, [(600, 660), (600, 660)]).worked_minutes() == 60
}

test "attendance runs from the first minute of work to the last, in any order of timesheets" {
  time = Span { start: 600, end: 720 }
  expect reported(1, [(700, 710), (610, 640)]).attendance(time) == Span { start: 610, end: 710 }
  expect reported(1, [(590, 730)]).attendance(time) == time
  expect reported(1, [(590, 600), (720, 730)]).attendance(time) is none
  expect reported(1, []).attendance(time) is none
}

test "an interpreter with no partner works alone throughout" {
  ann = reported(1, [(600, 720)])
  expect ann.solo_minutes([ann]) == 120
}

test "an interpreter works alone until a late partner comes" {
  (ann, bo) = (reported(1, [(600, 700)]), reported(2, [(630, 720)]))
  expect ann.solo_minutes([ann, bo]) == 30
  expect bo.solo_minutes([ann, bo]) == 20
}

test "a partner who hasn't reported yet isn't taken to be absent" {
  ann = reported(1, [(600, 720)])
  expect ann.solo_minutes([ann, reported(2, [])]) == 0
}
