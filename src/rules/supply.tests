fn canceled(id: Int, start: Int, end: Int, interpreter_id: Int = 1) -> Cancellation {
  Cancellation {
    id,
    session_id: 1,
    interpreter_id,
    time: Span { start, end },
    paid_hourly_cents: 6000,
    percent: 100,
    payer: :client,
    canceled_at: Moment.epoch(),
  }
}

fn taken_over(all: [Cancellation]) -> List<Int> {
  fees_to_take_over(all, 1, Span { start: 600, end: 660 }).map(it => it.id)
}

test "the agency takes over the fees that run on from a place, on either side" {
  expect taken_over([canceled(1, 690, 720), canceled(2, 660, 690), canceled(3, 570, 600)])
    == [1, 2, 3]
  expect taken_over([canceled(1, 610, 620)]) == [1]
  expect taken_over([canceled(1, 661, 720), canceled(2, 570, 599)]) == []
  expect taken_over([canceled(1, 690, 720), canceled(2, 660, 690, interpreter_id: 2)]) == []
}

// ## Who was there

const kept = Span { start: 600, end: 720 }

fn place(interpreter_id: Int, start: Int, end: Int, is_reported: Bool = false) -> PlaceWork {
  time = Span { start, end }
  timesheets: List<Span> = if is_reported { [time] } else { [] }
  PlaceWork { session_id: 1, interpreter_id, time, hourly_cents: 6000, timesheets }
}

// Interpreter 1 has a fee for all of the session and an hour on either side. Returns those of some
// minutes before, in and after the session for which they count as there.
fn there_for(take team: List<PlaceWork>) -> List<Int> {
  fee = canceled(1, 540, 780)
  session = SessionHours {
    time: kept,
    hourly_cents: 9000,
    team_size: 2,
    counted_as_supplied: [],
    solo_premium_percent: 50,
    team,
    cancellations: [fee],
  }

  supplied(session, fee, [540, 659, 660, 779])
}

test "being assigned is enough only for a place that covers the minute nearest to the fee's" {
  expect there_for([place(1, 600, 720)]) == [540, 659, 660, 779]
  expect there_for([place(1, 600, 660)]) == [540, 659]
  expect there_for([place(1, 660, 720)]) == [660, 779]
  expect there_for([place(1, 601, 719)]) == [659, 660]
  expect there_for([place(2, 600, 720), place(3, 660, 720)]) == [660, 779]
  expect there_for([place(2, 600, 660), place(3, 660, 720)]) == []
}

test "two who report count as a team only if their places overlap" {
  expect there_for([place(2, 600, 715, true), place(3, 715, 720, true)]) == []
  expect there_for([place(2, 600, 716, true), place(3, 715, 720, true)]) == [779]

  // The first overlaps both of the others, but had left by the end.
  early = PlaceWork { ..place(4, 600, 720), timesheets: [Span { start: 600, end: 660 }] }
  expect there_for([early, place(2, 600, 715, true), place(3, 715, 720, true)]) == [540, 659]
}
