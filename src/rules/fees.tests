// Each is interpreter 1's, on a session of its own, at $1 a minute.
fn canceled(id: Int, start: Int, end: Int, percent: Percent = 100) -> Cancellation {
  Cancellation {
    id,
    session_id: id,
    interpreter_id: 1,
    time: Span { start, end },
    paid_hourly_cents: 6000,
    percent,
    payer: :client,
    canceled_at: Moment.epoch(),
  }
}

fn worked(start: Int, end: Int, hourly_cents: HourlyCents = 6000) -> PlaceWork {
  time = Span { start, end }
  PlaceWork { session_id: 99, interpreter_id: 1, time, hourly_cents, timesheets: [time] }
}

// Each cancellation's minutes owed, minutes replaced and cents left.
fn fees(
  take cancellations: List<Cancellation>,
  take places: List<PlaceWork>,
) -> List<(Int, Int, Int)> {
  diary = Diary { cancellations, places }
  diary.cancellations.map(it => {
    fee = diary.fee(it)
    (Int(fee.minutes), Int(fee.replaced_minutes), money.cents_to_pay(fee.remaining))
  })
}

test "work offsets only the minutes that it shares with the cancellation" {
  expect fees([canceled(1, 0, 60)], []) == [(60, 0, 6000)]
  expect fees([canceled(1, 0, 60)], [worked(40, 100)]) == [(60, 20, 4000)]
  expect fees([canceled(1, 0, 60)], [worked(60, 120)]) == [(60, 0, 6000)]
}

test "another interpreter's work, or a booking that wasn't worked, offsets nothing" {
  expect fees([canceled(1, 0, 60)], [PlaceWork { ..worked(0, 60), interpreter_id: 2 }])
    == [(60, 0, 6000)]
  expect fees([canceled(1, 0, 60)], [PlaceWork { ..worked(0, 60), timesheets: [] }])
    == [(60, 0, 6000)]
}

test "cheaper work leaves the difference, and dearer work takes no more than the fee" {
  expect fees([canceled(1, 0, 60)], [worked(0, 60, 4500)]) == [(60, 60, 1500)]
  expect fees([canceled(1, 0, 60, 50)], [worked(0, 30, 9000)]) == [(60, 30, 1500)]
}

test "of two fees for the same minute, work offsets the first" {
  expect fees([canceled(2, 0, 60), canceled(1, 30, 60)], [worked(0, 60)])
    == [(60, 30, 3000), (30, 30, 0)]
}

test "work offsets its own session's fee ahead of an earlier one, unless that was free" {
  own = PlaceWork { ..worked(0, 60), session_id: 2 }
  expect fees([canceled(1, 0, 60), Cancellation { ..canceled(2, 40, 60), payer: :agency }], [own])
    == [(60, 40, 2000), (20, 20, 0)]
  expect fees([canceled(1, 0, 60), canceled(2, 40, 60, 0)], [own]) == [(60, 60, 0), (0, 0, 0)]
}

test "a free cancellation doesn't use up the offset" {
  expect fees([canceled(1, 0, 60, 0), canceled(2, 0, 60)], [worked(0, 60)])
    == [(0, 0, 0), (60, 60, 0)]
}

test "a session that cancels a minute twice owes the better promise" {
  again = Cancellation { ..canceled(2, 30, 90, 50), session_id: 1 }
  expect fees([canceled(1, 0, 60), again], []) == [(60, 0, 6000), (30, 0, 1500)]
  expect fees([canceled(1, 0, 60, 50), again], []) == [(30, 0, 1500), (60, 0, 3000)]
}

test "a session that cancels a minute again keeps its turn for the offset" {
  again = Cancellation { ..canceled(3, 0, 60), session_id: 1 }
  expect fees([canceled(1, 0, 60), canceled(2, 0, 60), again], [worked(0, 60)])
    == [(0, 0, 0), (60, 0, 6000), (60, 60, 0)]
}
