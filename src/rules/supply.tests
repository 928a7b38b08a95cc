fn canceled(id: Int, start: Int, end: Int, interpreter_id: Int = 1) -> Cancellation {
  Cancellation {
    id,
    session_id: 1,
    interpreter_id,
    time: Span { start, end },
    hourly_cents: 6000,
    percent: 100,
    payer: :client,
    canceled_at: Moment.epoch(),
  }
}

fn taken_over(all: [Cancellation]) -> List<Int> {
  fees_to_take_over(all, 1, Span { start: 600, end: 660 }).map(it => it.id)
}

test "the agency takes over the fees that run on from a place, on either side" {
  expect taken_over([canceled(1, 690, 720), canceled(2, 660, 690), canceled(3, 570, 600)])
    == [1, 2, 3]
  expect taken_over([canceled(1, 610, 620)]) == [1]
  expect taken_over([canceled(1, 661, 720), canceled(2, 570, 599)]) == []
  expect taken_over([canceled(1, 690, 720), canceled(2, 660, 690, interpreter_id: 2)]) == []
}
