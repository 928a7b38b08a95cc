import ./span { Span }

type Few = Int where 1 <= it <= 3

fn work(minutes: Int) -> Entry {
  time = Span { start: 0, end: 60 }
  Entry {
    account_id: 1,
    item: Item {
      interpreter_id: 2,
      kind: :work,
      time,
      minutes,
      hourly_cents: 60,
      percent: 100,
      cents: minutes,
    },
  }
}

expect still_to_issue([work(60)], [work(60)]) == []
expect still_to_issue([work(60)], [work(45)]) == [work(45), work(-60)]
expect still_to_issue([work(60), work(-60)], [work(60)]) == [work(60)]

test "once a correction is issued, nothing is left to issue" (history: List<List<Few>>) {
  var issued = List<Entry>()
  for minutes in history {
    due = minutes.map(it => work(it))
    issued.append(still_to_issue(issued, due))
    expect still_to_issue(issued, due) == []
  }
}
