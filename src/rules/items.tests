const morning = Span { start: 600, end: 720 }

fn place(
  interpreter_id: Int,
  take timesheets: List<Span>,
  hourly_cents: HourlyCents = 6000,
) -> PlaceWork {
  PlaceWork { session_id: 1, interpreter_id, time: morning, hourly_cents, timesheets }
}

fn session(
  take team: List<PlaceWork>,
  take cancellations: List<Cancellation> = [],
) -> SessionHours {
  SessionHours {
    time: if team.is_empty() { none } else { morning },
    hourly_cents: 9000,
    team_size: 2,
    counted_as_supplied: [],
    solo_premium_percent: 50,
    team,
    cancellations,
  }
}

fn canceled(payer: fees.Payer) -> Cancellation {
  Cancellation {
    id: 1,
    session_id: 1,
    interpreter_id: 1,
    time: morning,
    paid_hourly_cents: 6000,
    percent: 50,
    payer,
    canceled_at: Moment.epoch(),
  }
}

fn summary(items: [Item]) -> Text {
  items.map(item => "{item.kind} {item.minutes} {item.cents}").join(", ")
}

const empty_diary = Diary { cancellations: [], places: [] }

test "with half a team, the client pays for one and the agency pays the premium" {
  short = session([place(1, [morning])])
  expect summary(short.bill(empty_diary)) == "work 120 18000"
  expect summary(short.pay(empty_diary)) == "work 120 12000, solo_premium 120 6000"
  expect summary(SessionHours { ..short, team_size: 1 }.pay(empty_diary)) == "work 120 12000"
}

test "a partner is billed only for the minutes that they worked" {
  late = session([place(1, [morning]), place(2, [Span { start: 630, end: 720 }])])
  expect summary(late.bill(empty_diary)) == "work 120 18000, work 90 13500"
  expect summary(late.pay(empty_diary)) == "work 120 12000, solo_premium 30 1500, work 90 9000"
}

test "a fee and its offset are separate items" {
  replacement = place(1, [Span { start: 660, end: 720 }], 2400)
  diary = Diary { cancellations: [canceled(:client)], places: [replacement] }
  off = session([], diary.cancellations)
  expect summary(off.bill(diary)) == "cancellation_fee 120 9000, offset 60 -4500"
  expect summary(off.pay(diary)) == "cancellation_fee 120 6000, offset 60 -2400"
}

test "the agency's own cancellation is paid and not billed" {
  diary = Diary { cancellations: [canceled(:agency)], places: [] }
  expect summary(session([], diary.cancellations).bill(diary)) == ""
  expect summary(session([], diary.cancellations).pay(diary)) == "cancellation_fee 120 6000"
}

test "pay rounds up, and a bill rounds down" {
  minute = session([place(1, [Span { start: 600, end: 601 }], 61)])
  odd = SessionHours { ..minute, hourly_cents: 119, team_size: 1 }
  expect summary(odd.bill(empty_diary)) == "work 1 1"
  expect summary(odd.pay(empty_diary)) == "work 1 2"
}

test "of two promises for a minute, the better is paid and the higher percent is billed" {
  again = Cancellation { ..canceled(:client), id: 2, paid_hourly_cents: 2000, percent: 100 }
  diary = Diary { cancellations: [canceled(:client), again], places: [] }
  expect summary(session([], diary.cancellations).bill(diary)) == "cancellation_fee 120 18000"
  expect summary(session([], diary.cancellations).pay(diary)) == "cancellation_fee 120 6000"
}
