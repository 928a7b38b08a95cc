fn usual_terms() -> Terms {
  Terms {
    cancellation: [
      terms.Tier { under_hours: 24, percent: 100 },
      terms.Tier { under_hours: 48, percent: 50 },
    ],
    team_over_minutes: 60,
    solo_premium_percent: 50,
  }
}

// It's now hour 0.
const now = Moment.epoch()

fn hours(start: Int, end: Int) -> Span { Span { start: start * 60, end: end * 60 } }

fn held(start: Int, end: Int) -> Hold { Hold { time: hours(start, end), least_percent: 0 } }

test "a change loses only the time that isn't kept, at the notice before the session's start" {
  hold = held(23, 27)
  expect hold.loss(usual_terms(), now, none) == Loss { parts: [hours(23, 27)], percent: 100 }
  expect hold.loss(usual_terms(), now, hours(23, 26))
    == Loss { parts: [hours(26, 27)], percent: 100 }
  expect hold.loss(usual_terms(), now, hours(24, 25)).parts == [hours(23, 24), hours(25, 27)]
  expect hold.loss(usual_terms(), now, hours(22, 28)).parts == []
}

test "dropping the first hours doesn't buy more notice for the rest" {
  expect held(23, 30)
      .moved(usual_terms(), now, hours(25, 30))
      .loss(usual_terms(), now, none).percent
    == 100
}

test "a move to another time starts afresh" {
  hold = Hold { time: hours(23, 30), least_percent: 100 }
  expect hold.moved(usual_terms(), now, hours(50, 57)).loss(usual_terms(), now, none).percent == 0
}

test "a team shrinks only before the session begins" {
  expect team_size_after(usual_terms(), now, 2, hours(1, 2)) == 1
  expect team_size_after(usual_terms(), now, 2, hours(0, 1)) == 2
  expect team_size_after(usual_terms(), now, 1, hours(0, 2)) == 2
}
