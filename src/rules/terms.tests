fn with_tiers(take cancellation: Tiers) -> Terms {
  Terms { cancellation, team_over_minutes: 60, solo_premium_percent: 50 }
}

test "the fee follows the notice, whatever order the tiers are in" {
  (day, two_days) = (Tier { under_hours: 24, percent: 100 }, Tier { under_hours: 48, percent: 50 })
  terms = if each(true, false) { with_tiers([day, two_days]) } else { with_tiers([two_days, day]) }
  expect terms.fee_percent(48h) == 0
  expect terms.fee_percent(48h - 1ms) == 50
  expect terms.fee_percent(24h) == 50
  expect terms.fee_percent(24h - 1ms) == 100
  expect terms.fee_percent(0s - 2h) == 100
}

expect with_tiers([]).fee_percent(0s) == 0
expect with_tiers([]).team_size(Span { start: 0, end: 60 }) == 1
expect with_tiers([]).team_size(Span { start: 0, end: 61 }) == 2
