// Neither side's amounts depend on the other side's rates.
part of items

pub proof fn pay_ignores_the_clients_rate(
  session: SessionHours,
  diary: Diary,
  rate: HourlyCents,
  who: Int,
) {
  claim SessionHours { ..session, hourly_cents: rate }.earned(who, diary)
    == session.earned(who, diary)
}

spec fn places_match(a: [PlaceWork], b: [PlaceWork]) -> Bool {
  a.size == b.size and every i in 0..a.size {
    b[i] == PlaceWork { ..a[i], hourly_cents: b[i].hourly_cents }
  }
}

spec fn cancellations_match(a: [Cancellation], b: [Cancellation]) -> Bool {
  a.size == b.size and every i in 0..a.size {
    b[i] == Cancellation { ..a[i], paid_hourly_cents: b[i].paid_hourly_cents }
  }
}

// Only interpreters' rates differ.
spec fn SessionHours.matches(self, other: SessionHours) -> Bool {
  other == SessionHours { ..self, team: other.team, cancellations: other.cancellations }
    and places_match(@team, other.team)
    and cancellations_match(@cancellations, other.cancellations)
}

spec fn diaries_match(a: Diary, b: Diary) -> Bool {
  places_match(a.places, b.places) and cancellations_match(a.cancellations, b.cancellations)
}

pub proof fn a_bill_ignores_the_interpreters_rates(
  a: SessionHours,
  a_diary: Diary,
  b: SessionHours,
  b_diary: Diary,
  who: Int,
) {
  require a.matches(b), diaries_match(a_diary, b_diary)
  claim a.billed_for(who, a_diary) == b.billed_for(who, b_diary)

  prove every i in 0..a.team.size { a.team[i].worked_minutes() == b.team[i].worked_minutes() }
  prove every i in 0..a.cancellations.size {
    a.billed_for_canceling(a.cancellations[i], a_diary)
      == b.billed_for_canceling(b.cancellations[i], b_diary)
  } by {
    spec (x, y) = (a.cancellations[i], b.cancellations[i])
    prove every minute in x.time.start..x.time.end {
      a.is_billed(x, a_diary, minute) == b.is_billed(y, b_diary, minute)
    } by {
      prove a_diary.is_replaced(x, minute) == b_diary.is_replaced(y, minute)
      prove if a.time is some(time) {
        every j in 0..a.team.size {
          supply.timesheets_show_attendance(a.team, time, a.team[j], minute)
            == supply.timesheets_show_attendance(b.team, time, b.team[j], minute)
        }
      }

      prove supply.was_supplied(a, x, minute) == supply.was_supplied(b, y, minute)
    }
  }
}
