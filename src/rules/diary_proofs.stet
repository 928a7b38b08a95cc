// Rules 1 and 2 are proved of one diary, but each session is settled on its own part of the
// agency's. This proves that the part gives the same answers as the whole. So it's also enough,
// after a change, to settle the sessions whose part it touched.
part of fees

spec fn Cancellation.meets(self, interpreter_id: Int, time: Span) -> Bool {
  interpreter_id == @interpreter_id and time.start < @time.end and @time.start < time.end
}

// It has nothing that isn't in `whole`, and has all of the interpreter's places and paid
// cancellations that overlap `canceled`, in any order.
pub spec fn Diary.is_enough(self, whole: Diary, canceled: Cancellation) -> Bool {
  (every it in @cancellations { whole.cancellations.has(it) })
    and (every it in @places { whole.places.has(it) })
    and (every it in whole.cancellations {
      if it.percent > 0 and canceled.meets(it.interpreter_id, it.time) { @cancellations.has(it) }
    })
    and every it in whole.places {
      if canceled.meets(it.interpreter_id, it.time) { @places.has(it) }
    }
}

// This is rule 5, which the database checks.
pub spec fn Diary.has_no_double_booking(self) -> Bool {
  every a in @places {
    every b in @places {
      a.interpreter_id != b.interpreter_id or not a.time.overlaps(b.time) or a == b
    }
  }
}

pub proof fn the_rest_changes_no_minute(
  some_of: Diary,
  whole: Diary,
  canceled: Cancellation,
  minute: Int,
) {
  require some_of.is_enough(whole, canceled), whole.has_no_double_booking()
  require canceled.time.covers(minute)
  claim some_of.owes(canceled, minute) == whole.owes(canceled, minute)
  claim some_of.charges(canceled, minute) == whole.charges(canceled, minute)
  claim some_of.is_replaced(canceled, minute) == whole.is_replaced(canceled, minute)
  claim some_of.replacement_rate(canceled, minute) == whole.replacement_rate(canceled, minute)
  claim some_of.kept(canceled, minute) == whole.kept(canceled, minute)
}

pub proof fn the_rest_changes_no_fee(some_of: Diary, whole: Diary, canceled: Cancellation) {
  require some_of.is_enough(whole, canceled), whole.has_no_double_booking()
  claim some_of.fee(canceled) == whole.fee(canceled)

  prove every minute in canceled.time.start..canceled.time.end {
    some_of.owes(canceled, minute) == whole.owes(canceled, minute)
      and some_of.replacement_rate(canceled, minute) == whole.replacement_rate(canceled, minute)
      and some_of.kept(canceled, minute) == whole.kept(canceled, minute)
  } by {
    the_rest_changes_no_minute(some_of, whole, canceled, minute)
  }
}
