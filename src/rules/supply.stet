// Whether the agency supplied the interpreter that a fee is for. If it didn't, the interpreter is
// still paid what was promised, but the client isn't billed.
import ./fees { Cancellation }
import ./span { Span }

// Every minute between the canceled time and `time` was canceled too, so they were one stretch.
pub spec fn is_one_stretch(all: [Cancellation], canceled: Cancellation, time: Span) -> Bool {
  every minute in min(canceled.time.end, time.end)..max(canceled.time.start, time.start) {
    any it in all {
      it.interpreter_id == canceled.interpreter_id and it.percent > 0 and it.time.covers(minute)
    }
  }
}

// What an interpreter does about `time` only bears on the fees that adjoin it. It says nothing of
// whether they'd have come on a day that the session was moved from. `all` are the session's.
pub fn adjoins(all: [Cancellation], canceled: Cancellation, time: Span) -> Bool {
  claim result == is_one_stretch(all, canceled, time)

  var reached = min(canceled.time.end, time.end)
  while reached < max(canceled.time.start, time.start) {
    invariant every minute in min(canceled.time.end, time.end)..reached {
      any it in all {
        it.interpreter_id == canceled.interpreter_id and it.percent > 0 and it.time.covers(minute)
      }
    }

    next = all.first_where(it => {
      it.interpreter_id == canceled.interpreter_id and it.percent > 0 and it.time.covers(reached)
    })

    reached = next?.time.end else return false
  }

  true
}

// Returns the fees that become the agency's when an interpreter leaves a place at `time`, unless
// it's the client who takes them off.
pub fn fees_to_take_over(
  all: [Cancellation],
  interpreter_id: Int,
  time: Span,
) -> List<Cancellation> {
  claim every it in all {
    result.has(it)
      == (it.payer == :client
        and it.interpreter_id == interpreter_id
        and is_one_stretch(all, it, time))
  }

  all.filter(it => {
    it.payer == :client and it.interpreter_id == interpreter_id and adjoins(all, it, time)
  })
}
