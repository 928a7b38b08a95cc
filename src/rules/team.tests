fn hours(start: Int, end: Int) -> Span { Span { start: start * 60, end: end * 60 } }

fn member(interpreter_id: Int, start: Int, end: Int) -> Member {
  Member { interpreter_id, time: hours(start, end) }
}

// One has all of a session from 10 to 14, and the other two have half each.
const handover: List<Member> = [member(1, 10, 14), member(2, 10, 12), member(3, 12, 14)]

test "there's room only where every minute needs one more" {
  expect has_room(handover[..2], 2, hours(12, 14))
  expect not has_room(handover[..2], 2, Span { start: 12 * 60 - 1, end: 14 * 60 })
  expect has_room(handover[1..], 2, hours(10, 14)) and not has_room(handover[1..], 1, hours(10, 11))
}

fn gap(start: Int, end: Int, open_places: Int) -> Gap {
  Gap { time: hours(start, end), open_places }
}

test "a gap runs for as long as the same number are open, whoever is there" {
  expect gaps(handover, 2, hours(10, 14)) == []
  expect gaps([], 2, hours(10, 14)) == [gap(10, 14, 2)]
  expect gaps(handover[1..], 2, hours(9, 15)) == [gap(9, 10, 2), gap(10, 14, 1), gap(14, 15, 2)]
  expect gaps(handover[1..], 1, hours(9, 15)) == [gap(9, 10, 1), gap(14, 15, 1)]
}

fn away(interpreter_id: Int, start: Int, end: Int) -> Unavailable {
  Unavailable { interpreter_id, time: hours(start, end) }
}

fn change_to(
  start: Int,
  end: Int,
  size: TeamSize = 2,
  take unavailable: List<Unavailable> = [],
) -> Change {
  Change { before: hours(10, 14), after: hours(start, end), size, unavailable, leaves_open: false }
}

test "a place loses what's outside the new time, and grows only at an end that it reaches" {
  expect change_to(11, 15).team_after(handover)
    == [member(1, 11, 15), member(2, 11, 12), member(3, 12, 15)]
  expect change_to(9, 12).team_after(handover) == [member(1, 9, 12), member(2, 9, 12)]
  expect change_to(9, 15).team_after([member(1, 11, 13)]) == [member(1, 11, 13)]
}

test "a move to a wholly different time carries only whole places" {
  expect change_to(14, 18).team_after(handover) == [member(1, 14, 18)]
  expect change_to(14, 18, 2, [away(1, 17, 19)]).team_after(handover) == []
}

test "a session that drops to one keeps the first who's free for all of it" {
  expect change_to(11, 13, 1).team_after(handover) == [member(1, 11, 13)]
  expect change_to(11, 13, 1).team_after([handover[1], handover[0], handover[2]])
    == [member(1, 11, 13)]
  expect change_to(12, 13, 1).team_after([handover[2], handover[0]]) == [member(3, 12, 13)]
}

test "otherwise it keeps the first places that don't overlap, unless that leaves a gap" {
  (change, middle) = (change_to(10, 14, 1), member(1, 11, 13))
  expect change.team_after([handover[1], middle, handover[2]]) == [handover[1], handover[2]]
  expect change.team_after([middle, handover[1], handover[2]]) fails :would_leave_gap
  expect Change { ..copy change, leaves_open: true }.team_after([middle, handover[1], handover[2]])
    == [middle]

  // Time that nobody had is no reason to refuse.
  expect change.team_after([middle, member(2, 11, 12)]) == [middle]
}

test "someone who isn't free is the first reason for a refusal" {
  team = [member(1, 11, 13), handover[1], handover[2]]
  expect change_to(10, 15, 1, [away(3, 14, 15)]).team_after(team) fails :interpreter_busy
}

test "someone who isn't free stops a change, unless those who stay cover all of their time" {
  expect change_to(10, 15, 2, [away(3, 14, 15)]).team_after(handover) fails :interpreter_busy
  expect change_to(10, 15, 2, [away(2, 12, 15)]).team_after(handover)
    == [member(1, 10, 15), member(2, 10, 12), member(3, 12, 15)]
  expect change_to(13, 15, 1, [away(1, 14, 15)]).team_after(handover) == [member(3, 13, 15)]
  expect change_to(11, 15, 1, [away(3, 14, 15)]).team_after(handover[1..]) fails :interpreter_busy
}

test "two who take turns can cover for someone who isn't free, but not with a minute between them" {
  change = change_to(11, 15, 1, [away(1, 14, 15)])
  expect change.team_after(handover) == [member(2, 11, 12), member(3, 12, 15)]

  late = Member { interpreter_id: 3, time: Span { start: 12 * 60 + 1, end: 14 * 60 } }
  expect change.team_after([handover[0], handover[1], late]) fails :interpreter_busy
  expect change.team_after([handover[1], late, handover[0]]) fails :interpreter_busy
}

fn leaving_open(start: Int, end: Int, size: TeamSize, busy: Unavailable) -> List<Member> {
  Change { ..change_to(start, end, size, [busy]), leaves_open: true }.team_after(handover)
}

test "if time is left open, someone who isn't free gains nothing at either end, and keeps their turn" {
  expect leaving_open(9, 15, 2, away(1, 14, 15))
    == [member(1, 10, 14), member(2, 9, 12), member(3, 12, 15)]
  expect leaving_open(11, 15, 1, away(1, 14, 15)) == [member(1, 11, 14)]
  expect leaving_open(13, 15, 1, away(1, 14, 15)) == [member(3, 13, 15)]
  expect leaving_open(14, 18, 2, away(1, 14, 15)) == []
}
