# Notes

## Rules that must always hold
1. An interpreter never receives less than the cancellation terms promised. That holds even if their
   rate is corrected afterwards, with no exception for one that was mistyped.
2. A replacement minute offsets only one canceled minute, at the same time and for the same
   interpreter. No session bills both work and a fee for one interpreter's minute.
3. A client is never billed for a second interpreter whom the agency failed to supply. That includes
   one who never came, and one who wasn't there by the rule in README.md. No timesheet is accepted
   for two sessions unless it names both. The owner accepts the limits that are given below and in
   README.md, on what the service can tell about who came.
4. Nothing is billed or paid twice, and a statement never changes once it's issued.
5. An interpreter is never booked in two places at once, and never holds two on one session. In no
   minute does a session have more interpreters than it needs, so a handover never bills the same work
   twice.
6. Clients and interpreters see only their own bookings and money, and neither side's money depends on
   the other's rate. Correcting an interpreter's rate never changes what any client is billed.
7. A fee for time outside a session never leaves the bill just because the whole team began late or
   finished early together.
8. Recording an overrun on a session that needed one never takes a dropped interpreter's fee off the
   bill.
9. No change of time books someone for a minute that was withdrawn from their place.

## Other rules
- Schedulers set the terms. At first, under 24 hours' notice pays 100% and under 48 hours' pays 50%, a
  session of over 60 minutes needs two, and working alone adds 50%.
- Each place has its own time, inside its session's. Timesheets, offsets, double booking and reports go
  by that. The session's length still decides whether it needs two.
- Assigning is refused with the first of `canceled`, `not_within`, `team_full` and `interpreter_busy`
  that applies. `team_full` counts the place that's asked for, even if it's then refused as a second
  place of the same interpreter's.
- A place that's lengthened keeps its id, its rate and its turn in the order of assigning. The reply is
  201, as for a new one.
- Giving up part of a place is refused with the first of `not_held`, `not_within`, `started` and
  `worked` that applies. The last two look only at the time that's given up.
- Withdrawing or releasing gets 400 for a body that isn't JSON, or has a field other than `keep`.
- A scheduler can correct any place's rate at any time, and it keeps its status. Its work, its premium and
  what its work offsets then go by the new rate, and any difference from issued pay goes on the next
  statement.
- A correction reaches only its own place's fees, and not those of the same interpreter's earlier or later
  place on that session.
- A fee is paid at the higher of two rates: the one that its place had when the time was taken, and the
  one that the place has now. So a correction that raised a fee can be undone. `GET /cancellations` shows
  the rate that's paid.
- Fees from before rates could be corrected didn't record their place. Each counts as from the place
  that its interpreter held at the upgrade, unless the stored rates or an earlier release's time show
  otherwise. So one from an earlier place at the same rate may follow the later place instead. The rest
  have no place, and stay as they are.
- Notice runs from when the service gets a change to the start of the interpreter's own place, whichever
  part of it is taken. It can't be backdated.
- Once a late change has taken part of an interpreter's place, canceling the rest pays them at least
  the same percent. That includes a release of part of it. Lengthening the place or withdrawing from
  part of it leaves that percent as it was. A new place starts afresh, and so does a move that keeps
  none of the old time.
- A session that takes the same minute from an interpreter twice owes it once, on the better promise.
  The client's bill goes by the one with the higher percent, or else the later, whatever the rates.
- A fee shrinks when its time is worked, as a timesheet shows, and not when it's only booked again.
- If a replacement pays less than the fee, the interpreter keeps the difference. The client is still
  credited for the whole minute, so the agency bears it.
- If a replacement is canceled late too, both fees are owed. Work in that minute offsets its own session's
  fee if there is one, whoever pays it, and otherwise that of the session that canceled it first.
- Time that's canceled and then restored is like any replacement: the interpreter's fee stands until
  it's worked.
- When a session's time changes, each place loses its minutes outside the new time, with a fee, and is
  released if none is left. A place that reaches the session's start or end grows with it there.
- A move to a wholly different time carries only the places that cover the whole session, and releases
  the others with their fees.
- When a session's time changes, someone isn't free if they're booked elsewhere, or for minutes that were
  withdrawn from their place, whoever recorded that and wherever the session has been since. That ends for
  any minute that a scheduler assigns them again on that session, and a new place starts afresh. Released
  time doesn't count, and nor do withdrawals from before the service recorded them.
- If someone isn't free for time that they'd gain, a move to a wholly different time releases them with
  their fee. So does a change that drops the session to needing one, if those who stay cover all of the
  time that they'd have had. Any other change gets `interpreter_busy`.
- If a scheduler sends `leave_open` with a change that keeps some of the time, someone who isn't free
  counts as free and gains nothing, at either end. A client who sends it as true gets 403.
- If a session drops to needing one, the first assigned who's free and would have all of the new time
  stays, with or without `leave_open`. The others are released with their fees.
- If there's no such person, places stay in the order first assigned, of those who are free, and any that
  would overlap one that stays is released with its fee. If that leaves nobody in a minute that a released
  interpreter would have had, the change gets `would_leave_gap`, unless a scheduler sends `leave_open`.
  `interpreter_busy` comes first. A move to a wholly different time gets neither.
- A session doesn't lose its second place if its new time has begun, and it gains one if it's extended past
  the limit.
- Someone who's sent home while their partner works on gets a fee only if the rest of their place is
  released, and the agency pays that.
- Only a scheduler can book, change or withdraw from time that has begun.
- A session that has begun can be cut short only when each place that's partly inside the new time and
  partly outside it has a timesheet or is withdrawn, even one that hasn't begun itself. A place that's
  wholly outside is released without asking who came.
- Canceling or moving all of a session that has begun doesn't ask who came, so a no-show's fee is billed
  unless a scheduler withdraws them first or waives it. The same goes for a session that never gets a
  timesheet.
- A time is separate if there's even a minute's gap, and a fee for it is billed whoever comes. If
  10:00-12:00 is moved late to 12:00-14:00 and Bo never comes, his fee isn't billed. If it's moved to
  12:01-14:01, it is.
- The agency pays a fee that was promised to an interpreter who then doesn't come. They keep it, and
  it stays off the client's bill even if a substitute is found.
- When any of a place is withdrawn or released by the agency, the agency takes over for good that
  interpreter's fees on the session that adjoin the time given up: those that overlap or touch it, or
  reach it through others. Any other fee stays with the client.
- A fee that adjoins a session's time is billed only if its interpreter is there, as README.md defines
  it. If they're off the team and it needs two, then two whose places overlap have to be there, unless
  they're counted as supplied. Being there takes a timesheet once anyone has sent one for the session,
  or if the change came after its start. Until then, it's enough to hold a place that covers the
  session's minute nearest to the fee's. So a fee can leave the bill and come back, and a partner's
  timesheet can take it off by showing that the session ran longer.
- If a job ends before a substitute's place begins, his fee for time that the client had cut from the end
  of it isn't billed until a scheduler cuts the session. Rule 7 doesn't cover that.
- One minute's work is enough to have been there. Someone who works only a session's last minute was
  there for an early end, so their whole fee is billed.
- If both of a team are left behind by a move to an adjoining time and only one is replaced, neither's
  fee is billed while the session needs two.
- Someone who's put back on the team stops being counted as supplied, even if they leave it again. Nor
  is anyone counted who's left behind by the very change that gains the second place.
- Nobody is counted as supplied on a session that gained its second place before the service had that
  rule, since it didn't record when.
- Time that a timesheet covers can't be taken away, so only the unworked start or end of a place can be
  handed to someone else.
- A timesheet needs no approval. It has to be over, to overlap one of the interpreter's places, and
  not to overlap another of their timesheets. Those refusals come before `which_sessions`.
- Booked minutes that are neither reported nor canceled aren't paid or billed.
- Minutes worked beyond the booking aren't paid until a scheduler extends the session.
- The premium is for each minute worked alone in a session that needs two. It waits until everyone
  on the team has sent a timesheet or been withdrawn. The agency pays it, and never bills it.
- Each line of pay is rounded up to a cent, and each charge is rounded down. An offset is whatever
  leaves the rest of the fee rounded that way.
- A line that's on no statement yet gets a new id whenever its session is settled again.
- A session that was settled under an earlier rule keeps its lines until something changes it, such as
  a timesheet that's deleted and sent again. Then any fee that's now due goes on the client's next
  statement. Correcting a rate brings only that interpreter's lines up to date.
- Work used to offset the first fee even if its own session had one. If such an offset has to move, both
  sessions are brought up to date together. So settling one can alter the other's next bill.
- A pay statement is negative if it mostly reverses a timesheet or a rate that was already paid.
- A list or a report for a period has each item that overlaps it, whole. So a stretch of idle time, and
  its minutes, can reach beyond `from` and `to`. An unfilled session is listed by its own time, with
  all of its gaps.
- A gap's idle interpreters can include one whose place on that session doesn't touch the gap, and who
  therefore can't be assigned to it.
- An interpreter who was released or withdrew still sees the session's title, and its later times and
  team.
- Ids may count other people's rows, since each table has one counter. So gaps show a client how many
  lines and statements others got. If a session took the same minute from an interpreter at two rates,
  that count can hint at which promise was better, but not at an amount.
- Sizes: a session or a timesheet is whole minutes, up to 24 hours. A booking has up to 500 sessions,
  a session has up to 10 held places, terms have up to 20 tiers of up to 366 days, and a rate is up to
  10,000,000 cents an hour. There's no limit on how many bookings a client makes.
- A move is refused if it would leave a session with over 200 recorded cancellations. That counts all
  of those of the client's other sessions that owe the same interpreter a fee for time that this one
  holds or owes a fee for. It can still be canceled, and once it has begun, a scheduler can make any
  change that keeps some of its time.
