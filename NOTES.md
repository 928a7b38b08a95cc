# Notes

## Rules that must always hold
1. An interpreter never receives less than the cancellation terms promised. That holds even if their
   rate is corrected afterwards, with no exception for one that was mistyped.
2. A replacement minute offsets only one canceled minute, at the same time and for the same
   interpreter. No session bills both work and a fee for one interpreter's minute.
3. A client is never billed for a second interpreter whom the agency failed to supply. That includes
   one who never came, and one who wasn't there by the rule in README.md. No timesheet is accepted
   for two sessions unless it names both. The owner accepts the limits that README.md gives, on what
   the service can tell about who came.
4. Nothing is billed or paid twice, and a statement never changes once it's issued.
5. An interpreter is never booked in two places at once, and never holds two on one session. In no
   minute does a session have more interpreters than it needs, so a handover never bills the same work
   twice.
6. Clients and interpreters see only their own bookings and money, and neither side's money depends on
   the other's rate. Correcting an interpreter's rate never changes what any client is billed.
7. A fee for time outside a session never leaves the bill just because the whole team began late or
   finished early together.
8. Recording an overrun on a session that needed one never takes a dropped interpreter's fee off the
   bill.
9. No change of time books someone for a minute that was withdrawn from their place.

## Other rules
These are the ones that neither SPEC.md nor README.md gives.

### Places
- Timesheets, offsets, double booking and reports go by a place's own time. Whether a session needs two
  goes by the session's length.
- Assigning is refused with the first of `canceled`, `not_within`, `team_full` and `interpreter_busy`
  that applies. `team_full` counts the place that's asked for, even if it's then refused as a second
  place of the same interpreter's.
- A place that's lengthened keeps its id, its rate and its turn in the order of assigning. The reply is
  201, as for a new one.
- Giving up part of a place is refused with the first of `not_held`, `not_within`, `started` and
  `worked` that applies. The last two look only at the time that's given up.

### Time that has begun
- Only a scheduler can book, change or withdraw from time that has begun.
- Time that a timesheet covers can't be taken away, so only the unworked start or end of a place can be
  handed to someone else.
- A session that has begun can be cut short only when each place that's partly inside the new time and
  partly outside it has a timesheet or is withdrawn, even one that hasn't begun itself.

### Fees and offsets
- Notice runs from when the service gets a change to the start of the interpreter's own place, whichever
  part of it is taken. It can't be backdated.
- The percent that a late change or release promised for part of a place is the least for the rest of it,
  until a move keeps none of its time. A new place starts afresh.
- A session that takes the same minute from an interpreter twice pays them once, on the better promise.
  Only one of those fees is billed, so waiving the other takes nothing off the bill.
- A fee shrinks when a timesheet shows that its time was worked, and not when that's only booked again
  or restored.
- If a replacement is canceled late too, both fees are owed. Work on a third session then offsets the one
  that was canceled first.

### Timesheets and statements
- A timesheet needs no approval. It has to be over, to overlap one of the interpreter's places, and
  not to overlap another of their timesheets. Those refusals come before `which_sessions`.
- Booked minutes that are neither reported nor canceled aren't paid or billed.
- The premium waits for a partner who has neither reported nor been withdrawn, so deleting their
  timesheet takes it back for now.
- Each charge is rounded down to a cent, as each line of pay is rounded up. An offset is whatever leaves
  the rest of the fee rounded that way.
- A line that's on no statement yet gets a new id whenever its session is settled again.
- A pay statement is negative if it mostly reverses what was already paid.
- A session that was settled under any earlier rule keeps its lines until something changes it, such as
  a timesheet that's deleted and sent again. Any fee that's then due goes on the client's next statement.
  Work used to offset the first fee even if its own session had one. If such an offset has to move, both
  sessions are brought up to date together, so settling one can alter the other's next bill.

### What people see
- A list or a report for a period has each item that overlaps it, whole. So a stretch of idle time, and
  its minutes, can reach beyond `from` and `to`. An unfilled session is listed by its own time, with
  all of its gaps.
- A gap's idle interpreters can include one whose place on that session doesn't touch the gap, and who
  therefore can't be assigned to it.
- An interpreter who was released or withdrew still sees the session's title, and its later times and
  team.
- Ids may count other people's rows, since each table has one counter. So gaps show a client how many
  lines and statements others got. If a session took the same minute from an interpreter at two rates,
  that count can hint at which promise was better, but not at an amount.

### Limits
- A session or a timesheet is whole minutes, up to 24 hours. A booking has up to 500 sessions, terms have
  up to 20 tiers of up to 366 days, and a rate is up to 10,000,000 cents an hour. There's no limit on how
  many bookings a client makes.
- A move is refused if it would leave a session with over 200 recorded cancellations. That counts all
  of those of the client's other sessions that owe the same interpreter a fee for time that this one
  holds or owes a fee for. It can still be canceled, and once it has begun, a scheduler can make any
  change that keeps some of its time.
