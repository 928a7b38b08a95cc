# Canceled Interpreting Hours

This is an HTTP service for a sign language interpreting agency, and it keeps its data in Postgres.
Clients book series of sessions, schedulers assign interpreters to them, and interpreters send timesheets.
The service settles the booked, worked and canceled hours into itemized bills, credits and pay. When an
interpreter works time that was canceled late, that work *offsets* the cancellation fee, which shrinks.

This page shows how to run it, how to do its usual jobs, and [what's proved and what's only
tested](#whats-proved-and-whats-only-tested). NOTES.md has the rules that must always hold, and the finer ones.

## Running it
You need Stet, and Postgres 14 or later. These commands build the server and start it on port 8080, with a
development database of its own:

    stet build
    export ADMIN_TOKEN=$(openssl rand -hex 16)
    kit/bin/with-database tmp/main &

ADMIN_TOKEN signs in the first scheduler, until that setting is changed. Any token that's made for the
same account works beside it, and has to be ended separately.

For production, `stet release` writes the program to out/. It reads DATABASE_URL, ADMIN_TOKEN, and
optionally HOST and PORT. To upgrade, stop every copy of the older build first, or it would go on settling
by its own rules.

## The starting terms
A new database has these terms, and the examples below rely on them:

- Time that's canceled with under 24 hours' notice has a fee of 100%, and with under 48 hours', 50%. The
  client is billed that share of its own rate, and the interpreter is paid that share of theirs.
- A session of over 60 minutes needs two interpreters.
- Someone who works such a session alone gets a *premium* of 50% for those minutes, which the agency pays.

A scheduler can change them with `PUT /terms`. A booking keeps the terms and the client's rate of the day
that it was made, for good.

## A first bill
In this example a clinic cancels an hour too late, and its interpreter works half of that hour for a school.
A scheduler can record time that's past, so it uses past dates and there's no waiting.

Once the server is listening, define a helper that calls it as the scheduler, and one that writes a time.
`api` sends a POST if it's given a body, and needs curl 7.82 or later.

    api() { curl -s "127.0.0.1:8080$1" -H "Authorization: Bearer $ADMIN_TOKEN" ${2:+--json "$2"}; echo; }
    at() { echo '{"starts_at": "'$day'T'$1':00Z", "ends_at": "'$day'T'$2':00Z"}'; }
    day=2026-12-01

Add two clients and an interpreter, with their rates in cents an hour. The scheduler is account 1, so
these are 2, 3 and 4.

    api /accounts '{"name": "Clinic", "role": "client", "hourly_cents": 9000}'
    api /accounts '{"name": "School", "role": "client", "hourly_cents": 9000}'
    api /accounts '{"name": "Ann", "role": "interpreter", "hourly_cents": 6000}'

The clinic books an hour, which is session 1, and Ann gets a *place* on it. Then it's canceled without
notice, so the clinic owes a fee of 9000 and Ann is promised 6000.

    api /bookings '{"client_id": 2, "title": "Checkup", "sessions": ['"$(at 10:00 11:00)"']}'
    api /sessions/1/places '{"interpreter_id": 4}'
    api /sessions/1/cancel '{}'

The school books Ann for the second half of that hour, and her timesheet says that she worked it.

    api /bookings '{"client_id": 3, "title": "Class", "sessions": ['"$(at 10:30 11:00)"']}'
    api /sessions/2/places '{"interpreter_id": 4}'
    api /timesheets '{"interpreter_id": 4, "time": '"$(at 10:30 11:00)"'}'

Now issue the clinic's statement and read it. It's a bill for 4500, with a line for the fee of 9000 and a
line for an offset of -4500.

    api /statements '{"account_id": 2}'
    api /statements/1

## Routes
A *time* is `{starts_at, ends_at}` in RFC 3339, and money is in cents. A scheduler can use every route,
and acts for someone else by sending `client_id` or `interpreter_id`. Others see only what's theirs.
A list has `items`, and a `next` to pass as `?after=`. A write that's retried with the same
`idempotency-key` header is done once. A conflict gets 409, with a `code` that says why.

A write that's sent a field that it doesn't take, or a body that isn't JSON, gets 400 and changes nothing.
The two cancel routes, waiving, deleting a timesheet and making a token take no fields. So any body but an
empty one, `null` or `{}` gets 400 there, ahead of any 404 or 409, and of the 403 for canceling someone else's
session. To cancel part of a session, change its time.

| Route | Also for | What it takes or does |
|-|-|-|
| `POST /accounts` | | `name`, `role` (client, interpreter or scheduler), `hourly_cents` |
| `POST /accounts/:id/token` | | Returns a bearer token, and ends the last one. A retry makes another |
| `PUT /accounts/:id/rate` | | `hourly_cents`, for later bookings or places |
| `PUT /terms` | | `cancellation: [{under_hours, percent}]`, `team_over_minutes`, `solo_premium_percent`, for later bookings |
| `GET /accounts`, `/terms`, `/bookings`, `/bookings/:id` | Everyone | |
| `GET /sessions` | Everyone | `?from=&to=`. A session's `team` has each held place's `interpreter_id` and `time` |
| `POST /bookings` | Clients | `title`, `sessions: [time]` |
| `PUT /sessions/:id/time` | Clients | A time, and from a scheduler optionally `leave_open`. Shortens, extends or moves the session |
| `POST /sessions/:id/cancel`, `/bookings/:id/cancel` | Clients | Cancels one session, or all that haven't begun |
| `POST /sessions/:id/places` | | `interpreter_id`, and optionally the place's `time` and their `hourly_cents` for it. With no rate, a time that touches their place lengthens it |
| `PUT /places/:id/rate` | | `hourly_cents`. Corrects a place's rate, and its interpreter's pay for it |
| `POST /places/:id/release` | | Takes an interpreter off, and the agency pays any fee. Optionally a time to `keep` |
| `POST /places/:id/withdraw` | Interpreters | They gave it up or didn't come, so there's no fee. Optionally a time to `keep` |
| `GET /places`, `/cancellations` | Interpreters | `?session_id=&interpreter_id=` |
| `POST /cancellations/:id/waive` | | The agency takes over the client's fee |
| `POST /timesheets` | Interpreters | `time`, and `session_ids` if it overlaps several of their places. Returns the sessions that it matched, and its `unbooked_minutes` |
| `GET /timesheets`, `DELETE /timesheets/:id` | Interpreters | To correct one, delete it and send another |
| `GET /lines` | Everyone | `?account_id=&session_id=`. Lines of `work`, `solo_premium`, `cancellation_fee` and `offset`. Negative minutes reverse an issued line |
| `POST /statements` | | `account_id`. Issues its new lines as a `bill`, a `credit` or `pay` |
| `GET /statements`, `/statements/:id` | Everyone | The second has a page of its `lines` |
| `GET /reports/unfilled`, `/reports/idle` | | Sessions with open places and their `gaps`, and paid time that isn't booked again. `?from=&to=`, from now by default |
| `GET /reports/unworked`, `/reports/unbooked` | | Past places that timesheets don't cover, and the reverse. `?from=&to=` |
| `GET /reports/unissued` | | Accounts that have new lines |

## Handing over part of a session
Each place has its own time, inside its session's and by default all of it. A session may have up to 10 held
places, but in no minute more interpreters than it needs.

To go on from the first example, the clinic books Ann and Bo for four hours on the next day. That's
session 3, and Bo's place on it is number 4.

    day=2026-12-02
    api /accounts '{"name": "Bo", "role": "interpreter", "hourly_cents": 6000}'
    api /accounts '{"name": "Cy", "role": "interpreter", "hourly_cents": 6000}'
    api /bookings '{"client_id": 2, "title": "Surgery", "sessions": ['"$(at 10:00 14:00)"']}'
    api /sessions/3/places '{"interpreter_id": 4}'
    api /sessions/3/places '{"interpreter_id": 5}'

Bo falls ill after an hour, and Cy takes over half an hour later. The report then shows one *gap*, from
11:00 to 11:30.

    api /places/4/withdraw '{"keep": '"$(at 10:00 11:00)"'}'
    api /sessions/3/places '{"interpreter_id": 6, "time": '"$(at 11:30 14:00)"'}'
    api '/reports/unfilled?from=2026-12-02T00:00:00Z'

Once all three have reported, the clinic's lines come to 67500, and Ann's premium is for the gap alone.

    api /timesheets '{"interpreter_id": 4, "time": '"$(at 10:00 14:00)"'}'
    api /timesheets '{"interpreter_id": 5, "time": '"$(at 10:00 11:00)"'}'
    api /timesheets '{"interpreter_id": 6, "time": '"$(at 11:30 14:00)"'}'
    api '/lines?session_id=3'

If Cy really came at 11:20, assign him again for 11:20 to 11:30, with no rate, and his place is
lengthened. If it's the agency that sends Bo home, release the rest of his place, or he gets no fee.

A gap has its `time`, its `open_places`, and the `idle_interpreter_ids` of those who are free for all of
it and already paid for some of it. The session's own `open_places` is the most in any minute.

## Changing a session's time
Each place loses its minutes outside the new time, with a fee, and is released if none is left. A place
that reaches the session's start or end grows with it there. A session gains a second place if it's extended
past the limit, and loses it if it's cut back, unless its new time has begun.

**If someone isn't free** for time that they'd gain, the change gets `interpreter_busy`, apart from the
last two cases below. A scheduler can send `"leave_open": true` beside the new time to go ahead. That interpreter
then counts as free and gains nothing, at either end, which leaves a gap. A client who sends it as true gets 403.

**Withdrawn time stays given up.** Someone isn't free if they're booked elsewhere, or for minutes that were
withdrawn from their place, whoever recorded that and wherever the session has been since. That ends for any
minute that a scheduler assigns them again on that session, and a new place starts afresh. So to restore such
time, use `leave_open`, and then assign them or someone else. Released time doesn't count as withdrawn, and nor
do withdrawals from before the service recorded them.

**If the session drops to needing one,** the first assigned who's free and would have all of the new time
stays, with or without `leave_open`. If there's nobody like that, those who are free stay in the order first
assigned, unless they'd overlap one who stays. The others are released with their fees, as long as those who
stay cover all of the time that they'd have had. If not, only `leave_open` lets the change go ahead. Without
it, the refusal is `interpreter_busy` if any of that time was for someone who isn't free, or else `would_leave_gap`.

**A move to a wholly different time** never gets either refusal, and `leave_open` makes no difference to it.
It carries only those who had the whole session, are free and are still needed, and releases the others
with their fees.

## When a job runs over
Minutes that are worked beyond the booking aren't paid or billed until a scheduler extends the session. If a
partner left on time for another job, extend it with `leave_open`, and the overrun is a gap.

Times alone can't say whether an interpreter reached their next session. So a timesheet that overlaps
two or more of the places that they hold needs `session_ids`, the sessions at which they worked. Any
list has to name exactly the sessions whose places it overlaps, in any order and with any repeats.
Otherwise it gets 409 `which_sessions`, whoever sends it, and nothing is stored.

**We take the list on trust.** If someone lists a session that they never reached, or sends it a
timesheet of its own, they're paid and its client is billed. And the list is checked only when it's
sent: a stored timesheet counts for every place that it overlaps, even one that's later assigned or
moved onto it.

To record an overrun that kept someone from their next session:
1. A scheduler withdraws them from the session that they missed. If a timesheet already covers some of
   it, delete that first.
2. They send a timesheet for the time that they worked. It needs no list, and is in the unbooked report.
3. A scheduler extends the first session.

To record one that only made them late for it:
1. A scheduler withdraws them from the next session, with the time from when they arrived as `keep`. If a
   timesheet already covers the minutes before that, delete it first.
2. A scheduler extends the first session.
3. They send a timesheet for each, or one that lists both. Their partner at the next session gets the
   premium for the minutes that they missed.

## Undoing a mistyped extension
Say that Ann's 10:00 to 10:45 ran until 11:00, and a scheduler extends it to 23:00 by mistake. Don't just cut
it back. That would cancel twelve hours without notice, so the clinic would be billed 117000 and she'd be paid
81000. Waiving the fee would only take it off the bill. Instead:
1. Withdraw her from the extra time first, with 10:00 to 11:00 as `keep`.
2. Then cut the session to 10:00 to 11:00.

There's no fee, and the bill is 9000. But the new time has begun, so the session goes on needing two, and
the premium stays. Ann is paid 9000, of which 3000 is the premium.

## Correcting a mistyped rate
A scheduler can correct a place's rate before, during or after its session, even once it's released or
withdrawn. It keeps its status. Its work, premium, fees and offsets are worked out again, and the difference
from any pay that was issued goes on the interpreter's next statement. Only that interpreter's lines are
brought up to date, so no client's bill changes. Nor does any other place or its fees, even the same
interpreter's earlier or later one on that session.

**A fee never goes below what was promised.** It's paid at the higher of the rate that its place had when the
time was taken and the rate that it has now, and `GET /cancellations` shows that rate. So a correction that
raised a fee can be undone, but time that was canceled while the rate was too high keeps the high rate.

**An old fee may have no recorded place.** Fees didn't record theirs until rates could be corrected. That
upgrade gave each to the place that its interpreter then held, unless the stored rates or an earlier release's
time showed otherwise, so one from an earlier place at the same rate may follow the later place. The rest
stay as they are. Correcting a place that was gone by then gets 200, but changes none of its fees.

## Who was there
A client isn't billed a fee for an interpreter whom the agency didn't supply. The interpreter is paid it
either way, and this is how the service decides.

**Which fees it asks about.** A fee *adjoins* a session if it overlaps or touches the session's time, or reaches
it through the same interpreter's other fees. Such a fee is billed only if its interpreter was there. Any other
is for a *separate time*, and is billed whoever comes, as is any fee on a canceled session. So if 10:00-12:00 is
moved late to 12:00-14:00 and Bo never comes, his fee isn't billed. If it's moved to 12:01-14:01, it is.

**Before anyone has worked,** it's enough to hold a place that covers the session's minute nearest to the
canceled one, provided that the change came before the session's start.

**Otherwise it takes a timesheet.** A session *really ran* from the first to the last minute of its time that
anyone on its team worked. Timesheets can't say why someone stopped, so there's one limit, of 10 minutes.
- For canceled minutes after the session's time, an interpreter was there if they last worked no more than
  10 minutes before it really ended. One minute's work is enough.
- For canceled minutes before its time, they were there if they began no more than 10 minutes after it
  really began.
- For a canceled minute inside its time, they were there only if they worked that minute.

So a team that stops together was there however early it stopped, and someone who left 11 minutes before
their partner wasn't, whatever the reason. A fee can leave the bill and come back, as when a partner's timesheet
shows that the session ran longer. If a job ends before a substitute's place begins, his fee for time that was
cut from the end isn't billed until a scheduler cuts the session, and rule 7 in NOTES.md doesn't cover that. The
same happens at the other end, if a job begins after an early place is over.

**For someone who's off the team,** the fee is billed if the session needs only one. If it needs two, then two
others whose places overlap have to be there. Two who take turns aren't a team, and if a move to an adjoining time
leaves both behind and only one is replaced, neither's fee is billed.

**An overrun is the exception to that.** If a session gains its second place by a change that's made once its
new time has begun, anyone who was off its team before that change is *counted as supplied*. Their fees are
still judged as for a session that needs one, whatever is recorded later about how it ran. That ends if the
session is moved to a time that hasn't begun, or if they're put back on the team, even if they leave it again.
An extension that's made before the start still asks for two, however small or late it is. And nobody is
counted on a session that gained its second place before the service had this rule.

**When any of a place is withdrawn or released,** the agency takes over for good that interpreter's fees on the
session that adjoin the time given up, even if a substitute is found. Any other fee stays with the client.

**The service can't tell who came** to a session that has no timesheets, or that a scheduler cancels or moves
whole after it began, or to a place that a cut leaves wholly outside the session. A no-show's fee is then
billed, unless a scheduler withdraws them first or waives it.

## What's proved and what's only tested
`stet prove` proves the calculations in src/rules/, for any records that they're given. A proof can't see what
SQL does, so **finding those records and saving the answers is only tested,** for everything below. The database
checks some rules itself, on every write. `stet test --scripts` runs the tests.

### The rules that must always hold
These are numbered as in NOTES.md.

1. **An interpreter gets what was promised.** It's proved that a change cancels exactly the minutes that it
   takes, at no less than the percent that the terms give for its notice. For each of those, their remaining
   fees and their pay for work in that minute come to at least the promise, even after rounding. The database
   refuses to change a promise, except to make it the agency's. That a corrected rate reaches the right fees,
   and never lowers one below its promise, is only tested.
2. **A worked minute offsets only one fee.** It's proved that it has to be the same interpreter's, for the same
   minute, and that at most one session is credited. Provided that nobody is double-booked, work offsets its own
   session's fee if there is one, whoever pays it, so no session bills both for one interpreter's minute. A
   session that was settled before that rule keeps its lines until it changes.
3. **A missing interpreter isn't billed.** It's proved that a client pays at most its own rate for each minute
   that was worked, and for each that it canceled on an assigned interpreter. It's also proved that a fee isn't
   billed unless its interpreter was there, as "Who was there" defines that. That covers only adjoining fees on a
   session that isn't canceled, and not someone who's off the team if it needs one or they're counted as supplied.
   Where the service can't tell who came, this rule relies on the scheduler. A timesheet is proved to pass the
   check on its sessions just when it lists exactly those that it overlaps, or has no list and overlaps fewer
   than two. Refusing one that doesn't pass is only tested.
4. **Nothing is billed or paid twice.** It's proved that what's been issued for a session plus what's still to
   issue equals what's due, line by line and for each account, and that a line that's right is neither reversed
   nor issued again. The database checks that nobody reports a minute twice, that each statement adds up, and
   that its total and its lines don't change. That no line is added to an old statement is only tested.
5. **Nobody is double-booked, and no minute has too many.** The database checks both, and that each place is
   inside its session and nobody holds two on one. If no minute has too many, it's proved that the minutes that
   count as work come to no more than the session's length times the number that it needs.
6. **Each side sees only its own money.** It's proved that what's billed for an interpreter doesn't depend on any
   interpreter's rate, that their pay doesn't depend on the client's, and that no line shows the other side's
   rate. Who may see or do what, that no reply gives a rate away, and that correcting one leaves a client's
   stored lines alone, are only tested. Gaps in ids are an exception, which NOTES.md allows.
7. **A team that starts late or stops early together keeps its fees on the bill.** That's proved of an ordinary
   fee (below) for time outside the session, if everyone who holds a place did so together, and the fee's
   interpreter is one of them or the team is full. That leaves out a session where some take turns.
8. **An overrun keeps a dropped interpreter's fee on the bill.** That's proved for someone who was already off the
   team of a session that needed one and stays off it, and of any later change to a time that has begun. Nobody else
   can come to be counted as supplied, and nobody is after a move to a time that hasn't begun. Ending that when
   they're put back on the team is only tested.
9. **Withdrawn time isn't booked again.** It's proved that a change of time gives nobody a minute that they aren't
   free for. The database refuses a place that has a minute that's recorded as withdrawn from it. Recording and
   finding that time are only tested.

### What else is proved
**Fees that are always billed.** An *ordinary fee* is for a minute that the client canceled late, that the session
took from that interpreter only once, and that no work offsets. It's not one that the agency has taken over, by a
waiver or because even a minute beside it was withdrawn or released. Such a minute is billed:
- if the session is canceled, if it's for a separate time, or if its interpreter worked all of the time that was kept
- until the first timesheet at least, if it was cut ahead of time and their place covers the session's nearest minute
- if it's outside the session's time and they were there by the 10-minute rule, or are off the team and the session
  needs only one, had two with overlapping places there, or counts them as supplied

**Other rules on bills**
- A client never pays the premium.
- If a session took the same minute from an interpreter more than once, only the fee with the highest percent, or
  else the latest, can be billed.
- The fees that are picked for the agency to take over are exactly that interpreter's that adjoin the time given up.
  That it then does take them over is only tested, and that's what protects the client if a substitute works, or
  the session is later moved or canceled.
- Of the routes, just one thing is proved: a new fee is marked as the client's only when a client or a scheduler
  asked for the change, and never for a release. That a client can change only its own sessions is only tested.

**Pay and offsets**
- Less notice never pays less. Shortening a place and then canceling the rest never pays a lower percent than
  canceling it all at once, and later changes don't lower that percent as long as each keeps some of the place's
  time. That lengthening the place or withdrawing from part of it doesn't either is only tested.
- An interpreter's pay for a session is exactly their work, their premium and what's left of their fees, each
  rounded up. The premium is the terms' percent of their rate, for just the minutes that they worked alone in a
  session that needs two, once everyone on its team has reported some of it.
- A session never pays more than for every worked minute with the premium and every canceled one as promised,
  plus under a cent for each amount that's rounded.
- An offset lowers the interpreter's fee by what the work pays before any premium, but not below nothing. The
  client is credited the whole minute.
- Work always offsets a fee for its minute, unless another session canceled that minute before this fee was
  promised, or owes for it and is where it was worked. That a session keeps its turn when it cancels the minute
  a second time is only tested.
- Other interpreters' bookings, and bookings at other times, make no difference to a fee's offsets, provided that
  nobody is double-booked.

**Teams**
- There's room for a new place just when the session is short of someone in every minute of it. The other checks
  on assigning, and on a time to keep, are only tested.
- After a change of time, no minute has too many and nobody has one outside the session. Of the time that's kept,
  whoever stays has just what they had. What new time each place gains is only tested.
- Someone who had some of the time that's kept stays on, unless the session drops to needing one. If it then has
  people who are free and would have all of the new time, just the first of them stays. Who stays if it has none,
  and who else follows a move to a wholly different time, are only tested.
- Only a change that keeps some of the time is refused as busy or for a gap. It's busy only if someone on the team
  isn't free for some of the new time, and never with `leave_open`, provided that everyone is free for what they
  hold. It's refused for a gap only without `leave_open`, and if it needs fewer than it had in some minute.
- Without `leave_open`, such a change goes ahead only if the team is full in every minute that a busy interpreter
  would have had, and has someone in every minute that anyone would have had. That it then does go ahead, and
  which refusal comes first, are only tested.
- A session's gaps are exactly its longest stretches with the same number of open places, in order. Finding the
  unfilled sessions, and who's idle in a gap, are only tested.

### How the rest is tested
Everything else is only tested, including the minutes and percent that a fee's line shows, team sizes after a
change, the limits on changes and places, and the reports. Besides scenes with known amounts, the tests:
- run random histories on the server and on a plain model, and compare their lines, teams, reports and refusals.
  Those have odd minutes, rates and terms, waivers, canceled series, handovers, drops to one, withdrawn and restored
  time, corrected rates, overruns, right and wrong lists, and timesheets on either side of the 10-minute limit
- check those histories for harms too, such as a broken promise, or withdrawn time that comes back unasked
- start from old databases, and check that an offset that moves is neither doubled nor lost
- send every route that writes a body that it can't understand
- play three scenes with two different rates, and compare every reply to the other side
- retry requests through crashes, race two real servers, and send them the largest inputs. Four of those are in
  slow/, and are run by hand
