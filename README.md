# Canceled Interpreting Hours

An HTTP service on Postgres for a sign language interpreting agency. Clients book series of sessions,
schedulers assign interpreters, and interpreters send timesheets. The service settles the booked,
worked and canceled hours into itemized bills, credits and pay, and reduces a late cancellation's fee
when the interpreter works that time for another booking. NOTES.md has the rules.

## Running it
It needs Postgres 14 or later. `stet build` writes the program to tmp/main, and `stet release` writes
one for production to out/. It reads DATABASE_URL, ADMIN_TOKEN, and optionally HOST and PORT.

    export ADMIN_TOKEN=$(openssl rand -hex 16)
    kit/bin/with-database tmp/main &    # starts a development database, if DATABASE_URL isn't set

ADMIN_TOKEN signs in the first scheduler, until that setting is changed. Any token that's made for the
same account works beside it, and has to be ended separately.

To upgrade, stop every copy of the older build first, or it would go on settling by its own rules.

Once the server is listening, this cancels an hour too late, fills half of it with other work, and
shows the bill. It uses past times, so that there's no waiting.

    api() { curl -s "127.0.0.1:8080$1" -H "Authorization: Bearer $ADMIN_TOKEN" ${2:+--json "$2"}; echo; }
    hour='{"starts_at": "2026-12-01T10:00:00Z", "ends_at": "2026-12-01T11:00:00Z"}'
    half='{"starts_at": "2026-12-01T10:30:00Z", "ends_at": "2026-12-01T11:00:00Z"}'
    api /accounts '{"name": "Clinic", "role": "client", "hourly_cents": 9000}'
    api /accounts '{"name": "School", "role": "client", "hourly_cents": 9000}'
    api /accounts '{"name": "Ann", "role": "interpreter", "hourly_cents": 6000}'
    api /bookings '{"client_id": 2, "title": "Checkup", "sessions": ['"$hour"']}'
    api /sessions/1/places '{"interpreter_id": 4}'
    api /sessions/1/cancel '{}'
    api /bookings '{"client_id": 3, "title": "Class", "sessions": ['"$half"']}'
    api /sessions/2/places '{"interpreter_id": 4}'
    api /timesheets '{"interpreter_id": 4, "time": '"$half"'}'
    api /statements '{"account_id": 2}'
    api /statements/1    # a fee of 9000 and an offset of -4500

## Routes
A *time* is `{starts_at, ends_at}` in RFC 3339, and money is in cents. A scheduler can use every route,
and acts for someone else by sending `client_id` or `interpreter_id`. Others see only what's theirs.
A list has `items`, and a `next` to pass as `?after=`. A write that's retried with the same
`idempotency-key` header is done once. A conflict gets 409, with a `code` that says why.

A write that's sent a field that it doesn't take gets 400, and changes nothing. The two cancel routes,
waiving, deleting a timesheet and making a token take none. So any body but an empty one, `null` or `{}`
gets 400 there, ahead of any 409. To cancel part of a session, change its time.

| Route | Also for | What it takes or does |
|-|-|-|
| `POST /accounts` | | `name`, `role` (client, interpreter or scheduler), `hourly_cents` |
| `POST /accounts/:id/token` | | Returns a bearer token, and ends the last one. A retry makes another |
| `PUT /accounts/:id/rate` | | `hourly_cents`, for later bookings or places |
| `PUT /terms` | | `cancellation: [{under_hours, percent}]`, `team_over_minutes`, `solo_premium_percent`, for later bookings |
| `GET /accounts`, `/terms`, `/bookings`, `/bookings/:id` | Everyone | |
| `GET /sessions` | Everyone | `?from=&to=`. A session's `team` has each held place's `interpreter_id` and `time` |
| `POST /bookings` | Clients | `title`, `sessions: [time]` |
| `PUT /sessions/:id/time` | Clients | A time, and from a scheduler optionally `leave_open`. Shortens, extends or moves the session |
| `POST /sessions/:id/cancel`, `/bookings/:id/cancel` | Clients | Cancels one session, or all that haven't begun |
| `POST /sessions/:id/places` | | `interpreter_id`, and optionally the place's `time` and their `hourly_cents` for it. With no rate, a time that touches their place lengthens it |
| `PUT /places/:id/rate` | | `hourly_cents`. Corrects a place's rate, and its interpreter's pay for it |
| `POST /places/:id/release` | | Takes an interpreter off, and the agency pays any fee. Optionally a time to `keep` |
| `POST /places/:id/withdraw` | Interpreters | They gave it up or didn't come, so there's no fee. Optionally a time to `keep` |
| `GET /places`, `/cancellations` | Interpreters | `?session_id=&interpreter_id=` |
| `POST /cancellations/:id/waive` | | The agency takes over the client's fee |
| `POST /timesheets` | Interpreters | `time`, and `session_ids` if it overlaps several of their places. Returns the sessions that it matched, and its `unbooked_minutes` |
| `GET /timesheets`, `DELETE /timesheets/:id` | Interpreters | To correct one, delete it and send another |
| `GET /lines` | Everyone | `?account_id=&session_id=`. Lines of `work`, `solo_premium`, `cancellation_fee` and `offset`. Negative minutes reverse an issued line |
| `POST /statements` | | `account_id`. Issues its new lines as a `bill`, a `credit` or `pay` |
| `GET /statements`, `/statements/:id` | Everyone | The second has a page of its `lines` |
| `GET /reports/unfilled`, `/reports/idle` | | Sessions with open places and their `gaps`, and paid time that isn't booked again. `?from=&to=`, from now by default |
| `GET /reports/unworked`, `/reports/unbooked` | | Past places that timesheets don't cover, and the reverse. `?from=&to=` |
| `GET /reports/unissued` | | Accounts that have new lines |

## Handing over part of a session
Each place has its own time, which is the whole session's by default. A session may have up to 10
places, but in no minute more interpreters than it needs.

To go on from above, Bo falls ill an hour into four, and Cy takes over half an hour later:

    at() { echo '{"starts_at": "2026-12-02T'$1':00Z", "ends_at": "2026-12-02T'$2':00Z"}'; }
    api /accounts '{"name": "Bo", "role": "interpreter", "hourly_cents": 6000}'
    api /accounts '{"name": "Cy", "role": "interpreter", "hourly_cents": 6000}'
    api /bookings '{"client_id": 2, "title": "Surgery", "sessions": ['"$(at 10:00 14:00)"']}'
    api /sessions/3/places '{"interpreter_id": 4}'
    api /sessions/3/places '{"interpreter_id": 5}'
    api /places/4/withdraw '{"keep": '"$(at 10:00 11:00)"'}'
    api /sessions/3/places '{"interpreter_id": 6, "time": '"$(at 11:30 14:00)"'}'
    api '/reports/unfilled?from=2026-12-02T00:00:00Z'    # one gap, from 11:00 to 11:30
    api /timesheets '{"interpreter_id": 4, "time": '"$(at 10:00 14:00)"'}'
    api /timesheets '{"interpreter_id": 5, "time": '"$(at 10:00 11:00)"'}'
    api /timesheets '{"interpreter_id": 6, "time": '"$(at 11:30 14:00)"'}'
    api '/lines?session_id=3'    # the clinic owes 67500, and Ann's premium is for the gap alone

If Cy really came at 11:20, assign him again for 11:20 to 11:30, with no rate, and his place is
lengthened. If it's the agency that sends Bo home, release the rest of his place, so that he gets a fee.

Time that's withdrawn from a place stays given up. When the session's time changes, its interpreter counts as
booked elsewhere for those minutes, so restoring them can get `interpreter_busy`. A scheduler can restore them
with `leave_open`, and then assign that interpreter again or someone else.

If a change leaves a session needing one, the first assigned who can do all of it stays. If nobody can, a
change that would release someone from time that then has nobody gets 409 `would_leave_gap`. A scheduler can
send `"leave_open": true` beside the new time to go ahead.

A gap has its `time`, its `open_places`, and the `idle_interpreter_ids` of those who are free for all of
it and already paid for some of it. The session's own `open_places` is the most in any minute.

## Correcting a mistyped rate
A scheduler can correct a place's rate before, during or after its session, even once it's released or
withdrawn. It keeps its status. Its work, premium, fees and offsets are worked out again, and the difference
from any pay that was issued goes on the interpreter's next statement. No client's bill changes, and nor
does any other place.

**A fee never goes below what was promised.** If time was canceled while the rate was too high, that fee
keeps the high rate.

**An old fee with no recorded place stays as it is.** Fees didn't record their place until rates could be
corrected, and that upgrade matched them only to the places that were still held. So correcting a place that
was gone by then gets 200, but changes none of its fees.

## When a job runs over
Times alone can't say whether an interpreter reached their next session. So a timesheet that overlaps
two or more of the places that they hold needs `session_ids`, the sessions at which they worked. Any
list has to name exactly the sessions whose places it overlaps, in any order and with any repeats.
Otherwise it gets 409 `which_sessions`, whoever sends it, and nothing is stored.

To record an overrun that kept someone from their next session:
1. A scheduler withdraws them from the session that they missed. If a timesheet already covers some of
   it, delete that first.
2. They send a timesheet for the time that they worked. It needs no list, and is in the unbooked report.
3. A scheduler extends the first session, so that the overrun is paid and billed.

To record one that only made them late for it:
1. A scheduler withdraws them from the next session, with the time from when they arrived as `keep`. If a
   timesheet already covers the minutes before that, delete it first.
2. A scheduler extends the first session.
3. They send a timesheet for each, or one that lists both. Their partner at the next session gets the
   premium for the minutes that they missed.

If a partner at the first session left on time for another job, extending it gets `interpreter_busy`.
A scheduler then sends `"leave_open": true` beside the new time. That partner's place stays as it is,
and the overrun is a gap.

**We take the list on trust.** If someone lists a session that they never reached, or sends it a
timesheet of its own, they're paid and its client is billed. And the list is checked only when it's
sent: a stored timesheet counts for every place that it overlaps, even one that's later assigned or
moved onto it.

An overrun can take a session past the length that needs two, after a late cut had dropped its second
interpreter. If it gains that place by a change made once its new time has begun, anyone who was
already off its team is *counted as supplied*. Their fees are still judged as for a session that needs
one, whatever is recorded later about how it ran. That ends if the session is moved to a time that
hasn't begun, or if they're put back on the team.

**An extension made before the start still asks us for two,** however small or late it is. The dropped
interpreter's fee then leaves the bill, unless two are there.

## Who was there
Once a session has a timesheet, a fee for canceled time that adjoins it is billed only if its
interpreter was there. (NOTES.md covers one who's no longer on the team.) Timesheets can't say why
someone stopped, so there's one rule, whenever the cut was made, and its limit is **10 minutes**.

- A session really ran from the first to the last minute of its time that anyone on its team worked.
- For canceled minutes after the session's time, an interpreter was there if they worked some of it,
  and last worked no more than 10 minutes before it really ended.
- For canceled minutes before its time, they were there if they worked some of it, and began no more
  than 10 minutes after it really began.
- For a canceled minute inside its time, they were there only if they worked that minute.
- Two count as a team only if their places overlap, so two who take turns don't.
- Where being assigned is enough, as it is before any timesheet for a cut made ahead of time, the place
  has to cover the session's minute that's nearest to the canceled one.

So for an early end, a team that stops together was there however early it stopped, and someone who
left 11 minutes before their partner wasn't, whatever the reason. They're paid the fee either way.

## What's proved
These are proved of the calculations in src/rules/, for any records that they're given. A proof can't
see what SQL does, so none covers finding those records or saving the answers.

**Timesheets**
- A timesheet passes the check on its sessions just when it lists exactly those that it overlaps, or
  has no list and overlaps fewer than two. So it never passes for two without naming both. Finding
  those sessions, and refusing one that doesn't pass, are only tested.

**Teams**
- There's room for a new place just when the session is short of someone in every minute of it. The
  other checks on assigning, and on a time to keep, are only tested.
- After a change of time, no minute has too many, and nobody has a minute that's outside the session or
  that they aren't free for. Of the time that the session keeps, whoever stays has just what they had.
  Finding their other bookings, and recording and finding the time that they withdrew from, are only tested.
- Someone who had some of the time that's kept stays on, unless the session drops to needing one. If it
  then has people who are free and would have all of the new time, just the first of them stays. Who stays
  if it has none, what new time each place gains, and who else follows a move to a wholly different time,
  are only tested.
- A change is refused as busy only if it keeps some of the time, and someone on the team isn't free
  for some of the new time. With `leave_open` it never is, provided that everyone is free for what they hold.
- Without `leave_open`, a change that keeps some of the time goes ahead only if the team is full in every
  minute that a busy interpreter would have had, and has someone in every minute that anyone would have had.
  That it then does go ahead, and which refusal comes first, are only tested.
- A change is refused for leaving a gap only if it keeps some of the time, has no `leave_open`, and leaves the
  session needing fewer than it had in some minute.
- A session's gaps are exactly its longest stretches with the same number of open places, in order.
  Finding the unfilled sessions, and who's idle in a gap, are only tested.
- If no minute has too many, the minutes that count as work come to no more than the session's length
  times the number that it needs, however many take turns.

**Promises and pay**
- A change cancels exactly the minutes that it takes from an interpreter, at no less than the percent
  that the terms give for its notice. Less notice never pays less.
- Shortening a place and then canceling the rest never pays a lower percent than canceling it all at
  once. Later changes don't lower that percent, as long as each keeps some of the place's time. That
  lengthening the place or withdrawing from part of it doesn't either is only tested.
- For each canceled minute, the interpreter's remaining fees and their pay for work in that minute come
  to at least what was promised, even after rounding. That a corrected rate reaches the right fees, and
  never lowers one below its promise, is only tested.
- An interpreter's pay for a session is exactly their work, their premium and what's left of their
  fees, each rounded up. The premium is the terms' percent of their rate, for just the minutes that they
  worked alone in a session that needs two, once everyone on its team has reported some of it.
- A session never pays more than for every worked minute with the premium and every canceled one as
  promised, plus under a cent for each amount that's rounded.

**Offsets**
- Only the same interpreter's work in the same minute offsets a canceled minute. Their fee falls by what
  that work pays before any premium, but not below nothing. The client is credited the whole minute.
- A minute of work offsets at most one fee, and is credited to at most one session.
- If the session where a minute is worked owes that interpreter a fee for it, the work offsets that fee,
  whoever pays it. So no session bills both work and a fee for one interpreter's minute. Both hold provided
  that nobody is double-booked. A session that was settled before this rule keeps its lines until it changes.
- Work always offsets a fee for its minute, unless another session canceled that minute before this fee
  was promised, or owes for it and is where it was worked. That a session keeps its turn when it cancels
  the minute a second time is only tested.
- Other interpreters' bookings, and bookings at other times, make no difference to a fee's offsets,
  provided that nobody is double-booked.

**Bills**
- A client pays at most its own rate for each minute that an interpreter worked, and for each that it
  canceled on an assigned interpreter. It never pays the premium for working alone.
- What's billed for each interpreter doesn't depend on any interpreter's rate, and what each is paid
  doesn't depend on the client's. No line shows the other side's rate. That correcting a rate leaves a
  client's stored lines alone is only tested.
- If a session took the same minute from an interpreter more than once, just one of those fees can be
  billed: the one with the highest percent, or else the latest.

**Fees that are never billed**

A fee *adjoins* a session if it overlaps or touches the session's time, or reaches it through the same
interpreter's other fees. Any other fee is for a *separate time*. These rules protect the client only
from adjoining fees, on a session that isn't canceled. Nor do they cover someone who's off the team, if
the session needs only one or they're counted as supplied.

- Once anyone has worked the session, a fee isn't billed unless its interpreter was there, by the rules
  in "Who was there". For someone who's off the team, two with overlapping places have to have been there.
- So from then on, the client pays nothing for someone on the team who hasn't worked, except for a separate
  time. The same goes for anyone who's off the team, unless two with overlapping places have worked.
- Until anyone has worked, a fee isn't billed unless its interpreter's place covers the session's nearest
  minute. For someone who's off the team, two places have to cover it.
- When some of a place is withdrawn or released, the fees that are picked for the agency to pay are
  exactly that interpreter's that adjoin the time given up. That it then does take them over is only
  tested. That's what protects the client if a substitute works, or the session is later moved or canceled.

**Fees that are always billed**

These rules are about a minute that the client canceled late, that the session took from that
interpreter only once, and that no work offsets. They don't cover a fee that the agency has taken over.
It does that by a waiver, and also **when even a minute beside the fee is withdrawn or released.**

- The minute is billed if the session is canceled, if it's for a separate time, or if its interpreter
  worked all of the time that was kept.
- If it was cut ahead of time, and its interpreter's place covers the session's nearest minute, it's
  billed at least until the first timesheet comes.
- If it's before or after the session's time, it's billed whenever its interpreter was there by the
  10-minute rule. For someone who's off the team, it's billed if the session needs only one, if two with
  overlapping places were there, or if they're counted as supplied.
- So it's still billed if everyone who holds a place began late or finished early together, provided that
  the fee's interpreter is one of them or the team is full. That leaves out a session where some take turns.
- Recording an overrun on a session that needed one takes no fee off the bill for someone who was already
  off its team and stays off it. Nor does any later change to a time that has begun.
- Only someone who was already off the team of a session that needed one can come to be counted as
  supplied, and nobody is counted after a move to a time that hasn't begun. Saving who's counted, and
  ending that when they're put back on the team, are only tested.

**Statements**
- What's been issued for a session plus what's still to issue equals what's due, line by line and for
  each account. A line that's already right is neither reversed nor issued again.

One thing is proved of the routes: a new fee is marked as the client's only when a client or a scheduler
asked for the change, and never for a release. That a client can change only its own sessions is only
tested.

## What's checked or only tested
The database checks on every write that nobody is booked or reports twice for one minute, that no
session has too many interpreters in any minute, that each place is inside its session and nobody holds
two on one, that no place has a minute that's recorded as withdrawn from it, that a statement's total
and the lines that are on it don't change, that a recorded promise doesn't either except to become the
agency's, and that each statement adds up.

The rest is only tested: finding the records for those calculations and saving their answers, the
minutes and percent that a fee's line shows, that no line is added to an old statement, team sizes
after a change, the limits on changes and places, the reports, and who may see or do what. The tests:

- compare every line with a plain model, after each step of random histories that have odd minutes,
  rates and terms, waivers and canceled series, and of timesheets on either side of the 10-minute limit
- draw timesheets across a row of sessions with right and wrong lists, and what can happen to a session
  after it drops a partner, and check those against the model and for the two harms of an overrun
- draw handovers, parts that are given up or lengthened, and changes around them, including drops to
  needing one, and compare teams, gaps, refusals and lines with the model
- draw withdrawals among cuts, restorations and moves, and check that nobody gets that time back unasked
- draw sessions that give up and get back the same minutes, and compare their offsets with the model
- draw corrected rates among those steps, for places that are held and gone, compare the lines with the
  model, and check that nobody else's lines change and no promise is broken
- start from sessions that were settled under the old order of offsets, and check that a change to any of them
  neither doubles an offset nor loses one
- send every route that writes a body that it can't understand
- compare the reports on time with that model, and the reason that's given for refusing a change
- play three scenes with two different rates, and compare every reply to the other side. That isn't
  proved of replies, and gaps in ids are an exception that NOTES.md allows
- retry requests through crashes, race two real servers, and send them the largest inputs. Three of those
  are in slow/, and are run by hand

Nothing can tell who came to a session that has no timesheets, or that a scheduler cancels or moves
whole after it began, or to a place that a cut leaves wholly outside the session. There, rule 3 relies
on the scheduler withdrawing a no-show or waiving the fee.
