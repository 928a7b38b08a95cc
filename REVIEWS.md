# Reviews

## 2027-01-09, after "Correct a place's mistyped rate"
**No bug found.** These were tried on the built server, with Postgres:

- 515 random histories of 60 steps, with handovers, moves, waivers and corrected rates. After each step,
  every account's total matched a separately written model, and no issued line had changed. No correction
  touched anyone else's lines.
- Eight callers at once on two servers, with one server killed and restarted, 25 times. Pay still matched
  the model, and every statement added up.
- Strangers, other clients and other interpreters on 26 requests, and an idempotency key that's reused.
- Odd text, ids and rates, unknown fields, time zones, and the years 1970 and 9999.
- 6,000 sessions from ten callers at once, and a bill of 15,600 lines (0.4 s). Four of 25,224 writes got
  503, and went through when sent again. Canceling 500 sessions that were each moved ten times took 1.9 s.
- README.md's examples, and the ticket's case 7. Upgrading an old database was read, but not run.

### For the owner to decide
Each of these follows README.md or NOTES.md, but could hurt someone. They use the starting terms, 9000 an
hour for clients and 6000 for interpreters, and every change is late.

**A scheduler's slip can be permanent**
1. Ann is assigned to 10:00-11:00 at 60000, works until 10:45, and the session is cut to that. Corrected to
   6000, she's paid 19500, where the ticket's rule gives 6000. This is open question 1 in NOTES.md.
2. Ann is assigned to an hour at 600, and it's canceled. She's paid 600 and the client is billed 9000.
   Correcting it gets `not_held`. A new place on a session doesn't reach an old one's fees either, which is
   open question 2.
3. Ann has a fee of 3000, and her place is "corrected" to 60000 by mistake. She withdraws herself. The fee
   stays at 30000, and undoing it gets `not_held`. NOTES.md says that a raise can be undone, but that's so
   only while the place is held.
4. A 10:00-10:45 session ran until 11:00. A scheduler types 23:00, and then puts it right. Ann is paid 81000
   and the client is billed 117000, for one hour. The fee can be waived, but she keeps it. Withdrawing her
   from the extra time before the cut avoids the fee, though not a premium of 3000.

**A client pays for what it didn't get**

5. Ann has 10:00-10:15 of a 10:00-12:00 session, and Bo, assigned second, has all of it. The client cuts it
   to 10:00-11:00. Bo is released, so 10:15-11:00 has nobody, and the bill has 18000 for him. If he'd been
   assigned first, he'd have stayed, and the fees would be 11250. The ticket's answer 1 refuses a gap like
   this only when someone is busy.
6. A school cancels Ann's hour. A clinic books her for it, moves it away and back, and she works it. The
   clinic pays 9000 for the work and 9000 as a fee for that same hour, and the school gets the credit.
7. If nobody comes to 10:00-12:00 and a scheduler then cancels it, the client is billed 36000. A no-show's
   18000 is also billed if a cut leaves his place wholly outside the session and a minute apart from it, or
   if 10:00-12:00 was moved to 12:01-14:01. One minute's work is enough to bill the rest of an hour that's cut.
8. Ann reports 10:00-12:00 for a 10:00-11:00 session. Assigning her afterwards to a school's 11:00-12:00
   bills the school 9000 at once, though she never named that session.
9. A session's last half hour is cut, restored and cut again. Waiving the first of the two fees succeeds,
   and takes nothing off the bill.

**The agency loses a fee**

10. 10:00-14:00 is cut to 10:00-12:00, and both work until 11:59. If Ann's last minute is recorded as a
    withdrawal, her whole fee of 18000 leaves the bill for good. She can do that herself before the session.
11. A client cuts 10:00-12:00 to 10:00-11:00, which drops Bo, and then extends it to 11:01. Its fees fall
    from 27000 to 9000 unless a second interpreter is supplied, and Bo is still paid 12000.

**An interpreter is booked for time that he gave up**

12. Bo withdraws from 13:00-14:00 of a 10:00-14:00 session. It's cut to end at 13:00, and then restored. He
    has 13:00-14:00 again.

## 2027-01-09, a second review, of what the first left out
**No bug found.** These were tried on the built server, with Postgres:

- Upgrading the databases of four earlier builds, each filled by 3,600 random steps. Every line, statement
  and place read as before. All 560 fees of held places found their place, and 11 of withdrawn ones went to a
  later place, as NOTES.md allows. Correcting every rate and putting it back changed no amount. The old
  builds then refused to start.
- 160 random histories of 150 steps, with changing terms and usual rates, and with clients and interpreters
  using their own tokens. All five reports matched a separately written model, in pages as small as one
  item. Nobody was paid less than a promise that was worked out from their booking's terms, each worked
  minute offset just one, and each caller saw exactly their own sessions and lines.
- Cutting the database's connection 720 times, 388 of them just after a commit, while three callers retried
  with idempotency keys. Nothing was lost or done twice. Four replies were 500 and not 503, for a reason
  that the log didn't give, and went through when sent again.
- 200,000 sessions over 1,000 days, loaded by SQL into an earlier build's tables. The upgrade took 1.2 s, the
  slowest report 0.5 s, and the largest client's bill for all of that time 1.0 s.
- Canceling within a second on either side of the start, of 24 hours and of 48 hours, by the real clock.
- Odd periods, limits, cursors and terms, a retry after a token is replaced, and a retried booking of 500.

### For the owner to decide
None of these is plainly against the written rules, but each could hurt someone. They use the same terms
and rates as above, and the numbers go on from there. The changes are late, except in 18 and 20.

**A client pays too much**

13. Canceling a session or a series, and waiving a fee, ignore any body, though other routes refuse a field
    that they don't know. A client that means to drop the last hour of 10:00-14:00 sends `keep` to
    `/sessions/:id/cancel`, as a withdrawal would. It gets 200, all of it is canceled for good, and the bill
    is 72000 in fees and not 18000. Likewise `session_ids` cancels the whole series, and `"percent": 50`
    waives the whole fee.
14. A client's mistyped rate can't be corrected on a booking. An hour that's booked at 90000 and worked is
    still billed 90000 after the account is put right.
15. A client cuts 10:00-12:00 to 10:00-11:00, which drops Bo, and restores it. The agency assigns Cy, though
    Bo is free and already paid. If it's then canceled, the client is billed 54000, for three interpreters
    on a session that needs two.

**The agency loses money**

16. A client moves Ann's 10:00-11:00 to 11:00-12:01, and she has another job at 12:00. She's paid 6000, and
    the client is billed nothing, even with a substitute assigned. The new time needs two, so her fee counts
    as a missing second interpreter's, though she was the only one asked for.
17. Ann has a whole session, Bo its first part and Cy the rest. The client cuts the start ahead of time. The
    job then begins so late that Bo's place is over, and his fee leaves the bill until a scheduler cuts the
    session. NOTES.md excuses this from rule 7 only for an early end.
18. A client can move a session that was booked at an old rate to any date, and lengthen it. A one-minute
    session became eight hours over a year later, after the client's rate had risen. A booking's rate and
    terms never change.

**An interpreter is at someone else's mercy**

19. Ann works 10:00-14:00, with Bo for the first hour, and both are paid. Bo deletes his timesheet himself.
    Ann's next statement is -9000, since her premium waits again until he reports or is withdrawn.
20. A client moves Ann's hour, which is four days off, to 24 hours that begin in three minutes. She's booked
    for all of it without being asked, and once it begins, only a scheduler can withdraw her from all of it.
