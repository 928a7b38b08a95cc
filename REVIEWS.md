# Reviews

## 2027-01-09, after "Correct a place's mistyped rate"
**No bug found.** These were tried on the built server, with Postgres:

- 515 random histories of 60 steps, with handovers, moves, waivers and corrected rates. After each step,
  every account's total matched a separately written model, and no issued line had changed. No correction
  touched anyone else's lines.
- Eight callers at once on two servers, with one server killed and restarted, 25 times. Pay still matched
  the model, and every statement added up.
- Strangers, other clients and other interpreters on 26 requests, and an idempotency key that's reused.
- Odd text, ids and rates, unknown fields, time zones, and the years 1970 and 9999.
- 6,000 sessions from ten callers at once, and a bill of 15,600 lines (0.4 s). Four of 25,224 writes got
  503, and went through when sent again. Canceling 500 sessions that were each moved ten times took 1.9 s.
- README.md's examples, and the ticket's case 7. Upgrading an old database was read, but not run.

### For the owner to decide
Each of these follows README.md or NOTES.md, but could hurt someone. They use the starting terms, 9000 an
hour for clients and 6000 for interpreters, and every change is late.

**A scheduler's slip can be permanent**
1. Ann is assigned to 10:00-11:00 at 60000, works until 10:45, and the session is cut to that. Corrected to
   6000, she's paid 19500, where the ticket's rule gives 6000. This is open question 1 in NOTES.md.
2. Ann is assigned to an hour at 600, and it's canceled. She's paid 600 and the client is billed 9000.
   Correcting it gets `not_held`. A new place on a session doesn't reach an old one's fees either, which is
   open question 2.
3. Ann has a fee of 3000, and her place is "corrected" to 60000 by mistake. She withdraws herself. The fee
   stays at 30000, and undoing it gets `not_held`. NOTES.md says that a raise can be undone, but that's so
   only while the place is held.
4. A 10:00-10:45 session ran until 11:00. A scheduler types 23:00, and then puts it right. Ann is paid 81000
   and the client is billed 117000, for one hour. The fee can be waived, but she keeps it. Withdrawing her
   from the extra time before the cut avoids the fee, though not a premium of 3000.

**A client pays for what it didn't get**

5. Ann has 10:00-10:15 of a 10:00-12:00 session, and Bo, assigned second, has all of it. The client cuts it
   to 10:00-11:00. Bo is released, so 10:15-11:00 has nobody, and the bill has 18000 for him. If he'd been
   assigned first, he'd have stayed, and the fees would be 11250. The ticket's answer 1 refuses a gap like
   this only when someone is busy.
6. A school cancels Ann's hour. A clinic books her for it, moves it away and back, and she works it. The
   clinic pays 9000 for the work and 9000 as a fee for that same hour, and the school gets the credit.
7. If nobody comes to 10:00-12:00 and a scheduler then cancels it, the client is billed 36000. A no-show's
   18000 is also billed if a cut leaves his place wholly outside the session and a minute apart from it, or
   if 10:00-12:00 was moved to 12:01-14:01. One minute's work is enough to bill the rest of an hour that's cut.
8. Ann reports 10:00-12:00 for a 10:00-11:00 session. Assigning her afterwards to a school's 11:00-12:00
   bills the school 9000 at once, though she never named that session.
9. A session's last half hour is cut, restored and cut again. Waiving the first of the two fees succeeds,
   and takes nothing off the bill.

**The agency loses a fee**

10. 10:00-14:00 is cut to 10:00-12:00, and both work until 11:59. If Ann's last minute is recorded as a
    withdrawal, her whole fee of 18000 leaves the bill for good. She can do that herself before the session.
11. A client cuts 10:00-12:00 to 10:00-11:00, which drops Bo, and then extends it to 11:01. Its fees fall
    from 27000 to 9000 unless a second interpreter is supplied, and Bo is still paid 12000.

**An interpreter is booked for time that he gave up**

12. Bo withdraws from 13:00-14:00 of a 10:00-14:00 session. It's cut to end at 13:00, and then restored. He
    has 13:00-14:00 again.
