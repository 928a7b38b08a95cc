# Notes

## Open questions
SPEC.md leaves these open. Each is followed by what the service does until the owner decides.

1. **Does a fee shrink when the time is booked again, or when it's worked?** When it's worked, as a
   timesheet shows. A replacement that's only booked may fall through, and the promise still holds.
2. **What if the replacement pays less than the fee?** The interpreter keeps the difference. The
   client is still credited for the whole minute, so the agency bears it.
3. **What if the replacement is canceled late too?** Both fees are owed, since both were promised.
   Work in that minute offsets only the one that was canceled first.
4. **Who pays the premium for working alone?** The agency. Billing it would charge the client for the
   missing second interpreter under another name.
5. **Are minutes worked beyond the booking paid?** Not until a scheduler extends the session.
6. **What are the terms?** Schedulers set them. At first, under 24 hours' notice pays 100% and under
   48 hours' pays 50%, a session of over 60 minutes needs two, and working alone adds 50%.

## Rules that must always hold
1. An interpreter never receives less than the cancellation terms promised.
2. A replacement minute offsets only one canceled minute, at the same time and for the same
   interpreter.
3. A client is never billed for a second interpreter whom the agency failed to supply.
4. Nothing is billed or paid twice, and a statement never changes once it's issued.
5. An interpreter is never booked in two places at once, and a session never has too many.
6. Clients and interpreters see only their own bookings and money.
