# Canceled Interpreting Hours

An HTTP service on Postgres that settles an interpreting agency's booked, worked and canceled hours.
SPEC.md says what it's for, and NOTES.md has its rules.
