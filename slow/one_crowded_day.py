#!/usr/bin/env python3
"""Piles as many sessions on one day as the limit on changes allows. It takes over a minute, so run it by hand:

    stet build && PROGRAM=tmp/main PORT=8080 DATA=$(mktemp -d) kit/bin/with-database slow/one_crowded_day.py
"""
import sys
from pathlib import Path

sys.path.insert(0, str(Path(__file__).resolve().parent.parent / "test"))
from harness import DAY, account, assign, book, call, correct, issue, send, span, timed, two_servers


def most_sessions_that_gave_up_one_day():
    client, person, day = account("client"), account("interpreter"), span(-2 * DAY, DAY)
    booking, sessions = book(client, [span(400 * DAY + 60 * i, 60) for i in range(101)])
    for session in sessions:
        assign(session, person)

    # Each visit records two cancellations, and the one for the far-off hour is free.
    for i, session in enumerate(sessions[:100]):
        for time in [day, span(400 * DAY + 60 * i, 60)]:
            call("PUT", f"/sessions/{session}/time", time)
    assert send("PUT", f"/sessions/{sessions[100]}/time", day)[1]["code"] == "too_many_changes"
    assert len(timed("POST", f"/bookings/{booking}/cancel")["session_ids"]) == 101

    _, [replacement] = book(account("client"), [day])
    place = timed("POST", f"/sessions/{replacement}/places", {"interpreter_id": person})["id"]
    timed("POST", "/timesheets", {"interpreter_id": person, "time": day})
    assert issue(client)["total_cents"] == 99 * 24 * 6000
    assert issue(person)["total_cents"] == 24 * (99 * 6000 + 9000)
    correct(place, 12000)
    assert issue(person)["total_cents"] == 24 * 9000


with two_servers():
    most_sessions_that_gave_up_one_day()
