#!/usr/bin/env python3
"""Sends the built server the most places that a session can have, with the most gaps between them.
It takes over a minute, so run it by hand:

    stet build && PROGRAM=tmp/main PORT=8080 DATA=$(mktemp -d) kit/bin/with-database slow/most_places.py
"""
import sys
from pathlib import Path

sys.path.insert(0, str(Path(__file__).resolve().parent.parent / "test"))
from harness import DAY, account, assign, book, call, issue, span, timed, two_servers


def most_places_in_the_longest_series():
    count = 500
    days = [span(60 + DAY * i, DAY) for i in range(count)]
    idle = [account("interpreter") for _ in range(2)]
    booking, sessions = book(account("client"), days)
    for session in sessions:
        for person in idle:
            assign(session, person)
    call("POST", f"/bookings/{booking}/cancel")

    client, team = account("client"), [account("interpreter") for _ in range(10)]
    booking, sessions = book(client, days)
    for i, session in enumerate(sessions):
        for turn, person in enumerate(team):
            assign(session, person, span(60 + DAY * i + 10 + 140 * turn, 130))

    assert [len(it["team"]) for it in timed("GET", f"/bookings/{booking}")["sessions"]] == [10] * count
    timed("GET", "/sessions")
    unfilled = timed("GET", "/reports/unfilled")["items"]
    assert [len(it["gaps"]) for it in unfilled] == [21] * count
    assert [gap["idle_interpreter_ids"] for gap in unfilled[0]["gaps"]] == [idle] * 21

    # This takes a minute from the first place, and from the last.
    assert len(timed("PUT", f"/sessions/{sessions[0]}/time", span(71, 1388))["team"]) == 10
    assert len(timed("POST", f"/bookings/{booking}/cancel")["session_ids"]) == count
    assert issue(client)["total_cents"] == 366 * 10 * 130 * 100


with two_servers():
    most_places_in_the_longest_series()
