#!/usr/bin/env python3
"""Puts the most fees beside the most timesheets. It would take the gate over a minute, so run it by hand:

    stet build && PROGRAM=tmp/main PORT=8080 DATA=$(mktemp -d) kit/bin/with-database slow/fees_and_timesheets.py
"""
import sys
from pathlib import Path

sys.path.insert(0, str(Path(__file__).resolve().parent.parent / "test"))
from harness import DAY, account, assign, book, call, correct, issue, span, timed, two_servers


def most_fees_beside_most_timesheets():
    client, team = account("client"), [account("interpreter") for _ in range(2)]
    _, [session] = book(client, [span(-2 * DAY, DAY)])
    for person in team:
        place = assign(session, person)
        for minute in range(55, DAY - 55):
            call("POST", "/timesheets", {"interpreter_id": person, "time": span(minute - 2 * DAY, 1)})

    # It's cut a minute at a time, until the team began five minutes late and finished five early.
    for cut in range(1, 51):
        (timed if cut == 50 else call)("PUT", f"/sessions/{session}/time", span(cut - 2 * DAY, DAY - 2 * cut))
    assert issue(client)["total_cents"] == 2 * (DAY - 10) * 100
    correct(place, 9000)
    assert issue(team[1])["total_cents"] == (DAY - 10) * 150


with two_servers():
    most_fees_beside_most_timesheets()
