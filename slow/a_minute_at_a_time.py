#!/usr/bin/env python3
"""Releases the longest place a minute at a time. It takes over a minute, so run it by hand:

    stet build && PROGRAM=tmp/main PORT=8080 DATA=$(mktemp -d) kit/bin/with-database slow/a_minute_at_a_time.py
"""
import sys
from pathlib import Path

sys.path.insert(0, str(Path(__file__).resolve().parent.parent / "test"))
from harness import DAY, account, assign, book, call, correct, issue, span, timed, two_servers


def most_parts_of_one_place():
    person = account("interpreter")
    _, [session] = book(account("client"), [span(-2 * DAY, DAY)])
    place = assign(session, person)
    for kept in reversed(range(1, DAY)):
        (timed if kept % 200 == 1 else call)("POST", f"/places/{place}/release", {"keep": span(-2 * DAY, kept)})

    rest = {"interpreter_id": person, "time": span(1 - 2 * DAY, DAY - 1)}
    assert timed("POST", f"/sessions/{session}/places", rest)["id"] == place
    timed("POST", f"/places/{place}/withdraw", {"keep": span(-2 * DAY + 1, DAY - 2)})
    assert issue(person)["total_cents"] == (DAY - 1) * 100
    correct(place, 9000)
    assert issue(person)["total_cents"] == (DAY - 1) * 50


with two_servers():
    most_parts_of_one_place()
