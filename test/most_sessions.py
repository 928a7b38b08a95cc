#!/usr/bin/env python3
"""Sends the built server a timesheet that names as many sessions as one can overlap."""
from harness import DAY, account, assign, book, issue, send, span, timed, two_servers


def a_session_for_every_minute():
    client, person, sessions = account("client"), account("interpreter"), []
    for first in range(0, DAY, 480):
        sessions += book(client, [span(first + i - 2 * DAY, 1) for i in range(480)])[1]
    for session in sessions:
        assign(session, person)

    sheet = {"interpreter_id": person, "time": span(-2 * DAY, DAY)}
    assert send("POST", "/timesheets", {**sheet, "session_ids": sessions[1:]})[1]["code"] == "which_sessions"
    assert timed("POST", "/timesheets", {**sheet, "session_ids": sessions[::-1] * 2})["session_ids"] == sessions
    assert issue(client)["total_cents"] == 24 * 6000


with two_servers():
    a_session_for_every_minute()
