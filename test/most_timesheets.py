#!/usr/bin/env python3
"""Sends the built server as many timesheets as one place can have."""
from harness import DAY, account, assign, book, call, correct, issue, span, timed, two_servers


def a_timesheet_for_every_minute():
    client, person = account("client"), account("interpreter")
    _, [canceled, worked] = book(client, [span(-2 * DAY, DAY)] * 2)
    assign(canceled, person)
    call("POST", f"/sessions/{canceled}/cancel")
    place = assign(worked, person)
    for minute in range(DAY):
        sheet = {"interpreter_id": person, "time": span(minute - 2 * DAY, 1)}
        (timed if minute == DAY - 1 else call)("POST", "/timesheets", sheet)

    assert issue(person)["total_cents"] == 24 * 9000
    correct(place, 12000)
    assert issue(person)["total_cents"] == 24 * 9000
    assert timed("GET", "/reports/unbooked")["items"] == []


with two_servers():
    a_timesheet_for_every_minute()
