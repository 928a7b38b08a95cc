#!/usr/bin/env python3
"""Shifts the longest series onto its own times, which the limit on changes has to allow."""
from harness import DAY, account, assign, book, call, span, two_servers


def the_limit_lets_the_longest_series_shift_onto_itself():
    client, team = account("client"), [account("interpreter") for _ in range(2)]
    _, sessions = book(client, [span(60 + DAY * i, 120) for i in range(500)])
    for session in sessions:
        for person in team:
            assign(session, person)

    for i, session in reversed(list(enumerate(sessions))):
        assert call("PUT", f"/sessions/{session}/time", span(60 + DAY * (i + 1), 120))["interpreter_ids"] == team


with two_servers():
    the_limit_lets_the_longest_series_shift_onto_itself()
