#!/usr/bin/env python3
"""Runs two copies of the built server on one database. It races them, and sends the largest inputs."""
from concurrent.futures import ThreadPoolExecutor

from harness import DAY, account, assign, book, call, correct, issue, send, span, timed, two_servers


def race(requests):
    """Sends the requests at once, to each copy in turn, and returns their sorted statuses."""
    with ThreadPoolExecutor(len(requests)) as pool:
        replies = [pool.submit(send, *request, copy=i % 2) for i, request in enumerate(requests)]
        return sorted(reply.result()[0] for reply in replies)


def two_copies_race():
    client, people = account("client"), [account("interpreter") for _ in range(8)]
    _, [session] = book(client, [span(60, 120)])
    path = f"/sessions/{session}"
    fills = [("POST", f"{path}/places", {"interpreter_id": person}) for person in people]
    assert race(fills) == [201] * 2 + [409] * 6
    assert race([("POST", f"{path}/cancel", None)] * 8) == [200] + [409] * 7
    assert race([("POST", "/statements", {"account_id": client})] * 8) == [201] + [409] * 7
    assert call("GET", f"/statements?account_id={client}")["items"][0]["total_cents"] == 2 * 12000


def longest_series_at_the_highest_rate():
    rate = 10_000_000
    client, team = account("client", rate), [account("interpreter", rate) for _ in range(2)]
    booking, sessions = book(client, [span(60 + DAY * i, DAY) for i in range(500)])
    assert len(timed("GET", "/reports/unfilled")["items"]) == 500
    for session in sessions:
        for person in team:
            assign(session, person)

    assert len(timed("POST", f"/bookings/{booking}/cancel")["session_ids"]) == 500
    idle = timed("GET", "/reports/idle")["items"]
    assert [it["minutes"] for it in idle if it["interpreter_id"] in team] == [366 * DAY] * 2

    bill = issue(client)
    assert bill["total_cents"] == 366 * 24 * 2 * rate
    assert len(timed("GET", f"/statements/{bill['id']}")["lines"]["items"]) == 366 * 2


def most_changes_to_one_session():
    client, team = account("client"), [account("interpreter") for _ in range(2)]
    times = [span(-4 * DAY, DAY), span(-2 * DAY, DAY)]
    _, [session] = book(client, times[:1])
    for person in team:
        assign(session, person)

    for i in range(1, 101):
        call("PUT", f"/sessions/{session}/time", times[i % 2])
    assert send("PUT", f"/sessions/{session}/time", times[1])[1]["code"] == "too_many_changes"
    timed("POST", f"/sessions/{session}/cancel")

    _, [replacement] = book(account("client"), times[:1])
    assign(replacement, team[0])
    timed("POST", "/timesheets", {"interpreter_id": team[0], "time": times[0]})
    assert issue(client)["total_cents"] == 3 * 24 * 6000

    [released] = call("GET", f"/places?interpreter_id={team[1]}")["items"]
    correct(released["id"], 10_000_000)
    assert issue(team[1])["total_cents"] == 2 * 24 * 10_000_000


def most_fees_in_one_stretch():
    client, team = account("client"), [account("interpreter") for _ in range(2)]
    times = [span((i - 102) * 120, 120) for i in range(101)]
    _, [session] = book(client, times[:1])
    for person in team:
        assign(session, person)

    for later in times[1:]:
        call("PUT", f"/sessions/{session}/time", later)
    for person in team:
        timed("POST", "/timesheets", {"interpreter_id": person, "time": times[-1]})
    assert issue(client)["total_cents"] == 2 * 101 * 2 * 6000

    [timesheet] = call("GET", f"/timesheets?interpreter_id={team[1]}")["items"]
    [place] = call("GET", f"/places?interpreter_id={team[1]}")["items"]
    correct(place["id"], 10_000_000)
    assert issue(team[1])["total_cents"] == 101 * 2 * 10_000_000
    call("DELETE", f"/timesheets/{timesheet['id']}")
    timed("POST", f"/places/{place['id']}/withdraw")
    assert issue(client)["total_cents"] == -101 * 2 * 6000


def withdrawn_time_longer_than_any_session():
    _, [session] = book(account("client"), [span(60, DAY)])
    place, path = assign(session, account("interpreter")), f"/sessions/{session}/time"

    # He gives up all but the last minute, and the session slides on to begin with that one.
    for last in range(60 + DAY - 1, 100 * DAY, DAY - 1):
        call("POST", f"/places/{place}/withdraw", {"keep": span(last, 1)})
        call("PUT", path, span(last, DAY))

    assert send("PUT", path, span(last - 1, DAY))[1]["code"] == "interpreter_busy"
    assert timed("PUT", path, span(50 * DAY, DAY))["team"] == []


with two_servers():
    two_copies_race()
    longest_series_at_the_highest_rate()
    most_changes_to_one_session()
    most_fees_in_one_stretch()
    withdrawn_time_longer_than_any_session()
