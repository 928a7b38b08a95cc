#!/usr/bin/env python3
"""Runs two copies of the built server on one database. It races them, and sends the largest inputs."""
import json
import os
import subprocess
import time
import urllib.error
import urllib.request
from concurrent.futures import ThreadPoolExecutor
from datetime import datetime, timedelta, timezone

ADMIN = "the-admin-token-for-this-script"
PORTS = [int(os.environ["PORT"]), int(os.environ["PORT"]) + 1]
NOW = datetime.now(timezone.utc).replace(second=0, microsecond=0)
DAY = 24 * 60


def send(method, path, body=None, copy=0):
    request = urllib.request.Request(
        f"http://127.0.0.1:{PORTS[copy]}{path}",
        method=method,
        data=None if body is None else json.dumps(body).encode(),
        headers={"authorization": f"Bearer {ADMIN}", "content-type": "application/json"},
    )
    try:
        with urllib.request.urlopen(request) as reply:
            return reply.status, json.loads(reply.read() or "null")
    except urllib.error.HTTPError as reply:
        return reply.code, json.loads(reply.read())


def call(method, path, body=None):
    status, reply = send(method, path, body)
    assert status < 300, (method, path, status, reply)
    return reply


def timed(method, path, body=None):
    began = time.monotonic()
    reply = call(method, path, body)
    print(f"{time.monotonic() - began:6.2f} s  {method} {path}")
    return reply


def span(start, minutes):
    """`start` is in minutes from now."""
    return {
        "starts_at": (NOW + timedelta(minutes=start)).isoformat(),
        "ends_at": (NOW + timedelta(minutes=start + minutes)).isoformat(),
    }


def account(role, hourly_cents=6000):
    return call("POST", "/accounts", {"name": role, "role": role, "hourly_cents": hourly_cents})["id"]


def book(client, spans):
    booking = call("POST", "/bookings", {"client_id": client, "title": "x" * 200, "sessions": spans})
    return booking["id"], [session["id"] for session in booking["sessions"]]


def assign(session, interpreter):
    call("POST", f"/sessions/{session}/places", {"interpreter_id": interpreter})


def issue(account_id):
    return timed("POST", "/statements", {"account_id": account_id})


def race(requests):
    """Sends the requests at once, to each copy in turn, and returns their sorted statuses."""
    with ThreadPoolExecutor(len(requests)) as pool:
        replies = [pool.submit(send, *request, copy=i % 2) for i, request in enumerate(requests)]
        return sorted(reply.result()[0] for reply in replies)


def two_copies_race():
    client, people = account("client"), [account("interpreter") for _ in range(8)]
    _, [session] = book(client, [span(60, 120)])
    path = f"/sessions/{session}"
    fills = [("POST", f"{path}/places", {"interpreter_id": person}) for person in people]
    assert race(fills) == [201] * 2 + [409] * 6
    assert race([("POST", f"{path}/cancel", None)] * 8) == [200] + [409] * 7
    assert race([("POST", "/statements", {"account_id": client})] * 8) == [201] + [409] * 7
    assert call("GET", f"/statements?account_id={client}")["items"][0]["total_cents"] == 2 * 12000


def longest_series_at_the_highest_rate():
    rate = 10_000_000
    client, team = account("client", rate), [account("interpreter", rate) for _ in range(2)]
    booking, sessions = book(client, [span(60 + DAY * i, DAY) for i in range(500)])
    assert len(timed("GET", "/reports/unfilled")["items"]) == 500
    for session in sessions:
        for person in team:
            assign(session, person)

    assert len(timed("POST", f"/bookings/{booking}/cancel")["session_ids"]) == 500
    idle = timed("GET", "/reports/idle")["items"]
    assert [it["minutes"] for it in idle if it["interpreter_id"] in team] == [366 * DAY] * 2

    bill = issue(client)
    assert bill["total_cents"] == 366 * 24 * 2 * rate
    assert len(timed("GET", f"/statements/{bill['id']}")["lines"]["items"]) == 366 * 2


def most_changes_to_one_session():
    client, team = account("client"), [account("interpreter") for _ in range(2)]
    times = [span(-4 * DAY, DAY), span(-2 * DAY, DAY)]
    _, [session] = book(client, times[:1])
    for person in team:
        assign(session, person)

    for i in range(1, 101):
        call("PUT", f"/sessions/{session}/time", times[i % 2])
    assert send("PUT", f"/sessions/{session}/time", times[1])[1]["code"] == "too_many_changes"
    timed("POST", f"/sessions/{session}/cancel")

    _, [replacement] = book(account("client"), times[:1])
    assign(replacement, team[0])
    timed("POST", "/timesheets", {"interpreter_id": team[0], "time": times[0]})
    assert issue(client)["total_cents"] == 3 * 24 * 6000


def most_fees_in_one_stretch():
    client, team = account("client"), [account("interpreter") for _ in range(2)]
    times = [span((i - 102) * 120, 120) for i in range(101)]
    _, [session] = book(client, times[:1])
    for person in team:
        assign(session, person)

    for later in times[1:]:
        call("PUT", f"/sessions/{session}/time", later)
    for person in team:
        timed("POST", "/timesheets", {"interpreter_id": person, "time": times[-1]})
    assert issue(client)["total_cents"] == 2 * 101 * 2 * 6000

    [timesheet] = call("GET", f"/timesheets?interpreter_id={team[1]}")["items"]
    [place] = call("GET", f"/places?interpreter_id={team[1]}")["items"]
    call("DELETE", f"/timesheets/{timesheet['id']}")
    timed("POST", f"/places/{place['id']}/withdraw")
    assert issue(client)["total_cents"] == -101 * 2 * 6000


def a_timesheet_for_every_minute():
    client, person = account("client"), account("interpreter")
    _, [canceled, worked] = book(client, [span(-2 * DAY, DAY)] * 2)
    assign(canceled, person)
    call("POST", f"/sessions/{canceled}/cancel")
    assign(worked, person)
    for minute in range(DAY):
        sheet = {"interpreter_id": person, "time": span(minute - 2 * DAY, 1)}
        (timed if minute == DAY - 1 else call)("POST", "/timesheets", sheet)

    assert issue(person)["total_cents"] == 24 * 9000
    assert timed("GET", "/reports/unbooked")["items"] == []


def most_fees_beside_most_timesheets():
    client, team = account("client"), [account("interpreter") for _ in range(2)]
    _, [session] = book(client, [span(-2 * DAY, DAY)])
    for person in team:
        assign(session, person)
        for minute in range(55, DAY - 55):
            call("POST", "/timesheets", {"interpreter_id": person, "time": span(minute - 2 * DAY, 1)})

    # It's cut a minute at a time, until the team began five minutes late and finished five early.
    for cut in range(1, 51):
        (timed if cut == 50 else call)("PUT", f"/sessions/{session}/time", span(cut - 2 * DAY, DAY - 2 * cut))
    assert issue(client)["total_cents"] == 2 * (DAY - 10) * 100


def wait_until_up(copy):
    for _ in range(300):
        try:
            return send("GET", "/terms", copy=copy)
        except OSError:
            time.sleep(0.1)
    raise SystemExit("the server didn't start")


servers = [
    subprocess.Popen(
        [os.environ["PROGRAM"]],
        env={**os.environ, "PORT": str(port), "ADMIN_TOKEN": ADMIN},
        stderr=open(f"server-{port}.log", "w"),
    )
    for port in PORTS
]
try:
    wait_until_up(0)
    wait_until_up(1)
    year = [{"under_hours": 366 * 24, "percent": 100}]
    call("PUT", "/terms", {"cancellation": year, "team_over_minutes": 60, "solo_premium_percent": 50})
    two_copies_race()
    longest_series_at_the_highest_rate()
    most_changes_to_one_session()
    most_fees_in_one_stretch()
    a_timesheet_for_every_minute()
    most_fees_beside_most_timesheets()
finally:
    for server in servers:
        server.terminate()
        server.wait()
