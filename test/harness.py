"""What the scripts share: two copies of the built server on one database, and calls to them."""
import json
import os
import subprocess
import time
import urllib.error
import urllib.request
from contextlib import contextmanager
from datetime import datetime, timedelta, timezone

ADMIN = "the-admin-token-for-this-script"
PORTS = [int(os.environ["PORT"]), int(os.environ["PORT"]) + 1]
NOW = datetime.now(timezone.utc).replace(second=0, microsecond=0)
DAY = 24 * 60


def send(method, path, body=None, copy=0):
    request = urllib.request.Request(
        f"http://127.0.0.1:{PORTS[copy]}{path}",
        method=method,
        data=None if body is None else json.dumps(body).encode(),
        headers={"authorization": f"Bearer {ADMIN}", "content-type": "application/json"},
    )
    try:
        with urllib.request.urlopen(request) as reply:
            return reply.status, json.loads(reply.read() or "null")
    except urllib.error.HTTPError as reply:
        return reply.code, json.loads(reply.read())


def call(method, path, body=None):
    status, reply = send(method, path, body)
    assert status < 300, (method, path, status, reply)
    return reply


def timed(method, path, body=None):
    began = time.monotonic()
    reply = call(method, path, body)
    print(f"{time.monotonic() - began:6.2f} s  {method} {path}")
    return reply


def span(start, minutes):
    """`start` is in minutes from now."""
    return {
        "starts_at": (NOW + timedelta(minutes=start)).isoformat(),
        "ends_at": (NOW + timedelta(minutes=start + minutes)).isoformat(),
    }


def account(role, hourly_cents=6000):
    return call("POST", "/accounts", {"name": role, "role": role, "hourly_cents": hourly_cents})["id"]


def book(client, spans):
    booking = call("POST", "/bookings", {"client_id": client, "title": "x" * 200, "sessions": spans})
    return booking["id"], [session["id"] for session in booking["sessions"]]


def assign(session, interpreter, time=None):
    part = {"time": time} if time else {}
    return call("POST", f"/sessions/{session}/places", {"interpreter_id": interpreter, **part})["id"]


def correct(place, hourly_cents):
    return timed("PUT", f"/places/{place}/rate", {"hourly_cents": hourly_cents})


def issue(account_id):
    return timed("POST", "/statements", {"account_id": account_id})


def wait_until_up(copy):
    for _ in range(300):
        try:
            return send("GET", "/terms", copy=copy)
        except OSError:
            time.sleep(0.1)
    raise SystemExit("the server didn't start")


@contextmanager
def two_servers():
    """Their terms pay in full for anything that's canceled within a year."""
    servers = [
        subprocess.Popen(
            [os.environ["PROGRAM"]],
            env={**os.environ, "PORT": str(port), "ADMIN_TOKEN": ADMIN},
            stderr=open(f"server-{port}.log", "w"),
        )
        for port in PORTS
    ]
    try:
        wait_until_up(0)
        wait_until_up(1)
        year = [{"under_hours": 366 * 24, "percent": 100}]
        call("PUT", "/terms", {"cancellation": year, "team_over_minutes": 60, "solo_premium_percent": 50})
        yield
    finally:
        for server in servers:
            server.terminate()
            server.wait()
