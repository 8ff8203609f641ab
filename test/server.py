#!/usr/bin/env python3
"""Runs two copies of the built server on one database, with a real mail relay.

It covers what the scenes can't: the largest requests, and many agents at once.
"""
import email
import email.policy
import json
import os
import queue
import socketserver
import subprocess
import threading
import time
import urllib.error
import urllib.request
from concurrent.futures import ThreadPoolExecutor
from datetime import datetime, timedelta, timezone

PORTS = [int(os.environ["PORT"]), int(os.environ["PORT"]) + 1]
ADMIN = {"email": "admin@example.com", "password": "a long password"}
POLICY = {"daily": 7, "weekly": 4, "monthly": 12, "time_zone": "UTC", "max_silence_seconds": 86400}
MAX_PER_REPORT, MAX_PER_MACHINE, MAX_HOLDS = 10_000, 100_000, 100
mails = queue.Queue()


class Relay(socketserver.StreamRequestHandler):
    def handle(self):
        self.wfile.write(b"220 relay\r\n")
        for line in self.rfile:
            if line.startswith(b"QUIT"):
                return self.wfile.write(b"221 bye\r\n")
            if line.startswith(b"DATA"):
                self.wfile.write(b"354 go on\r\n")
                mails.put(b"".join(iter(self.rfile.readline, b".\r\n")).decode())
            self.wfile.write(b"250 ok\r\n")


def send(method, path, token="", body=None, copy=0):
    """Returns the reply's status and body."""
    headers = {"content-type": "application/json"}
    if token:
        headers["authorization"] = f"Bearer {token}"
    data = None if body is None else json.dumps(body).encode()
    request = urllib.request.Request(f"http://127.0.0.1:{PORTS[copy]}{path}", data, headers, method=method)
    try:
        reply = urllib.request.urlopen(request, timeout=60)
    except urllib.error.HTTPError as refusal:
        reply = refusal
    return reply.status, reply.read()


def call(method, path, token="", body=None, copy=0, expected=None):
    """Returns the reply's JSON. Its status has to be `expected`, or else a success."""
    status, text = send(method, path, token, body, copy)
    is_expected = status == expected if expected else status < 300
    assert is_expected, (method, path, status, text[:300])
    return json.loads(text) if text.startswith(b"{") else None


def wait_until_up(copy):
    for _ in range(300):
        try:
            return call("GET", "/healthz", copy=copy)
        except OSError:
            time.sleep(0.1)
    raise AssertionError("the server didn't start")


def enroll(admin, name, **changes):
    machine = call("POST", "/machines", admin, {"name": name, "policy": POLICY | changes})
    return call("POST", f"/machines/{machine['id']}/key", admin, {"password": ADMIN["password"]})["key"]


def snapshot(name, minute, base=None):
    taken_at = datetime(2024, 1, 1, tzinfo=timezone.utc) + timedelta(minutes=minute)
    return {"name": name, "taken_at": taken_at.isoformat(), "base": base}


def in_batches(items):
    return [items[at:at + MAX_PER_REPORT] for at in range(0, len(items), MAX_PER_REPORT)]


def test_a_new_machine_brings_its_backlog(admin):
    for n in range(40):
        nightly = [snapshot(f"n{at}", at, f"n{at - 1}" if at % 5 else None) for at in range(50)]
        call("POST", "/reports", enroll(admin, f"settled {n}"), {"snapshots": nightly})
    # Autovacuum does this within a minute. Postgres then expects no rows for the next machine.
    subprocess.run(["psql", "-qc", "analyze snapshot", os.environ["DATABASE_URL"]], check=True)

    key = enroll(admin, "backlog", daily=1, weekly=0, monthly=0)
    backlog = [snapshot(f"s{at}", at, f"s{at - 1}" if at % 100 else None) for at in range(30_000)]
    began = time.monotonic()
    for batch in in_batches(backlog):
        call("POST", "/reports", key, {"snapshots": batch})
    for batch in in_batches(call("GET", "/plan", key)["delete"]):
        call("POST", "/reports", key, {"deleted": batch})
    took = time.monotonic() - began
    assert took < 15, f"it took {took:.1f} s"
    assert len(call("GET", "/plan", key)["keep"]) == 100


def test_a_full_machine(admin):
    key = enroll(admin, "full", daily=1, weekly=0, monthly=0)
    # JSON doubles each quote, so these names make the largest requests and replies.
    names = [str(n).rjust(255, '"') for n in range(MAX_PER_MACHINE)]
    chain = [snapshot(name, n, names[n - 1] if n else None) for n, name in enumerate(names)]
    for field, too_many in [("snapshots", chain[:MAX_PER_REPORT + 1]), ("deleted", [0] * 5_000_000)]:
        refusal = call("POST", "/reports", key, {field: too_many}, expected=400)
        assert (refusal["code"], refusal["field"]) == ("too_many_entries", field), refusal
    for batch in in_batches(chain):
        call("POST", "/reports", key, {"snapshots": batch})
    unknown = [name[::-1] for name in names[:MAX_PER_REPORT]]
    call("POST", "/reports", key, {"snapshots": chain[:MAX_PER_REPORT], "deleted": unknown})
    plan = call("GET", "/plan", key, copy=1)
    assert plan["delete"] == [] and len(plan["keep"]) == MAX_PER_MACHINE

    # A new full snapshot needs room, and then frees the whole chain.
    fresh = [snapshot("fresh", MAX_PER_MACHINE)]
    assert call("POST", "/reports", key, {"snapshots": fresh}, expected=409)["code"] == "too_many_snapshots"
    call("POST", "/reports", key, {"snapshots": fresh, "deleted": [names.pop()]})
    doomed = call("GET", "/plan", key)["delete"]
    assert doomed == names[::-1]
    for batch in in_batches(doomed):
        call("POST", "/reports", key, {"deleted": batch})
    assert [kept["name"] for kept in call("GET", "/plan", key)["keep"]] == ["fresh"]


def test_holds_on_a_full_machine(admin):
    def quickly(*request, **options):
        began = time.monotonic()
        reply = call(*request, **options)
        took = time.monotonic() - began
        assert took < 8, f"{request[:2]} took {took:.1f} s"
        return reply

    path = f"/machines/{call('POST', '/machines', admin, {'name': 'held', 'policy': POLICY})['id']}"
    key = call("POST", f"{path}/key", admin, {"password": ADMIN["password"]})["key"]
    names = [str(n).rjust(255, '"') for n in range(MAX_PER_MACHINE)]
    everything = {"reason": '"é' * 85, "taken_from": "2024-01-01T00:00:00Z"}

    # A hold is quicker to place on an empty machine, so only the last ones wait until it's full.
    holders = [("/holds", key), (f"{path}/holds", admin)]
    ids = [call("POST", *holder, everything)["id"] for holder in holders for _ in range(MAX_HOLDS - 1)]
    for batch in in_batches([snapshot(name, n) for n, name in enumerate(names)]):
        call("POST", "/reports", key, {"snapshots": batch})
    for holder in holders:
        placed = quickly("POST", *holder, everything, expected=201)
        assert placed["covers"] == MAX_PER_MACHINE and placed["rescued"] == []
        assert quickly("POST", *holder, everything, expected=409)["code"] == "too_many_holds"
        ids.append(placed["id"])

    plan = quickly("GET", "/plan", key, copy=1)
    assert plan["delete"] == [] and len(plan["keep"]) == MAX_PER_MACHINE
    assert {kept["reasons"]["held"] for kept in plan["keep"]} == {ids[0]}
    listed = quickly("GET", f"{path}/holds", admin)["holds"]
    assert [(hold["id"], hold["covers"]) for hold in listed] == [(id, MAX_PER_MACHINE) for id in ids]
    assert len(quickly("GET", "/holds", key)["holds"]) == MAX_HOLDS
    quickly("DELETE", f"{path}/holds/{ids.pop(1)}", admin)
    ids.append(quickly("POST", "/holds", key, everything)["id"])

    # This makes the longest mail.
    quickly("POST", "/reports", key, {"deleted": names[:MAX_PER_REPORT]})
    mail = email.message_from_string(mails.get(timeout=30), policy=email.policy.default)
    assert mail["subject"] == "Held snapshots on held were deleted"
    assert [line for line in mail.get_content().splitlines() if line.startswith("Hold ")] == [
        f"Hold {id} lost {MAX_PER_REPORT:,} snapshots. Its reason: {everything['reason']}" for id in ids
    ]

    # And this makes the longest answer.
    call("POST", "/reports", key, {"snapshots": [snapshot(name, n) for n, name in enumerate(names[:MAX_PER_REPORT])]})
    for id in ids:
        call("DELETE", f"{path}/holds/{id}", admin)
    doomed = call("GET", "/plan", key)["delete"]
    assert quickly("POST", "/holds", key, everything)["rescued"] == doomed and len(doomed) > 99_900
    assert mails.empty()


def test_a_hold_expires(admin):
    key = enroll(admin, "restoring", daily=1, weekly=0, monthly=0)
    call("POST", "/reports", key, {"snapshots": [snapshot(name, n) for n, name in enumerate("abc")]})
    soon = datetime.now(timezone.utc) + timedelta(seconds=3)
    call("POST", "/holds", key, {"reason": "restore", "snapshot": "a", "expires_at": soon.isoformat()})
    later = call("POST", "/holds", key, {"reason": "audit", "snapshot": "b", "expires_at": "2999-01-01T00:00:00Z"})
    before = call("GET", "/plan", key)
    time.sleep(3)
    assert [hold["id"] for hold in call("GET", "/holds", key, copy=1)["holds"]] == [later["id"]]
    assert call("GET", "/plan", key, copy=1) == before and before["delete"] == []
    call("POST", "/reports", key, {}, copy=1)
    assert call("GET", "/plan", key)["delete"] == ["a"]


def test_many_agents_at_once(admin):
    def back_up_nightly(key):
        """Takes a full snapshot each Monday, and an incremental on the other nights."""
        deleted = []
        for night in range(21):
            taken = snapshot(f"n{night}", night * 1440, f"n{night - 1}" if night % 7 else None)
            call("POST", "/reports", key, {"snapshots": [taken], "deleted": deleted}, copy=night % 2)
            plan = call("GET", "/plan", key, copy=1 - night % 2)
            deleted = plan["delete"]
        return [kept["name"] for kept in plan["keep"]]

    keys = [enroll(admin, f"agent {n}", daily=2, weekly=2, monthly=0) for n in range(64)]
    with ThreadPoolExecutor(len(keys)) as pool:
        for kept in pool.map(back_up_nightly, keys):
            assert kept == [f"n{night}" for night in range(20, 6, -1)], kept


def test_a_busy_agent_is_shut_out(admin):
    def report_until_refused(key, copy):
        give_up_at = time.monotonic() + 40
        while time.monotonic() < give_up_at:
            status, _ = send("POST", "/reports", key, {}, copy)
            if status != 204:
                return status

    path = f"/machines/{call('POST', '/machines', admin, {'name': 'busy', 'policy': POLICY})['id']}"
    password = {"password": ADMIN["password"]}
    reply = call("POST", f"{path}/key", admin, password)
    for action, body in [("key", password), ("retire", None)]:
        with ThreadPoolExecutor(64) as pool:
            agents = [pool.submit(report_until_refused, reply["key"], n % 2) for n in range(64)]
            time.sleep(1)
            began = time.monotonic()
            reply = call("POST", f"{path}/{action}", admin, body)
            took = time.monotonic() - began
        assert took < 10, f"{action} took {took:.1f} s"
        statuses = {agent.result() for agent in agents}
        assert statuses == {401}, statuses


def test_two_copies_send_one_mail(admin):
    enroll(admin, "quiet", max_silence_seconds=1)
    mail = mails.get(timeout=30)
    assert "Subject: The backup agent on quiet is silent" in mail and ADMIN["email"] in mail, mail
    time.sleep(2)
    assert mails.empty()


def main():
    relay = socketserver.TCPServer(("127.0.0.1", 0), Relay)
    threading.Thread(target=relay.serve_forever, daemon=True).start()
    settings = os.environ | {
        "ADMIN_EMAIL": ADMIN["email"],
        "ADMIN_PASSWORD": ADMIN["password"],
        "MAIL_FROM": "backups@example.com",
        "SMTP": f"127.0.0.1:{relay.server_address[1]}",
    }
    servers = [subprocess.Popen([os.environ["PROGRAM"]], env=settings | {"PORT": str(port)}) for port in PORTS]
    try:
        for copy in range(len(servers)):
            wait_until_up(copy)
        admin = call("POST", "/login", body=ADMIN)["token"]
        for test in [
            test_two_copies_send_one_mail,
            test_a_new_machine_brings_its_backlog,
            test_a_hold_expires,
            test_many_agents_at_once,
            test_a_busy_agent_is_shut_out,
            test_a_full_machine,
            test_holds_on_a_full_machine,
        ]:
            began = time.monotonic()
            test(admin)
            print(f"{test.__name__} took {time.monotonic() - began:.1f} s", flush=True)
    finally:
        for server in servers:
            server.terminate()
        for server in servers:
            server.wait()


main()
