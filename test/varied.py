#!/usr/bin/env python3
"""Asks the built server for the team's report, when no two installations have the same build.

The arguments are how many customers, functions and revisions there are. The defaults have many
revisions, since that makes as much work as many more customers would. slow/varied.sh passes a large
vendor's numbers.
"""
import http.client
import json
import os
import subprocess
import sys
import threading
import time
from concurrent.futures import ThreadPoolExecutor

CUSTOMERS, FUNCTIONS, REVISIONS = map(int, sys.argv[1:] or (1500, 15, 133))
TEAM = "the-formula-teams-test-token"
EACH = 14  # installations of one customer
BUILDS = CUSTOMERS * EACH

connections = threading.local()


def call(key, method, path, body=None, status=200):
    if not hasattr(connections, "open"):
        connections.open = http.client.HTTPConnection("127.0.0.1", int(os.environ["PORT"]), 120)
    headers = {"authorization": f"Bearer {key}", "content-type": "application/json"}
    connections.open.request(method, path, body and json.dumps(body), headers)
    reply = connections.open.getresponse()
    text = reply.read()
    assert reply.status == status, (method, path, reply.status, text[:300])
    return json.loads(text) if text else None


def name(function, revision):
    return f"F{function:03}@{revision}"


def add_customer(customer):
    """Installation n has revision 1 of every function, and revision 2 for each bit that's set in n."""
    admin = call(TEAM, "POST", f"/customers/{customer}/administrators", {"name": "Ann"}, 201)["key"]
    first = [name(f, 1) for f in range(FUNCTIONS)]
    for n in range(customer * EACH, (customer + 1) * EACH):
        machine = call(admin, "POST", "/installations", {"name": "laptop"}, 201)
        supports = first + [name(f, 2) for f in range(FUNCTIONS) if n >> f & 1]
        call(machine["key"], "POST", "/check-in", {"supports": supports, "workspaces": {}})


def expected(function, revision):
    """A row's behavior, status, successor and waiting. A tie goes to the first in byte order."""
    behavior = name(function, revision)
    if revision == REVISIONS:
        return behavior, "current", None, None

    # Whoever has a revision also has the ones before it.
    having = {1: BUILDS, 2: sum(n >> function & 1 for n in range(BUILDS))} if revision <= 2 else {}
    waiting = {
        name(function, later): having.get(revision, 0) - having.get(later, 0)
        for later in range(revision + 1, REVISIONS + 1)
    }
    successor = min(sorted(waiting), key=waiting.get)
    status = "needed" if waiting[successor] else "no_longer_needed"
    return behavior, status, successor, waiting[successor]


def page(query):
    began = time.monotonic()
    found = call(TEAM, "GET", f"/behaviors?{query}")
    print(f"{query[:40]}: {time.monotonic() - began:.2f} s", flush=True)
    fields = ["behavior", "status", "successor", "waiting"]
    return [tuple(map(row.get, fields)) for row in found["items"]], found["next"]


def report(status):
    rows, cursor = [], ""
    while cursor is not None:
        more, cursor = page(f"limit=200&status={status}&from={cursor}")
        rows += more
    return rows


settings = {**os.environ, "TEAM_TOKENS": f"fran:{TEAM}"}
server = subprocess.Popen(
    [os.environ["PROGRAM"]], env=settings, stdout=subprocess.PIPE, stderr=open("server.log", "a")
)
try:
    assert server.stdout.readline(), "the server didn't start"
    rows = sorted(expected(f, r) for f in range(FUNCTIONS) for r in range(1, REVISIONS + 1))
    call(TEAM, "POST", "/behaviors", {"behaviors": [row[0] for row in rows]}, 204)
    with ThreadPoolExecutor(8) as pool:
        list(pool.map(add_customer, range(CUSTOMERS)))

    connections.__dict__.clear()  # The server may have closed it as idle.
    assert page("limit=1")[0] == rows[:1]
    assert report("") == rows
    for status in ["current", "needed", "no_longer_needed"]:
        assert report(status) == [row for row in rows if row[1] == status]
finally:
    server.kill()
    server.wait()
