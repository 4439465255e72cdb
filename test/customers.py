#!/usr/bin/env python3
"""Asks the built server for the team's report, when many customers run the same ten builds.

The arguments are how many customers, functions and revisions there are. The defaults have many
revisions, since that makes as much work as many more customers would. slow/customers.sh passes a
large vendor's numbers.
"""
import http.client
import json
import os
import subprocess
import sys
import threading
import time
from concurrent.futures import ThreadPoolExecutor

CUSTOMERS, FUNCTIONS, REVISIONS = map(int, sys.argv[1:] or (500, 10, 199))
TEAM = "the-formula-teams-test-token"
OLD = [f"F{f:03}@{revision}" for f in range(FUNCTIONS) for revision in range(1, REVISIONS)]
LATEST = [f"F{f:03}@{REVISIONS}" for f in range(FUNCTIONS)]

# Each build has the latest revision of a tenth more of the functions.
TENTH = FUNCTIONS // 10
BUILDS = [OLD + LATEST[: TENTH * number] for number in range(1, 11)]

connections = threading.local()


def call(key, method, path, body=None, status=200):
    if not hasattr(connections, "open"):
        connections.open = http.client.HTTPConnection("127.0.0.1", int(os.environ["PORT"]), 120)
    headers = {"authorization": f"Bearer {key}", "content-type": "application/json"}
    connections.open.request(method, path, body and json.dumps(body), headers)
    reply = connections.open.getresponse()
    text = reply.read()
    assert reply.status == status, (method, path, reply.status, text[:300])
    return json.loads(text) if text else None


def add_customer(number):
    admin = call(TEAM, "POST", f"/customers/{number}/administrators", {"name": "Ann"}, 201)["key"]
    for build in BUILDS:
        machine = call(admin, "POST", "/installations", {"name": "laptop"}, 201)

        # Neither the order nor an unpublished add-in makes it another build.
        supports = build[number:] + build[:number] + [f"ADDIN{number}@1"]
        call(machine["key"], "POST", "/check-in", {"supports": supports, "workspaces": {}})


def report(status):
    rows, cursor = [], ""
    while cursor is not None:
        began = time.monotonic()
        page = call(TEAM, "GET", f"/behaviors?status={status}&limit=200&from={cursor}")
        print(f"{status}: {time.monotonic() - began:.2f} s", flush=True)
        rows, cursor = rows + page["items"], page["next"]
    return rows


settings = {**os.environ, "TEAM_TOKENS": f"fran:{TEAM}"}
server = subprocess.Popen(
    [os.environ["PROGRAM"]], env=settings, stdout=subprocess.PIPE, stderr=open("server.log", "a")
)
try:
    assert server.stdout.readline(), "the server didn't start"
    call(TEAM, "POST", "/behaviors", {"behaviors": OLD + LATEST}, 204)
    with ThreadPoolExecutor(8) as pool:
        list(pool.map(add_customer, range(CUSTOMERS)))

    connections.__dict__.clear()  # The server may have closed it as idle.
    assert [row["behavior"] for row in report("current")] == LATEST
    assert [(row["successor"], row["waiting"]) for row in report("needed")] == [
        (LATEST[f], CUSTOMERS * (f // TENTH)) for f in range(TENTH, FUNCTIONS)
    ]
finally:
    server.kill()
    server.wait()
