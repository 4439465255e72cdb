#!/usr/bin/env python3
"""Adds workspaces to an enforced rollout, where many builds are already read-only.

Seeing that nobody loses editing is done inside a change, so every other customer waits for it.
"""
import http.client
import json
import os
import random
import subprocess
import time
from concurrent.futures import ThreadPoolExecutor
from contextlib import closing

TEAM = "the-formula-teams-test-token"
LOOKUPS = ["XLOOKUP@1", "XMATCH@1"]
OTHERS = [f"F{i:04}@1" for i in range(1998)]
WORKSPACES = [f"w{i}" for i in range(100)]


def call(key, method, path, body=None, status=200):
    headers = {"authorization": f"Bearer {key}", "content-type": "application/json"}
    with closing(http.client.HTTPConnection("127.0.0.1", int(os.environ["PORT"]), 120)) as link:
        link.request(method, path, body and json.dumps(body), headers)
        reply = link.getresponse()
        text = reply.read()
    assert reply.status == status, (method, path, reply.status, text[:300])
    return json.loads(text) if text else None


def widen(customer, used, builds):
    """Each workspace has a workbook with `used`, and each of the builds lacks some of that."""
    admin = call(TEAM, "POST", f"/customers/{customer}/administrators", {"name": "Ann"}, 201)["key"]

    def add_editor(supports):
        key = call(admin, "POST", "/installations", {"name": "laptop"}, 201)["key"]
        roles = dict.fromkeys(WORKSPACES, "editor")
        call(key, "POST", "/check-in", {"supports": supports, "workspaces": roles})
        return key

    modern = add_editor(OTHERS + LOOKUPS)
    for name in WORKSPACES:
        call(modern, "POST", f"/workspaces/{name}/workbooks/q1/uses", {"behaviors": used}, 204)
    narrow = {"name": "Lookups", "behaviors": LOOKUPS, "workspaces": WORKSPACES[:1]}
    path = "/rollouts/" + call(admin, "POST", "/rollouts", narrow, 201)["id"]
    call(admin, "POST", f"{path}/enforce", {"max_stragglers": 0})
    with ThreadPoolExecutor(4) as pool:
        list(pool.map(add_editor, builds))

    began = time.monotonic()
    call(admin, "PUT", f"{path}/workspaces", {"workspaces": WORKSPACES})
    took = time.monotonic() - began
    print(f"{customer}: {took:.2f} s", flush=True)
    assert took < 1, (customer, took)
    assert call(admin, "GET", path)["straggler_count"] == len(builds)


settings = {**os.environ, "TEAM_TOKENS": f"fran:{TEAM}"}
server = subprocess.Popen(
    [os.environ["PROGRAM"]], env=settings, stdout=subprocess.PIPE, stderr=open("server.log", "a")
)
try:
    assert server.stdout.readline(), "the server didn't start"
    call(TEAM, "POST", "/behaviors", {"behaviors": OTHERS + LOOKUPS}, 204)
    widen("alternating", LOOKUPS, [[OTHERS[n], LOOKUPS[1 - n % 2]] for n in range(200)])

    # The time mustn't depend on which uses each build lacks, or on the order of the builds. The uses
    # come late in the catalog, so that a search passes over much that no workbook has.
    rng = random.Random(1)
    for use_count, most_lacked in [(3, 1), (200, 1), (800, 20)]:
        used = rng.sample(OTHERS[1000:], use_count)
        builds = [
            rng.sample(OTHERS[:1000], rng.randrange(100))
            + rng.sample(used, use_count - rng.randint(1, most_lacked))
            for _ in range(200)
        ]
        widen(f"uses-{use_count}", used, builds)
finally:
    server.kill()
    server.wait()
