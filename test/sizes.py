#!/usr/bin/env python3
"""Runs the built server with the largest requests that it allows, and kills it to see what's kept.

The arguments are how many builds and installations the customer has. slow/limits.sh passes the
most that the server allows.
"""
import http.client
import json
import os
import subprocess
import sys
import threading
import time
from concurrent.futures import ThreadPoolExecutor

BUILDS, INSTALLATIONS = map(int, sys.argv[1:] or (20, 500))
TEAM = "the-formula-teams-test-token"
BEHAVIORS = [f"F{i // 2:063}@{999_998 + i % 2}" for i in range(2000)]
WORKSPACES = [f"{i:0100}" for i in range(100)]
FLOOR, OPTIONAL = BEHAVIORS[:1000], BEHAVIORS[1001::2]
ROLLED_OUT = BEHAVIORS[1000:1200:2]

connections = threading.local()


def start():
    settings = {**os.environ, "TEAM_TOKENS": f"fran:{TEAM}"}
    server = subprocess.Popen(
        [os.environ["PROGRAM"]], env=settings, stdout=subprocess.PIPE, stderr=open("server.log", "a")
    )
    assert server.stdout.readline(), "the server didn't start"
    connections.__dict__.clear()
    return server


def call(key, method, path, body=None, status=200, label=None):
    if not hasattr(connections, "open"):
        connections.open = http.client.HTTPConnection("127.0.0.1", int(os.environ["PORT"]), 120)
    began = time.monotonic()
    headers = {"authorization": f"Bearer {key}", "content-type": "application/json"}
    connections.open.request(method, path, body and json.dumps(body), headers)
    reply = connections.open.getresponse()
    text = reply.read()
    assert reply.status == status, (method, path, reply.status, text[:300])
    if label:
        print(f"{label}: {time.monotonic() - began:.2f} s, {len(text):,} bytes", flush=True)
    return json.loads(text) if text else None


def in_parallel(step, items):
    with ThreadPoolExecutor(8) as pool:
        return list(pool.map(step, items))


def check_in(machine, supports, workspaces, sequence=None, **options):
    body = {"supports": supports, "workspaces": dict.fromkeys(workspaces, "editor")}
    if sequence:
        body["sequence"] = sequence
    return call(machine["key"], "POST", "/check-in", body, **options)


def holdouts(workspace):
    ids, cursor = [], ""
    while cursor is not None:
        page = call(admin, "GET", f"/workspaces/{workspace}/holdouts?limit=200&from={cursor}")
        ids, cursor = ids + [row["id"] for row in page["items"]], page["next"]
    return ids


def enroll(_=None):
    return call(admin, "POST", "/installations", {"name": "n" * 200}, 201)


def add_straggler(number):
    """Each lacks a different behavior. They join retired, which keeps this set-up quick."""
    machine = enroll()
    supports = [behavior for behavior in BEHAVIORS if behavior != OPTIONAL[number]]
    check_in(machine, supports, [])
    call(admin, "POST", f"/installations/{machine['id']}/retire")
    check_in(machine, supports, WORKSPACES)
    return machine


server = start()
try:
    call(TEAM, "POST", "/behaviors", {"behaviors": BEHAVIORS}, 204, "publish")
    admin = call(TEAM, "POST", "/customers/acme/administrators", {"name": "Ann"}, 201)["key"]
    stragglers = in_parallel(add_straggler, range(BUILDS - 2))
    crowd = in_parallel(enroll, range(INSTALLATIONS - len(stragglers) - 1))
    in_parallel(lambda machine: check_in(machine, ["SUM@1"], ["crowd"]), crowd)

    modern = enroll()
    check_in(modern, BEHAVIORS, WORKSPACES)
    check_in(modern, BEHAVIORS, WORKSPACES + ["one-more"], status=400)
    for workspace in WORKSPACES:
        path = f"/workspaces/{workspace}/workbooks/q1/uses"
        call(modern["key"], "POST", path, {"behaviors": FLOOR}, 204)
    in_parallel(lambda it: call(admin, "POST", f"/installations/{it['id']}/reinstate"), stragglers)

    covered = [f"{i:0100}" for i in range(1000)]
    rollout = {"name": "n" * 200, "behaviors": ROLLED_OUT, "workspaces": covered}
    for _ in range(20):
        announced = call(admin, "POST", "/rollouts", rollout, 201)
        call(admin, "POST", f"/rollouts/{announced['id']}/enforce", {"max_stragglers": 0})

    server.kill()
    server.wait()
    server = start()

    held_back = OPTIONAL[: len(stragglers)]
    writable = sorted(set(BEHAVIORS) - set(held_back))
    answer = check_in(modern, BEHAVIORS, WORKSPACES, label="check in")["workspaces"]
    for workspace in WORKSPACES:
        assert answer[workspace]["writable"] == writable
        assert answer[workspace]["held_back"] == held_back
        assert answer[workspace]["holdout_count"] == len(stragglers)

    for workspace in [WORKSPACES[0], WORKSPACES[-1]]:
        assert holdouts(workspace) == sorted(machine["id"] for machine in stragglers)

    # Whether it's back is decided inside a change, which is stopped after a second.
    returner = crowd[-1]
    call(admin, "POST", f"/installations/{returner['id']}/retire")
    newest = list({behavior.split("@")[0]: behavior for behavior in writable}.values())
    answer = check_in(returner, ["SUM@1"], WORKSPACES, label="stay retired")["workspaces"]
    assert all(answer[workspace]["would_disable"] == newest for workspace in WORKSPACES)
    upgrade = [behavior for behavior in BEHAVIORS if behavior != held_back[-1]]
    answer = check_in(returner, upgrade, WORKSPACES, 2**53 - 1, label="come back")["workspaces"]
    assert all(answer[workspace]["writable"] == writable for workspace in WORKSPACES)
    assert check_in(returner, BEHAVIORS, WORKSPACES, 1, status=409)["sequence"] == 2**53 - 1

    path = f"/workspaces/{WORKSPACES[0]}"
    assert call(admin, "GET", path, label="workspace")["requires"] == FLOOR + ROLLED_OUT
    call(modern["key"], "POST", f"{path}/workbooks/q2/uses", {"behaviors": BEHAVIORS}, 409)
    call(modern["key"], "POST", f"{path}/workbooks/q2/uses", {"behaviors": writable}, 204, "use")
    release = {"behaviors": writable, "reason": "r" * 500}
    call(admin, "POST", f"{path}/workbooks/q2/releases", release, 204, "release")
    call(admin, "GET", f"{path}/holdouts?limit=200", label="holdouts")
    assert call(admin, "GET", "/workspaces/crowd/holdouts", label="no holdouts")["items"] == []
    for listing in ["/installations", "/uses", "/releases"]:
        call(admin, "GET", f"{listing}?limit=200", label=listing)
    call(TEAM, "GET", "/behaviors?limit=200&status=no_longer_needed", label="/behaviors")

    if BUILDS == 500:
        assert check_in(crowd[0], [], [], status=409)["error"] == "quota"
        check_in(stragglers[0], [], [])  # Its old build makes room for its new one.
        add_ins = [f"A{behavior[1:]}" for behavior in BEHAVIORS]
        refusal = check_in(crowd[0], add_ins, WORKSPACES, status=409, label="over quota")
        assert all(refusal["workspaces"][name]["lacks"] == FLOOR + ROLLED_OUT for name in WORKSPACES)
    if INSTALLATIONS == 100_000:
        call(admin, "POST", "/installations", {"name": "one more"}, 409)

        room = 1_000_000 - len(WORKSPACES) * len(FLOOR) - len(writable)
        for book in range(room // len(FLOOR)):
            call(modern["key"], "POST", f"{path}/workbooks/{book}/uses", {"behaviors": FLOOR}, 204)
        refusal = call(modern["key"], "POST", f"{path}/workbooks/last/uses", {"behaviors": FLOOR}, 409)
        assert refusal["error"] == "quota"
        call(admin, "POST", f"{path}/workbooks/0/releases", {"behaviors": FLOOR, "reason": "gone"}, 204)
        quota = call(TEAM, "PUT", "/customers/acme/quota", {"uses": 10_000_000}, label="quota")
        assert quota == {"uses": 10_000_000, "spent": 1_000_000 - room % len(FLOOR)}
        call(modern["key"], "POST", f"{path}/workbooks/last/uses", {"behaviors": FLOOR}, 204)

    server.terminate()
    assert server.wait(30) == 0, "the server didn't stop cleanly"
finally:
    server.kill()
