#!/usr/bin/env python3
"""Takes the largest rollouts through the built server, in a fleet where all are stragglers.

The arguments are how many installations and rollouts the customer has. slow/rollouts.sh passes the
most that the server allows.
"""
import http.client
import json
import os
import subprocess
import sys
import threading
import time
from concurrent.futures import ThreadPoolExecutor

INSTALLATIONS, ROLLOUTS = map(int, sys.argv[1:] or (500, 220))
TEAM = "the-formula-teams-test-token"
BEHAVIORS = [f"F{i:063}@999999" for i in range(100)]
COVERED = [f"{i:0100}" for i in range(1000)]
LARGEST = {"name": "n" * 200, "behaviors": BEHAVIORS, "workspaces": COVERED}

# Only the last is covered, so finding a straggler takes a look at all of them.
EDITED = [f"{i:0100}" for i in range(1000, 1099)] + COVERED[:1]

connections = threading.local()


def call(key, method, path, body=None, status=200, label=None):
    if not hasattr(connections, "open"):
        connections.open = http.client.HTTPConnection("127.0.0.1", int(os.environ["PORT"]), 120)
    began = time.monotonic()
    headers = {"authorization": f"Bearer {key}", "content-type": "application/json"}
    connections.open.request(method, path, body and json.dumps(body), headers)
    reply = connections.open.getresponse()
    text = reply.read()
    assert reply.status == status, (method, path, reply.status, text[:300])
    if label:
        print(f"{label}: {time.monotonic() - began:.2f} s, {len(text):,} bytes", flush=True)
    return json.loads(text) if text else None


def all_ids(path):
    ids, cursor = [], ""
    while cursor is not None:
        page = call(admin, "GET", f"{path}?limit=200&from={cursor}")
        ids += [row["id"] for row in page["items"]]
        cursor = page["next"]
    return ids


def check_in(machine, workspaces, supports=(), **options):
    body = {"supports": supports, "workspaces": dict.fromkeys(workspaces, "editor")}
    return call(machine["key"], "POST", "/check-in", body, **options)


def add_straggler(_):
    machine = call(admin, "POST", "/installations", {"name": "n" * 200}, 201)
    check_in(machine, EDITED)
    return machine


def announce(body=LARGEST, **options):
    return call(admin, "POST", "/rollouts", body, 201, **options)["id"]


def set_workspaces(rollout, workspaces, **options):
    return call(admin, "PUT", f"/rollouts/{rollout}/workspaces", {"workspaces": workspaces}, **options)


def withdraw(rollout, **options):
    return call(admin, "POST", f"/rollouts/{rollout}/withdraw", {"reason": "r" * 500}, **options)["id"]


settings = {**os.environ, "TEAM_TOKENS": f"fran:{TEAM}"}
server = subprocess.Popen(
    [os.environ["PROGRAM"]], env=settings, stdout=subprocess.PIPE, stderr=open("server.log", "a")
)
try:
    assert server.stdout.readline(), "the server didn't start"
    call(TEAM, "POST", "/behaviors", {"behaviors": BEHAVIORS}, 204)
    admin = call(TEAM, "POST", "/customers/acme/administrators", {"name": "Ann"}, 201)["key"]
    with ThreadPoolExecutor(8) as pool:
        fleet = list(pool.map(add_straggler, range(INSTALLATIONS)))

    connections.__dict__.clear()  # The server may have closed it as idle.
    withdrawn = [withdraw(announce()) for _ in range(ROLLOUTS - 20)]
    announced = [announce() for _ in range(19)]
    elsewhere = announce({**LARGEST, "workspaces": COVERED[1:]}, label="announce")
    call(admin, "GET", "/rollouts?limit=200", label="list")
    assert all_ids("/rollouts") == withdrawn + announced + [elsewhere]

    path = f"/rollouts/{announced[0]}"
    assert call(admin, "GET", path, label="show")["straggler_count"] == INSTALLATIONS
    assert all_ids(f"{path}/stragglers") == sorted(machine["id"] for machine in fleet)
    nobody = call(admin, "GET", f"/rollouts/{elsewhere}/stragglers", label="no stragglers")
    assert nobody == {"items": [], "next": None}

    upcoming = check_in(fleet[0], COVERED[100:0:-1], label="check in")["upcoming"]
    assert [it["id"] for it in upcoming] == announced + [elsewhere]
    assert all((it["lacks"], it["workspaces"]) == (BEHAVIORS, COVERED[1:101]) for it in upcoming)

    # The stragglers are counted inside a change, which is stopped if it takes too long.
    too_few, enough = {"max_stragglers": INSTALLATIONS - 1}, {"max_stragglers": INSTALLATIONS}
    refusal = call(admin, "POST", f"{path}/enforce", too_few, 409, "refuse")
    assert refusal["straggler_count"] == INSTALLATIONS
    call(admin, "POST", f"{path}/enforce", enough, label="enforce")
    assert call(admin, "GET", f"/workspaces/{COVERED[0]}")["requires"] == BEHAVIORS
    assert call(TEAM, "GET", "/behaviors", label="report")["items"][0]["rollouts"] == 20

    # They're all read-only in the added workspace already, which takes a second look at each.
    call(admin, "POST", f"/rollouts/{elsewhere}/enforce", {"max_stragglers": 1})
    assert set_workspaces(elsewhere, COVERED, label="widen")["workspaces"] == COVERED
    refusal = set_workspaces(elsewhere, None, status=409, label="refuse to widen")
    assert refusal["straggler_count"] == INSTALLATIONS
    others = [f"{i:0100}" for i in range(1000, 2000)]
    assert set_workspaces(announced[1], others[::-1], label="replace")["workspaces"] == others

    withdraw(announced[0], label="withdraw")
    call(admin, "POST", "/rollouts", LARGEST, 409 if ROLLOUTS == 10_000 else 201)

    # Another customer's 60 builds each lack nearly all of a full catalog, and its workbooks use just
    # the last behavior. Searching for that again for each build would run out of time.
    catalog = [f"F{i:063}@999999" for i in range(2000)]
    call(TEAM, "POST", "/behaviors", {"behaviors": catalog}, 204)
    admin = call(TEAM, "POST", "/customers/globex/administrators", {"name": "Gus"}, 201)["key"]
    fleet = [call(admin, "POST", "/installations", {"name": "n"}, 201) for _ in range(60)]
    check_in(fleet[0], COVERED[:100], catalog)
    for workspace in COVERED[:100]:
        path = f"/workspaces/{workspace}/workbooks/q1/uses"
        call(fleet[0]["key"], "POST", path, {"behaviors": catalog[-1:]}, 204)
    narrow = announce({**LARGEST, "workspaces": COVERED[:1]})
    call(admin, "POST", f"/rollouts/{narrow}/enforce", {"max_stragglers": 0})
    for machine, behavior in zip(fleet, catalog):
        check_in(machine, COVERED[:100], [behavior])
    set_workspaces(narrow, None, label="widen over old builds")
finally:
    server.kill()
    server.wait()
