#!/usr/bin/env python3
"""Takes the largest rollouts through the built server, in a fleet where all are stragglers.

The arguments are how many installations and rollouts the customer has. slow/rollouts.sh passes the
most that the server allows.
"""
import sys

from harness import (
    TEAM, administrator, all_ids, announce, call, check_in, enforce, enroll, in_parallel, publish,
    running_server, set_workspaces,
)

INSTALLATIONS, ROLLOUTS = map(int, sys.argv[1:] or (500, 220))
BEHAVIORS = [f"F{i:063}@999999" for i in range(100)]
COVERED = [f"{i:0100}" for i in range(1000)]
LARGEST = {"name": "n" * 200, "behaviors": BEHAVIORS, "workspaces": COVERED}

# Only the last is covered, so finding a straggler takes a look at all of them.
EDITED = [f"{i:0100}" for i in range(1000, 1099)] + COVERED[:1]


def add_straggler(admin):
    machine = enroll(admin, "n" * 200)
    check_in(machine, [], EDITED)
    return machine


def withdraw(admin, rollout_id, **options):
    body = {"reason": "r" * 500}
    return call(admin, "POST", f"/rollouts/{rollout_id}/withdraw", body, **options)["id"]


with running_server():
    publish(BEHAVIORS)
    admin = administrator("acme")
    fleet = in_parallel(lambda _: add_straggler(admin), range(INSTALLATIONS))

    withdrawn = [withdraw(admin, announce(admin, LARGEST)) for _ in range(ROLLOUTS - 20)]
    announced = [announce(admin, LARGEST) for _ in range(19)]
    elsewhere = announce(admin, {**LARGEST, "workspaces": COVERED[1:]}, label="announce")
    call(admin, "GET", "/rollouts?limit=200", label="list")
    assert all_ids(admin, "/rollouts") == withdrawn + announced + [elsewhere]

    path = f"/rollouts/{announced[0]}"
    assert call(admin, "GET", path, label="show")["straggler_count"] == INSTALLATIONS
    assert all_ids(admin, f"{path}/stragglers") == sorted(machine["id"] for machine in fleet)
    nobody = call(admin, "GET", f"/rollouts/{elsewhere}/stragglers", label="no stragglers")
    assert nobody == {"items": [], "next": None}

    upcoming = check_in(fleet[0], [], COVERED[100:0:-1], label="check in")["upcoming"]
    assert [it["id"] for it in upcoming] == announced + [elsewhere]
    assert all((it["lacks"], it["workspaces"]) == (BEHAVIORS, COVERED[1:101]) for it in upcoming)

    # The stragglers are counted inside a change, which is stopped if it takes too long.
    refusal = enforce(admin, announced[0], INSTALLATIONS - 1, status=409, label="refuse")
    assert refusal["straggler_count"] == INSTALLATIONS
    enforce(admin, announced[0], INSTALLATIONS, label="enforce")
    assert call(admin, "GET", f"/workspaces/{COVERED[0]}")["requires"] == BEHAVIORS
    assert call(TEAM, "GET", "/behaviors", label="report")["items"][0]["rollouts"] == 20

    # They're all read-only in the added workspace already, which takes a second look at each.
    enforce(admin, elsewhere, 1)
    assert set_workspaces(admin, elsewhere, COVERED, label="widen")["workspaces"] == COVERED
    refusal = set_workspaces(admin, elsewhere, None, status=409, label="refuse to widen")
    assert refusal["straggler_count"] == INSTALLATIONS
    others = [f"{i:0100}" for i in range(1000, 2000)]
    replaced = set_workspaces(admin, announced[1], others[::-1], label="replace")
    assert replaced["workspaces"] == others

    withdraw(admin, announced[0], label="withdraw")
    call(admin, "POST", "/rollouts", LARGEST, 409 if ROLLOUTS == 10_000 else 201)
