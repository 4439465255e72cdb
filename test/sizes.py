#!/usr/bin/env python3
"""Runs the built server with the largest requests that it allows, and kills it to see what's kept.

The arguments are how many builds and installations the customer has. slow/limits.sh passes the
most installations that the server allows, and the usual quota of 500 builds. Rollbacks can take a
customer on to 600, which only src/quotas.tests does.
"""
import sys

from harness import (
    TEAM, administrator, all_ids, announce, call, check_in, enforce, enroll, in_parallel, publish,
    running_server, use,
)

BUILDS, INSTALLATIONS = map(int, sys.argv[1:] or (20, 500))
NAME = "n" * 200
BEHAVIORS = [f"F{i // 2:063}@{999_998 + i % 2}" for i in range(2000)]
WORKSPACES = [f"{i:0100}" for i in range(100)]
FLOOR, OPTIONAL = BEHAVIORS[:1000], BEHAVIORS[1001::2]
ROLLED_OUT = BEHAVIORS[1000:1200:2]


def add_holdout(admin, number):
    """Each lacks a different behavior. They join retired, which keeps this set-up quick."""
    machine = enroll(admin, NAME)
    supports = [behavior for behavior in BEHAVIORS if behavior != OPTIONAL[number]]
    check_in(machine, supports, [])
    call(admin, "POST", f"/installations/{machine['id']}/retire")
    check_in(machine, supports, WORKSPACES)
    return machine


with running_server():
    publish(BEHAVIORS, label="publish")
    admin = administrator("acme")
    holdouts = in_parallel(lambda number: add_holdout(admin, number), range(BUILDS - 2))
    crowd = in_parallel(lambda _: enroll(admin, NAME), range(INSTALLATIONS - len(holdouts) - 1))
    in_parallel(lambda machine: check_in(machine, ["SUM@1"], ["crowd"]), crowd)

    modern = enroll(admin, NAME)
    check_in(modern, BEHAVIORS, WORKSPACES)
    check_in(modern, BEHAVIORS, WORKSPACES + ["one-more"], status=400)
    for workspace in WORKSPACES:
        use(modern, workspace, "q1", FLOOR)
    in_parallel(lambda it: call(admin, "POST", f"/installations/{it['id']}/reinstate"), holdouts)

    covered = [f"{i:0100}" for i in range(1000)]
    rollout = {"name": NAME, "behaviors": ROLLED_OUT, "workspaces": covered}
    for _ in range(20):
        enforce(admin, announce(admin, rollout), 0)

# The server has been killed, and starts again from what it saved.
with running_server() as server:
    held_back = OPTIONAL[: len(holdouts)]
    writable = sorted(set(BEHAVIORS) - set(held_back))
    answer = check_in(modern, BEHAVIORS, WORKSPACES, label="check in")["workspaces"]
    for workspace in WORKSPACES:
        assert answer[workspace]["writable"] == writable
        assert answer[workspace]["held_back"] == held_back
        assert answer[workspace]["holdout_count"] == len(holdouts)

    for workspace in [WORKSPACES[0], WORKSPACES[-1]]:
        listed = all_ids(admin, f"/workspaces/{workspace}/holdouts")
        assert listed == sorted(machine["id"] for machine in holdouts)

    # Whether it's back is decided inside a change, which is stopped after 3 s of CPU time.
    returner = crowd[-1]
    call(admin, "POST", f"/installations/{returner['id']}/retire")
    newest = list({behavior.split("@")[0]: behavior for behavior in writable}.values())
    answer = check_in(returner, ["SUM@1"], WORKSPACES, label="stay retired")["workspaces"]
    assert all(answer[workspace]["would_disable"] == newest for workspace in WORKSPACES)
    upgrade = [behavior for behavior in BEHAVIORS if behavior != held_back[-1]]
    answer = check_in(returner, upgrade, WORKSPACES, 2**53 - 1, label="come back")["workspaces"]
    assert all(answer[workspace]["writable"] == writable for workspace in WORKSPACES)
    assert check_in(returner, BEHAVIORS, WORKSPACES, 1, status=409)["sequence"] == 2**53 - 1

    path = f"/workspaces/{WORKSPACES[0]}"
    assert call(admin, "GET", path, label="workspace")["requires"] == FLOOR + ROLLED_OUT
    use(modern, WORKSPACES[0], "q2", BEHAVIORS, status=409)
    use(modern, WORKSPACES[0], "q2", writable, label="use")
    release = {"behaviors": writable, "reason": "r" * 500}
    call(admin, "POST", f"{path}/workbooks/q2/releases", release, 204, "release")
    call(admin, "GET", f"{path}/holdouts?limit=200", label="holdouts")
    assert call(admin, "GET", "/workspaces/crowd/holdouts", label="no holdouts")["items"] == []
    for listing in ["/installations", "/uses", "/releases"]:
        call(admin, "GET", f"{listing}?limit=200", label=listing)
    call(TEAM, "GET", "/behaviors?limit=200&status=no_longer_needed", label="/behaviors")

    if BUILDS == 500:
        assert check_in(crowd[0], [], [], status=409)["error"] == "quota"
        check_in(holdouts[0], [], [])  # Its old build makes room for its new one.
        add_ins = [f"A{behavior[1:]}" for behavior in BEHAVIORS]
        refusal = check_in(crowd[0], add_ins, WORKSPACES, status=409, label="over quota")
        for workspace in WORKSPACES:
            assert refusal["workspaces"][workspace]["lacks"] == FLOOR + ROLLED_OUT
    if INSTALLATIONS == 100_000:
        call(admin, "POST", "/installations", {"name": "one more"}, 409)

        room = 1_000_000 - len(WORKSPACES) * len(FLOOR) - len(writable)
        for book in range(room // len(FLOOR)):
            use(modern, WORKSPACES[0], book, FLOOR)
        refusal = use(modern, WORKSPACES[0], "last", FLOOR, status=409)
        assert refusal["error"] == "quota"
        release = {"behaviors": FLOOR, "reason": "gone"}
        call(admin, "POST", f"{path}/workbooks/0/releases", release, 204)
        quota = call(TEAM, "PUT", "/customers/acme/quota", {"uses": 10_000_000}, label="quota")
        assert quota == {"uses": 10_000_000, "spent": 1_000_000 - room % len(FLOOR)}
        use(modern, WORKSPACES[0], "last", FLOOR)

    server.terminate()
    assert server.wait(30) == 0, "the server didn't stop cleanly"
