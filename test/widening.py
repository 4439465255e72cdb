#!/usr/bin/env python3
"""Adds workspaces to an enforced rollout, where many builds are already read-only.

Seeing that nobody loses editing is done inside a change, so every other customer waits for it.
"""
import random
import time

from harness import (
    administrator, announce, call, check_in, enforce, enroll, in_parallel, publish, running_server,
    set_workspaces, use,
)

LOOKUPS = ["XLOOKUP@1", "XMATCH@1"]
OTHERS = [f"F{i:04}@1" for i in range(1998)]
WORKSPACES = [f"w{i}" for i in range(100)]


def widen(customer, used, builds):
    """Each workspace has a workbook with `used`, and each of the builds lacks some of that."""
    admin = administrator(customer)
    modern = enroll(admin)
    check_in(modern, OTHERS + LOOKUPS, WORKSPACES)
    for workspace in WORKSPACES:
        use(modern, workspace, "q1", used)
    narrow = {"name": "Lookups", "behaviors": LOOKUPS, "workspaces": WORKSPACES[:1]}
    rollout_id = announce(admin, narrow)
    enforce(admin, rollout_id, 0)
    in_parallel(lambda supports: check_in(enroll(admin), supports, WORKSPACES), builds, at_once=4)

    began = time.monotonic()
    set_workspaces(admin, rollout_id, WORKSPACES)
    took = time.monotonic() - began
    print(f"{customer}: {took:.2f} s", flush=True)
    assert took < 1, (customer, took)
    assert call(admin, "GET", f"/rollouts/{rollout_id}")["straggler_count"] == len(builds)


def widen_over_varied_builds():
    publish(OTHERS + LOOKUPS)
    widen("alternating", LOOKUPS, [[OTHERS[n], LOOKUPS[1 - n % 2]] for n in range(200)])

    # The time mustn't depend on which uses each build lacks, or on the order of the builds. The
    # uses come late in the catalog, so that a search passes over much that no workbook has.
    rng = random.Random(1)
    for use_count, most_lacked in [(3, 1), (200, 1), (800, 20)]:
        used = rng.sample(OTHERS[1000:], use_count)
        builds = [
            rng.sample(OTHERS[:1000], rng.randrange(100))
            + rng.sample(used, use_count - rng.randint(1, most_lacked))
            for _ in range(200)
        ]
        widen(f"uses-{use_count}", used, builds)


def widen_to_all_with_longest_names():
    """Sixty builds each lack nearly all of a full catalog, and workbooks use its last behavior.

    Searching for that again for each build would run out of time.
    """
    catalog = [f"F{i:063}@999999" for i in range(2000)]
    workspaces = [f"{i:0100}" for i in range(100)]
    publish(catalog)
    admin = administrator("acme")
    fleet = [enroll(admin) for _ in range(60)]
    check_in(fleet[0], catalog, workspaces)
    for workspace in workspaces:
        use(fleet[0], workspace, "q1", catalog[-1:])
    narrow = {"name": "n" * 200, "behaviors": catalog[:100], "workspaces": workspaces[:1]}
    rollout_id = announce(admin, narrow)
    enforce(admin, rollout_id, 0)
    for machine, behavior in zip(fleet, catalog):
        check_in(machine, [behavior], workspaces)

    set_workspaces(admin, rollout_id, None, label="longest names")


# Each fills the catalog, so each needs its own data.
with running_server(data="varied"):
    widen_over_varied_builds()
with running_server(data="longest"):
    widen_to_all_with_longest_names()
