#!/usr/bin/env python3
"""Asks the built server for the team's report, when no two installations have the same build.

The arguments are how many customers, functions and revisions there are. The defaults have many
revisions, since that makes as much work as many more customers would. slow/varied.sh passes a large
vendor's numbers.
"""
import sys

from harness import (
    TEAM, administrator, all_pages, call, check_in, enroll, in_parallel, publish, running_server,
)

CUSTOMERS, FUNCTIONS, REVISIONS = map(int, sys.argv[1:] or (1500, 15, 133))
EACH = 14  # installations of one customer
BUILDS = CUSTOMERS * EACH


def name(function, revision):
    return f"F{function:03}@{revision}"


def add_customer(customer):
    """Installation n has revision 1 of every function, and revision 2 for each bit that's set in n."""
    admin = administrator(customer)
    first = [name(f, 1) for f in range(FUNCTIONS)]
    for n in range(customer * EACH, (customer + 1) * EACH):
        supports = first + [name(f, 2) for f in range(FUNCTIONS) if n >> f & 1]
        check_in(enroll(admin), supports)


def expected(function, revision):
    """A row's behavior, status, successor and waiting. A tie goes to the first in byte order."""
    behavior = name(function, revision)
    if revision == REVISIONS:
        return behavior, "current", None, None

    # Whoever has a revision also has the ones before it.
    having = {1: BUILDS, 2: sum(n >> function & 1 for n in range(BUILDS))} if revision <= 2 else {}
    waiting = {
        name(function, later): having.get(revision, 0) - having.get(later, 0)
        for later in range(revision + 1, REVISIONS + 1)
    }
    successor = min(sorted(waiting), key=waiting.get)
    status = "needed" if waiting[successor] else "no_longer_needed"
    return behavior, status, successor, waiting[successor]


def as_rows(items):
    return [tuple(map(item.get, ["behavior", "status", "successor", "waiting"])) for item in items]


def report(status):
    return as_rows(all_pages(TEAM, "/behaviors", f"status={status}", label=status or "all"))


with running_server():
    rows = sorted(expected(f, r) for f in range(FUNCTIONS) for r in range(1, REVISIONS + 1))
    publish([row[0] for row in rows])
    in_parallel(add_customer, range(CUSTOMERS))

    assert as_rows(call(TEAM, "GET", "/behaviors?limit=1", label="one row")["items"]) == rows[:1]
    assert report("") == rows
    for status in ["current", "needed", "no_longer_needed"]:
        assert report(status) == [row for row in rows if row[1] == status]
