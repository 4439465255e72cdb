#!/usr/bin/env python3
"""Asks the built server for the team's report, when many customers run the same ten builds.

The arguments are how many customers, functions and revisions there are. The defaults have many
revisions, since that makes as much work as many more customers would. slow/customers.sh passes a
large vendor's numbers.
"""
import sys

from harness import (
    TEAM, administrator, all_pages, check_in, enroll, in_parallel, publish, running_server,
)

CUSTOMERS, FUNCTIONS, REVISIONS = map(int, sys.argv[1:] or (500, 10, 199))
OLD = [f"F{f:03}@{revision}" for f in range(FUNCTIONS) for revision in range(1, REVISIONS)]
LATEST = [f"F{f:03}@{REVISIONS}" for f in range(FUNCTIONS)]

# Each build has the latest revision of a tenth more of the functions.
TENTH = FUNCTIONS // 10
BUILDS = [OLD + LATEST[: TENTH * number] for number in range(1, 11)]


def add_customer(number):
    admin = administrator(number)
    for build in BUILDS:
        # Neither the order nor an unpublished add-in makes it another build for the report.
        check_in(enroll(admin), build[number:] + build[:number] + [f"ADDIN{number}@1"])


def report(status):
    return all_pages(TEAM, "/behaviors", f"status={status}", label=status)


with running_server():
    publish(OLD + LATEST)
    in_parallel(add_customer, range(CUSTOMERS))

    assert [row["behavior"] for row in report("current")] == LATEST
    assert [(row["successor"], row["waiting"]) for row in report("needed")] == [
        (LATEST[f], CUSTOMERS * (f // TENTH)) for f in range(TENTH, FUNCTIONS)
    ]
