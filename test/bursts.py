#!/usr/bin/env python3
"""Sends the built server hundreds of check-ins at once. Each has to get its instructions."""
import json
import threading
import time
from collections import Counter
from contextlib import closing

from harness import (
    administrator, check_in, connect, editing, enroll, in_parallel, publish, running_server, send,
    use,
)

BEHAVIORS = [f"F{i:04}@1" for i in range(600)]
WORKSPACES = [f"w{i}" for i in range(20)]


def enroll_many(customer, count):
    admin = administrator(customer)
    return [enroll(admin) for _ in range(count)]


def burst(label, check_ins, at_once, status, **expected):
    """Each check-in is a machine and its build. Each must be told `expected` in every workspace."""
    start = threading.Barrier(at_once)

    def send_one(number):
        machine, supports = check_ins[number]
        text = json.dumps(editing(supports, WORKSPACES))
        with closing(connect()) as connection:
            if number < at_once:
                start.wait(120)  # so that the first ones are all sent together
            return send(connection, machine["key"], "POST", "/check-in", text)

    began = time.monotonic()
    replies = in_parallel(send_one, range(len(check_ins)), at_once)
    print(f"{label}: {time.monotonic() - began:.2f} s", flush=True)

    statuses = Counter(answered for answered, _ in replies)
    assert statuses == {status: len(check_ins)}, (label, statuses)
    for _, text in replies:
        told = json.loads(text)["workspaces"]
        for workspace in WORKSPACES:
            found = {field: told[workspace][field] for field in expected}
            assert found == expected, (label, workspace)


with running_server():
    publish(BEHAVIORS)
    machines = enroll_many("acme", 600)
    office = [(machine, BEHAVIORS[: 570 + n % 20]) for n, machine in enumerate(machines)]
    for machine, supports in office:
        check_in(machine, supports, WORKSPACES)
    for workspace in WORKSPACES:
        use(machines[0], workspace, "q1", BEHAVIORS[:100])

    for at_once in [300, 600, 600, 600]:
        burst("one office", office, at_once, 200, writable=BEHAVIORS[:570], holdout_count=570)

    # It's the same if they come from many customers, and are more than the server runs at once.
    others = [(enroll(administrator(n)), BEHAVIORS[:570]) for n in range(300)]
    burst("many customers", others + office, 900, 200, writable=BEHAVIORS[:570])

    # A refusal has instructions too. These 480 builds fill the office's quota.
    for n, machine in enumerate(enroll_many("acme", 480)):
        check_in(machine, [f"ADDIN{n}@1"])
    publish([f"G{i}@1" for i in range(1400)])
    newcomers = [(machine, BEHAVIORS[1:]) for machine in enroll_many("acme", 600)]
    burst("refusals", newcomers, 600, 409, read_only=True, lacks=BEHAVIORS[:1])
