#!/usr/bin/env python3
"""Sends the built server hundreds of check-ins at once. Each has to get its instructions."""
import http.client
import json
import os
import subprocess
import threading
import time
from collections import Counter
from concurrent.futures import ThreadPoolExecutor
from contextlib import closing

TEAM = "the-formula-teams-test-token"
BEHAVIORS = [f"F{i:04}@1" for i in range(600)]
WORKSPACES = [f"w{i}" for i in range(20)]


def post(key, path, body, start=None):
    """With `start`, it connects and then waits there, so that many are sent together."""
    headers = {"authorization": f"Bearer {key}", "content-type": "application/json"}
    text = json.dumps(body)
    with closing(http.client.HTTPConnection("127.0.0.1", int(os.environ["PORT"]), 120)) as link:
        link.connect()
        if start:
            start.wait(120)
        link.request("POST", path, text, headers)
        reply = link.getresponse()
        return reply.status, reply.read()


def call(key, path, body, status):
    answered, text = post(key, path, body)
    assert answered == status, (path, answered, text[:300])
    return json.loads(text) if text else None


def enroll(customer, count):
    admin = call(TEAM, f"/customers/{customer}/administrators", {"name": "Ann"}, 201)["key"]
    return [call(admin, "/installations", {"name": "laptop"}, 201)["key"] for _ in range(count)]


def editing(supports):
    return {"supports": supports, "workspaces": dict.fromkeys(WORKSPACES, "editor")}


def burst(label, check_ins, at_once, status, **expected):
    """Each check-in is a key and a body. Each answer has to have `expected` in every workspace."""
    start = threading.Barrier(at_once)

    def send(number):
        key, body = check_ins[number]
        return post(key, "/check-in", body, start if number < at_once else None)

    began = time.monotonic()
    with ThreadPoolExecutor(at_once) as pool:
        replies = list(pool.map(send, range(len(check_ins))))
    print(f"{label}: {time.monotonic() - began:.2f} s", flush=True)

    statuses = Counter(answered for answered, _ in replies)
    assert statuses == {status: len(check_ins)}, (label, statuses)
    for _, text in replies:
        told = json.loads(text)["workspaces"]
        for name in WORKSPACES:
            assert {field: told[name][field] for field in expected} == expected, (label, name)


settings = {**os.environ, "TEAM_TOKENS": f"fran:{TEAM}"}
server = subprocess.Popen(
    [os.environ["PROGRAM"]], env=settings, stdout=subprocess.PIPE, stderr=open("server.log", "a")
)
try:
    assert server.stdout.readline(), "the server didn't start"
    call(TEAM, "/behaviors", {"behaviors": BEHAVIORS}, 204)
    keys = enroll("acme", 600)
    office = [(key, editing(BEHAVIORS[: 570 + n % 20])) for n, key in enumerate(keys)]
    for key, body in office:
        call(key, "/check-in", body, 200)
    for name in WORKSPACES:
        call(keys[0], f"/workspaces/{name}/workbooks/q1/uses", {"behaviors": BEHAVIORS[:100]}, 204)

    for at_once in [300, 600, 600, 600]:
        burst("one office", office, at_once, 200, writable=BEHAVIORS[:570], holdout_count=570)

    # It's the same if they come from many customers, and there are more than the server runs at once.
    others = [(enroll(n, 1)[0], editing(BEHAVIORS[:570])) for n in range(300)]
    burst("many customers", others + office, 900, 200, writable=BEHAVIORS[:570])

    # A refusal has instructions too. These 480 builds fill the office's quota.
    for n, key in enumerate(enroll("acme", 480)):
        call(key, "/check-in", {"supports": [f"ADDIN{n}@1"], "workspaces": {}}, 200)
    call(TEAM, "/behaviors", {"behaviors": [f"G{i}@1" for i in range(1400)]}, 204)
    newcomers = [(key, editing(BEHAVIORS[1:])) for key in enroll("acme", 600)]
    burst("refusals", newcomers, 600, 409, read_only=True, lacks=BEHAVIORS[:1])
finally:
    server.kill()
    server.wait()
