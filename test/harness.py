"""Starts and calls the built server, for the scripts in this folder.

Each script runs in an empty folder, with the server's path in PROGRAM and a free port in PORT. This
file has no #! line, so `stet test --scripts` doesn't run it as one.
"""
import http.client
import json
import os
import subprocess
import threading
import time
from concurrent.futures import ThreadPoolExecutor
from contextlib import contextmanager

TEAM = "the-formula-teams-test-token"

# Each thread keeps a connection open, since the largest runs make over 100,000 calls.
_thread = threading.local()


@contextmanager
def running_server(data="data"):
    """Kills the server when the block ends. Its data stays in that folder, for a restart."""
    settings = {**os.environ, "TEAM_TOKENS": f"fran:{TEAM}", "DATA": data}
    with open("server.log", "a") as log:
        server = subprocess.Popen(
            [os.environ["PROGRAM"]], env=settings, stdout=subprocess.PIPE, stderr=log
        )
    try:
        assert server.stdout.readline(), "the server didn't start"
        yield server
    finally:
        server.kill()
        server.wait()
        _hang_up()


def connect():
    connection = http.client.HTTPConnection("127.0.0.1", int(os.environ["PORT"]), 120)
    connection.connect()
    return connection


def _hang_up():
    if hasattr(_thread, "connection"):
        _thread.connection.close()
        del _thread.connection


def send(connection, key, method, path, text):
    """Returns the reply's status and its bytes."""
    headers = {"authorization": f"Bearer {key}", "content-type": "application/json"}
    connection.request(method, path, text, headers)
    reply = connection.getresponse()
    return reply.status, reply.read()


def call(key, method, path, body=None, status=200, label=None):
    """Checks the reply's status, and returns its JSON. With a label, it prints the time taken."""
    if not hasattr(_thread, "connection"):
        _thread.connection = connect()
    text = None if body is None else json.dumps(body)
    began = time.monotonic()
    answered, reply = send(_thread.connection, key, method, path, text)
    assert answered == status, (method, path, answered, reply[:300])
    if label:
        print(f"{label}: {time.monotonic() - began:.2f} s, {len(reply):,} bytes", flush=True)
    return json.loads(reply) if reply else None


def all_pages(key, path, query="", label=None):
    """Yields every item of a list. `query` is a filter, such as "status=needed"."""
    cursor = ""
    while cursor is not None:
        page = call(key, "GET", f"{path}?limit=200&from={cursor}&{query}", label=label)
        yield from page["items"]
        cursor = page["next"]


def all_ids(key, path):
    return [item["id"] for item in all_pages(key, path)]


def in_parallel(step, items, at_once=8):
    _hang_up()  # This may take so long that the server would close the connection as idle.
    with ThreadPoolExecutor(at_once) as pool:
        return list(pool.map(step, items))


def publish(behaviors, **options):
    call(TEAM, "POST", "/behaviors", {"behaviors": behaviors}, 204, **options)


def administrator(customer):
    """Appoints one, and returns their key."""
    return call(TEAM, "POST", f"/customers/{customer}/administrators", {"name": "Ann"}, 201)["key"]


def enroll(admin, name="laptop"):
    """Returns the new machine, which has an "id" and a "key"."""
    return call(admin, "POST", "/installations", {"name": name}, 201)


def editing(supports, workspaces):
    """The body of a check-in that asks to edit these workspaces."""
    return {"supports": supports, "workspaces": dict.fromkeys(workspaces, "editor")}


def check_in(machine, supports, workspaces=(), sequence=None, **options):
    body = editing(supports, workspaces)
    if sequence is not None:
        body["sequence"] = sequence
    return call(machine["key"], "POST", "/check-in", body, **options)


def use(machine, workspace, workbook, behaviors, status=204, **options):
    path = f"/workspaces/{workspace}/workbooks/{workbook}/uses"
    return call(machine["key"], "POST", path, {"behaviors": behaviors}, status, **options)


def announce(admin, rollout, **options):
    """Returns its id."""
    return call(admin, "POST", "/rollouts", rollout, 201, **options)["id"]


def enforce(admin, rollout_id, max_stragglers, **options):
    body = {"max_stragglers": max_stragglers}
    return call(admin, "POST", f"/rollouts/{rollout_id}/enforce", body, **options)


def set_workspaces(admin, rollout_id, workspaces, **options):
    body = {"workspaces": workspaces}
    return call(admin, "PUT", f"/rollouts/{rollout_id}/workspaces", body, **options)
