#!/usr/bin/env python3
"""Has many callers write the same limit at once, as new entries, as corrections and as both. Their
statements have to overlap inside Postgres, which they don't in a scene."""
import http.client
import json
import multiprocessing
import os
import secrets
import subprocess
import time
from pathlib import Path

CALLERS = 12
ROUNDS = 600
TOKEN = secrets.token_hex(16)
processes = multiprocessing.get_context("fork")
together = processes.Barrier(CALLERS)


def call(method, path, body=None):
    connection = http.client.HTTPConnection("127.0.0.1", int(os.environ["PORT"]), timeout=60)
    headers = {"authorization": f"Bearer {TOKEN}", "content-type": "application/json"}
    connection.request(method, path, body and json.dumps(body), headers)
    reply = connection.getresponse()
    reply.read()
    connection.close()
    return reply.status


def wait_for_server():
    for _ in range(600):
        try:
            return call("GET", "/lines")
        except OSError:
            time.sleep(0.1)
    raise SystemExit("the server didn't start")


def limit(rate):
    return {"line_id": 1, "equipment_id": 1, "cause_id": 1, "tonnes_per_day": rate,
            "starts_at": "2026-01-01T00:00:00Z"}


def write(caller, rate):
    correctors = [0, CALLERS // 2, CALLERS][rate % 3]
    together.wait(60)
    if caller < correctors:
        return call("PATCH", f"/limits/{caller + 1}", limit(rate))
    return call("POST", "/limits", limit(rate))


def check_races():
    for path in ["/lines", "/equipment", "/causes"]:
        assert call("POST", path, {"name": "First"}) == 201
    for caller in range(CALLERS):  # Each has a limit of its own to correct.
        assert call("POST", "/limits", limit(ROUNDS + caller)) == 201

    with processes.Pool(CALLERS) as pool:
        for rate in range(ROUNDS):
            statuses = sorted(pool.starmap(write, [(caller, rate) for caller in range(CALLERS)], 1))
            assert "deadlock" not in Path("server.log").read_text(), f"a deadlock in round {rate}"
            assert statuses[0] in (200, 201) and statuses[1:] == [409] * (CALLERS - 1), statuses


with open("server.log", "w") as server_log:
    server = subprocess.Popen([os.environ["PROGRAM"]], env=os.environ | {"ADMIN_TOKEN": TOKEN}, stderr=server_log)
    try:
        wait_for_server()
        check_races()
    finally:
        server.terminate()
        server.wait()
