#!/usr/bin/env python3
"""Has many callers write the same limit at once, as new entries, as corrections and as both. Their
statements have to overlap inside Postgres, which they don't in a scene."""
import multiprocessing

from harness import SERVER_LOG, running_server, send

CALLERS = 12
ROUNDS = 600
processes = multiprocessing.get_context("fork")
together = processes.Barrier(CALLERS)


def limit(rate):
    return {"line_id": 1, "equipment_id": 1, "cause_id": 1, "tonnes_per_day": rate,
            "starts_at": "2026-01-01T00:00:00Z"}


def write(caller, rate):
    """Returns the status."""
    correctors = [0, CALLERS // 2, CALLERS][rate % 3]
    together.wait(60)
    if caller < correctors:
        return send("PATCH", f"/limits/{caller + 1}", limit(rate))[0]
    return send("POST", "/limits", limit(rate))[0]


def check_races():
    for path in ["/lines", "/equipment", "/causes"]:
        assert send("POST", path, {"name": "First"})[0] == 201
    for caller in range(CALLERS):  # Each has a limit of its own to correct.
        assert send("POST", "/limits", limit(ROUNDS + caller))[0] == 201

    with processes.Pool(CALLERS) as pool:
        for rate in range(ROUNDS):
            statuses = sorted(pool.starmap(write, [(caller, rate) for caller in range(CALLERS)], 1))
            assert "deadlock" not in SERVER_LOG.read_text(), f"a deadlock in round {rate}"
            assert statuses[0] in (200, 201) and statuses[1:] == [409] * (CALLERS - 1), statuses


with running_server():
    check_races()
