#!/usr/bin/env python3
"""Asks the built server about twenty jobs over a leap year of six busy lines. It checks the report
against a plain count, and plans of one job against a month's rankings.

To measure another plant, set LIMITS_PER_DAY (on each line), LONGEST (in minutes) and ITEMS.
"""
import os
import random
import secrets
import subprocess
import time
from collections import namedtuple
from datetime import datetime, timedelta, timezone

from harness import call, running_server

LIMITS_PER_DAY = int(os.environ.get("LIMITS_PER_DAY", 40))
LONGEST = int(os.environ.get("LONGEST", 600))
ITEMS = int(os.environ.get("ITEMS", 60))
CAUSES = 12
LINES = range(1, 7)
CORRECTED_LINES = range(4, 7)  # These only reach CAPACITY by each day's own.
DAYS = 366
MINUTES = 1440
CAPACITY = 100  # Rates here are in tonnes a minute, so nothing has to be rounded.
YEAR_START = datetime(2024, 1, 1, tzinfo=timezone.utc)

Limit = namedtuple("Limit", "line_id equipment_id cause_id rate start end")
rng = random.Random(1)


def draw_limits(line):
    busy_until = {}
    for start in sorted(rng.randrange(DAYS * MINUTES) for _ in range(DAYS * LIMITS_PER_DAY)):
        while True:
            kind = (rng.randint(1, ITEMS), rng.randint(1, CAUSES), rng.randrange(0, 120, 10))
            if busy_until.get(kind, 0) <= start:  # Or else it would be the same limit twice.
                break
        busy_until[kind] = min(start + rng.randint(1, LONGEST), DAYS * MINUTES)
        yield Limit(line, *kind, start, busy_until[kind])


def load(table, rows):
    """Posting a year's limits one at a time would take minutes."""
    text = "".join("\t".join(map(str, row)) + "\n" for row in rows)
    command = ["psql", "-Xq", os.environ["DATABASE_URL"], "-c", f"copy {table} from stdin"]
    subprocess.run(command, input=text, text=True, check=True)


def set_up_plant():
    """Every day's output is 0, so no line beats its limits."""
    for path, count in [("/lines", len(LINES)), ("/equipment", ITEMS), ("/causes", CAUSES)]:
        for n in range(count):
            call("POST", path, {"name": f"Number {n + 1}"})
    for line in LINES:
        usual = CAPACITY // 2 if line in CORRECTED_LINES else CAPACITY
        call("PUT", f"/lines/{line}/capacities/2024-01-01", {"tonnes_per_day": usual * MINUTES})

    limits = [limit for line in LINES for limit in draw_limits(line)]
    load("line_limit (line_id, equipment_id, cause_id, tonnes_per_day, starts_at, ends_at, note, logged_by)", [
        (*limit[:3], limit.rate * MINUTES, *(YEAR_START + timedelta(minutes=at) for at in limit[4:]), "", 1)
        for limit in limits
    ])
    load("output (line_id, day, tonnes, capacity_per_day, logged_by)", [
        (line, YEAR_START.date() + timedelta(day), 0, CAPACITY * MINUTES if line in CORRECTED_LINES else r"\N", 1)
        for line in LINES for day in range(DAYS)
    ])
    return limits


def rate_after(jobs, limit):
    rate = limit.rate
    for job in jobs:
        if all(job[key] == getattr(limit, key) for key in job if key != "tonnes_per_day"):
            rate = max(rate, job.get("tonnes_per_day", CAPACITY * MINUTES) // MINUTES)
    return rate


def most_made(limits, jobs):
    """What the plant could have made in the year. It paints each limit's minutes, tightest last."""
    made = {line: bytearray([CAPACITY]) * (DAYS * MINUTES) for line in LINES}
    for rate, limit in sorted(((rate_after(jobs, limit), limit) for limit in limits), reverse=True):
        if rate < CAPACITY:
            made[limit.line_id][limit.start:limit.end] = bytes([rate]) * (limit.end - limit.start)
    return sum(map(sum, made.values()))


def report_on(jobs, query):
    plan = call("POST", "/plans", {"name": secrets.token_hex(8), "jobs": jobs})
    return call("GET", f"/plans/{plan['id']}/report?{query}")


def check_year(limits):
    jobs = (
        [{"cause_id": n} for n in range(1, 6)]
        + [{"cause_id": n, "tonnes_per_day": 65 * MINUTES} for n in range(5, 10)]
        + [{"equipment_id": n, "line_id": n} for n in range(1, 6)]
        + [{"equipment_id": n, "cause_id": CAUSES} for n in range(1, 6)]
    )
    began = time.monotonic()
    report = report_on(jobs, "from=2024-01-01&to=2024-12-31")
    print(f"The year's report took {time.monotonic() - began:.2f} s")

    before = most_made(limits, [])
    assert report["balance"]["explained"] == len(LINES) * DAYS * MINUTES * CAPACITY - before
    assert report["missing_days"] == [] and report["doubtful_days"] == []
    assert report["recoverable"] <= report["lost"] <= report["balance"]["explained"]

    best = report["worth_adding"][0]
    for tonnes, work in [
        (report["recoverable"], jobs),
        (report["jobs"][6]["alone"], [jobs[6]]),
        (report["jobs"][11]["so_far"], jobs[:12]),
        (report["jobs"][4]["without"], jobs[:4] + jobs[5:]),
        (best["recoverable"], jobs + [{"equipment_id": best["equipment"]["id"]}]),
    ]:
        assert tonnes == most_made(limits, work) - before, (tonnes, work)


def check_month():
    # These outputs beat some days' limits, so there's rounding, and one day is missing.
    for day in range(1, 30):
        call("PUT", f"/lines/1/outputs/2024-02-{day:02}", {"tonnes": rng.randrange(CAPACITY * MINUTES)})
    call("DELETE", "/lines/2/outputs/2024-02-29")

    month = call("GET", "/months/2024-02")
    for ranking in ["by_equipment", "by_cause", "by_equipment_and_cause"]:
        for entry in month[ranking][:3]:
            job = {f"{part}_id": entry[part]["id"] for part in ["equipment", "cause"] if part in entry}
            report = report_on([job], "from=2024-02-01&to=2024-02-29")
            assert (report["lost"], report["recoverable"]) == (entry["lost"], entry["recoverable"])
            assert (report["balance"], report["missing_days"]) == (month["balance"], month["missing_days"])
            assert report["doubtful_days"] == month["doubtful_days"] != []


with running_server():
    check_year(set_up_plant())
    check_month()
