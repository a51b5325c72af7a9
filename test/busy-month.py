#!/usr/bin/env python3
"""Runs the built server through a busy month of random limits, and checks its reports against a
minute-by-minute count in exact fractions.

To measure a larger plant, set TRAINS, LIMITS_PER_DAY (on each line) and LONGEST (in minutes).
"""
import os
import random
import time
from collections import Counter
from datetime import datetime, timedelta, timezone
from fractions import Fraction

from harness import call, running_server

TRAINS = int(os.environ.get("TRAINS", 2))
LIMITS_PER_DAY = int(os.environ.get("LIMITS_PER_DAY", 30))
LONGEST = int(os.environ.get("LONGEST", 300))
CAPACITY = 14_321
DAYS = 31
MINUTES = 1440
MONTH_START = datetime(2025, 12, 31, 22, tzinfo=timezone.utc)  # 06:00 on 2026-01-01 in Perth

rng = random.Random(1)


def timed_get(path):
    began = time.monotonic()
    report = call("GET", path)
    print(f"GET {path} took {time.monotonic() - began:.2f} s")
    return report


def log_limits(line, equipment, causes):
    """Returns the equipment and rate of the limits in force, for each minute of the month."""
    in_force = [[] for _ in range(DAYS * MINUTES)]
    busy_until = {}
    for start in sorted(rng.randrange(DAYS * MINUTES) for _ in range(DAYS * LIMITS_PER_DAY)):
        end = start + rng.randint(1, LONGEST)
        kind = (rng.choice(equipment), rng.choice(causes), rng.choice([0, 7001, 9500, 13_007, 15_000]))
        if busy_until.get(kind, 0) > start:
            continue  # That would be the same limit twice.
        busy_until[kind] = end
        call("POST", "/limits", {
            "line_id": line,
            "equipment_id": kind[0],
            "cause_id": kind[1],
            "tonnes_per_day": kind[2],
            "starts_at": (MONTH_START + timedelta(minutes=start)).isoformat(),
            "ends_at": (MONTH_START + timedelta(minutes=end)).isoformat(),
        })
        for minute in in_force[start:end]:
            minute.append((kind[0], kind[2]))
    return in_force


def allowed(limits):
    return min([CAPACITY] + [rate for _, rate in limits])


def stopped_loss(minutes):
    return Fraction(CAPACITY * sum(allowed(limits) == 0 for limits in minutes), MINUTES)


def count_day(minutes, output, lost, gained, stretches):
    """Adds a day to each equipment's exact totals, and returns its exact explained loss."""
    implied = Fraction(sum(CAPACITY - allowed(limits) for limits in minutes), MINUTES)
    explained = min(implied, max(CAPACITY - output, 0))
    stopped = stopped_loss(minutes)
    before = None
    for limits in minutes:
        rate = allowed(limits)
        tied = [item for item, own in limits if own == rate < CAPACITY]
        items = set(tied)
        for item in items:
            kept = min(explained / stopped, 1) if rate == 0 else max(explained - stopped, 0) / (implied - stopped)
            loss = Fraction(CAPACITY - rate, MINUTES) * kept
            lost[item] += loss / len(items)
            stretches[item] += tied != before
        if len(items) == 1:
            left = allowed([limit for limit in limits if limit[0] != tied[0]])
            gained[tied[0]] += max(loss - Fraction(CAPACITY - left, MINUTES), 0)
        before = tied
    return explained


def check_balance(b):
    assert b["output"] + b["explained"] + b["unexplained"] == b["capacity"] + b["surplus"], b


def check_month():
    equipment = [call("POST", "/equipment", {"name": f"Item {n}"})["id"] for n in range(40)]
    causes = [call("POST", "/causes", {"name": f"Cause {n}"})["id"] for n in range(10)]
    lost, gained, stretches, explained, doubtful = Counter(), Counter(), Counter(), [], []
    for n in range(TRAINS):
        line = call("POST", "/lines", {"name": f"Train {n}"})["id"]
        call("PUT", f"/lines/{line}/capacities/2026-01-01", {"tonnes_per_day": CAPACITY})
        in_force = log_limits(line, equipment, causes)
        outputs = [rng.randrange(CAPACITY + 1000) for _ in range(DAYS)]
        for day, output in enumerate(outputs):
            call("PUT", f"/lines/{line}/outputs/2026-01-{day + 1:02}", {"tonnes": output})
        for day, output in enumerate(outputs):
            minutes = in_force[day * MINUTES:(day + 1) * MINUTES]
            explained.append(int(count_day(minutes, output, lost, gained, stretches) + Fraction(1, 2)))
            excess = stopped_loss(minutes) - max(CAPACITY - output, 0)
            if excess >= 1:
                doubtful.append({"line_id": line, "day": f"2026-01-{day + 1:02}", "tonnes": int(excess)})

    month = timed_get("/months/2026-01")
    check_balance(month["balance"])
    assert [day["balance"]["explained"] for day in month["days"]] == explained
    assert month["missing_days"] == []
    assert doubtful and month["doubtful_days"] == doubtful
    for ranking in ["by_equipment", "by_cause", "by_equipment_and_cause"]:
        losses = [entry["lost"] for entry in month[ranking]]
        assert sum(losses) == sum(explained) and losses == sorted(losses, reverse=True)
        assert all(entry["recoverable"] <= entry["lost"] for entry in month[ranking])

    # Each stretch of being tightest is rounded to a whole tonne, and then shared in whole tonnes.
    for entry in month["by_equipment"]:
        item = entry["equipment"]["id"]
        assert abs(entry["lost"] - lost[item]) <= stretches[item], (entry, float(lost[item]))
        assert abs(entry["recoverable"] - gained[item]) <= stretches[item], (entry, float(gained[item]))

    day = timed_get(f"/lines/{line}/days/2026-01-31")
    check_balance(day["balance"])
    assert day["balance"] == month["days"][-1]["balance"]
    assert sum(c["tonnes"] for s in day["slices"] for c in s["charges"]) == explained[-1]


with running_server(PLANT_TIME_ZONE="Australia/Perth", DAY_STARTS_AT="06:00"):
    check_month()
