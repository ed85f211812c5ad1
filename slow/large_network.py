#!/usr/bin/env python3
"""Times uploads on a new database, and again once other dealers have 21 million shifts.

It takes about ten minutes and 15 GB of disk, so the gate doesn't run it. After `stet build`:

    DATA=$(mktemp -d) PROGRAM=tmp/main kit/bin/with-database slow/large_network.py
"""
import os
import pathlib
import statistics
import sys
import time
from concurrent.futures import ThreadPoolExecutor

sys.path.insert(0, str(pathlib.Path(__file__).resolve().parent.parent / "test"))
from client import at_once, log, new_technician, request, run_checks, shift

NETWORK_SHIFTS = 21_000_000
LARGE_LOG_SHIFTS = 55_000


def flares(count):
    return [shift(at, at + 60, [at, at + 60], 3) for at in range(0, 100 * count, 100)]


def upload(token, body):
    """Returns how many seconds it took."""
    start = time.monotonic()
    reply = request("POST", "/logs", token, body)
    text = reply.read()
    assert reply.status == 201, text[:500]
    return time.monotonic() - start


def time_uploads(token):
    """Returns the times of six large uploads, and the usual time of one that has a single shift."""
    large = [upload(token, log(vehicle, flares(LARGE_LOG_SHIFTS), size=0)) for vehicle in range(6)]
    small = statistics.median(upload(token, log(vehicle, flares(1), size=0)) for vehicle in range(6, 56))
    print(f"large: {', '.join(f'{seconds:.2f}' for seconds in large)} s; one shift: {small:.3f} s")
    return large, small


def fill(admin):
    tokens, shifts = [new_technician(admin, f"dealer{n}") for n in range(40)], flares(5000)
    with ThreadPoolExecutor(3) as pool:
        vehicles = range(NETWORK_SHIFTS // len(shifts))
        list(pool.map(lambda n: upload(tokens[n % len(tokens)], log(n, shifts, size=0)), vehicles))


def check_uploads_stay_fast(admin):
    first_large, first_small = time_uploads(new_technician(admin, "first"))
    fill(admin)

    large, small = time_uploads(new_technician(admin, "ann"))
    assert max(large) <= 2 * statistics.median(first_large)
    assert small <= 2 * first_small + 0.005

    body = log(0, flares(LARGE_LOG_SHIFTS), size=0)
    statuses, _ = at_once(*[("POST", "/logs", new_technician(admin, f"new{n}"), body) for n in range(16)])
    assert set(statuses) == {201}, statuses


os.environ["URL"] = "http://127.0.0.1:" + os.environ.setdefault("PORT", "8080")
run_checks(check_uploads_stay_fast)
