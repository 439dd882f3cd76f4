#!/usr/bin/env python3
"""Times a bin whose sensors have sent null for a year, and then the overview of a farm that has as
many of the largest bins as its 10 million readings allow. It takes about five minutes:

    stet build && slow/heaviest_farm.py tmp/main
"""
import datetime, json, os, sys, time

sys.path.insert(0, os.path.join(os.path.dirname(__file__), "..", "test"))
from built_server import running

CABLES, SENSORS, DAILY_SCANS, STEPS_PER_UPLOAD, BINS = 50, 50, 100, 40, 66
NOW = datetime.datetime.now(datetime.timezone.utc).replace(microsecond=0)


def uploads(days, celsius):
    for first in range(0, days * DAILY_SCANS, STEPS_PER_UPLOAD):
        steps = range(first, min(first + STEPS_PER_UPLOAD, days * DAILY_SCANS))
        times = [(NOW - datetime.timedelta(days=step / DAILY_SCANS)).isoformat() for step in steps]
        readings = [{"cable": f"{cable}", "at": at, "celsius": celsius} for at in times for cable in range(CABLES)]
        yield json.dumps({"readings": readings}).encode()


def add_bin(farmer, window_days, bodies):
    cables = [{"name": f"{i}", "sensor_heights_cm": list(range(1, SENSORS + 1))} for i in range(CABLES)]
    path = farmer.add_bin(name="North", cables=cables, window_days=window_days)
    for body in bodies:
        farmer.call(f"{path}/readings", body)
    farmer.call(f"{path}/fills", {"level_cm": 100, "at": "2020-01-01T00:00:00Z"})
    return path


def timed(path, farmer):
    began = time.monotonic()
    reply = farmer.call(path)
    return time.monotonic() - began, reply


with running(sys.argv[1]) as server:
    ann, bo = server.sign_up("ann"), server.sign_up("bo")

    # The trends do the same reading as a check.
    healthy = add_bin(ann, 3, uploads(3, [9] * SENSORS))
    dead = add_bin(ann, 3, uploads(365, [9] * (SENSORS - 1) + [None]))
    usual, with_nulls = [min(timed(f"{path}/trends", ann)[0] for _ in range(5)) for path in [healthy, dead]]
    print(f"trends: {usual:.2f} s, and {with_nulls:.2f} s after a year of nulls", flush=True)
    assert with_nulls < 3 * usual

    month = list(uploads(30, [9] * SENSORS))
    for _ in range(BINS):
        add_bin(bo, 30, month)
    seconds, overview = timed("/overview", bo)
    print(f"overview: {seconds:.0f} s")
    assert [(shown["buried"], shown["missing_days"]) for shown in overview["bins"]] == [(CABLES * SENSORS, 0)] * BINS
    print("passed")
