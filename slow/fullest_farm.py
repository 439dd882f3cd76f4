#!/usr/bin/env python3
"""Fills a farm to its 10 million cable readings, through the built server. It takes some minutes:

    stet build && slow/fullest_farm.py tmp/main
"""
import datetime, os, sys

sys.path.insert(0, os.path.join(os.path.dirname(__file__), "..", "test"))
from built_server import running

LIMIT, BINS, CABLES, UPLOAD_SIZE = 10_000_000, 2, 50, 2000
START = datetime.datetime(2000, 1, 1, tzinfo=datetime.timezone.utc)


def add_bin(farmer):
    cables = [{"name": f"{i}", "sensor_heights_cm": [100]} for i in range(CABLES)]
    return farmer.add_bin(name="North", cables=cables)


def upload(farmer, path, numbers):
    """Each number is a different cable or hour."""
    readings = [
        {"cable": f"{n % CABLES}", "at": (START + datetime.timedelta(hours=n // CABLES)).isoformat(), "celsius": [9]}
        for n in numbers
    ]
    return farmer.send(f"{path}/readings", {"readings": readings})


with running(sys.argv[1]) as server:
    ann, bo = server.sign_up("ann"), server.sign_up("bo")
    ann.timeout = bo.timeout = 60
    share = LIMIT // BINS
    for path in [add_bin(ann) for _ in range(BINS)]:
        for first in range(0, share, UPLOAD_SIZE):
            assert upload(ann, path, range(first, first + UPLOAD_SIZE)) == (204, b"")

    status, refusal = upload(ann, path, [share])
    assert status == 409 and b"too many readings" in refusal, refusal

    # A repeat adds nothing, and another farm has its own limit.
    assert upload(ann, path, [0]) == (204, b"")
    assert upload(bo, add_bin(bo), [0]) == (204, b"")
    print("passed")
