#!/usr/bin/env python3
"""Takes the largest bin, with a full window of readings, through the built server."""
import datetime, os, time
from built_server import running, wait_for

CABLES, SENSORS, DAYS, DAILY_SCANS, UPLOAD_SIZE, FILLS = 50, 50, 30, 100, 2000, 10_000
BURIED = CABLES * (SENSORS - 1)
HEIGHTS = [100 * (i + 1) for i in range(SENSORS)]
NEARLY_FULL = 4950  # This buries all but the top sensor of each cable.


def scans(now):
    """Every sensor warms by a degree a day."""
    for step in range(DAYS * DAILY_SCANS):
        at = (now - datetime.timedelta(days=step / DAILY_SCANS)).isoformat()
        for cable in range(CABLES):
            yield {"cable": f"cable {cable}", "at": at, "celsius": [(4000 - step) / 100] * SENSORS}


def ends(readings, at):
    """The earliest and latest temperatures in the window that ends at this time."""
    start = datetime.datetime.fromisoformat(at.replace("Z", "+00:00")) - datetime.timedelta(days=DAYS)
    newest_first = [scan["celsius"][0] for scan in readings if datetime.datetime.fromisoformat(scan["at"]) > start]
    return newest_first[-1], newest_first[0]


class LargestBin:
    def __init__(self, server):
        self.server, self.farmer = server, server.sign_up("ann")
        cables = [{"name": f"cable {i}", "sensor_heights_cm": HEIGHTS} for i in range(CABLES)]
        self.path = self.farmer.add_bin(name="Largest", cables=cables, window_days=DAYS)

        # The readings stop a little early, so that today always has room for one more.
        self.last_read = datetime.datetime.now(datetime.timezone.utc).replace(microsecond=0) - datetime.timedelta(minutes=15)
        self.readings = list(scans(self.last_read))

    def call(self, route, body=None, method=None):
        return self.farmer.call(self.path + route, body, method)

    def record(self, level_cm, at):
        self.call("/fills", {"level_cm": level_cm, "at": at.isoformat()})

    def count_emails(self):
        return len(self.server.logged("Hotspot in bin Largest"))


def upload_readings(largest):
    for first in range(0, len(largest.readings), UPLOAD_SIZE):
        largest.call("/readings", {"readings": largest.readings[first:first + UPLOAD_SIZE]})
    assert largest.count_emails() == 0


def restart(largest):
    largest.server.restart()


def get_email(largest):
    largest.record(NEARLY_FULL, datetime.datetime(2020, 1, 1, tzinfo=datetime.timezone.utc))
    wait_for("the email", largest.count_emails)
    [alert] = largest.call("/alerts")["alerts"]
    assert len(alert["hotspots"]) == BURIED

    first, last = ends(largest.readings, alert["at"])
    assert {(spot["first_celsius"], spot["last_celsius"]) for spot in alert["hotspots"]} == {(first, last)}
    wait_for("the email's end", lambda: largest.server.logged("You won't be emailed"))
    assert largest.server.logged(r"a day, from (\S+) to (\S+) °C") == [(f"{first:.2f}", f"{last:.2f}")] * BURIED


def read_trends(largest):
    reply = largest.call("/trends")
    trends = [(it["trend_hundredths_per_day"], it["first_celsius"], it["last_celsius"]) for it in reply["sensors"]]
    assert trends == ([(100, *ends(largest.readings, reply["at"]))] * (SENSORS - 1) + [(None, None, None)]) * CABLES


def mute_every_sensor(largest):
    """The list is filled with repeats, nearly to the 4 MiB that a body may have."""
    everyone = [{"cable": f"cable {cable}", "height_cm": height} for cable in range(CABLES) for height in HEIGHTS]
    largest.call("/muted", {"sensors": everyone * 40}, "PUT")


def read_overview(largest):
    [shown] = largest.farmer.call("/overview")["bins"]
    counts = [shown[name] for name in ["buried", "flagged", "missing_days", "silent", "muted"]]
    assert counts == [BURIED, BURIED, 0, 0, CABLES * SENSORS]


def download_sheets(largest):
    """Four days make a sheet of a million rows, which is the most."""
    rows = 0
    for days_ago in range(0, DAYS + 1, 4):
        last = largest.last_read.date() - datetime.timedelta(days=days_ago)
        first = last - datetime.timedelta(days=3)
        status, sheet = largest.farmer.send(f"{largest.path}/readings.csv?from={first}&to={last}")
        assert status == 200, sheet
        rows += sheet.count(b"\n") - 1
    assert rows == len(largest.readings) * SENSORS


def record_most_fills(largest):
    """This leaves room for just the five fill records of the next two steps."""
    assert largest.count_emails() == 1
    for second in range(FILLS - 6):
        largest.record(NEARLY_FULL, largest.last_read - datetime.timedelta(days=2, seconds=second))


def refill_with_new_grain(largest):
    """The bin is emptied for a day and refilled, so its trends start afresh, until that's corrected."""
    refilled = datetime.datetime.now(datetime.timezone.utc)
    emptied = refilled - datetime.timedelta(days=1)
    largest.record(0, emptied)
    largest.record(NEARLY_FULL, refilled)
    largest.call("/readings", {"readings": [dict(scan, at=refilled.isoformat()) for scan in largest.readings[:CABLES]]})
    assert largest.farmer.call("/overview")["bins"][0]["missing_days"] == BURIED
    largest.record(NEARLY_FULL, emptied)


def get_email_after_false_alarm(largest):
    """The oldest day of the email's window turns out to have been air. A shorter window has every day."""
    now = datetime.datetime.now(datetime.timezone.utc)
    largest.call("", {"window_days": DAYS - 1}, "PATCH")
    for level_cm, days_ago in [(0, DAYS + 1), (NEARLY_FULL, DAYS - 1.1)]:
        largest.record(level_cm, now - datetime.timedelta(days=days_ago))
    wait_for("the email after a false alarm", lambda: largest.count_emails() > 1)
    assert [len(alert["hotspots"]) for alert in largest.call("/alerts")["alerts"]] == [BURIED] * 2


def delete_and_stop(largest):
    largest.call("", method="DELETE")
    assert largest.count_emails() == 2
    largest.server.process.terminate()
    assert largest.server.process.wait(30) == 0


STEPS = [
    upload_readings, restart, get_email, read_trends, mute_every_sensor, read_overview, download_sheets,
    record_most_fills, refill_with_new_grain, get_email_after_false_alarm, delete_and_stop,
]

with running(os.environ["PROGRAM"], os.environ["PORT"]) as server:
    largest = LargestBin(server)
    for step in STEPS:
        began = time.monotonic()
        step(largest)
        print(f"{step.__name__}: {time.monotonic() - began:.1f} s", flush=True)
