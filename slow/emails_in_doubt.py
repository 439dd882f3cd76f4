#!/usr/bin/env python3
"""Has a late level correct a waiting alert on the largest bin, after many emails that turned out to be
false alarms. Its email has to go at the first try. It takes about five minutes:

    stet build && slow/emails_in_doubt.py tmp/main
"""
import datetime, os, sys, time

sys.path.insert(0, os.path.join(os.path.dirname(__file__), "..", "test"))
from built_server import free_port, running, wait_for

CABLES, SENSORS, DAYS, DAILY_SCANS, STEPS_PER_UPLOAD = 50, 50, 30, 96, 40
FULL_EMAILS = int(os.environ.get("FULL_EMAILS", 40))  # up to 95, which leaves the last day one scan


class Farm:
    """A server of its own, with one account and one bin."""

    def __init__(self, server):
        self.server, self.farmer = server, server.sign_up("ann")
        self.now = datetime.datetime.now(datetime.timezone.utc).replace(microsecond=0)

    def wait_for_log(self, what, pattern, earlier=0):
        """Returns the matches that follow the earlier ones."""
        return wait_for(what, lambda: self.server.logged(pattern)[earlier:], seconds=240)

    def ago(self, days):
        return (self.now - datetime.timedelta(days=days)).isoformat()

    def set_up(self, celsius):
        """`celsius` gives a sensor's temperature, so many scans ago."""
        heights = [100 * (sensor + 1) for sensor in range(SENSORS)]
        cables = [{"name": f"{cable}", "sensor_heights_cm": heights} for cable in range(CABLES)]
        self.bin = self.farmer.add_bin(name="Largest", cables=cables, window_days=DAYS, threshold_hundredths_per_day=500)
        self.record(5000, days_ago=400)
        for first in range(0, DAYS * DAILY_SCANS, STEPS_PER_UPLOAD):
            scans = [
                {"at": self.ago(step / DAILY_SCANS), "celsius": [celsius(sensor, step) for sensor in range(SENSORS)]}
                for step in range(first, first + STEPS_PER_UPLOAD)
            ]
            readings = [dict(scan, cable=cable["name"]) for scan in scans for cable in cables]
            self.farmer.call(f"{self.bin}/readings", {"readings": readings})

    def record(self, level_cm, days_ago):
        self.farmer.call(f"{self.bin}/fills", {"level_cm": level_cm, "at": self.ago(days_ago)})

    def set_threshold(self, threshold):
        self.farmer.call(self.bin, {"threshold_hundredths_per_day": threshold}, "PATCH")

    def get_email_at(self, threshold):
        earlier = len(self.server.logged("Hotspot in bin"))
        self.set_threshold(threshold)
        self.wait_for_log(f"email {earlier + 1}", "Hotspot in bin", earlier)

    def expect_email_at_first_try(self):
        self.server.restart(f"127.0.0.1:{free_port()}")
        self.set_threshold(30)
        self.wait_for_log("a try while the relay is down", "alert_emails")
        self.record(5100, days_ago=90 / 24)

        self.server.restart("log")
        began = time.monotonic()
        outcome = self.wait_for_log("the next try", "Hotspot in bin|alert_emails.*")
        print(f"the next try took {time.monotonic() - began:.1f} s", flush=True)
        assert outcome == ["Hotspot in bin"], outcome
        self.wait_for_log("the email's end", "You won't be emailed")
        assert len(self.server.logged("m deep")) == CABLES * SENSORS


def each_at_its_own_rate(sensor, step):
    return round(40 - (0.30 + 0.01 * sensor) * step / DAILY_SCANS, 2)


def one_height_at_a_time(farm):
    """150 emails, each of which names one sensor on every cable."""
    farm.set_up(each_at_its_own_rate)
    for emptied, window_days in [(40, 29), (28.5, 28), (27.5, 27)]:
        for threshold in range(79, 29, -1):
            farm.get_email_at(threshold)
        farm.set_threshold(500)
        farm.record(0, days_ago=emptied)
        farm.record(5000, days_ago=window_days - 0.5)
        farm.farmer.call(farm.bin, {"window_days": window_days}, "PATCH")


def all_at_once(farm):
    """Each email names every sensor, so that none could cost more to judge. The latest scans are
    scorching, and each is put in the air in turn, which takes the trend under the last threshold."""
    farm.set_up(lambda _, step: 300 if 1 <= step <= FULL_EMAILS else each_at_its_own_rate(20, step))
    farm.record(5000, days_ago=0.5 / DAILY_SCANS)
    for step in range(1, FULL_EMAILS + 1):
        farm.get_email_at(farm.farmer.call(f"{farm.bin}/trends")["sensors"][0]["trend_hundredths_per_day"])
        farm.record(0, days_ago=(step + 0.5) / DAILY_SCANS)


for send_emails in [all_at_once, one_height_at_a_time]:
    with running(sys.argv[1]) as server:
        farm = Farm(server)
        send_emails(farm)
        farm.expect_email_at_first_try()
print("passed")
