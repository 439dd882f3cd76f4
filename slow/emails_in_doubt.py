#!/usr/bin/env python3
"""Has a late level correct a waiting alert on the largest bin, after many emails that turned out to be
about air. Its email has to go at the first try. It takes about five minutes:

    stet build && slow/emails_in_doubt.py tmp/main
"""
import datetime, json, os, re, socket, subprocess, sys, tempfile, time, urllib.request

CABLES, SENSORS, DAYS, DAILY_SCANS, STEPS_PER_UPLOAD = 50, 50, 30, 96, 40
FULL_EMAILS = int(os.environ.get("FULL_EMAILS", 40))  # up to 95, which leaves the last day one scan


def free_port():
    with socket.socket() as free:
        free.bind(("127.0.0.1", 0))
        return free.getsockname()[1]


def wait_for(what, find):
    deadline = time.monotonic() + 240
    while not (found := find()):
        assert time.monotonic() < deadline, f"gave up waiting for {what}"
        time.sleep(0.05)
    return found


class Farm:
    """A server of its own, with one account and one bin."""

    def __init__(self, folder):
        self.folder, self.port, self.server, self.token = folder, free_port(), None, ""
        self.now = datetime.datetime.now(datetime.timezone.utc).replace(microsecond=0)

    def restart(self, relay):
        self.stop()
        settings = dict(os.environ, SMTP=relay, MAIL_FROM="watch@example.com", PORT=str(self.port))
        with open(f"{self.folder}/log", "wb") as log:
            program = os.path.abspath(sys.argv[1])
            self.server = subprocess.Popen([program], cwd=self.folder, env=settings, stdout=subprocess.PIPE, stderr=log)
        assert self.server.stdout.readline(), "the server didn't start"

    def stop(self):
        if self.server:
            self.server.kill()
            self.server.wait()

    def logged(self, pattern):
        """The log starts afresh with each restart."""
        with open(f"{self.folder}/log", encoding="utf-8", errors="replace") as log:
            return re.findall(pattern, log.read())

    def call(self, path, body=None, method=None):
        headers = {"content-type": "application/json"}
        if self.token:
            headers["authorization"] = f"Bearer {self.token}"
        data = None if body is None else json.dumps(body).encode()
        request = urllib.request.Request(f"http://127.0.0.1:{self.port}{path}", data, headers, method=method)
        return json.loads(urllib.request.urlopen(request, timeout=600).read() or "null")

    def ago(self, days):
        return (self.now - datetime.timedelta(days=days)).isoformat()

    def set_up(self, celsius):
        """`celsius` gives a sensor's temperature, so many scans ago."""
        self.restart("log")
        self.call("/codes", {"email": "ann@example.com"})
        [code] = wait_for("the code", lambda: self.logged(r"Your code is ([\w-]+)"))
        self.token = self.call("/join", {"email": "ann@example.com", "password": "a long password", "code": code})["token"]

        heights = [100 * (sensor + 1) for sensor in range(SENSORS)]
        cables = [{"name": f"{cable}", "sensor_heights_cm": heights} for cable in range(CABLES)]
        new_bin = {"name": "Largest", "cables": cables, "window_days": DAYS, "threshold_hundredths_per_day": 500}
        self.bin = "/bins/" + self.call("/bins", new_bin)["id"]
        self.record(5000, days_ago=400)
        for first in range(0, DAYS * DAILY_SCANS, STEPS_PER_UPLOAD):
            scans = [
                {"at": self.ago(step / DAILY_SCANS), "celsius": [celsius(sensor, step) for sensor in range(SENSORS)]}
                for step in range(first, first + STEPS_PER_UPLOAD)
            ]
            readings = [dict(scan, cable=cable["name"]) for scan in scans for cable in cables]
            self.call(f"{self.bin}/readings", {"readings": readings})

    def record(self, level_cm, days_ago):
        self.call(f"{self.bin}/fills", {"level_cm": level_cm, "at": self.ago(days_ago)})

    def set_threshold(self, threshold):
        self.call(self.bin, {"threshold_hundredths_per_day": threshold}, "PATCH")

    def get_email_at(self, threshold):
        earlier = len(self.logged("Hotspot in bin"))
        self.set_threshold(threshold)
        wait_for(f"email {earlier + 1}", lambda: len(self.logged("Hotspot in bin")) > earlier)

    def expect_email_at_first_try(self):
        self.restart(f"127.0.0.1:{free_port()}")
        self.set_threshold(30)
        wait_for("a try while the relay is down", lambda: self.logged("alert_emails"))
        self.record(5100, days_ago=90 / 24)

        self.restart("log")
        began = time.monotonic()
        outcome = wait_for("the next try", lambda: self.logged("Hotspot in bin|alert_emails.*"))
        print(f"the next try took {time.monotonic() - began:.1f} s", flush=True)
        assert outcome == ["Hotspot in bin"], outcome
        wait_for("the email's end", lambda: self.logged("You won't be emailed"))
        assert len(self.logged("m deep")) == CABLES * SENSORS


def each_at_its_own_rate(sensor, step):
    return round(40 - (0.30 + 0.01 * sensor) * step / DAILY_SCANS, 2)


def one_height_at_a_time(farm):
    """150 emails, each of which names one sensor on every cable."""
    farm.set_up(each_at_its_own_rate)
    for emptied, window_days in [(40, 29), (28.5, 28), (27.5, 27)]:
        for threshold in range(79, 29, -1):
            farm.get_email_at(threshold)
        farm.set_threshold(500)
        farm.record(0, days_ago=emptied)
        farm.record(5000, days_ago=window_days - 0.5)
        farm.call(farm.bin, {"window_days": window_days}, "PATCH")


def all_at_once(farm):
    """Each email names every sensor, so that none could cost more to judge. The latest scans are
    scorching, and each is put in the air in turn, which takes the trend under the last threshold."""
    farm.set_up(lambda _, step: 300 if 1 <= step <= FULL_EMAILS else each_at_its_own_rate(20, step))
    farm.record(5000, days_ago=0.5 / DAILY_SCANS)
    for step in range(1, FULL_EMAILS + 1):
        farm.get_email_at(farm.call(f"{farm.bin}/trends")["sensors"][0]["trend_hundredths_per_day"])
        farm.record(0, days_ago=(step + 0.5) / DAILY_SCANS)


for send_emails in [all_at_once, one_height_at_a_time]:
    with tempfile.TemporaryDirectory() as folder:
        farm = Farm(folder)
        try:
            send_emails(farm)
            farm.expect_email_at_first_try()
        finally:
            farm.stop()
print("passed")
