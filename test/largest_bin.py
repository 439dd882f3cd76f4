#!/usr/bin/env python3
"""Takes the largest bin, with a full window of readings, through the built server."""
import datetime, json, os, re, subprocess, time, urllib.error, urllib.request

CABLES, SENSORS, DAYS, DAILY_SCANS, UPLOAD_SIZE, FILLS = 50, 50, 30, 100, 2000, 10_000


def start():
    settings = dict(os.environ, SMTP="log", MAIL_FROM="watch@example.com")
    with open("log", "ab") as log:
        server = subprocess.Popen([os.environ["PROGRAM"]], env=settings, stdout=subprocess.PIPE, stderr=log)
    assert server.stdout.readline(), "the server didn't start"
    return server


def request(path, body=None, token=None, method=None):
    headers = {"content-type": "application/json"}
    if token:
        headers["authorization"] = f"Bearer {token}"
    data = None if body is None else json.dumps(body).encode()
    try:
        return urllib.request.urlopen(urllib.request.Request(os.environ["URL"] + path, data, headers, method=method))
    except urllib.error.HTTPError as e:
        raise AssertionError(f"{path}: {e.code} {e.read()}") from None


def call(*args, **options):
    return json.loads(request(*args, **options).read() or "null")


def wait_for(what, find):
    deadline = time.monotonic() + 120
    while not (found := find()):
        assert time.monotonic() < deadline, f"gave up waiting for {what}"
        time.sleep(0.1)
    return found


def logged(pattern):
    with open("log", encoding="utf-8") as log:
        return re.findall(pattern, log.read())


def report(what):
    global last_report
    print(f"{what}: {time.monotonic() - last_report:.1f} s", flush=True)
    last_report = time.monotonic()


def sign_up():
    call("/codes", {"email": "ann@example.com"})
    [code] = wait_for("the code", lambda: logged(r"Your code is ([\w-]+)"))
    return call("/join", {"email": "ann@example.com", "password": "a long password", "code": code})["token"]


def scans(now):
    """Every sensor warms by a degree a day."""
    for step in range(DAYS * DAILY_SCANS):
        at = (now - datetime.timedelta(days=step / DAILY_SCANS)).isoformat()
        for cable in range(CABLES):
            yield {"cable": f"cable {cable}", "at": at, "celsius": [(4000 - step) / 100] * SENSORS}


def ends(readings, at):
    """The earliest and latest temperatures in the window that ends at this time."""
    start = datetime.datetime.fromisoformat(at.replace("Z", "+00:00")) - datetime.timedelta(days=DAYS)
    newest_first = [scan["celsius"][0] for scan in readings if datetime.datetime.fromisoformat(scan["at"]) > start]
    return newest_first[-1], newest_first[0]


last_report = time.monotonic()
server = start()
try:
    token = sign_up()
    heights = [100 * (i + 1) for i in range(SENSORS)]
    cables = [{"name": f"cable {i}", "sensor_heights_cm": heights} for i in range(CABLES)]
    path = "/bins/" + call("/bins", {"name": "Largest", "cables": cables, "window_days": DAYS}, token)["id"]

    # The readings stop a little early, so that today always has room for one more.
    now = datetime.datetime.now(datetime.timezone.utc).replace(microsecond=0) - datetime.timedelta(minutes=15)
    readings = list(scans(now))
    report("set up")
    for first in range(0, len(readings), UPLOAD_SIZE):
        call(f"{path}/readings", {"readings": readings[first:first + UPLOAD_SIZE]}, token)
    report("uploads")

    server.kill()
    server.wait()
    server = start()
    report("restart")

    # This buries all but the top sensor of each cable.
    call(f"{path}/fills", {"level_cm": 4950, "at": "2020-01-01T00:00:00Z"}, token)
    wait_for("the email", lambda: logged("Hotspot in bin Largest"))
    report("email")
    [alert] = call(f"{path}/alerts", token=token)["alerts"]
    assert len(alert["hotspots"]) == CABLES * (SENSORS - 1)

    first, last = ends(readings, alert["at"])
    assert {(spot["first_celsius"], spot["last_celsius"]) for spot in alert["hotspots"]} == {(first, last)}
    wait_for("the email's end", lambda: logged("You won't be emailed"))
    assert logged(r"a day, from (\S+) to (\S+) °C") == [(f"{first:.2f}", f"{last:.2f}")] * len(alert["hotspots"])

    reply = call(f"{path}/trends", token=token)
    trends = [(it["trend_hundredths_per_day"], it["first_celsius"], it["last_celsius"]) for it in reply["sensors"]]
    assert trends == ([(100, *ends(readings, reply["at"]))] * (SENSORS - 1) + [(None, None, None)]) * CABLES
    report("trends")

    # The list is filled with repeats, nearly to the 4 MiB that a body may have.
    everyone = [{"cable": cable["name"], "height_cm": height} for cable in cables for height in heights]
    call(f"{path}/muted", {"sensors": everyone * 40}, token, method="PUT")
    report("mutes")
    [shown] = call("/overview", token=token)["bins"]
    counts = [shown[name] for name in ["buried", "flagged", "missing_days", "silent", "muted"]]
    assert counts == [CABLES * (SENSORS - 1)] * 2 + [0, 0, CABLES * SENSORS]
    report("overview")

    # Four days make a sheet of a million rows, which is the most.
    rows = 0
    for days_ago in range(0, DAYS + 1, 4):
        last = now.date() - datetime.timedelta(days=days_ago)
        first = last - datetime.timedelta(days=3)
        rows += request(f"{path}/readings.csv?from={first}&to={last}", token=token).read().count(b"\n") - 1
    assert rows == len(readings) * SENSORS
    report("sheets")

    # This leaves room for just the five fill records below.
    assert len(logged("Hotspot in bin Largest")) == 1
    for second in range(FILLS - 6):
        at = now - datetime.timedelta(days=2, seconds=second)
        call(f"{path}/fills", {"level_cm": 4950, "at": at.isoformat()}, token)
    report("fills")

    # The bin is emptied for a day and refilled, so its trends start afresh, until that's corrected.
    refilled = datetime.datetime.now(datetime.timezone.utc)
    emptied = refilled - datetime.timedelta(days=1)
    call(f"{path}/fills", {"level_cm": 0, "at": emptied.isoformat()}, token)
    call(f"{path}/fills", {"level_cm": 4950, "at": refilled.isoformat()}, token)
    latest = [dict(scan, at=refilled.isoformat()) for scan in readings[:CABLES]]
    call(f"{path}/readings", {"readings": latest}, token)
    assert call("/overview", token=token)["bins"][0]["missing_days"] == CABLES * (SENSORS - 1)
    call(f"{path}/fills", {"level_cm": 4950, "at": emptied.isoformat()}, token)
    report("new grain")

    # The oldest day of the email's window turns out to have been air. A shorter window has every day.
    call(path, {"window_days": DAYS - 1}, token, method="PATCH")
    for level_cm, days_ago in [(0, DAYS + 1), (4950, DAYS - 1.1)]:
        at = refilled - datetime.timedelta(days=days_ago)
        call(f"{path}/fills", {"level_cm": level_cm, "at": at.isoformat()}, token)
    wait_for("the email after one about air", lambda: len(logged("Hotspot in bin Largest")) > 1)
    report("email after one about air")
    alerts = call(f"{path}/alerts", token=token)["alerts"]
    assert [len(alert["hotspots"]) for alert in alerts] == [CABLES * (SENSORS - 1)] * 2

    call(path, token=token, method="DELETE")
    assert len(logged("Hotspot in bin Largest")) == 2
    server.terminate()
    assert server.wait(30) == 0
finally:
    server.kill()
