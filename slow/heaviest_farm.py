#!/usr/bin/env python3
"""Times a bin whose sensors have sent null for a year, and then the overview of a farm that has as
many of the largest bins as its 10 million readings allow. It takes about five minutes:

    stet build && slow/heaviest_farm.py tmp/main
"""
import datetime, json, os, re, socket, subprocess, sys, tempfile, time, urllib.request

CABLES, SENSORS, DAILY_SCANS, STEPS_PER_UPLOAD, BINS = 50, 50, 100, 40, 66
NOW = datetime.datetime.now(datetime.timezone.utc).replace(microsecond=0)


def call(path, body=None, token=None):
    headers = {"content-type": "application/json"}
    if token:
        headers["authorization"] = f"Bearer {token}"
    data = body if body is None or isinstance(body, bytes) else json.dumps(body).encode()
    request = urllib.request.Request(f"http://127.0.0.1:{port}{path}", data, headers)
    return json.loads(urllib.request.urlopen(request, timeout=600).read() or "null")


def sign_up(name):
    def codes():
        with open(log.name) as text:
            return re.findall(r"Your code is ([\w-]+)", text.read())

    earlier = len(codes())
    call("/codes", {"email": f"{name}@example.com"})
    deadline = time.monotonic() + 60
    while len(codes()) == earlier:
        assert time.monotonic() < deadline, "gave up waiting for the code"
        time.sleep(0.1)
    return call("/join", {"email": f"{name}@example.com", "password": "a long password", "code": codes()[-1]})["token"]


def uploads(days, celsius):
    for first in range(0, days * DAILY_SCANS, STEPS_PER_UPLOAD):
        steps = range(first, min(first + STEPS_PER_UPLOAD, days * DAILY_SCANS))
        times = [(NOW - datetime.timedelta(days=step / DAILY_SCANS)).isoformat() for step in steps]
        readings = [{"cable": f"{cable}", "at": at, "celsius": celsius} for at in times for cable in range(CABLES)]
        yield json.dumps({"readings": readings}).encode()


def add_bin(token, window_days, bodies):
    cables = [{"name": f"{i}", "sensor_heights_cm": list(range(1, SENSORS + 1))} for i in range(CABLES)]
    path = "/bins/" + call("/bins", {"name": "North", "cables": cables, "window_days": window_days}, token)["id"]
    for body in bodies:
        call(f"{path}/readings", body, token)
    call(f"{path}/fills", {"level_cm": 100, "at": "2020-01-01T00:00:00Z"}, token)
    return path


def timed(path, token):
    began = time.monotonic()
    reply = call(path, token=token)
    return time.monotonic() - began, reply


with socket.socket() as free:
    free.bind(("127.0.0.1", 0))
    port = free.getsockname()[1]

with tempfile.TemporaryDirectory() as folder, open(f"{folder}/log", "ab") as log:
    settings = dict(os.environ, SMTP="log", MAIL_FROM="watch@example.com", PORT=str(port))
    server = subprocess.Popen([os.path.abspath(sys.argv[1])], cwd=folder, env=settings, stdout=subprocess.PIPE, stderr=log)
    try:
        assert server.stdout.readline(), "the server didn't start"
        ann, bo = sign_up("ann"), sign_up("bo")

        # The trends do the same reading as a check.
        healthy = add_bin(ann, 3, uploads(3, [9] * SENSORS))
        dead = add_bin(ann, 3, uploads(365, [9] * (SENSORS - 1) + [None]))
        usual, with_nulls = [min(timed(f"{path}/trends", ann)[0] for _ in range(5)) for path in [healthy, dead]]
        print(f"trends: {usual:.2f} s, and {with_nulls:.2f} s after a year of nulls", flush=True)
        assert with_nulls < 3 * usual

        month = list(uploads(30, [9] * SENSORS))
        for _ in range(BINS):
            add_bin(bo, 30, month)
        seconds, overview = timed("/overview", bo)
        print(f"overview: {seconds:.0f} s")
        assert [(shown["buried"], shown["missing_days"]) for shown in overview["bins"]] == [(CABLES * SENSORS, 0)] * BINS
        print("passed")
    finally:
        server.kill()
        server.wait()
