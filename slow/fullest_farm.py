#!/usr/bin/env python3
"""Fills a farm to its 10 million cable readings, through the built server. It takes some minutes:

    stet build && slow/fullest_farm.py tmp/main
"""
import datetime, json, os, re, socket, subprocess, sys, tempfile, time, urllib.error, urllib.request

LIMIT, BINS, CABLES, UPLOAD_SIZE = 10_000_000, 2, 50, 2000
START = datetime.datetime(2000, 1, 1, tzinfo=datetime.timezone.utc)


def call(path, body=None, token=None, method=None):
    headers = {"content-type": "application/json"}
    if token:
        headers["authorization"] = f"Bearer {token}"
    data = None if body is None else json.dumps(body).encode()
    request = urllib.request.Request(f"http://127.0.0.1:{port}{path}", data, headers, method=method)
    try:
        reply = urllib.request.urlopen(request, timeout=60)
    except urllib.error.HTTPError as refusal:
        reply = refusal
    return reply.status, json.loads(reply.read() or "null")


def sign_up(name):
    def codes():
        with open(log.name) as text:
            return re.findall(r"Your code is ([\w-]+)", text.read())

    earlier = len(codes())
    call("/codes", {"email": f"{name}@example.com"})
    deadline = time.monotonic() + 60
    while len(codes()) == earlier:
        assert time.monotonic() < deadline, "gave up waiting for the code"
        time.sleep(0.1)
    return call("/join", {"email": f"{name}@example.com", "password": "a long password", "code": codes()[-1]})[1]["token"]


def add_bin(token):
    cables = [{"name": f"{i}", "sensor_heights_cm": [100]} for i in range(CABLES)]
    return "/bins/" + call("/bins", {"name": "North", "cables": cables}, token)[1]["id"]


def upload(token, path, numbers):
    """Each number is a different cable or hour."""
    readings = [
        {"cable": f"{n % CABLES}", "at": (START + datetime.timedelta(hours=n // CABLES)).isoformat(), "celsius": [9]}
        for n in numbers
    ]
    return call(f"{path}/readings", {"readings": readings}, token)


with socket.socket() as free:
    free.bind(("127.0.0.1", 0))
    port = free.getsockname()[1]

with tempfile.TemporaryDirectory() as folder, open(f"{folder}/log", "ab") as log:
    settings = dict(os.environ, SMTP="log", MAIL_FROM="watch@example.com", PORT=str(port))
    server = subprocess.Popen([os.path.abspath(sys.argv[1])], cwd=folder, env=settings, stdout=subprocess.PIPE, stderr=log)
    try:
        assert server.stdout.readline(), "the server didn't start"
        ann, bo = sign_up("ann"), sign_up("bo")
        share = LIMIT // BINS
        for path in [add_bin(ann) for _ in range(BINS)]:
            for first in range(0, share, UPLOAD_SIZE):
                assert upload(ann, path, range(first, first + UPLOAD_SIZE)) == (204, None)

        status, refusal = upload(ann, path, [share])
        assert status == 409 and "too many readings" in json.dumps(refusal), refusal

        # A repeat adds nothing, and another farm has its own limit.
        assert upload(ann, path, [0]) == (204, None)
        assert upload(bo, add_bin(bo), [0]) == (204, None)
        print("passed")
    finally:
        server.kill()
        server.wait()
