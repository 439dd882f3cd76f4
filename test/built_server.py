"""Runs the built server for the scripts in test/ and slow/. It isn't a script itself."""
import contextlib, json, os, re, socket, subprocess, tempfile, time, urllib.error, urllib.request


def free_port():
    with socket.socket() as free:
        free.bind(("127.0.0.1", 0))
        return free.getsockname()[1]


def wait_for(what, find, seconds=120):
    deadline = time.monotonic() + seconds
    while not (found := find()):
        assert time.monotonic() < deadline, f"gave up waiting for {what}"
        time.sleep(0.05)
    return found


@contextlib.contextmanager
def running(program, port=None):
    """A server with no data yet. It's killed afterward, and its data is removed."""
    with tempfile.TemporaryDirectory() as folder:
        server = Server(os.path.abspath(program), folder, port or free_port())
        try:
            server.restart()
            yield server
        finally:
            server.kill()


class Server:
    def __init__(self, program, folder, port):
        self.program, self.folder, self.port, self.process = program, folder, port, None

    def restart(self, relay="log"):
        """Kills it, if it's running, and starts it on the same data, with an empty log."""
        self.kill()
        settings = dict(os.environ, SMTP=relay, MAIL_FROM="watch@example.com", PORT=str(self.port), DATA="data")
        with open(f"{self.folder}/log", "wb") as log:
            self.process = subprocess.Popen([self.program], cwd=self.folder, env=settings, stdout=subprocess.PIPE, stderr=log)
        assert self.process.stdout.readline(), "the server didn't start"

    def kill(self):
        if self.process:
            self.process.kill()
            self.process.wait()

    def logged(self, pattern):
        with open(f"{self.folder}/log", encoding="utf-8", errors="replace") as log:
            return re.findall(pattern, log.read())

    def sign_up(self, name):
        def codes():
            return self.logged(r"Your code is ([\w-]+)")

        client, email, earlier = Client(self.port), f"{name}@example.com", len(codes())
        client.call("/codes", {"email": email})
        [code] = wait_for("the code", lambda: codes()[earlier:], seconds=60)
        token = client.call("/join", {"email": email, "password": "a long password", "code": code})["token"]
        client.headers["authorization"] = f"Bearer {token}"
        return client


class Client:
    def __init__(self, port):
        self.port, self.headers, self.timeout = port, {"content-type": "application/json"}, 600

    def send(self, path, body=None, method=None):
        """Returns the reply's status and bytes. The body is sent as JSON, unless it's bytes already."""
        data = body if body is None or isinstance(body, bytes) else json.dumps(body).encode()
        request = urllib.request.Request(f"http://127.0.0.1:{self.port}{path}", data, self.headers, method=method)
        try:
            reply = urllib.request.urlopen(request, timeout=self.timeout)
        except urllib.error.HTTPError as refusal:
            reply = refusal
        return reply.status, reply.read()

    def call(self, path, body=None, method=None):
        """Returns the JSON of a reply that has to succeed."""
        status, reply = self.send(path, body, method)
        assert 200 <= status < 300, f"{path}: {status} {reply}"
        return json.loads(reply or "null")

    def add_bin(self, **settings):
        """Returns its path."""
        return "/bins/" + self.call("/bins", settings)["id"]
