"""Starts the built program for a script, and calls it."""
import contextlib
import json
import os
import subprocess
import time
import urllib.error
import urllib.request

PASSWORD = "a password for scripts"


class Client:
    def __init__(self, port, token=None):
        self.port, self.token = port, token

    def call(self, method, path, body=None):
        """Returns the status and the decoded body."""
        headers = {"content-type": "application/json"}
        if self.token:
            headers["authorization"] = f"Bearer {self.token}"
        data = None if body is None else json.dumps(body, separators=(",", ":")).encode()
        request = urllib.request.Request(f"http://127.0.0.1:{self.port}{path}", data, headers, method=method)
        try:
            reply = urllib.request.urlopen(request, timeout=900)
        except urllib.error.HTTPError as refusal:
            reply = refusal
        with reply:
            return reply.status, json.loads(reply.read() or "null")

    def ok(self, method, path, body=None):
        status, reply = self.call(method, path, body)
        assert status < 300, (method, path, status, reply)
        return reply

    def sync(self, directory):
        plan = self.ok("POST", "/reconcile", directory)
        assert self.ok("POST", f"/sync?plan={plan['id']}", directory) == plan
        return plan

    def add_product(self, name, seats):
        self.ok("POST", "/products", {"name": name})
        self.ok("POST", f"/products/{name}/purchases", {"seats": seats})


@contextlib.contextmanager
def server(port, name="root"):
    """Runs one copy of the program, and yields a client who is the administrator of that name."""
    settings = {"PORT": str(port), "ADMIN_NAME": name, "ADMIN_PASSWORD": PASSWORD}
    process = subprocess.Popen([os.environ["PROGRAM"]], env=os.environ | settings)
    try:
        for _ in range(600):
            assert process.poll() is None, "the server stopped"
            with contextlib.suppress(OSError):
                if urllib.request.urlopen(f"http://127.0.0.1:{port}/healthz").status == 200:
                    break
            time.sleep(0.1)
        login = Client(port).ok("POST", "/login", {"name": name, "password": PASSWORD})
        yield Client(port, login["token"])
    finally:
        process.terminate()
        process.wait()
