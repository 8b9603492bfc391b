"""Starts the built program for a script, and calls it."""
import contextlib
import json
import os
import subprocess
import threading
import time
import urllib.error
import urllib.request
from concurrent.futures import ThreadPoolExecutor

PASSWORD = "a password for scripts"


class Client:
    def __init__(self, port, token=None, pid=None):
        self.port, self.token, self.pid = port, token, pid

    def call(self, method, path, body=None, headers=None):
        """Returns the status and the decoded body."""
        headers = {"content-type": "application/json"} | (headers or {})
        if self.token:
            headers["authorization"] = f"Bearer {self.token}"
        data = None if body is None else json.dumps(body, separators=(",", ":")).encode()
        request = urllib.request.Request(f"http://127.0.0.1:{self.port}{path}", data, headers, method=method)
        try:
            reply = urllib.request.urlopen(request, timeout=1500)
        except urllib.error.HTTPError as refusal:
            reply = refusal
        with reply:
            return reply.status, json.loads(reply.read() or "null")

    def ok(self, method, path, body=None):
        status, reply = self.call(method, path, body)
        assert status < 300, (method, path, status, reply)
        return reply

    def sync(self, directory):
        plan = self.ok("POST", "/reconcile", directory)
        assert self.ok("POST", f"/sync?plan={plan['id']}", directory) == plan
        return plan

    def add_product(self, name, seats):
        self.ok("POST", "/products", {"name": name})
        self.ok("POST", f"/products/{name}/purchases", {"seats": seats})

    def pages(self, path, query=""):
        """Yields each item of a list."""
        after = ""
        while after is not None:
            page = self.ok("GET", f"{path}?{query}&after={after}")
            yield from page["items"]
            after = page.get("next")


@contextlib.contextmanager
def follower(admin):
    """Yields a list of the history's entries, which it fills by sending the last id that it saw."""
    seen, is_over = [], threading.Event()

    def follow():
        while True:
            was_over = is_over.is_set()
            items = admin.ok("GET", f"/history?after={seen[-1]['id'] if seen else ''}")["items"]
            seen.extend(items)
            if was_over and not items:
                return

    with ThreadPoolExecutor(1) as pool:
        following = pool.submit(follow)
        try:
            yield seen
        finally:
            is_over.set()
        following.result()


@contextlib.contextmanager
def server(port, name="root"):
    """Runs one copy of the program, and yields a client who is the administrator of that name."""
    settings = {"PORT": str(port), "ADMIN_NAME": name, "ADMIN_PASSWORD": PASSWORD}
    process = subprocess.Popen([os.environ["PROGRAM"]], env=os.environ | settings)
    try:
        for _ in range(600):
            assert process.poll() is None, "the server stopped"
            with contextlib.suppress(OSError):
                if urllib.request.urlopen(f"http://127.0.0.1:{port}/healthz").status == 200:
                    break
            time.sleep(0.1)
        login = Client(port).ok("POST", "/login", {"name": name, "password": PASSWORD})
        yield Client(port, login["token"], process.pid)
    finally:
        process.terminate()
        process.wait()
