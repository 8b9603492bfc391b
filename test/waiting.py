#!/usr/bin/env python3
"""Stalls a sync, and checks who waits for it and who doesn't.

Postgres's lock timeouts don't follow the simulated clock, so src/main.tests can't see these.
"""
import contextlib
import os
import shutil
import subprocess
import sys
import time
from concurrent.futures import ThreadPoolExecutor

sys.dont_write_bytecode = True
from service import PASSWORD, Client, server, sql

PROMPT = 10  # seconds. A stall outlasts any limit, so this one can allow for a slow machine.
LOGIN = {"name": "root", "password": PASSWORD}
NEW_KEY = {"label": "nightly", "password": PASSWORD}
OLD = {"people": ["ann", "bo"], "groups": {"art": ["ann", "bo"]}}
NEW = {"people": ["ann", "cy", "di"], "groups": {"art": ["ann", "cy", "di"], "math": []}}


def blocked(condition="true"):
    return int(sql(f"""select count(*) from pg_stat_activity
        where datname = current_database() and wait_event_type = 'Lock' and {condition}"""))


def wait_for_blocked(count):
    while blocked() < count:
        time.sleep(0.02)


@contextlib.contextmanager
def locked(statement):
    command = ["psql", "-XAtq", os.environ["DATABASE_URL"]]
    holder = subprocess.Popen(command, stdin=subprocess.PIPE, stdout=subprocess.PIPE, bufsize=0)
    try:
        holder.stdin.write(f"begin; {statement};\n".encode())
        holder.stdout.readline()
        yield
    finally:
        holder.communicate()


@contextlib.contextmanager
def stalled_sync(syncer):
    """The sync has saved its people, groups and seats, and can't remove bo until the block ends."""
    plan = syncer.ok("POST", "/reconcile", NEW)
    with locked("select name from person where name = 'bo' for key share"):
        sync = send(syncer, "POST", f"/sync?plan={plan['id']}", NEW)
        wait_for_blocked(1)
        yield
        assert not sync.done()
    assert sync.result() == 200


def send(client, *request):
    return pool.submit(lambda: client.call(*request)[0])


def buying(product):
    return "POST", f"/products/{product}/purchases", {"seats": 1}


def purchased(product):
    """Returns the product's total, which the history has to agree with."""
    total = admin.ok("GET", f"/products/{product}")["purchased"]
    entries = admin.pages("/history", f"product={product}")
    assert total == sum(entry["seats"] for entry in entries if entry["event"] == "bought")
    return total


def expect_prompt(client, *request):
    assert send(client, *request).result(timeout=PROMPT) < 300, request


def expect_prompt_service():
    for copy in [first, admin]:
        expect_prompt(Client(copy.port), "POST", "/login", LOGIN)
        for path in ["/groups", "/history", "/people/ann"]:
            expect_prompt(copy, "GET", path)


def purchases_leave_logins_and_reads_prompt():
    with stalled_sync(script):
        bought = [send(admin, *buying("cad")) for _ in range(14)]
        time.sleep(1)
        expect_prompt_service()
    assert [purchase.result() for purchase in bought] == [204] * 14 and purchased("cad") == 17


if not shutil.which("psql"):
    with open(os.environ["SKIP_FILE"], "w") as reason:
        reason.write("psql isn't on the PATH")
    sys.exit()

port = int(os.environ["PORT"])
for case in [
    purchases_leave_logins_and_reads_prompt,
]:
    print(case.__name__, flush=True)
    sql("set client_min_messages = warning; drop schema public cascade; create schema public")
    with ThreadPoolExecutor(200) as pool, server(port) as first, server(port + 1) as admin:
        script = Client(port, admin.ok("POST", "/keys", NEW_KEY)["key"])
        script.sync(OLD)
        admin.ok("POST", "/people", {"name": "temp"})
        admin.ok("POST", "/groups", {"name": "club"})
        admin.add_product("paint", 1)
        admin.add_product("cad", 3)
        admin.ok("PUT", "/products/cad/groups/art")
        case()
