#!/usr/bin/env python3
"""Stalls the server between two of a sync's statements, as the largest plan does on a busy machine."""
import os
import shutil
import signal
import subprocess
import sys
import time
from concurrent.futures import ThreadPoolExecutor

sys.dont_write_bytecode = True
from service import server, sql

if not shutil.which("psql"):
    with open(os.environ["SKIP_FILE"], "w") as reason:
        reason.write("psql isn't on the PATH")
    sys.exit()


def wait_for_lock(condition):
    while sql(f"select count(*) from pg_locks where relation = 'seat'::regclass and {condition}") == "0":
        time.sleep(0.02)


directory = {"people": ["ann"], "groups": {"art": ["ann"]}}

with server(int(os.environ["PORT"])) as admin, ThreadPoolExecutor(1) as pool:
    admin.add_product("cad", 1)
    admin.ok("POST", "/groups", {"name": "art"})
    admin.ok("PUT", "/products/cad/groups/art")
    plan = admin.ok("POST", "/reconcile", directory)

    # The sync waits for this lock, so it's sure to be in its transaction when the server is stopped.
    holder = subprocess.Popen(["psql", "-Xq", os.environ["DATABASE_URL"]], stdin=subprocess.PIPE, bufsize=0)
    holder.stdin.write(b"begin; lock table seat;\n")
    wait_for_lock("mode = 'AccessExclusiveLock'")
    sync = pool.submit(admin.call, "POST", f"/sync?plan={plan['id']}", directory)
    wait_for_lock("not granted")
    os.kill(admin.pid, signal.SIGSTOP)
    try:
        holder.communicate()
        time.sleep(4)
    finally:
        os.kill(admin.pid, signal.SIGCONT)

    assert sync.result() == (200, plan), sync.result()
