#!/usr/bin/env python3
"""Stalls the server between two of a sync's statements, as the largest plan does on a busy machine."""
import os
import signal
import sys
import time
from concurrent.futures import ThreadPoolExecutor

sys.dont_write_bytecode = True
from postgres import locked, skip_without_psql, wait_for_locks
from service import server

skip_without_psql()
directory = {"people": ["ann"], "groups": {"art": ["ann"]}}

with server(int(os.environ["PORT"])) as admin, ThreadPoolExecutor(1) as pool:
    admin.add_product("cad", 1)
    admin.ok("POST", "/groups", {"name": "art"})
    admin.ok("PUT", "/products/cad/groups/art")
    plan = admin.ok("POST", "/reconcile", directory)

    # The sync waits for this lock, so it's sure to be in its transaction when the server is stopped.
    try:
        with locked("lock table seat"):
            sync = pool.submit(admin.call, "POST", f"/sync?plan={plan['id']}", directory)
            wait_for_locks("relation = 'seat'::regclass and not granted")
            os.kill(admin.pid, signal.SIGSTOP)
        time.sleep(4)
    finally:
        os.kill(admin.pid, signal.SIGCONT)

    assert sync.result() == (200, plan), sync.result()
