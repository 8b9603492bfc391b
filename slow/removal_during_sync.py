#!/usr/bin/env python3
"""Removes an administrator who is in the middle of a sync that takes minutes.

Run it by hand:
    stet build && DATA=$(mktemp -d) PROGRAM=tmp/main PORT=8090 kit/bin/with-database slow/removal_during_sync.py
"""
import os
import sys
import time
from concurrent.futures import ThreadPoolExecutor

sys.dont_write_bytecode = True
sys.path.append(os.path.join(os.path.dirname(__file__), "..", "test"))
from service import PASSWORD, server

port = int(os.environ["PORT"])
people = [f"person.{number}@ict.example.org" for number in range(140_000)]
directory = {"people": people, "groups": {"staff": people}}

with server(port) as root, server(port + 1, "leaver") as leaver, ThreadPoolExecutor(1) as pool:
    root.ok("POST", "/groups", {"name": "staff"})
    for number in range(20):
        root.add_product(f"tool{number}", len(people))
        root.ok("PUT", f"/products/tool{number}/groups/staff")

    plan = leaver.ok("POST", "/reconcile", directory)
    sync = pool.submit(leaver.call, "POST", f"/sync?plan={plan['id']}", directory)
    time.sleep(5)

    began = time.monotonic()
    root.ok("POST", "/admins/removals", {"name": "leaver", "password": PASSWORD})
    print(f"the removal took {time.monotonic() - began:.0f} s", flush=True)

    # The sync was saved before the removal was answered, and nothing of theirs is taken after it.
    assert root.ok("GET", "/products/tool0")["assigned"] == len(people)
    assert leaver.call("POST", "/people", {"name": "temp"})[0] == 401
    assert sync.result()[0] == 200
