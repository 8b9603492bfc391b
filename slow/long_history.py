#!/usr/bin/env python3
"""Buys seats and follows the history during a sync of 700,000 seats, and then times the lookups.

It takes a few minutes, so run it by hand:
    stet build && DATA=$(mktemp -d) PROGRAM=tmp/main PORT=8090 kit/bin/with-database slow/long_history.py
"""
import os
import sys
import time
from concurrent.futures import ThreadPoolExecutor

sys.dont_write_bytecode = True
sys.path.append(os.path.join(os.path.dirname(__file__), "..", "test"))
from postgres import wait_for_locks
from service import follower, server

port = int(os.environ["PORT"])
people = [f"person.{number}@ict.example.org" for number in range(140_000)]
directory = {"people": people, "groups": {"staff": people}}
PRODUCTS = [f"tool{number}" for number in range(5)]


def timed(admin, method, path, body=None):
    began = time.monotonic()
    admin.ok(method, path, body)
    seconds = time.monotonic() - began
    print(f"{seconds:7.3f} s  {method} {path}", flush=True)
    return seconds


with server(port) as first, server(port + 1) as second, ThreadPoolExecutor(10) as pool:
    with follower(second) as seen:
        first.ok("POST", "/groups", {"name": "staff"})
        first.add_product("unused", 1)
        for product in PRODUCTS:
            first.add_product(product, len(people))
            first.ok("PUT", f"/products/{product}/groups/staff")

        plan = first.ok("POST", "/reconcile", directory)
        sync = pool.submit(timed, first, "POST", f"/sync?plan={plan['id']}", directory)

        # Three come as it plans, three as it saves seats, and three as it writes its entries.
        purchases = []

        def buy_three():
            for _ in range(3):
                time.sleep(1)
                purchases.append(pool.submit(timed, second, "POST", "/products/unused/purchases", {"seats": 1}))
                assert not sync.done()

        buy_three()
        for table in ["seat", "history_entry"]:
            wait_for_locks(f"relation = '{table}'::regclass and mode = 'RowExclusiveLock'")
            buy_three()
        sync.result()

        # Once one has set the sync back, the rest may wait for it.
        assert [purchase.result() for purchase in purchases][0] < 1

    assert sum(entry["event"] == "taken" for entry in seen) == len(PRODUCTS) * len(people)
    assert seen == list(first.pages("/history"))

    for product in PRODUCTS[:3]:
        timed(first, "DELETE", f"/products/{product}/groups/staff")
    newest = seen[-1]["id"] + 3 * (1 + len(people))
    assert newest > 1_000_000 and len(first.ok("GET", f"/history?after={newest - 1}")["items"]) == 1

    for path in [
        f"/history?after={newest - 1000}",
        "/history?product=tool4",
        "/history?product=unused",
        f"/history?person={people[-1]}",
        f"/history?person={people[-1]}&product=tool0",
        f"/people/{people[-1]}",
    ]:
        assert timed(first, "GET", path) < 1

    timed(first, "GET", f"/products/tool0/usage?from={seen[0]['at']}&to=2099-01-01T00:00:00Z")
    began = time.monotonic()
    holders = [holder["person"] for holder in first.pages("/products/tool0/holders", f"at={seen[-1]['at']}")]
    print(f"{time.monotonic() - began:7.3f} s  every page of holders", flush=True)
    assert holders == sorted(people)
