#!/usr/bin/env python3
"""Buys seats and follows the history during a sync of 700,000 seats, and then times the lookups.

It takes a few minutes, so run it by hand:
    stet build && DATA=$(mktemp -d) PROGRAM=tmp/main PORT=8090 kit/bin/with-database slow/long_history.py
"""
import os
import sys
import time
from concurrent.futures import ThreadPoolExecutor

sys.dont_write_bytecode = True
sys.path.append(os.path.join(os.path.dirname(__file__), "..", "test"))
from large import STAFF, start_sync, timed
from postgres import wait_for_locks
from service import follower, server

port = int(os.environ["PORT"])
PRODUCTS = 5

with server(port) as first, server(port + 1) as second, ThreadPoolExecutor(10) as pool:
    with follower(second) as seen:
        first.add_product("unused", 1)
        sync = start_sync(pool, admin=first, syncer=first, products=PRODUCTS)

        # Three come as it plans, three as it saves seats, and three as it writes its entries.
        purchases = []

        def buy_three():
            for _ in range(3):
                time.sleep(1)
                purchases.append(pool.submit(timed, second, 204, "POST", "/products/unused/purchases", {"seats": 1}))
                assert not sync.done()

        buy_three()
        for table in ["seat", "history_entry"]:
            wait_for_locks(f"relation = '{table}'::regclass and mode = 'RowExclusiveLock'")
            buy_three()
        sync.result()

        # Once one has set the sync back, the rest may wait for it.
        assert [purchase.result() for purchase in purchases][0].seconds < 1

    assert sum(entry["event"] == "taken" for entry in seen) == PRODUCTS * len(STAFF)
    assert seen == list(first.pages("/history"))

    for number in range(3):
        timed(first, 204, "DELETE", f"/products/tool{number}/groups/staff")
    newest = seen[-1]["id"] + 3 * (1 + len(STAFF))
    assert newest > 1_000_000 and len(first.ok("GET", f"/history?after={newest - 1}")["items"]) == 1

    for path in [
        f"/history?after={newest - 1000}",
        "/history?product=tool4",
        "/history?product=unused",
        f"/history?person={STAFF[-1]}",
        f"/history?person={STAFF[-1]}&product=tool0",
        f"/people/{STAFF[-1]}",
    ]:
        assert timed(first, 200, "GET", path).seconds < 1

    timed(first, 200, "GET", f"/products/tool0/usage?from={seen[0]['at']}&to=2099-01-01T00:00:00Z")
    began = time.monotonic()
    holders = [holder["person"] for holder in first.pages("/products/tool0/holders", f"at={seen[-1]['at']}")]
    print(f"{time.monotonic() - began:8.3f} s  every page of holders", flush=True)
    assert holders == sorted(STAFF)
