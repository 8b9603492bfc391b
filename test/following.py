#!/usr/bin/env python3
"""Starts two copies at once on an older version's data, and follows the history as changes overlap."""
import contextlib
import itertools
import os
import sys
import time
from concurrent.futures import ThreadPoolExecutor, wait
from datetime import datetime

sys.dont_write_bytecode = True
from postgres import skip_without_psql, sql
from service import follower, server

STAFF = 10_000
BUYERS = 6
PURCHASES = 200  # by each of them

skip_without_psql()
port = int(os.environ["PORT"])
people = sorted(f"person{number}" for number in range(STAFF))
office = [f"clerk{number}" for number in range(1000)]


def directory(artists):
    return {"people": artists + office, "groups": {"art": artists, "office": office}}


with server(port) as admin:
    admin.sync(directory(["ann", "bo"]))
    admin.add_product("cad", 2 * STAFF)
    admin.ok("PUT", "/products/cad/groups/art")

    # Postgres finds conflicts by index page, so mail's seats keep cad's apart from the tools'.
    admin.add_product("mail", len(office))
    admin.ok("PUT", "/products/mail/groups/office")
    for number in range(BUYERS):
        admin.ok("POST", "/products", {"name": f"tool{number}"})

sql("""drop table history_start, history_batch, history_entry;
    drop sequence history_last_batch, history_last_id, history_last_micros;
    delete from st_step where name in ('create_history', 'open_history')""")

with contextlib.ExitStack() as stack, ThreadPoolExecutor(BUYERS + 1) as pool:
    copies = list(pool.map(stack.enter_context, [server(port), server(port + 1)]))
    opening = [(entry["product"], entry["event"]) for entry in copies[0].pages("/history")]
    assert opening == [
        (product, event)
        for product, seats in [("cad", 2), ("mail", len(office))]
        for event in ["bought", "granted"] + ["taken"] * seats
    ]

    def buy(number):
        """Returns how many of its purchases were answered during the sync."""
        began, during_sync = time.monotonic(), 0
        for seats in range(1, PURCHASES + 1):
            copies[number % 2].ok("POST", f"/products/tool{number}/purchases", {"seats": seats})

            # Only so many fit in one sync (crowded_sync.py). Pauses that grow keep them to a few
            # dozen each, and spread them over the whole of it, however long it takes.
            if not sync.done():
                during_sync += 1
                wait([sync], timeout=(time.monotonic() - began) / 10)
        return during_sync

    with follower(copies[1]) as seen:
        sync = pool.submit(copies[0].sync, directory(people))
        overlapping = list(pool.map(buy, range(BUYERS)))
        plan = sync.result()

    assert seen == list(copies[0].pages("/history"))
    assert all(earlier["id"] < later["id"] for earlier, later in zip(seen, seen[1:]))

    changes = [list(entries) for _, entries in itertools.groupby(seen, lambda entry: entry["at"])]
    times = [datetime.fromisoformat(change[0]["at"].replace("Z", "+00:00")) for change in changes]
    assert times == sorted(set(times)) and len(changes) == 2 + BUYERS * PURCHASES

    for number, during_sync in enumerate(overlapping):
        bought = [entry["seats"] for entry in seen if entry["product"] == f"tool{number}"]
        assert during_sync >= 3 and bought == list(range(1, PURCHASES + 1))

    [synced] = [change for change in changes if change[0].get("plan") == plan["id"]]
    [listed] = plan["products"]
    assert [(entry["event"], entry["person"], entry["why"]) for entry in synced] == [
        (event, seat["person"], seat["why"]) for event in ["freed", "taken"] for seat in listed[event]
    ]
