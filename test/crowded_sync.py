#!/usr/bin/env python3
"""Buys seats during one sync until Postgres has no room for more read locks (README.md)."""
import os
import sys
from concurrent.futures import ThreadPoolExecutor

sys.dont_write_bytecode = True
from postgres import locked, skip, skip_without_psql, sql, wait_for_locks
from service import server

TOOLS = 6

skip_without_psql()
if sql("show max_pred_locks_per_transaction") != "64":
    skip("this needs Postgres's default room for locks")


def buy(admin, number):
    return admin.call("POST", f"/products/tool{number % TOOLS}/purchases", {"seats": number + 1})[0]


def bought(admin):
    """Returns the seats of each purchase in the history, which have to add up to the products' totals."""
    seats = [entry["seats"] for entry in admin.pages("/history") if entry["event"] == "bought"]
    assert sum(seats) == sum(product["purchased"] for product in admin.pages("/products"))
    return seats


# There's room for 128 locks per connection, and a few more. These purchases take about 16 each, as
# they did before the history.
fewest = 128 * int(sql("show max_connections")) // 16
directory = {"people": ["ann"], "groups": {}}

with server(int(os.environ["PORT"])) as admin, ThreadPoolExecutor(1) as pool:
    for number in range(TOOLS):
        admin.ok("POST", "/products", {"name": f"tool{number}"})
    plan = admin.ok("POST", "/reconcile", directory)

    # The sync lasts as long as this lock does, which a purchase doesn't need.
    with locked("lock table person in share mode"):
        sync = pool.submit(admin.call, "POST", f"/sync?plan={plan['id']}", directory)
        wait_for_locks("not granted")

        made = 0
        while (status := buy(admin, made)) == 204 and made < 2 * fewest:
            made += 1
        assert status == 503 and made >= fewest and not sync.done(), (status, made)

        # The one that was refused left nothing, and reading still works.
        assert bought(admin) == list(range(1, made + 1))

    # The sync needs a few more locks of its own, so it depends on how many the last purchase left.
    outcome = sync.result()[0], [person["name"] for person in admin.pages("/people")]
    assert outcome in [(200, ["ann"]), (503, [])], outcome

    assert buy(admin, made) == 204
    assert bought(admin) == list(range(1, made + 2))
