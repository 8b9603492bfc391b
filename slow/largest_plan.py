#!/usr/bin/env python3
"""Finds the largest plan that a dry reconcile has room for, and applies it.

It takes about fifteen minutes, so run it by hand:
    stet build && DATA=$(mktemp -d) PROGRAM=tmp/main PORT=8090 kit/bin/with-database slow/largest_plan.py
"""
import bisect
import os
import sys

sys.dont_write_bytecode = True
sys.path.append(os.path.join(os.path.dirname(__file__), "..", "test"))
from large import STAFF, apply
from service import server

PRODUCTS = [f"tool{number}" for number in range(63)]


def apply_plan_with_most_reasons(admin):
    """All of this plan is in the `why` of one product's seats, which the history has to copy."""
    groups = [str(number).ljust(254, "x") for number in range(2000)]
    for group in groups:
        admin.ok("POST", "/groups", {"name": group})
        admin.ok("PUT", f"/products/{PRODUCTS[0]}/groups/{group}")

    def directory(staff):
        people = [f"{number:x}" for number in range(staff)]
        return {"people": people, "groups": dict.fromkeys(groups, people)}

    def is_too_large(staff):
        status, _ = admin.call("POST", "/reconcile", directory(staff))
        assert status in (200, 507), status
        return status == 507

    sizes = range(100, 1500, 10)
    fitting = bisect.bisect(sizes, False, key=is_too_large)
    assert 0 < fitting < len(sizes), fitting
    print(f"applying {sizes[fitting - 1] * len(groups):,} reasons", flush=True)
    largest = directory(sizes[fitting - 1])
    [listed] = apply(admin, admin.ok("POST", "/reconcile", largest), largest).body["products"]
    seat = listed["taken"][-1]
    assert admin.ok("GET", f"/history?person={seat['person']}")["items"][-1]["why"] == seat["why"]


def apply_largest_plan(admin, people):
    directory = {"people": people, "groups": {"staff": people}}
    admin.ok("POST", "/groups", {"name": "staff"})

    def grant_first(count):
        for number, product in enumerate(PRODUCTS):
            admin.ok("PUT" if number < count else "DELETE", f"/products/{product}/groups/staff")

    def is_too_large(count):
        grant_first(count)
        status, _ = admin.call("POST", "/reconcile", directory)
        assert status in (200, 507), status
        return status == 507

    most = bisect.bisect(range(len(PRODUCTS) + 1), False, key=is_too_large) - 1
    assert 25 <= most < len(PRODUCTS), most
    print(f"applying {most * len(people):,} seats", flush=True)
    grant_first(most)
    apply(admin, admin.ok("POST", "/reconcile", directory), directory)
    assigned = [product["assigned"] for product in admin.ok("GET", "/products?limit=1000")["items"]]
    assert sum(assigned) == most * len(people)

    # A plan that frees them all again may be a little larger, so they go a product at a time.
    grant_first(0)
    admin.sync({"people": [], "groups": {}})


with server(int(os.environ["PORT"])) as admin:
    for product in PRODUCTS:
        admin.add_product(product, len(STAFF))

    # The longest names cost the most for each seat, and ordinary ones allow the most seats.
    apply_largest_plan(admin, [str(number).ljust(254, "x") for number in range(30_000)])
    apply_largest_plan(admin, STAFF)
    apply_plan_with_most_reasons(admin)
