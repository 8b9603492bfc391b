#!/usr/bin/env python3
"""Applies a plan that takes 900,000 seats.

It takes minutes, so run it by hand:
    stet build && DATA=$(mktemp -d) PROGRAM=tmp/main PORT=8090 kit/bin/with-database slow/largest_plan.py
"""
import os
import sys

sys.dont_write_bytecode = True
sys.path.append(os.path.join(os.path.dirname(__file__), "..", "test"))
from service import server

STAFF = 30_000
people = [str(number).ljust(254, "x") for number in range(STAFF)]

with server(int(os.environ["PORT"])) as admin:
    admin.ok("POST", "/groups", {"name": "staff"})
    for number in range(30):
        admin.add_product(f"tool{number}", STAFF)
        admin.ok("PUT", f"/products/tool{number}/groups/staff")

    admin.sync({"people": people, "groups": {"staff": people}})
