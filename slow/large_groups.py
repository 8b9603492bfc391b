#!/usr/bin/env python3
"""Times syncs that take many people out of a large group, each against a near twin.

It takes about three minutes, so run it by hand:
    stet build && DATA=$(mktemp -d) PROGRAM=tmp/main PORT=8090 kit/bin/with-database slow/large_groups.py
"""
import os
import sys

sys.dont_write_bytecode = True
sys.path.append(os.path.join(os.path.dirname(__file__), "..", "test"))
from large import apply
from postgres import drop_everything, sql, stop_autovacuum
from service import server

ANALYZE = "analyze person, staff_group, membership, product, purchase, group_grant, seat"


def numbered(count, prefix="p"):
    return [f"{prefix}{number}@example.org" for number in range(count)]


def directory(people, large_groups, small_group_of):
    groups = dict.fromkeys(large_groups, people)
    for number, person in enumerate(people):
        groups.setdefault(small_group_of(number), []).append(person)
    return {"people": people, "groups": groups}


def after_an_ordinary_night(admin, is_twin):
    def teams(size):
        return directory(numbered(size), ["all-staff"], lambda number: f"team{number // 7}")

    admin.sync(teams(140_000))
    sql(ANALYZE)
    if not is_twin:
        admin.sync(teams(139_900))
    return teams(70_000)


def with_a_large_group_named_last(admin, is_twin):
    def own_groups(size):
        large_groups = ["all-staff", "all-wifi" if is_twin else "wifi"]
        return directory(numbered(size), large_groups, lambda number: f"u{number}")

    admin.sync(own_groups(100_000))
    sql(ANALYZE)
    return own_groups(50_000)


def after_a_pilot(admin, is_twin):
    def departments(people, count):
        return directory(people, ["staff"], lambda number: f"department{number % count}")

    admin.ok("POST", "/groups", {"name": "staff"})
    admin.add_product("mail", 140_000)
    admin.ok("PUT", "/products/mail/groups/staff")
    if not is_twin:
        admin.sync(departments(numbered(10), 5))
        sql(ANALYZE)
        for last in numbered(70)[10:]:
            admin.sync(departments(numbered(9) + [last], 5))
    admin.sync(departments(numbered(140_000), 500))
    if is_twin:
        sql(ANALYZE)
    return departments(numbered(70_000) + numbered(70_000, "q"), 500)


def seconds_for(case, is_twin):
    """Starts on empty data, and times the sync of the directory that `case` returns."""
    drop_everything()
    with server(int(os.environ["PORT"])) as admin:
        stop_autovacuum(["membership"])  # so that each run is the same
        last = case(admin, is_twin)
        return apply(admin, admin.ok("POST", "/reconcile", last), last).seconds


too_slow = []
for case in [after_an_ordinary_night, with_a_large_group_named_last, after_a_pilot]:
    seconds, twin = seconds_for(case, is_twin=False), seconds_for(case, is_twin=True)
    print(f"{seconds:6.1f} s, and its twin {twin:.1f} s: {case.__name__}", flush=True)
    if seconds > 2 * twin:
        too_slow.append(case.__name__)
assert not too_slow, too_slow
