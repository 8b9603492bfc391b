#!/usr/bin/env python3
"""Counts the rows that Postgres reads when one group and one product dwarf the rest.

Its statistics then say that any group or product has most of the rows, so it may scan a whole table
for each of them. A count shows that at a size where a timing wouldn't.
"""
import os
import sys
import time

sys.dont_write_bytecode = True
from postgres import analyze_tables, empty_tables, keep_every_plan, skip_without_psql, sql, stop_autovacuum
from service import server

STAFF = 4000
SMALL = 300  # how many small groups there are, and how many small products
MOST_READS_PER_ROW = 20

# Only the large tables' reads count, since scanning one of a page or two is as quick as an index.
LARGE_TABLES = ["person", "membership", "person_grant", "seat"]


def rows_read():
    """Waits for the server's connections to end, since that's when their counts are complete."""
    others = """select count(*) from pg_stat_activity where datname = current_database()
        and backend_type = 'client backend' and pid <> pg_backend_pid()"""
    while sql(others) != "0":
        time.sleep(0.02)
    is_large = f"relname in {tuple(LARGE_TABLES)}"
    return int(sql(f"""select (select sum(seq_tup_read) from pg_stat_user_tables where {is_large})
        + (select sum(idx_tup_read) from pg_stat_user_indexes where {is_large})"""))


def directory(classes, class_size, first=0):
    """Everyone is in staff, and the head is in each class that has anyone."""
    people = ["head"] + [f"person{number}" for number in range(first, first + STAFF)]
    groups = {"staff": people}
    for number in range(classes):
        groups[f"class{number}"] = ["head", *people[number + 1:]][:class_size]
    return {"people": people, "groups": groups}


def add_tools(admin):
    for number in range(SMALL):
        admin.add_product(f"tool{number}", 5)
        admin.ok("PUT", f"/products/tool{number}/groups/class{number}")


def use_the_largest(admin):
    """After five runs of a statement, Postgres may keep one plan for it, whatever its values."""
    for _ in range(6):
        admin.ok("PUT", "/products/mail/groups/staff")


def reads_of(act):
    before = rows_read()
    with server(port) as admin:
        use_the_largest(admin)
        act(admin)
    return rows_read() - before


def excess_reads(class_size, are_statistics_current, only=None):
    """Returns the reads per stored row of each request that makes too many."""
    empty_tables()
    with server(port) as admin:
        admin.sync(directory(0, 0))
        admin.add_product("mail", STAFF + 1)
        admin.ok("PUT", "/products/mail/groups/staff")
        sql("insert into person_grant select product, person from seat")  # quicker than the route
        analyze_tables()
        admin.sync(directory(SMALL, class_size))
        add_tools(admin)
    if are_statistics_current:
        analyze_tables()

    def call(method, path):
        return lambda admin: admin.ok(method, path)

    def rename_and_back(kind, name):
        def act(admin):
            admin.ok("POST", f"/{kind}/{name}/renames", {"name": "renamed"})
            admin.ok("POST", f"/{kind}/renamed/renames", {"name": name})
        return act

    lists = ["people", "groups", "groups/staff/members", "products", "products/mail/seats"]
    acts = {f"list {path}": call("GET", f"/{path}?limit=1000") for path in lists} | {
        "sync nothing": lambda admin: admin.sync(directory(SMALL, class_size)),
        "sync every class": lambda admin: admin.sync(directory(SMALL, 3, first=SMALL)),
        "rename a member of every class": rename_and_back("people", "head"),
        "rename staff": rename_and_back("groups", "staff"),
        "remove a member of every class": call("DELETE", "/people/head"),
        "remove every class": lambda admin: admin.sync(directory(0, 0)),
        "remove staff": call("DELETE", "/groups/staff"),
    }
    stored = sum(int(sql(f"select count(*) from {table}")) for table in LARGE_TABLES)
    overhead = reads_of(lambda admin: None)
    reads = {name: (reads_of(act) - overhead) // stored for name, act in acts.items() if name in (only or acts)}
    return {name: count for name, count in reads.items() if count > MOST_READS_PER_ROW}


skip_without_psql()
port = int(os.environ["PORT"])
os.environ["SQL_POOL"] = "3"  # Changes by hand then share one connection, and so its plans.
with server(port):  # This makes the tables.
    stop_autovacuum()

excess = {
    "empty classes": excess_reads(class_size=0, are_statistics_current=True),
    "new classes": excess_reads(class_size=2, are_statistics_current=False),
}

# A sync has connections of its own, which `use_the_largest` can't reach, so this keeps their plans.
keep_every_plan()
syncs = ["sync nothing", "sync every class", "remove every class"]
excess["every plan kept"] = excess_reads(class_size=2, are_statistics_current=False, only=syncs)
assert not any(excess.values()), excess
