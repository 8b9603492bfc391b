#!/usr/bin/env python3
"""Checks that taking people out of a large group costs about what putting them in does.

Postgres may keep one plan for a statement, whatever its values, and choose it by statistics that are
out of date. So this makes it keep every plan, and tries statistics of each kind. A plan that compares
each row with each name reads no more rows than a good one, so lopsided.py wouldn't see it.
"""
import os
import sys
import time

sys.dont_write_bytecode = True
from postgres import analyze_tables, empty_tables, keep_every_plan, skip_without_psql, sql, stop_autovacuum
from service import server

STAFF = 40_000
MOST_TIMES_SLOWER = 2


def directory(size, team_size):
    people = [f"person{number}@example.org" for number in range(size)]
    teams = {f"team{first}": people[first:first + team_size] for first in range(0, size, team_size)}
    return {"people": people, "groups": {"staff": people} | teams}


def seconds_to_sync(admin, exported):
    began = time.monotonic()
    admin.sync(exported)
    return time.monotonic() - began


def grant_mail_to_first(count):
    """Only those who stay get it. The library frees many seats by a statement that it doesn't prepare,
    so making Postgres keep a plan for that one would show a delay that can't happen."""
    for table in ["person_grant", "seat"]:  # This is quicker than the route.
        sql(f"""insert into {table} select 'mail', 'person' || number || '@example.org'
            from generate_series(0, {count - 1}) number on conflict do nothing""")


def slowdown(team_size, analyzed_at):
    """Returns how many times longer it takes to remove half of the staff than to add them all."""
    empty_tables()
    with server(port) as admin:
        admin.add_product("mail", STAFF)
        for size in [10, STAFF]:
            growing = seconds_to_sync(admin, directory(size, team_size))
            grant_mail_to_first(size // 2)
            if size == analyzed_at:
                analyze_tables()
                admin.sync(directory(size - 1, team_size))
        return seconds_to_sync(admin, directory(STAFF // 2, team_size)) / growing


skip_without_psql()
port = int(os.environ["PORT"])
keep_every_plan()
with server(port):  # This makes the tables.
    stop_autovacuum()

slowdowns = {
    "never analyzed": slowdown(team_size=100, analyzed_at=None),
    "analyzed as a pilot": slowdown(team_size=2, analyzed_at=10),
    "analyzed with many small groups": slowdown(team_size=5, analyzed_at=STAFF),
}
print(slowdowns)
assert max(slowdowns.values()) < MOST_TIMES_SLOWER, slowdowns
