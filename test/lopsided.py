#!/usr/bin/env python3
"""Counts the rows that Postgres reads when one group and one product dwarf the rest.

Its statistics then say that any group or product has most of the rows, so it may scan a whole table
for each of them. A count shows that at a size where a timing wouldn't.
"""
import os
import shutil
import subprocess
import sys
import time

sys.dont_write_bytecode = True
from service import server

STAFF = 4000
SMALL = 300  # how many small groups there are, and how many small products
MOST_READS_PER_ROW = 20
TABLES = "person staff_group membership product purchase person_grant group_grant seat".split()


def sql(statement):
    command = ["psql", "-XAtq", os.environ["DATABASE_URL"], "-c", statement]
    return subprocess.run(command, check=True, stdout=subprocess.PIPE, text=True).stdout.strip()


def rows_read():
    """Waits for the server's connections to end, since that's when their counts are complete."""
    others = """select count(*) from pg_stat_activity where datname = current_database()
        and backend_type = 'client backend' and pid <> pg_backend_pid()"""
    while sql(others) != "0":
        time.sleep(0.02)
    return int(sql("""select (select sum(seq_tup_read) from pg_stat_user_tables)
        + (select sum(idx_tup_read) from pg_stat_user_indexes)"""))


def reads_per_row(act):
    stored = int(sql("select " + " + ".join(f"(select count(*) from {table})" for table in TABLES)))
    before = rows_read()
    with server(port) as admin:
        act(admin)
    return (rows_read() - before) // stored


if not shutil.which("psql"):
    with open(os.environ["SKIP_FILE"], "w") as reason:
        reason.write("psql isn't on the PATH")
    sys.exit()

port = int(os.environ["PORT"])
people = [f"person{number}" for number in range(STAFF)]
directory = {"people": people, "groups": {"staff": people} | {f"class{n}": [] for n in range(SMALL)}}

with server(port) as admin:
    admin.sync(directory)
    admin.add_product("mail", STAFF)
    admin.ok("PUT", "/products/mail/groups/staff")
    for number in range(SMALL):
        admin.add_product(f"tool{number}", 5)

sql("analyze " + ", ".join(TABLES))
reads = {
    "reconcile": reads_per_row(lambda admin: admin.ok("POST", "/reconcile", directory)),
    "list products": reads_per_row(lambda admin: admin.ok("GET", "/products?limit=1000")),
}
assert max(reads.values()) <= MOST_READS_PER_ROW, reads
