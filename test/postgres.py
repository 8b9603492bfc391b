"""Reaches the script's database directly, through psql."""
import contextlib
import os
import shutil
import subprocess
import sys
import time

TABLES = ["person", "staff_group", "membership", "product", "purchase", "person_grant", "group_grant", "seat"]


def skip(reason):
    with open(os.environ["SKIP_FILE"], "w") as file:
        file.write(reason)
    sys.exit()


def skip_without_psql():
    if not shutil.which("psql"):
        skip("psql isn't on the PATH")


def psql(*arguments):
    return ["psql", "-XAtq", "-v", "ON_ERROR_STOP=1", os.environ["DATABASE_URL"], *arguments]


def sql(statement):
    return subprocess.run(psql("-c", statement), check=True, stdout=subprocess.PIPE, text=True).stdout.strip()


def drop_everything():
    sql("set client_min_messages = warning; drop schema public cascade; create schema public")


# Locks


@contextlib.contextmanager
def locked(statement):
    """Holds the locks that this statement takes until the block ends."""
    holder = subprocess.Popen(psql(), stdin=subprocess.PIPE, stdout=subprocess.PIPE, bufsize=0)
    try:
        holder.stdin.write(f"begin; {statement}; select 'locked';\n".encode())
        assert b"locked\n" in holder.stdout, statement  # This reads only as far as that line.
        yield
    finally:
        holder.communicate()


def count_locks(condition):
    """The condition is on pg_locks. Other scripts' databases are left out."""
    return int(sql(f"""select count(*) from pg_locks join pg_stat_activity using (pid)
        where datname = current_database() and {condition}"""))


def wait_for_locks(condition, count=1):
    while count_locks(condition) < count:
        time.sleep(0.02)


# Statistics and plans


def empty_tables():
    sql(f"truncate {', '.join(TABLES)}")


def analyze_tables():
    sql(f"analyze {', '.join(TABLES)}")


def stop_autovacuum(tables=TABLES):
    """Their statistics then only change when the script says so."""
    for table in tables:
        sql(f"alter table {table} set (autovacuum_enabled = off)")


def keep_every_plan():
    """Later connections use one plan for each statement, whatever its values."""
    sql(f"alter database \"{sql('select current_database()')}\" set plan_cache_mode = force_generic_plan")
