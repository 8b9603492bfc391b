#!/usr/bin/env python3
"""Uses a second copy of the server during a sync of 140,000 people that takes minutes.

Each case needs empty data, so run them by hand, one at a time:
    stet build && DATA=$(mktemp -d) PROGRAM=tmp/main PORT=8090 kit/bin/with-database slow/long_sync.py CASE
"""
import os
import sys
import time
from concurrent.futures import ThreadPoolExecutor

sys.dont_write_bytecode = True
sys.path.append(os.path.join(os.path.dirname(__file__), "..", "test"))
from large import STAFF, start_sync, timed
from service import PASSWORD, Client, server

port = int(os.environ["PORT"])


def assigned():
    return sum(product["assigned"] for product in admin.pages("/products"))


def revocation():
    sync = start_sync(pool, admin, script, products=20)
    time.sleep(5)
    timed(admin, 204, "DELETE", f"/keys/{key['id']}")
    assert assigned() == 20 * len(STAFF)
    assert script.call("POST", "/reconcile", {"people": [], "groups": {}})[0] == 401
    sync.result()


def password():
    sync = start_sync(pool, admin, first, products=20)
    time.sleep(5)
    new = "a newer password"
    timed(admin, 200, "POST", "/password", {"old_password": PASSWORD, "new_password": new})
    sync.result()
    Client(admin.port).ok("POST", "/login", {"name": "root", "password": new})


def removal():
    with server(port + 2, "leaver") as leaver:
        sync = start_sync(pool, admin, leaver, products=20)
        time.sleep(5)
        timed(admin, 204, "POST", "/admins/removals", {"name": "leaver", "password": PASSWORD})

        # The sync was saved before the removal was answered, and nothing of theirs is taken after it.
        assert assigned() == 20 * len(STAFF)
        assert leaver.call("POST", "/people", {"name": "temp"})[0] == 401
        sync.result()


def purchases():
    admin.add_product("cad", 100)
    sync, made = start_sync(pool, admin, script, products=5), 0
    while not sync.done():
        timed(admin, 204, "POST", "/products/cad/purchases", {"seats": 1})
        made += 1
        time.sleep(1)
    sync.result()
    assert assigned() == 700_000
    assert admin.ok("GET", "/products/cad")["purchased"] == 100 + made
    assert [entry["seats"] for entry in admin.pages("/history", "product=cad")] == [100] + [1] * made


def grants():
    admin.add_product("cad", 100)
    temps = [f"temp{number:02}" for number in range(100)]
    for temp in temps:
        admin.ok("POST", "/people", {"name": temp})
    sync, made = start_sync(pool, admin, script, products=5), 0
    while not sync.done():
        timed(admin, 204, "PUT", f"/products/cad/people/{temps[made]}")
        made += 1
        time.sleep(3)
    sync.result()
    assert [seat["person"] for seat in admin.pages("/products/cad/seats")] == temps[:made]


def waiting():
    sync = start_sync(pool, admin, script, products=20)
    time.sleep(20)
    bought = [pool.submit(timed, admin, 204, "POST", "/products/tool0/purchases", {"seats": 1}) for _ in range(14)]
    time.sleep(3)
    assert timed(Client(admin.port), 200, "POST", "/login", {"name": "root", "password": PASSWORD}).seconds < 2
    for path in ["/groups", "/history"]:
        assert timed(admin, 200, "GET", path).seconds < 2
    for request in [sync] + bought:
        request.result()
    tool = admin.ok("GET", "/products/tool0")
    assert (tool["purchased"], tool["assigned"]) == (140_014, 140_000)


CASES = {case.__name__: case for case in [revocation, password, removal, purchases, grants, waiting]}
if len(sys.argv) != 2 or sys.argv[1] not in CASES:
    sys.exit(f"name one case: {', '.join(CASES)}")

with server(port) as first, server(port + 1) as admin, ThreadPoolExecutor(15) as pool:
    key = admin.ok("POST", "/keys", {"label": "nightly", "password": PASSWORD})
    script = Client(port, key["key"])
    CASES[sys.argv[1]]()
