#!/usr/bin/env python3
"""Uses a second copy of the server during a sync of 140,000 people that takes minutes.

Each case needs empty data, so run them by hand, one at a time:
    stet build && DATA=$(mktemp -d) PROGRAM=tmp/main PORT=8090 kit/bin/with-database slow/long_sync.py CASE
"""
import os
import sys
import time
from concurrent.futures import ThreadPoolExecutor

sys.dont_write_bytecode = True
sys.path.append(os.path.join(os.path.dirname(__file__), "..", "test"))
from service import PASSWORD, Client, server

port = int(os.environ["PORT"])
people = [f"p{number}@example.org" for number in range(140_000)]
directory = {"people": people, "groups": {"staff": people}}


def timed(client, method, path, body=None):
    """Returns the status and the seconds that it took."""
    began = time.monotonic()
    status, _ = client.call(method, path, body)
    seconds = time.monotonic() - began
    print(f"{seconds:7.2f} s  {status}  {method} {path[:40]}", flush=True)
    return status, seconds


def start_sync(syncer, products):
    admin.ok("POST", "/groups", {"name": "staff"})
    for number in range(products):
        admin.add_product(f"t{number}", len(people) + 10)
        admin.ok("PUT", f"/products/t{number}/groups/staff")
    plan = syncer.ok("POST", "/reconcile", directory)
    return pool.submit(lambda: timed(syncer, "POST", f"/sync?plan={plan['id']}", directory)[0])


def assigned():
    return sum(product["assigned"] for product in admin.pages("/products"))


def revocation():
    sync = start_sync(script, products=20)
    time.sleep(5)
    assert timed(admin, "DELETE", f"/keys/{key['id']}")[0] == 204
    assert assigned() == 20 * len(people) and sync.result() == 200
    assert script.call("POST", "/reconcile", {"people": [], "groups": {}})[0] == 401


def password():
    sync = start_sync(first, products=20)
    time.sleep(5)
    new = "a newer password"
    assert timed(admin, "POST", "/password", {"old_password": PASSWORD, "new_password": new})[0] == 200
    assert sync.result() == 200
    Client(admin.port).ok("POST", "/login", {"name": "root", "password": new})


def purchases():
    admin.add_product("cad", 100)
    sync, made = start_sync(script, products=5), 0
    while not sync.done():
        assert timed(admin, "POST", "/products/cad/purchases", {"seats": 1})[0] == 204
        made += 1
        time.sleep(1)
    assert sync.result() == 200 and assigned() == 700_000
    assert admin.ok("GET", "/products/cad")["purchased"] == 100 + made
    assert [entry["seats"] for entry in admin.pages("/history", "product=cad")] == [100] + [1] * made


def grants():
    admin.add_product("cad", 100)
    temps = [f"temp{number:02}" for number in range(100)]
    for temp in temps:
        admin.ok("POST", "/people", {"name": temp})
    sync, made = start_sync(script, products=5), 0
    while not sync.done():
        assert timed(admin, "PUT", f"/products/cad/people/{temps[made]}")[0] == 204
        made += 1
        time.sleep(3)
    assert sync.result() == 200
    assert [seat["person"] for seat in admin.pages("/products/cad/seats")] == temps[:made]


def waiting():
    sync = start_sync(script, products=20)
    time.sleep(20)
    bought = [pool.submit(timed, admin, "POST", "/products/t0/purchases", {"seats": 1}) for _ in range(14)]
    time.sleep(3)
    login = timed(Client(admin.port), "POST", "/login", {"name": "root", "password": PASSWORD})
    for status, seconds in [login, timed(admin, "GET", "/groups"), timed(admin, "GET", "/history")]:
        assert status == 200 and seconds < 2
    assert sync.result() == 200 and all(purchase.result()[0] == 204 for purchase in bought)
    t0 = admin.ok("GET", "/products/t0")
    assert (t0["purchased"], t0["assigned"]) == (140_024, 140_000)


CASES = {case.__name__: case for case in [revocation, password, purchases, grants, waiting]}
if len(sys.argv) != 2 or sys.argv[1] not in CASES:
    sys.exit(f"name one case: {', '.join(CASES)}")

with server(port) as first, server(port + 1) as admin, ThreadPoolExecutor(15) as pool:
    key = admin.ok("POST", "/keys", {"label": "nightly", "password": PASSWORD})
    script = Client(port, key["key"])
    CASES[sys.argv[1]]()
