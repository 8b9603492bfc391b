#!/usr/bin/env python3
"""Sends a directory that nearly fills a request, and then changes a product and renames a group that all of it has."""
import json
import os
import sys

sys.dont_write_bytecode = True
from service import PASSWORD, Client, server

MAX_BODY = 16 << 20
STAFF = 140_000


def directory(first):
    people = [f"person.{number}@ict.example.org" for number in range(first, first + STAFF)]
    groups = {"staff": people}
    for number, person in enumerate(people, first):
        groups.setdefault(f"department-{number % 500}", []).append(person)
    return {"people": people, "groups": groups}


assert 0.75 * MAX_BODY < len(json.dumps(directory(0))) < MAX_BODY

with server(int(os.environ["PORT"])) as admin:
    admin.sync(directory(0))
    admin.add_product("mail", STAFF)
    admin.ok("PUT", "/products/mail/groups/staff")

    admin.ok("POST", "/people", {"name": "temp"})
    assert admin.call("PUT", "/groups/staff/members/temp")[1]["code"] == "not_enough_seats"

    script = Client(admin.port, admin.ok("POST", "/keys", {"label": "nightly", "password": PASSWORD})["key"])
    too_many_leave = directory(STAFF // 10 + 1)
    plan = script.ok("POST", "/reconcile", too_many_leave)
    assert script.call("POST", f"/sync?plan={plan['id']}", too_many_leave)[1]["code"] == "needs_administrator"

    [changes] = script.sync(directory(1000))["products"]
    assert len(changes["taken"]) == len(changes["freed"]) == 1000
    assert admin.ok("GET", "/products/mail")["assigned"] == STAFF

    renamed = directory(1000)
    renamed["groups"]["all-staff"] = everyone = renamed["groups"].pop("staff")
    assert admin.call("POST", "/groups/staff/renames", {"name": "all-staff"})[0] == 204
    assert {member["name"] for member in admin.pages("/groups/all-staff/members", "limit=1000")} == set(everyone)

    assert admin.call("POST", f"/people/{everyone[0]}/renames", {"name": "ann.lee"})[0] == 204
    renamed = json.loads(json.dumps(renamed).replace(f'"{everyone[0]}"', '"ann.lee"'))
    plan = script.ok("POST", "/reconcile", renamed)
    assert plan["products"] == plan["directory"]["members"] == []
    mail = admin.ok("GET", "/products/mail")
    assert mail["assigned"] == STAFF and mail["groups"] == ["all-staff"]

    admin.ok("DELETE", "/groups/all-staff")
    assert admin.ok("GET", "/products/mail")["assigned"] == 0
