#!/usr/bin/env python3
"""Races two copies of the server, on one database, for a product's seats."""
import os
import sys
from concurrent.futures import ThreadPoolExecutor

sys.dont_write_bytecode = True
from service import server

port = int(os.environ["PORT"])
people = [f"person{number}" for number in range(40)]

with server(port) as first, server(port + 1) as second:
    first.sync({"people": people, "groups": {"art": []}})
    first.add_product("cad", 25)
    first.ok("PUT", "/products/cad/groups/art")

    def ask(number):
        copy = (first, second)[number % 2]
        route = ("/groups/art/members", "/products/cad/people")[number // 2 % 2]
        return copy.call("PUT", f"{route}/{people[number]}")[0]

    with ThreadPoolExecutor(len(people)) as pool:
        statuses = list(pool.map(ask, range(len(people))))

    assert sorted(statuses) == [204] * 25 + [409] * 15, statuses
    holders = {seat["person"] for seat in second.ok("GET", "/products/cad/seats")["items"]}
    assert holders == {person for person, status in zip(people, statuses) if status == 204}
    members = {member["name"] for member in second.ok("GET", "/groups/art/members")["items"]}
    assert members <= holders
