#!/usr/bin/env python3
"""Has two administrators, on two copies of the server, rename different people to one name at once."""
import os
import sys
from concurrent.futures import ThreadPoolExecutor

sys.dont_write_bytecode = True
from service import server

ROUNDS = 20
port = int(os.environ["PORT"])
people = ["cyd", "di"]

with server(port) as first, server(port + 1, "second") as second, ThreadPoolExecutor(2) as pool:
    first.sync({"people": people, "groups": {"platform": people}})

    def rename_to_sam(admin, person):
        return admin.call("POST", f"/people/{person}/renames", {"name": "sam"})

    for number in range(ROUNDS):
        # From here on, they also wait for one product's lock.
        if number == ROUNDS // 2:
            first.add_product("cad", 2)
            first.ok("PUT", "/products/cad/groups/platform")

        replies = list(pool.map(rename_to_sam, [first, second], people))
        statuses = [status for status, _ in replies]
        assert sorted(statuses) == [204, 409], replies
        winner, loser = statuses.index(204), statuses.index(409)
        assert replies[loser][1]["code"] == "name_taken"

        expected = [people[loser], "sam"]
        assert [member["name"] for member in second.pages("/groups/platform/members")] == expected
        if number >= ROUNDS // 2:
            assert [seat["person"] for seat in second.pages("/products/cad/seats")] == expected
        first.ok("POST", "/people/sam/renames", {"name": people[winner]})
