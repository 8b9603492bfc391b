#!/usr/bin/env python3
"""Has two administrators remove each other at once, on two copies of the server."""
import os
import sys
from concurrent.futures import ThreadPoolExecutor

sys.dont_write_bytecode = True
from service import PASSWORD, Client, server

ROUNDS = 10
port = int(os.environ["PORT"])


def remove(admin, name):
    return admin.call("POST", "/admins/removals", {"name": name, "password": PASSWORD})[0]


def race(names):
    """Returns the name of the one who remains."""
    with server(port, names[0]) as first, server(port + 1, names[1]) as second:
        with ThreadPoolExecutor(2) as pool:
            statuses = list(pool.map(remove, [first, second], reversed(names)))
        # The loser gets 403 if they were removed just before their password was checked.
        assert sorted(statuses) in ([204, 401], [204, 403]), statuses

        survivor = names[statuses.index(204)]
        for name, admin in zip(names, [first, second]):
            expected = 200 if name == survivor else 401
            for copy in [port, port + 1]:
                assert Client(copy, admin.token).call("GET", "/admins")[0] == expected
                assert Client(copy).call("POST", "/login", {"name": name, "password": PASSWORD})[0] == expected
            if name == survivor:
                assert admin.ok("GET", "/admins") == {"items": [{"name": name}]}
        return survivor


survivor = race(["root", "second"])
for number in range(ROUNDS):
    survivor = race([survivor, f"newcomer{number}"])
