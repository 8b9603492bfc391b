"""Times requests, and sets up the large sync that several of these scripts share."""
import collections
import time

STAFF = [f"person.{number}@ict.example.org" for number in range(140_000)]

Timed = collections.namedtuple("Timed", "body seconds")


def timed(client, expected_status, method, path, body=None):
    began = time.monotonic()
    status, reply = client.call(method, path, body)
    seconds = time.monotonic() - began
    print(f"{seconds:8.3f} s  {status}  {method} {path[:100]}", flush=True)
    assert status == expected_status, reply
    return Timed(reply, seconds)


def apply(syncer, plan, directory):
    applied = timed(syncer, 200, "POST", f"/sync?plan={plan['id']}", directory)
    assert applied.body == plan
    return applied


def start_sync(pool, admin, syncer, products):
    """Grants that many products to staff, and starts the sync that fills it. They're tool0, tool1 and so on.

    The future's `result` raises unless the sync got 200 and made its plan's changes.
    """
    admin.ok("POST", "/groups", {"name": "staff"})
    for number in range(products):
        admin.add_product(f"tool{number}", len(STAFF))
        admin.ok("PUT", f"/products/tool{number}/groups/staff")
    directory = {"people": STAFF, "groups": {"staff": STAFF}}
    return pool.submit(apply, syncer, syncer.ok("POST", "/reconcile", directory), directory)
