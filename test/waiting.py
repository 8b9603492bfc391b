#!/usr/bin/env python3
"""Stalls a sync, and checks who waits for it and who doesn't.

Postgres's lock timeouts don't follow the simulated clock, so the scenes in src/scenes/ can't see these.
"""
import contextlib
import os
import sys
import time
from concurrent.futures import ThreadPoolExecutor, as_completed, wait

sys.dont_write_bytecode = True
from postgres import count_locks, drop_everything, locked, skip_without_psql, sql, wait_for_locks
from service import PASSWORD, Client, server

MOST_WAITING = 100  # on each copy (README.md)
PROMPT = 10  # seconds. A stall outlasts any limit, so this one can allow for a slow machine.
LOGIN = {"name": "root", "password": PASSWORD}
NEW_KEY = {"label": "nightly", "password": PASSWORD}
OLD = {"people": ["ann", "bo"], "groups": {"art": ["ann", "bo"]}}
NEW = {"people": ["ann", "cy", "di"], "groups": {"art": ["ann", "cy", "di"], "math": []}}


def wait_until_settled():
    """Waits until the changes have stopped trying, and only the sync is waiting for a row."""
    deadline, quiet = time.monotonic() + 60, 0
    while quiet < 20:
        assert time.monotonic() < deadline
        quiet = quiet + 1 if count_locks("not granted and locktype <> 'advisory'") == 1 else 0
        time.sleep(0.05)


@contextlib.contextmanager
def stalled_sync(syncer):
    """The sync has saved its people, groups and seats, and can't remove bo until the block ends."""
    plan = syncer.ok("POST", "/reconcile", NEW)
    with locked("select name from person where name = 'bo' for key share"):
        sync = send(syncer, "POST", f"/sync?plan={plan['id']}", NEW)
        wait_for_locks("not granted")
        yield
        assert not sync.done()
    assert sync.result() == 200


def before_insert(table, condition, call):
    sql(f"""create function act() returns trigger language plpgsql as $$begin perform {call}; return new; end$$;
        create trigger act before insert on {table} for each row when ({condition}) execute function act()""")


def send(client, *request):
    return pool.submit(lambda: client.call(*request)[0])


def new_session():
    return Client(admin.port, Client(admin.port).ok("POST", "/login", LOGIN)["token"])


def buying(product):
    return "POST", f"/products/{product}/purchases", {"seats": 1}


def purchased(product):
    """Returns the product's total, which the history has to agree with."""
    total = admin.ok("GET", f"/products/{product}")["purchased"]
    entries = admin.pages("/history", f"product={product}")
    assert total == sum(entry["seats"] for entry in entries if entry["event"] == "bought")
    return total


def expect_prompt(client, *request):
    assert send(client, *request).result(timeout=PROMPT) < 300, request


def expect_prompt_service():
    for copy in [first, admin]:
        expect_prompt(Client(copy.port), "POST", "/login", LOGIN)
        for path in ["/groups", "/history", "/people/ann"]:
            expect_prompt(copy, "GET", path)


def purchases_leave_logins_and_reads_prompt():
    with stalled_sync(script):
        bought = [send(admin, *buying("cad")) for _ in range(14)]
        time.sleep(1)
        expect_prompt_service()
    assert [purchase.result() for purchase in bought] == [204] * 14 and purchased("cad") == 17


def each_kind_of_change_gets_the_answer_from_after_the_sync():
    expected = [
        (409, "POST", "/people", {"name": "cy"}),
        (404, "DELETE", "/people/bo"),
        (409, "POST", "/people/temp/renames", {"name": "di"}),
        (409, "POST", "/groups", {"name": "math"}),
        (409, "POST", "/groups/club/renames", {"name": "math"}),
        (409, "PUT", "/groups/art/members/temp"),
        (404, "DELETE", "/groups/art/members/bo"),
        (409, "POST", "/products/cad/retirements", {"seats": 1}),
        (409, "PUT", "/products/cad/people/temp"),
        (404, "DELETE", "/products/cad/people/bo"),
        (204, "PUT", "/products/cad/groups/club"),
        (204, "DELETE", "/products/cad/groups/club"),
    ]
    sql("create sequence tries")
    before_insert("seat", "new.person = 'di'", "nextval('tries')")
    with stalled_sync(script):
        # Along with the others, this sets the sync back, which mustn't let them in before it.
        expect_prompt(admin, *buying("paint"))
        sent = [send(copy, *request) for copy in [first, admin] for _, *request in expected]
        time.sleep(1)
        expect_prompt_service()
        wait_until_settled()
        expect_prompt(admin, "PUT", "/products/paint/people/temp")
        assert not any(change.done() for change in sent)
    assert [change.result() for change in sent] == [status for status, *_ in expected] * 2
    assert sql("select last_value from tries") == "2"


def only_so_many_wait_and_each_is_saved_once():
    with stalled_sync(script):
        repeats = [send(first, *buying("cad"), {"idempotency-key": "order 7"}) for _ in range(3)]
        bought = [send(admin, *buying("cad")) for _ in range(MOST_WAITING + 5)]
        expect_prompt_service()
        answers = as_completed(bought, timeout=60)
        assert [next(answers).result() for _ in range(5)] == [503] * 5
        expect_prompt_service()
        expect_prompt(admin, *buying("paint"))
        assert len(wait(bought + repeats, timeout=1).done) == 5
    assert sorted(purchase.result() for purchase in bought) == [204] * MOST_WAITING + [503] * 5
    assert [repeat.result() for repeat in repeats] == [204] * 3
    assert purchased("cad") == 3 + MOST_WAITING + 1


def one_more_than_may_wait_is_told_why():
    with stalled_sync(script):
        bought = [pool.submit(admin.call, *buying("cad")) for _ in range(MOST_WAITING + 1)]
        status, refusal = next(as_completed(bought, timeout=60)).result()
        assert (status, refusal["code"]) == (503, "too_many_waiting")
    assert sorted(purchase.result()[0] for purchase in bought) == [204] * MOST_WAITING + [503]
    assert purchased("cad") == 3 + MOST_WAITING


def a_change_that_another_holds_up_waits_only_for_that():
    before_insert("purchase", "new.seats = 7", "pg_sleep(3)")
    with stalled_sync(script):
        slow = send(first, "POST", "/products/paint/purchases", {"seats": 7})
        time.sleep(0.5)
        bought = [send(admin, *buying("paint")) for _ in range(14)]
        assert [purchase.result(timeout=60) for purchase in [slow] + bought] == [204] * 15
    assert purchased("paint") == 1 + 7 + 14


def a_change_that_is_held_up_as_it_commits_is_saved_once():
    with stalled_sync(script):
        with locked("select pg_advisory_xact_lock(hashtextextended('public history', 0))"):
            bought = send(admin, *buying("paint"))
            assert not wait([bought], timeout=1).done
    assert bought.result() == 204 and purchased("paint") == 2


def with_no_sync_a_change_waits_for_a_lock_as_long_as_it_takes():
    with locked("select 1 from product where name = 'cad' for update"):
        bought = [send(admin, *buying("cad")) for _ in range(MOST_WAITING + 5)]
        assert not wait(bought, timeout=1).done
    assert [purchase.result() for purchase in bought] == [204] * len(bought)


def changes_behind_a_logout_leave_logins_prompt_and_save_nothing():
    leaving = new_session()
    with stalled_sync(leaving):
        logout = send(leaving, "POST", "/logout")
        wait_for_locks("not granted", count=2)
        sent = [send(leaving, *buying("paint")) for _ in range(20)]
        sent += [send(leaving, "POST", "/keys", NEW_KEY) for _ in range(8)]
        time.sleep(2)
        expect_prompt_service()
    assert logout.result() == 204 and {change.result() for change in sent} == {401}
    assert purchased("paint") == 1


def a_waiting_change_or_sync_saves_nothing_once_its_caller_is_gone():
    leaving = new_session()
    stolen = admin.ok("POST", "/keys", NEW_KEY)
    with stalled_sync(script):
        sent = [send(leaving, *buying("cad"))]
        for copy in [first, admin] * 15:
            sent.append(send(Client(copy.port, stolen["key"]), "POST", "/sync?plan=any", OLD))
        time.sleep(2)
        expect_prompt_service()
        expect_prompt(leaving, "POST", "/logout")
        expect_prompt(admin, "DELETE", f"/keys/{stolen['id']}")
    assert {change.result() for change in sent} == {401} and purchased("cad") == 3


skip_without_psql()
port = int(os.environ["PORT"])
for case in [
    purchases_leave_logins_and_reads_prompt,
    each_kind_of_change_gets_the_answer_from_after_the_sync,
    only_so_many_wait_and_each_is_saved_once,
    one_more_than_may_wait_is_told_why,
    a_change_that_another_holds_up_waits_only_for_that,
    a_change_that_is_held_up_as_it_commits_is_saved_once,
    with_no_sync_a_change_waits_for_a_lock_as_long_as_it_takes,
    changes_behind_a_logout_leave_logins_prompt_and_save_nothing,
    a_waiting_change_or_sync_saves_nothing_once_its_caller_is_gone,
]:
    print(case.__name__, flush=True)
    drop_everything()
    with ThreadPoolExecutor(2 * MOST_WAITING) as pool, server(port) as first, server(port + 1) as admin:
        script = Client(port, admin.ok("POST", "/keys", NEW_KEY)["key"])
        script.sync(OLD)
        admin.ok("POST", "/people", {"name": "temp"})
        admin.ok("POST", "/groups", {"name": "club"})
        admin.add_product("paint", 1)
        admin.add_product("cad", 3)
        admin.ok("PUT", "/products/cad/groups/art")
        case()
