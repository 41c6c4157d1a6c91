#!/usr/bin/env python3
"""Ends tokens while their owners are using them, with two copies of the built server on one database."""
import threading
from concurrent.futures import ThreadPoolExecutor

from service import call, check_no_deadlocks, must, run_sql, running, stalling, wait_until_stalled


def hire(role):
    """Returns the path of a new account's token, and that token."""
    account = must("POST", "/accounts", {"name": role, "role": role})["id"]
    path = f"/accounts/{account}/token"
    return path, must("POST", path)["token"]


def end_a_token_that_keeps_being_renewed(copy):
    path, token = hire("manager")
    tokens, has_renewed, is_ended = [token], threading.Event(), threading.Event()

    def keep_renewing():
        while not is_ended.is_set():
            status, reply = call("POST", path, copy=copy, token=tokens[-1])
            if status == 401:
                return
            assert status == 201, (status, reply)
            tokens.append(reply["token"])
            has_renewed.set()

    with ThreadPoolExecutor(1) as pool:
        renewing = pool.submit(keep_renewing)
        try:
            assert has_renewed.wait(30)
            assert call("DELETE", path)[0] == 204
        finally:
            is_ended.set()
        renewing.result()
    assert all(call("GET", "/vans", token=token)[0] == 401 for token in tokens), "a token still works"


def end_a_token_during_a_slow_write(method):
    """The write has been let in on the other copy, so the manager isn't answered until it's saved."""
    path, token = hire("dispatcher")
    van = must("POST", "/vans", {"name": "Van"})["id"]
    with ThreadPoolExecutor(1) as pool:
        with stalling(f"van where id = {van}", "PUT", f"/vans/{van}/duty", {"on_duty": False}, token) as write:
            ending = pool.submit(must, method, path)
            wait_until_stalled(requests=2)

            # Nobody else has to wait.
            assert call("POST", "/vans", {"name": "Van"}, token=hire("dispatcher")[1])[0] == 201
            assert not ending.done()
        assert write.result()[0] == 204
        ending.result()


def end_a_token_during_a_flood():
    """The writes are slowed so that some are always under way, which mustn't keep the manager out."""
    path, token = hire("dispatcher")
    run_sql("""
        create function dawdle() returns trigger language plpgsql as
          $$ begin perform pg_sleep(random() / 10); return new; end $$;
        create trigger dawdle before insert on van for each row execute function dawdle()""")
    writers = 12
    has_written, is_ended = threading.Barrier(writers + 1), threading.Event()

    def write(copy):
        return call("POST", "/vans", {"name": "Flood"}, copy=copy, token=token)[0]

    def keep_writing(copy):
        assert write(copy) == 201
        has_written.wait(60)
        while not is_ended.is_set():
            assert write(copy) in (201, 401)

    with ThreadPoolExecutor(writers) as pool:
        flood = [pool.submit(keep_writing, n % 2) for n in range(writers)]
        try:
            has_written.wait(60)
            must("DELETE", path)
            when_told = run_sql("select count(*) from van")
        finally:
            is_ended.set()
        for writer in flood:
            writer.result()
    assert run_sql("select count(*) from van") == when_told


def race_for_tokens():
    """Two managers end each other's tokens, and then one sends several replacements of their own."""
    (anns_path, ann), (bos_path, bo), (cys_path, cy) = (hire("manager") for _ in range(3))
    with ThreadPoolExecutor(4) as pool:
        duel = pool.map(lambda n: call("DELETE", [anns_path, bos_path][n], copy=n, token=[bo, ann][n]), range(2))
        assert sorted(status for status, _ in duel) == [204, 401]
        renewals = pool.map(lambda n: call("POST", cys_path, copy=n % 2, token=cy), range(4))
        assert sorted(status for status, _ in renewals) == [201, 401, 401, 401]


with running(copies=2):
    for attempt in range(50):
        end_a_token_that_keeps_being_renewed(copy=attempt % 2)
        race_for_tokens()
    for ending_method in ["DELETE", "POST"]:
        end_a_token_during_a_slow_write(ending_method)
    end_a_token_during_a_flood()

check_no_deadlocks()
