#!/usr/bin/env python3
"""Ends tokens while their owners are using them, with two copies of the built server on one database."""
import threading
from concurrent.futures import ThreadPoolExecutor

from service import call, must, running


def hire(role):
    """Returns the path of a new account's token, and that token."""
    account = must("POST", "/accounts", {"name": role, "role": role})["id"]
    path = f"/accounts/{account}/token"
    return path, must("POST", path)["token"]


def end_a_token_that_keeps_being_renewed(copy):
    path, token = hire("manager")
    tokens, has_renewed, is_ended = [token], threading.Event(), threading.Event()

    def keep_renewing():
        while not is_ended.is_set():
            status, reply = call("POST", path, copy=copy, token=tokens[-1])
            if status == 401:
                return
            assert status == 201, (status, reply)
            tokens.append(reply["token"])
            has_renewed.set()

    with ThreadPoolExecutor(1) as pool:
        renewing = pool.submit(keep_renewing)
        try:
            assert has_renewed.wait(30)
            assert call("DELETE", path)[0] == 204
        finally:
            is_ended.set()
        renewing.result()
    assert all(call("GET", "/vans", token=token)[0] == 401 for token in tokens), "a token still works"


with running(copies=2):
    for attempt in range(50):
        end_a_token_that_keeps_being_renewed(copy=attempt % 2)
