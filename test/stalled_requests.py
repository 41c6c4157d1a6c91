#!/usr/bin/env python3
"""Stalls a request on one copy of the built server, and changes what it has read through another. Each
check sets up all that it needs."""
from office import add_catalog, add_van, booking, open_job, pumps_aboard
from service import check_no_deadlocks, must, running, stalling


def overtake_a_slow_request():
    """A visit books the van's only pump, and is shown to have it aboard, while a request that began
    earlier is stalled. That one has seen the pump as free, and mustn't get it or its place in line."""
    add_catalog(["pump"])
    pump = {"pump": 1}
    for rival in ["booking", "move", "unload", "handoff", "fitting"]:
        van, other = add_van(rival), add_van(f"beside {rival}")
        elsewhere, slow, quick = open_job(other), open_job(van), open_job(van)
        must(*booking(elsewhere, pump))
        must("POST", f"/vans/{van}/loads", {"parts": pump})
        *request, expected = {
            "booking": (*booking(slow, pump), 204),
            "move": ("PUT", f"/jobs/{elsewhere}/van", {"van_id": van}, 204),
            "unload": ("POST", f"/vans/{van}/unloads", {"parts": pump}, 409),
            "handoff": ("POST", f"/vans/{van}/handoffs", {"to_van_id": other, "parts": pump}, 409),
            "fitting": ("POST", f"/jobs/{slow}/fittings", {"parts": pump}, 409),
        }[rival]

        rows = f"stock, job where stock.van_id = {van} and job.id in ({elsewhere}, {slow})"
        with stalling(rows, *request) as stalled:
            must(*booking(quick, pump))
            assert pumps_aboard(quick) == 1
        assert (stalled.result()[0], pumps_aboard(quick)) == (expected, 1), (rival, stalled.result())


def make_a_van_short_during_a_slow_send():
    """The move has found that the new van lacks nothing, and is stalled while that changes."""
    add_catalog(["pump"])
    pump = {"pump": 1}
    for rival in ["booking", "move", "count"]:
        giver, taker = add_van("giver"), add_van("taker")
        slow, other = open_job(giver), open_job(add_van("third") if rival == "move" else taker)
        must("POST", f"/vans/{giver}/loads", {"parts": pump})
        must(*booking(slow, pump))
        if rival == "count":
            must("POST", f"/vans/{taker}/loads", {"parts": pump})
        if rival != "booking":
            must(*booking(other, pump))
        request = {
            "booking": booking(other, pump),
            "move": ("PUT", f"/jobs/{other}/van", {"van_id": taker}),
            "count": ("POST", f"/vans/{taker}/counts", {"parts": {"pump": 0}}),
        }[rival]

        sending = ("PUT", f"/jobs/{slow}/van", {"van_id": taker, "with_parts": True})
        with stalling(f"stock where van_id = {giver}", *sending) as stalled:
            must(*request)
        status, reply = stalled.result()
        assert status == 409 and reply["code"] == "van_short", (rival, status, reply)
        assert pumps_aboard(slow) == 1


def fill_a_van_during_a_slow_move():
    """The move has found room, or no limit at all, and is stalled while another job fills the van."""
    add_catalog([])
    for limit_at_first in [1, None]:
        van, slow = add_van("filling"), open_job(None)
        must("PUT", f"/vans/{van}/limit", {"max_jobs": limit_at_first})
        with stalling(f"job where id = {slow}", "PUT", f"/jobs/{slow}/van", {"van_id": van}) as stalled:
            if limit_at_first is None:
                must("PUT", f"/vans/{van}/limit", {"max_jobs": 1})
            open_job(van)
        status, reply = stalled.result()
        assert status == 409 and reply["code"] == "van_full", (limit_at_first, status, reply)


with running(copies=2):
    overtake_a_slow_request()
    make_a_van_short_during_a_slow_send()
    fill_a_van_during_a_slow_move()

check_no_deadlocks()
