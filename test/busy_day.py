#!/usr/bin/env python3
"""Runs two copies of the built server on one database. Technicians race each other on both, and
then the largest request that fits goes through each route that takes parts."""
import random
from collections import Counter
from concurrent.futures import ThreadPoolExecutor

from office import add_catalog, add_van, booking, open_job, opening, pumps_aboard
from service import call, check_no_deadlocks, must, running, stalling


def race_handoffs():
    """Each van has five pumps, and two of them are held."""
    add_catalog(["pump"])
    vans = [add_van(f"van {n}") for n in range(6)]
    for van in vans:
        must("POST", f"/vans/{van}/loads", {"parts": {"pump": 5}})
        must(*booking(open_job(van), {"pump": 2}))

    def hand_off(seed):
        chance = random.Random(seed)
        (giver, taker), quantity = chance.sample(vans, 2), chance.randint(1, 3)
        body = {"to_van_id": taker, "parts": {"pump": quantity}}
        status, reply = call("POST", f"/vans/{giver}/handoffs", body, copy=seed % 2)
        assert status == 201 or (status, reply.get("code")) == (409, "not_free"), (status, reply)
        return giver, taker, quantity if status == 201 else 0

    expected = Counter({van: 5 for van in vans})
    with ThreadPoolExecutor(8) as pool:
        handoffs = list(pool.map(hand_off, range(400)))
    assert sum(1 for _, _, quantity in handoffs if quantity) > 50
    for giver, taker, quantity in handoffs:
        expected[giver] -= quantity
        expected[taker] += quantity
    for van in vans:
        level = must("GET", f"/vans/{van}/stock")["parts"]["pump"]
        assert level == {"on_hand": expected[van], "held": 2, "free": expected[van] - 2, "short": 0}


def race_every_movement():
    """Each request lists the same parts in an order of its own, and has a job of its own."""
    codes = ["belt", "hose", "seal", "valve"]
    add_catalog(codes)
    vans = [add_van(f"busy {n}") for n in range(3)]
    for van in vans:
        must("POST", f"/vans/{van}/loads", {"parts": dict.fromkeys(codes, 1000)})

    def move(seed):
        chance = random.Random(seed)
        van, other = chance.sample(vans, 2)
        listed = chance.sample(codes, len(codes))
        body = {"parts": dict.fromkeys(listed, 1)}
        kind = chance.choice(["loads", "unloads", "handoffs", "counts", "fittings"])
        paths = [f"/vans/{van}/{kind}"]
        if kind == "handoffs":
            body["to_van_id"] = other
        elif kind == "counts":
            body = {"parts": {code: chance.randint(900, 1100) for code in listed}}
        elif kind == "fittings":
            job = open_job(van)
            paths = [f"/jobs/{job}/fittings", f"/jobs/{job}/removals"]
        for path in paths:
            status, reply = call("POST", path, body, copy=seed % 2)
            assert status == 201, (path, status, reply)

    with ThreadPoolExecutor(4) as pool:
        list(pool.map(move, range(200)))


def race_sent_jobs():
    """Each job's visit has all of its parts aboard, and keeps them wherever it's sent as they're fitted.
    No visit books a belt, so fitting one locks the job and its holds, but none of the stock that's sent."""
    add_catalog(["belt", "pump", "seal"])
    vans = [add_van(f"sending {n}") for n in range(3)]
    booked, jobs = {"pump": 100, "seal": 100}, []
    for van in vans * 2:
        jobs.append(open_job(van))
        must("POST", f"/vans/{van}/loads", {"parts": {"belt": 100, **booked}})
        must("POST", f"/jobs/{jobs[-1]}/fittings", {"parts": {"belt": 50}})
        must(*booking(jobs[-1], booked))

    def act(seed):
        chance = random.Random(seed)
        job = chance.choice(jobs)
        *request, expected = chance.choice([
            ("PUT", f"/jobs/{job}/van", {"van_id": chance.choice(vans), "with_parts": True}, 204),
            ("POST", f"/jobs/{job}/fittings", {"parts": {chance.choice(list(booked)): 1}}, 201),
            ("POST", f"/jobs/{job}/{chance.choice(['fittings', 'removals'])}", {"parts": {"belt": 1}}, 201),
        ])
        status, reply = call(*request, copy=seed % 2)
        assert status == expected, (request, status, reply)

    with ThreadPoolExecutor(4) as pool:
        list(pool.map(act, range(300)))
    for van in vans:
        on_van = must("GET", f"/jobs?van_id={van}")["items"]
        left = {part: sum(booked[part] - job["parts"].get(part, 0) for job in on_van) for part in booked}
        levels = {part: {"on_hand": n, "held": n, "free": 0, "short": 0} for part, n in left.items() if n}
        shown = must("GET", f"/vans/{van}/stock")["parts"]
        assert {part: level for part, level in shown.items() if part in booked} == levels


def overtake_a_slow_request():
    """A visit books the van's only pump, and is shown to have it aboard, while a request that began
    earlier is stalled. That one has seen the pump as free, and mustn't get it or its place in line."""
    add_catalog(["pump"])
    pump = {"pump": 1}
    for rival in ["booking", "move", "unload", "handoff", "fitting"]:
        van, other = add_van(rival), add_van(f"beside {rival}")
        elsewhere, slow, quick = open_job(other), open_job(van), open_job(van)
        must(*booking(elsewhere, pump))
        must("POST", f"/vans/{van}/loads", {"parts": pump})
        *request, expected = {
            "booking": (*booking(slow, pump), 204),
            "move": ("PUT", f"/jobs/{elsewhere}/van", {"van_id": van}, 204),
            "unload": ("POST", f"/vans/{van}/unloads", {"parts": pump}, 409),
            "handoff": ("POST", f"/vans/{van}/handoffs", {"to_van_id": other, "parts": pump}, 409),
            "fitting": ("POST", f"/jobs/{slow}/fittings", {"parts": pump}, 409),
        }[rival]

        rows = f"stock, job where stock.van_id = {van} and job.id in ({elsewhere}, {slow})"
        with stalling(rows, *request) as stalled:
            must(*booking(quick, pump))
            assert pumps_aboard(quick) == 1
        assert (stalled.result()[0], pumps_aboard(quick)) == (expected, 1), (rival, stalled.result())


def make_a_van_short_during_a_slow_send():
    """The move has found that the new van lacks nothing, and is stalled while that changes."""
    add_catalog(["pump"])
    pump = {"pump": 1}
    for rival in ["booking", "move", "count"]:
        giver, taker = add_van("giver"), add_van("taker")
        slow, other = open_job(giver), open_job(add_van("third") if rival == "move" else taker)
        must("POST", f"/vans/{giver}/loads", {"parts": pump})
        must(*booking(slow, pump))
        if rival == "count":
            must("POST", f"/vans/{taker}/loads", {"parts": pump})
        if rival != "booking":
            must(*booking(other, pump))
        request = {
            "booking": booking(other, pump),
            "move": ("PUT", f"/jobs/{other}/van", {"van_id": taker}),
            "count": ("POST", f"/vans/{taker}/counts", {"parts": {"pump": 0}}),
        }[rival]

        sending = ("PUT", f"/jobs/{slow}/van", {"van_id": taker, "with_parts": True})
        with stalling(f"stock where van_id = {giver}", *sending) as stalled:
            must(*request)
        status, reply = stalled.result()
        assert status == 409 and reply["code"] == "van_short", (rival, status, reply)
        assert pumps_aboard(slow) == 1


def race_for_room():
    """Ten requests race for each van's three places. Half open a job, and half move one."""
    add_catalog([])
    other = add_van("unlimited")
    vans = [add_van(f"limited {n}") for n in range(20)]
    requests = []
    for van in vans:
        must("PUT", f"/vans/{van}/limit", {"max_jobs": 3})
        for _ in range(5):
            requests.append(opening(van))
            requests.append(("PUT", f"/jobs/{open_job(other)}/van", {"van_id": van}))

    with ThreadPoolExecutor(10) as pool:
        replies = list(pool.map(lambda n: call(*requests[n], copy=n // 2 % 2), range(len(requests))))
    outcomes = Counter("taken" if status < 300 else (status, reply.get("code")) for status, reply in replies)
    assert outcomes == {"taken": 3 * len(vans), (409, "van_full"): 7 * len(vans)}, outcomes
    for van in vans:
        assert len(must("GET", f"/jobs?van_id={van}")["items"]) == 3


def fill_a_van_during_a_slow_move():
    """The move has found room, or no limit at all, and is stalled while another job fills the van."""
    add_catalog([])
    for limit_at_first in [1, None]:
        van, slow = add_van("filling"), open_job(None)
        must("PUT", f"/vans/{van}/limit", {"max_jobs": limit_at_first})
        with stalling(f"job where id = {slow}", "PUT", f"/jobs/{slow}/van", {"van_id": van}) as stalled:
            if limit_at_first is None:
                must("PUT", f"/vans/{van}/limit", {"max_jobs": 1})
            open_job(van)
        status, reply = stalled.result()
        assert status == 409 and reply["code"] == "van_full", (limit_at_first, status, reply)


def send_largest_requests():
    """A body holds 64 KiB, which is about 5,000 parts with short codes."""
    codes = [f"{n:x}" for n in range(5000)]
    add_catalog(codes)

    def each(quantity):
        return {"parts": dict.fromkeys(codes, quantity)}

    giver, taker = add_van("giver"), add_van("taker")
    job = open_job(taker)
    must("POST", "/depots", {"name": "All", "latitude": 0, "longitude": 0, "parts": codes})
    must("POST", f"/vans/{giver}/counts", each(1))
    must("POST", f"/vans/{giver}/loads", each(99_999))
    must("POST", f"/vans/{giver}/unloads", each(10_000))
    must("POST", f"/vans/{giver}/handoffs", {"to_van_id": taker, **each(30_000)})
    waiting = open_job(giver)
    for booked in [waiting, job, job]:
        must(*booking(booked, each(20_000)["parts"]))
    must("PUT", f"/jobs/{waiting}/van", {"van_id": taker})
    shown = must("GET", f"/jobs/{waiting}/return-visit")["parts"]
    assert shown == dict.fromkeys(codes, {"booked": 20_000, "held": 20_000, "aboard": 10_000})
    assert call("POST", f"/jobs/{waiting}/fittings", each(10_001))[0] == 409
    for van, on_hand in [(giver, 70_000), (taker, 40_000)]:
        must("PUT", f"/jobs/{waiting}/van", {"van_id": van, "with_parts": True})
        levels = must("GET", f"/vans/{van}/stock")["parts"]
        assert {code: level["on_hand"] for code, level in levels.items()} == each(on_hand)["parts"]
    must("POST", f"/jobs/{waiting}/cancel")
    must("POST", f"/vans/{taker}/unloads", each(10_000))
    must("POST", f"/jobs/{job}/fittings", each(30_000))
    must("POST", f"/jobs/{job}/removals", each(10_000))
    must("POST", f"/jobs/{job}/close")

    best, *others = must("GET", "/ranking?symptom=leak&latitude=0&longitude=0&limit=50")["vans"]
    assert (best["van_id"], best["odds"]) == (giver, 1)
    (behind,) = [choice for choice in others if choice["van_id"] == taker]
    assert behind["score"] == 0
    assert behind["handoff"]["parts"] == behind["depot_stop"]["parts"] == each(10_000)["parts"]

    must("PUT", f"/vans/{taker}/limit", {"max_jobs": 100})
    expecting = [{"id": open_job(taker), "expects": each(20_000)["parts"]} for _ in range(100)]
    workload = must("GET", f"/vans/{taker}/workload")
    assert workload == {"active_jobs": 100, "jobs": expecting, "to_load": each(1_990_000)["parts"]}


with running(copies=2):
    race_handoffs()
    race_every_movement()
    race_sent_jobs()
    overtake_a_slow_request()
    make_a_van_short_during_a_slow_send()
    race_for_room()
    fill_a_van_during_a_slow_move()
    send_largest_requests()

check_no_deadlocks()
