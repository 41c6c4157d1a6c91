#!/usr/bin/env python3
"""Has many requests race each other, on two copies of the built server that share one database. Each
check sets up all that it needs."""
import random
from collections import Counter
from concurrent.futures import ThreadPoolExecutor

from office import add_catalog, add_van, booking, open_job, opening
from service import call, check_no_deadlocks, must, running


def race_handoffs():
    """Each van has five pumps, and two of them are held."""
    add_catalog(["pump"])
    vans = [add_van(f"van {n}") for n in range(6)]
    for van in vans:
        must("POST", f"/vans/{van}/loads", {"parts": {"pump": 5}})
        must(*booking(open_job(van), {"pump": 2}))

    def hand_off(seed):
        chance = random.Random(seed)
        (giver, taker), quantity = chance.sample(vans, 2), chance.randint(1, 3)
        body = {"to_van_id": taker, "parts": {"pump": quantity}}
        status, reply = call("POST", f"/vans/{giver}/handoffs", body, copy=seed % 2)
        assert status == 201 or (status, reply.get("code")) == (409, "not_free"), (status, reply)
        return giver, taker, quantity if status == 201 else 0

    expected = Counter({van: 5 for van in vans})
    with ThreadPoolExecutor(8) as pool:
        handoffs = list(pool.map(hand_off, range(400)))
    assert sum(1 for _, _, quantity in handoffs if quantity) > 50
    for giver, taker, quantity in handoffs:
        expected[giver] -= quantity
        expected[taker] += quantity
    for van in vans:
        level = must("GET", f"/vans/{van}/stock")["parts"]["pump"]
        assert level == {"on_hand": expected[van], "held": 2, "free": expected[van] - 2, "short": 0}


def race_every_movement():
    """Each request lists the same parts in an order of its own, and has a job of its own."""
    codes = ["belt", "hose", "seal", "valve"]
    add_catalog(codes)
    vans = [add_van(f"busy {n}") for n in range(3)]
    for van in vans:
        must("POST", f"/vans/{van}/loads", {"parts": dict.fromkeys(codes, 1000)})

    def move(seed):
        chance = random.Random(seed)
        van, other = chance.sample(vans, 2)
        listed = chance.sample(codes, len(codes))
        body = {"parts": dict.fromkeys(listed, 1)}
        kind = chance.choice(["loads", "unloads", "handoffs", "counts", "fittings"])
        paths = [f"/vans/{van}/{kind}"]
        if kind == "handoffs":
            body["to_van_id"] = other
        elif kind == "counts":
            body = {"parts": {code: chance.randint(900, 1100) for code in listed}}
        elif kind == "fittings":
            job = open_job(van)
            paths = [f"/jobs/{job}/fittings", f"/jobs/{job}/removals"]
        for path in paths:
            status, reply = call("POST", path, body, copy=seed % 2)
            assert status == 201, (path, status, reply)

    with ThreadPoolExecutor(4) as pool:
        list(pool.map(move, range(200)))


def race_sent_jobs():
    """Each job's visit has all of its parts aboard, and keeps them wherever it's sent as they're fitted.
    No visit books a belt, so fitting one locks the job and its holds, but none of the stock that's sent."""
    add_catalog(["belt", "pump", "seal"])
    vans = [add_van(f"sending {n}") for n in range(3)]
    booked, jobs = {"pump": 100, "seal": 100}, []
    for van in vans * 2:
        jobs.append(open_job(van))
        must("POST", f"/vans/{van}/loads", {"parts": {"belt": 100, **booked}})
        must("POST", f"/jobs/{jobs[-1]}/fittings", {"parts": {"belt": 50}})
        must(*booking(jobs[-1], booked))

    def act(seed):
        chance = random.Random(seed)
        job = chance.choice(jobs)
        *request, expected = chance.choice([
            ("PUT", f"/jobs/{job}/van", {"van_id": chance.choice(vans), "with_parts": True}, 204),
            ("POST", f"/jobs/{job}/fittings", {"parts": {chance.choice(list(booked)): 1}}, 201),
            ("POST", f"/jobs/{job}/{chance.choice(['fittings', 'removals'])}", {"parts": {"belt": 1}}, 201),
        ])
        status, reply = call(*request, copy=seed % 2)
        assert status == expected, (request, status, reply)

    with ThreadPoolExecutor(4) as pool:
        list(pool.map(act, range(300)))
    for van in vans:
        on_van = must("GET", f"/jobs?van_id={van}")["items"]
        left = {part: sum(booked[part] - job["parts"].get(part, 0) for job in on_van) for part in booked}
        levels = {part: {"on_hand": n, "held": n, "free": 0, "short": 0} for part, n in left.items() if n}
        shown = must("GET", f"/vans/{van}/stock")["parts"]
        assert {part: level for part, level in shown.items() if part in booked} == levels


def race_for_room():
    """Ten requests race for each van's three places. Half open a job, and half move one."""
    add_catalog([])
    other = add_van("unlimited")
    vans = [add_van(f"limited {n}") for n in range(20)]
    requests = []
    for van in vans:
        must("PUT", f"/vans/{van}/limit", {"max_jobs": 3})
        for _ in range(5):
            requests.append(opening(van))
            requests.append(("PUT", f"/jobs/{open_job(other)}/van", {"van_id": van}))

    with ThreadPoolExecutor(10) as pool:
        replies = list(pool.map(lambda n: call(*requests[n], copy=n // 2 % 2), range(len(requests))))
    outcomes = Counter("taken" if status < 300 else (status, reply.get("code")) for status, reply in replies)
    assert outcomes == {"taken": 3 * len(vans), (409, "van_full"): 7 * len(vans)}, outcomes
    for van in vans:
        assert len(must("GET", f"/jobs?van_id={van}")["items"]) == 3


with running(copies=2):
    race_handoffs()
    race_every_movement()
    race_sent_jobs()
    race_for_room()

check_no_deadlocks()
