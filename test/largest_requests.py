#!/usr/bin/env python3
"""Sends the largest request that fits through each of the built server's routes that take parts."""
from office import add_catalog, add_van, booking, open_job
from service import call, check_no_deadlocks, must, running


def send_largest_requests():
    """A body holds 64 KiB, which is about 5,000 parts with short codes."""
    codes = [f"{n:x}" for n in range(5000)]
    add_catalog(codes)

    def each(quantity):
        return {"parts": dict.fromkeys(codes, quantity)}

    # The ranking also has to weigh these, whose jobs will each expect every part.
    for n in range(30):
        busy = add_van(f"busy {n}")
        for _ in range(5):
            open_job(busy)

    giver, taker = add_van("giver"), add_van("taker")
    job = open_job(taker)
    must("POST", "/depots", {"name": "All", "latitude": 0, "longitude": 0, "parts": codes})
    must("POST", f"/vans/{giver}/counts", each(1))
    must("POST", f"/vans/{giver}/loads", each(99_999))
    must("POST", f"/vans/{giver}/unloads", each(10_000))
    must("POST", f"/vans/{giver}/handoffs", {"to_van_id": taker, **each(30_000)})
    waiting = open_job(giver)
    for booked in [waiting, job, job]:
        must(*booking(booked, each(20_000)["parts"]))
    must("PUT", f"/jobs/{waiting}/van", {"van_id": taker})
    shown = must("GET", f"/jobs/{waiting}/return-visit")["parts"]
    assert shown == dict.fromkeys(codes, {"booked": 20_000, "held": 20_000, "aboard": 10_000})
    assert call("POST", f"/jobs/{waiting}/fittings", each(10_001))[0] == 409
    for van, on_hand in [(giver, 70_000), (taker, 40_000)]:
        must("PUT", f"/jobs/{waiting}/van", {"van_id": van, "with_parts": True})
        levels = must("GET", f"/vans/{van}/stock")["parts"]
        assert {code: level["on_hand"] for code, level in levels.items()} == each(on_hand)["parts"]
    must("POST", f"/jobs/{waiting}/cancel")
    must("POST", f"/vans/{taker}/unloads", each(10_000))
    must("POST", f"/jobs/{job}/fittings", each(30_000))
    must("POST", f"/jobs/{job}/removals", each(10_000))
    must("POST", f"/jobs/{job}/close")

    best, *others = must("GET", "/ranking?symptom=leak&latitude=0&longitude=0&limit=50")["vans"]
    assert (best["van_id"], best["odds"]) == (giver, 1)
    (behind,) = [choice for choice in others if choice["van_id"] == taker]
    assert behind["score"] == 0
    assert behind["handoff"]["parts"] == behind["depot_stop"]["parts"] == each(10_000)["parts"]

    must("PUT", f"/vans/{taker}/limit", {"max_jobs": 100})
    expecting = [{"id": open_job(taker), "expects": each(20_000)["parts"]} for _ in range(100)]
    workload = must("GET", f"/vans/{taker}/workload")
    assert workload == {"active_jobs": 100, "jobs": expecting, "to_load": each(1_990_000)["parts"]}


with running():
    send_largest_requests()

check_no_deadlocks()
