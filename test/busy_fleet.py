#!/usr/bin/env python3
"""Times a ranking of 300 vans with five open jobs on each, and 100,000 closed jobs over 50 symptoms."""
import time

from city import CHANCE, VANS, add_history, add_vans, draw_kit, insert, rank, stock_vans
from service import must, running

SYMPTOMS = [f"fault-{n}" for n in range(50)]


def seconds_to_rank():
    start = time.monotonic()
    reply = rank(SYMPTOMS[0])
    seconds = time.monotonic() - start
    print(f"a ranking took {seconds:.2f} s")
    assert (reply["past_jobs"], reply["nearby_vans"]) == (2000, 300)
    assert all(choice["active_jobs"] == 5 and choice["score"] < choice["free_score"] for choice in reply["vans"])
    return seconds


with running():
    add_vans()
    add_history(SYMPTOMS, 100_000)
    stock_vans(lambda _: draw_kit(500, 4))
    rows = ((CHANCE.choice(SYMPTOMS), 0, 0, "", van) for van in VANS for _ in range(5))
    insert("job", "symptom, latitude, longitude, note, van_id", rows)

    workload = must("GET", "/vans/1/workload")
    assert len(workload["jobs"]) == 5 and all(job["expects"] for job in workload["jobs"])

    # Other load can only slow a ranking down, so one that's in time shows what it costs.
    assert any(seconds_to_rank() < 1 for _ in range(30)), "every ranking took a second or more"
