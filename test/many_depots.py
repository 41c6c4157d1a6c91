#!/usr/bin/env python3
"""Asks the built server to rank one empty van, among depots that each list the whole catalog."""
import json
import time

from city import insert, rank
from service import must, run_sql, running

PARTS = [f"W{10_000_001 + n}" for n in range(20_000)]
AT_VAN = {"latitude": 51.5, "longitude": 0}


def add_van_and_past_job():
    insert("part", "code, name", zip(PARTS, PARTS))
    must("PUT", "/symptoms/leak", {"name": "Leak"})
    technician = must("POST", "/accounts", {"name": "Ann", "role": "technician"})["id"]
    must("POST", "/vans", {"name": "Van", "technician_id": technician})
    must("PUT", "/vans/1/position", AT_VAN)
    must("POST", "/jobs", {"symptom": "leak", "van_id": 1, **AT_VAN})
    for path in ["/vans/1/loads", "/jobs/1/fittings"]:
        must("POST", path, {"parts": {PARTS[0]: 1}})
    must("POST", "/jobs/1/close")


def copy_first_depot(copies, latitude):
    run_sql(f"""
        insert into depot (name, latitude, longitude, parts)
        select name, {latitude}, 0, parts from depot, generate_series(1, {copies}) where id = 1""")


def check_ranking(parts):
    """The van is sent to the first depot for one each of `parts`, and gains a past job for each."""
    (van,) = rank("leak")["vans"]
    stop = van["depot_stop"]
    assert (van["score"], stop["id"], stop["detour_m"]) == (0, 1, 0), van
    assert (stop["parts"], stop["score"]) == (dict.fromkeys(parts, 1), len(parts)), van


def check_every_size():
    """A ranking fits in a request's memory whether the depots are far or near, and however many of
    their parts the symptom has needed."""
    copy_first_depot(400, latitude=51.5)
    for needed, known in [(1, 1), (6_000, 1), (20_000, 6_000)]:
        rows = (("leak", 0, 0, "", 1, "closed", "2027-01-01", json.dumps({part: 1})) for part in PARTS[known:needed])
        insert("job", "symptom, latitude, longitude, note, van_id, status, ended_at, parts", rows)
        for latitude in [55.9, 51.5]:
            run_sql(f"update depot set latitude = {latitude} where id > 1")
            start = time.monotonic()
            check_ranking(PARTS[:needed][-5:])
            print(f"500 depots at {latitude}, and {needed} parts needed: {time.monotonic() - start:.1f} s")


with running():
    add_van_and_past_job()
    must("POST", "/depots", {"name": "Depot", "parts": PARTS, **AT_VAN})
    copy_first_depot(99, latitude=55.9)
    check_ranking(PARTS[:1])
    run_sql("update depot set latitude = 51.5")
    check_ranking(PARTS[:1])
    check_every_size()
