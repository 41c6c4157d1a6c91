#!/usr/bin/env python3
"""Asks the built server to rank one empty van, among depots that each list the whole catalog."""
from city import insert, rank
from service import must, run_sql, running

PARTS = [f"W{10_000_001 + n}" for n in range(20_000)]
AT_VAN = {"latitude": 51.5, "longitude": 0}


def add_van_and_past_job():
    insert("part", "code, name", zip(PARTS, PARTS))
    must("PUT", "/symptoms/leak", {"name": "Leak"})
    technician = must("POST", "/accounts", {"name": "Ann", "role": "technician"})["id"]
    must("POST", "/vans", {"name": "Van", "technician_id": technician})
    must("PUT", "/vans/1/position", AT_VAN)
    must("POST", "/jobs", {"symptom": "leak", "van_id": 1, **AT_VAN})
    for path in ["/vans/1/loads", "/jobs/1/fittings"]:
        must("POST", path, {"parts": {PARTS[0]: 1}})
    must("POST", "/jobs/1/close")


def copy_first_depot(copies, latitude):
    run_sql(f"""
        insert into depot (name, latitude, longitude, parts)
        select name, {latitude}, 0, parts from depot, generate_series(1, {copies}) where id = 1""")


def check_ranking(parts):
    """The van is sent to the first depot for one each of `parts`, and gains a past job for each."""
    (van,) = rank("leak")["vans"]
    stop = van["depot_stop"]
    assert (van["score"], stop["id"], stop["detour_m"]) == (0, 1, 0), van
    assert (stop["parts"], stop["score"]) == (dict.fromkeys(parts, 1), len(parts)), van


with running():
    add_van_and_past_job()
    must("POST", "/depots", {"name": "Depot", "parts": PARTS, **AT_VAN})
    copy_first_depot(99, latitude=55.9)
    check_ranking(PARTS[:1])
    run_sql("update depot set latitude = 51.5")
    check_ranking(PARTS[:1])
