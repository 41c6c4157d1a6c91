#!/usr/bin/env python3
"""Asks the built server to rank a city's vans, for a symptom with years of varied history. The rows
are written straight to the database, since the routes would take minutes."""
import itertools
import json
import random
import statistics
import time

from service import cpu_ticks, must, run_sql, running

CHANCE = random.Random(1)
VANS = range(1, 301)
PARTS = [f"W10{n:06}" for n in range(3000)]

# A few parts are needed often, and most seldom.
DEMAND = list(itertools.accumulate(1 / (n + 1) for n in range(len(PARTS))))


def draw_kit(draws, most):
    return {part: CHANCE.randint(1, most) for part in CHANCE.choices(PARTS, cum_weights=DEMAND, k=draws)}


def draw_position():
    return 51.5 + CHANCE.uniform(-0.15, 0.15), CHANCE.uniform(-0.25, 0.25)


def insert(table, columns, rows):
    """Skips the database's rules, so that jobs and stock need no movements behind them."""
    lines = "".join("\t".join(map(str, row)) + "\n" for row in rows)
    run_sql(f"alter table {table} disable trigger user; copy {table} ({columns}) from stdin;\n{lines}\\.\nanalyze {table}")


def add_history(symptom, jobs):
    must("PUT", f"/symptoms/{symptom}", {"name": symptom})
    kits = (draw_kit(CHANCE.choice([1, 1, 1, 2, 2, 3, 4]), 2) for _ in range(jobs))
    rows = ((symptom, 0, 0, "", 1, "closed", "2027-01-01", json.dumps(kit)) for kit in kits)
    insert("job", "symptom, latitude, longitude, note, van_id, status, ended_at, parts", rows)


def stock_vans(kit_of):
    run_sql("delete from stock")
    rows = ((van, part, count) for van in VANS for part, count in kit_of(van).items())
    insert("stock", "van_id, part, on_hand", rows)


def rank(symptom, **limits):
    query = "".join(f"&{name}={value}" for name, value in limits.items())
    return must("GET", f"/ranking?symptom={symptom}&latitude=51.5&longitude=0{query}")


def check_longest_ranking():
    add_history("leak", 100_000)
    stock_vans(lambda _: draw_kit(500, 4))
    start = time.monotonic()
    reply = rank("leak", limit=50)
    print(f"the longest ranking took {time.monotonic() - start:.1f} s")
    assert (reply["past_jobs"], reply["nearby_vans"], len(reply["vans"])) == (100_000, 300, 50)
    assert all(choice["handoff"]["score"] > choice["score"] for choice in reply["vans"])


def cost_of_ranking(server, symptom, **limits):
    before = cpu_ticks(server)
    rank(symptom, **limits)
    return cpu_ticks(server) - before


def check_cost_of_handoffs(server):
    """However the vans are stocked, weighing some 200 givers for each van shouldn't cost many times
    as much as the rest of the ranking. That's a ratio of CPU times, so it holds on a slow or busy
    machine too. A machine's speed drifts, so each ranking is compared with the very next one."""
    add_history("noise", 20_000)
    standard = draw_kit(500, 4)
    fleets = {
        "each has its own parts": lambda _: draw_kit(500, 4),
        "all have much the same": lambda _: {**standard, **draw_kit(3, 4)},
        "most are empty": lambda van: draw_kit(500, 4) if van % 10 == 0 else {},
        "each has a few parts": lambda _: draw_kit(10, 1),
    }
    ratios = {}
    for fleet, kit_of in fleets.items():
        stock_vans(kit_of)
        tries = []
        for _ in range(5):
            with_givers = cost_of_ranking(server, "noise", limit=20)
            without = cost_of_ranking(server, "noise", limit=20, max_detour_m=0)
            tries.append(with_givers / without)
        ratios[fleet] = round(statistics.median(tries), 1)
    print(ratios)
    assert max(ratios.values()) < 3, ratios


with running() as [server]:
    insert("part", "code, name", zip(PARTS, PARTS))
    insert("account", "name, role", ((van, "technician") for van in VANS))
    rows = ((van, van + 1, *draw_position(), "2027-01-01") for van in VANS)
    insert("van", "name, technician_id, latitude, longitude, located_at", rows)
    check_cost_of_handoffs(server)
    check_longest_ranking()
