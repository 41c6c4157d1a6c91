#!/usr/bin/env python3
"""Asks the built server to rank a city's vans, for a symptom with years of varied history."""
import statistics
import time

from city import add_history, add_vans, draw_kit, rank, stock_vans
from service import cpu_ticks, running


def check_longest_ranking():
    add_history(["leak"], 100_000)
    stock_vans(lambda _: draw_kit(500, 4))
    start = time.monotonic()
    reply = rank("leak", limit=50)
    print(f"the longest ranking took {time.monotonic() - start:.1f} s")
    assert (reply["past_jobs"], reply["nearby_vans"], len(reply["vans"])) == (100_000, 300, 50)
    assert all(choice["handoff"]["score"] > choice["score"] for choice in reply["vans"])


def cost_of_ranking(server, symptom, **limits):
    before = cpu_ticks(server)
    rank(symptom, **limits)
    return cpu_ticks(server) - before


def check_cost_of_handoffs(server):
    """However the vans are stocked, weighing some 200 givers for each van shouldn't cost many times
    as much as the rest of the ranking. That's a ratio of CPU times, so it holds on a slow or busy
    machine too. A machine's speed drifts, so each ranking is compared with the very next one."""
    add_history(["noise"], 20_000)
    standard = draw_kit(500, 4)
    fleets = {
        "each has its own parts": lambda _: draw_kit(500, 4),
        "all have much the same": lambda _: {**standard, **draw_kit(3, 4)},
        "most are empty": lambda van: draw_kit(500, 4) if van % 10 == 0 else {},
        "each has a few parts": lambda _: draw_kit(10, 1),
    }
    ratios = {}
    for fleet, kit_of in fleets.items():
        stock_vans(kit_of)
        tries = []
        for _ in range(5):
            with_givers = cost_of_ranking(server, "noise", limit=20)
            without = cost_of_ranking(server, "noise", limit=20, max_detour_m=0)
            tries.append(with_givers / without)
        ratios[fleet] = round(statistics.median(tries), 1)
    print(ratios)
    assert max(ratios.values()) < 3, ratios


with running() as [server]:
    add_vans()
    check_cost_of_handoffs(server)
    check_longest_ranking()
