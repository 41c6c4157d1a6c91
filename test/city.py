"""A city's vans and their history, for the scripts that time a ranking. The rows are written straight
to the database, since the routes would take minutes."""
import itertools
import json
import random

from service import must, run_sql

CHANCE = random.Random(1)
VANS = range(1, 301)
PARTS = [f"W10{n:06}" for n in range(3000)]

# A few parts are needed often, and most seldom.
DEMAND = list(itertools.accumulate(1 / (n + 1) for n in range(len(PARTS))))


def draw_kit(draws, most):
    return {part: CHANCE.randint(1, most) for part in CHANCE.choices(PARTS, cum_weights=DEMAND, k=draws)}


def draw_position():
    return 51.5 + CHANCE.uniform(-0.15, 0.15), CHANCE.uniform(-0.25, 0.25)


def insert(table, columns, rows):
    """Skips the database's rules, so that jobs and stock need no movements behind them."""
    lines = "".join("\t".join(map(str, row)) + "\n" for row in rows)
    run_sql(f"alter table {table} disable trigger user; copy {table} ({columns}) from stdin;\n{lines}\\.\nanalyze {table}")


def add_vans():
    insert("part", "code, name", zip(PARTS, PARTS))
    insert("account", "name, role", ((van, "technician") for van in VANS))
    rows = ((van, van + 1, *draw_position(), "2027-01-01") for van in VANS)
    insert("van", "name, technician_id, latitude, longitude, located_at", rows)


def add_history(symptoms, jobs):
    insert("symptom", "code, name", zip(symptoms, symptoms))
    kits = (draw_kit(CHANCE.choice([1, 1, 1, 2, 2, 3, 4]), 2) for _ in range(jobs))
    rows = ((symptom, 0, 0, "", 1, "closed", "2027-01-01", json.dumps(kit))
            for symptom, kit in zip(itertools.cycle(symptoms), kits))
    insert("job", "symptom, latitude, longitude, note, van_id, status, ended_at, parts", rows)


def stock_vans(kit_of):
    run_sql("delete from stock")
    rows = ((van, part, count) for van in VANS for part, count in kit_of(van).items())
    insert("stock", "van_id, part, on_hand", rows)


def rank(symptom, **limits):
    query = "".join(f"&{name}={value}" for name, value in limits.items())
    return must("GET", f"/ranking?symptom={symptom}&latitude=51.5&longitude=0{query}")
