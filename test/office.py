"""Sets up vans, jobs and visits through the routes, for the scripts beside this file. `opening` and
`booking` only build a request, as (method, path, body), for `must`, `call` or `stalling` to send."""
from concurrent.futures import ThreadPoolExecutor

from service import must


def add_catalog(parts):
    """Adds `parts`, and the one symptom that every job here has."""
    must("PUT", "/symptoms/leak", {"name": "Leak"})
    with ThreadPoolExecutor(4) as pool:
        list(pool.map(lambda code: must("PUT", f"/parts/{code}", {"name": code}), parts))


def add_van(name):
    technician = must("POST", "/accounts", {"name": name, "role": "technician"})["id"]
    van = must("POST", "/vans", {"name": name, "technician_id": technician})["id"]
    must("PUT", f"/vans/{van}/position", {"latitude": 0, "longitude": 0})
    return van


def opening(van):
    return "POST", "/jobs", {"symptom": "leak", "latitude": 0, "longitude": 0, "van_id": van}


def open_job(van):
    return must(*opening(van))["id"]


def booking(job, parts):
    return "PUT", f"/jobs/{job}/return-visit", {"at": "2030-01-01T09:00:00Z", "parts": parts}


def pumps_aboard(job):
    return must("GET", f"/jobs/{job}/return-visit")["parts"]["pump"]["aboard"]
