"""Starts and calls the built server, for the scripts beside this file."""
import json
import os
import subprocess
import time
import urllib.error
import urllib.request
import uuid
from concurrent.futures import ThreadPoolExecutor
from contextlib import contextmanager

TOKEN = uuid.uuid4().hex
PORTS = [int(os.environ["PORT"]) + n for n in range(2)]
PSQL = ["psql", "--quiet", "--tuples-only", "--set=ON_ERROR_STOP=1", os.environ["DATABASE_URL"]]


def call(method, path, body=None, copy=0, token=TOKEN):
    request = urllib.request.Request(
        f"http://127.0.0.1:{PORTS[copy]}{path}",
        method=method,
        data=None if body is None else json.dumps(body, separators=(",", ":")).encode(),
        headers={"authorization": f"Bearer {token}", "content-type": "application/json"},
    )
    try:
        with urllib.request.urlopen(request, timeout=60) as reply:
            text = reply.read()
            return reply.status, json.loads(text) if text.startswith(b"{") else None
    except urllib.error.HTTPError as refusal:
        return refusal.code, json.loads(refusal.read())


def must(method, path, body=None):
    status, reply = call(method, path, body)
    assert status < 300, (method, path, status, reply)
    return reply


def run_sql(script):
    return subprocess.run(PSQL, input=script, stdout=subprocess.PIPE, text=True, check=True).stdout


@contextmanager
def locking(rows):
    """Keeps `rows` locked, so that a request which writes them or refers to them has to wait."""
    with subprocess.Popen(PSQL, stdin=subprocess.PIPE, stdout=subprocess.PIPE, text=True) as session:
        print(f"begin; select 'locked' from {rows} for update;", file=session.stdin, flush=True)
        assert session.stdout.readline().strip() == "locked"
        yield
        session.communicate("rollback;")


def wait_until_stalled(requests=1):
    waiting = "select count(*) from pg_stat_activity where datname = current_database() and wait_event_type = 'Lock'"
    for _ in range(300):
        if int(run_sql(waiting)) >= requests:
            return
        time.sleep(0.1)
    raise AssertionError("too few requests are waiting for a lock")


@contextmanager
def stalling(rows, method, path, body, token=TOKEN):
    """Sends a request to the second copy, and keeps it waiting for `rows` until the block ends. Yields the
    future of its status and reply."""
    with ThreadPoolExecutor(1) as pool, locking(rows):
        stalled = pool.submit(call, method, path, body, copy=1, token=token)
        wait_until_stalled()
        yield stalled


def check_no_deadlocks():
    """Postgres takes a second to notice a deadlock, and other writes pile up behind it. Call this once the
    servers have stopped, since a connection has reported all of its own by the time that it's closed."""
    deadlocks = int(run_sql("select deadlocks from pg_stat_database where datname = current_database()"))
    assert deadlocks == 0, f"{deadlocks} deadlocks"


def cpu_ticks(server):
    """How long `server` has spent computing. Time that it spent waiting doesn't count."""
    with open(f"/proc/{server.pid}/stat") as stat:
        user, system = stat.read().rpartition(")")[2].split()[11:13]
    return int(user) + int(system)


def wait_until_up(copy):
    for _ in range(300):
        try:
            if call("GET", "/healthz", copy=copy)[0] == 200:
                return
        except OSError:
            pass
        time.sleep(0.1)
    raise AssertionError("the server didn't start")


@contextmanager
def running(copies=1):
    servers = [
        subprocess.Popen([os.environ["PROGRAM"]], env={**os.environ, "PORT": str(port), "ADMIN_TOKEN": TOKEN})
        for port in PORTS[:copies]
    ]
    try:
        for copy in range(copies):
            wait_until_up(copy)
        yield servers
    finally:
        for server in servers:
            server.terminate()
        for server in servers:
            server.wait()
