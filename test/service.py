"""Runs the built program for the scripts beside this file."""
import contextlib
import json
import os
import subprocess
import time
import urllib.request

TOKEN = "the-admin-token-for-scripts"


def call(method, path, body=None, token=TOKEN, timeout=120):
    request = urllib.request.Request(
        os.environ["URL"] + path,
        method=method,
        data=None if body is None else json.dumps(body).encode(),
        headers={"Authorization": f"Bearer {token}", "Content-Type": "application/json"},
    )
    with urllib.request.urlopen(request, timeout=timeout) as reply:
        return json.load(reply)


def psql(statement):
    command = ["psql", "-XqAt", os.environ["DATABASE_URL"], "-c", statement]
    return subprocess.run(command, check=True, capture_output=True, text=True).stdout.strip()


def timed_get(path):
    began = time.monotonic()
    reply = call("GET", path)
    print(f"{time.monotonic() - began:6.2f} s  GET {path}", flush=True)
    return reply


def report(beach_id, night, shell_cm, tags):
    """`tags` maps each code to its flipper."""
    readings = [{"tag": tag, "flipper": flipper} for tag, flipper in tags.items()]
    return {"beach_id": beach_id, "nested_on": str(night), "shell_cm": shell_cm, "tags": readings}


def load(reports):
    """Sends the reports in the largest batches allowed, and returns their ids."""
    began = time.monotonic()
    ids = []
    for at in range(0, len(reports), 1000):
        ids += call("POST", "/sightings/batch", {"sightings": reports[at : at + 1000]})["ids"]
    print(f"{time.monotonic() - began:6.2f} s  loading {len(reports)} reports", flush=True)
    return ids


@contextlib.contextmanager
def started():
    """Starts the server on the database as it is."""
    server = subprocess.Popen([os.environ["PROGRAM"]], env={**os.environ, "ADMIN_TOKEN": TOKEN})
    try:
        deadline = time.monotonic() + 60
        while True:
            try:
                call("GET", "/beaches")
                break
            except OSError:
                assert server.poll() is None and time.monotonic() < deadline, "it didn't start"
                time.sleep(0.1)

        yield server
    finally:
        server.terminate()
        server.wait()


@contextlib.contextmanager
def running():
    """Starts the server, with Tortuguero as beach 1 and Gandoca, 144 km away, as beach 2."""
    with started() as server:
        for name, latitude, longitude in [("Tortuguero", 10.54, -83.5), ("Gandoca", 9.59, -82.6)]:
            beach = {"name": name, "coast": "caribbean", "latitude": latitude, "longitude": longitude}
            call("POST", "/beaches", beach)
        yield server
