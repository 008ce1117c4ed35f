"""Runs the built program, and has what the scripts in test/ and slow/ share."""
import contextlib
import json
import os
import subprocess
import time
import urllib.request

TOKEN = "the-admin-token-for-scripts"


def call(method, path, body=None, token=TOKEN, timeout=120):
    request = urllib.request.Request(
        os.environ["URL"] + path,
        method=method,
        data=None if body is None else json.dumps(body).encode(),
        headers={"Authorization": f"Bearer {token}", "Content-Type": "application/json"},
    )
    with urllib.request.urlopen(request, timeout=timeout) as reply:
        return json.load(reply)


def psql(statement, stdin=None):
    command = ["psql", "-XqAt", os.environ["DATABASE_URL"], "-c", statement]
    done = subprocess.run(command, input=stdin, check=True, stdout=subprocess.PIPE, text=True)
    return done.stdout.strip()


def empty_database():
    psql("drop schema public cascade; create schema public")


def timed_get(path):
    began = time.monotonic()
    reply = call("GET", path)
    print(f"{time.monotonic() - began:6.2f} s  GET {path}", flush=True)
    return reply


def report(beach_id, night, shell_cm, tags):
    """`tags` maps each code to its flipper."""
    readings = [{"tag": tag, "flipper": flipper} for tag, flipper in tags.items()]
    return {"beach_id": beach_id, "nested_on": str(night), "shell_cm": shell_cm, "tags": readings}


def seen(beach_id, tag, shell_cm=None):
    """A report of one tag, on the night that `fill_playa_gandoca` uses."""
    return report(beach_id, "2010-07-01", shell_cm, {tag: "front_left"})


def load(reports):
    """Sends the reports in the largest batches allowed, and returns their ids."""
    began = time.monotonic()
    ids = []
    for at in range(0, len(reports), 1000):
        ids += call("POST", "/sightings/batch", {"sightings": reports[at : at + 1000]})["ids"]
    print(f"{time.monotonic() - began:6.2f} s  loading {len(reports)} reports", flush=True)
    return ids


def add_beach(name, latitude, longitude):
    beach = {"name": name, "coast": "caribbean", "latitude": latitude, "longitude": longitude}
    call("POST", "/beaches", beach)


def add_playa_gandoca():
    """Enters Gandoca again, as beach 3."""
    add_beach("Playa Gandoca", 9.59, -82.6)


def fill_playa_gandoca(count):
    """Gives it this many sightings, each with a tag of its own, faster than reports would."""
    psql(f"""
        insert into sighting (beach_id, nested_on, tags, flippers, reported_by)
        select 3, '2010-07-01', array['T' || number], array['front_left'], 1
        from generate_series(1, {count}) number
    """)


def move(from_id, to_id, timeout=120):
    body = {"to_beach_id": to_id, "reason": "entered twice"}
    return call("POST", f"/beaches/{from_id}/move-sightings", body, timeout=timeout)


@contextlib.contextmanager
def server_on_present_data():
    """Starts the server on the database as it is."""
    server = subprocess.Popen([os.environ["PROGRAM"]], env={**os.environ, "ADMIN_TOKEN": TOKEN})
    try:
        deadline = time.monotonic() + 60
        while True:
            try:
                call("GET", "/beaches")
                break
            except OSError:
                assert server.poll() is None and time.monotonic() < deadline, "it didn't start"
                time.sleep(0.1)

        yield server
    finally:
        server.terminate()
        server.wait()


@contextlib.contextmanager
def server_with_beaches():
    """Starts it on an empty database, and adds beach 1, Tortuguero, and beach 2, Gandoca."""
    with server_on_present_data() as server:
        add_beach("Tortuguero", 10.54, -83.5)
        add_beach("Gandoca", 9.59, -82.6)  # It's 144 km away.
        yield server
