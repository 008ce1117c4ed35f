#!/usr/bin/env python3
"""While 50 requests wait for a move of 100,000, a volunteer has to be answered within 2 seconds.

Set PROGRAM, PORT, URL and DATABASE_URL as for a script in test/, with an empty database. Set CROWD
for another number of requests. This needs `psql`.
"""
import concurrent.futures
import contextlib
import os
import pathlib
import sys
import time

sys.path.insert(0, str(pathlib.Path(__file__).parent.parent / "test"))
from service import add_playa_gandoca, call, fill_playa_gandoca, move, seen, server_with_beaches

SIZE = 100000
CROWD = int(os.environ.get("CROWD", 50))


def repeat_move(number, beach_ids):
    move(*beach_ids, timeout=2)


def send_batch(number, beach_ids):
    call("POST", "/sightings/batch", {"sightings": [seen(1, f"W{number}")]}, timeout=2)


def set_aside(number, beach_ids):
    call("PUT", f"/sightings/{number + 1}/set-aside", {"reason": "misread"}, timeout=2)


def send_and_give_up(kinds, number, beach_ids):
    with contextlib.suppress(OSError):
        kinds[number % len(kinds)](number, beach_ids)


# The kinds of request in each round's crowd, and the beaches that its move is from and to.
ROUNDS = [
    ([repeat_move], (3, 2)),
    ([send_batch], (2, 3)),
    ([set_aside], (3, 2)),
    ([repeat_move, send_batch, set_aside], (2, 3)),
]

with server_with_beaches(), concurrent.futures.ThreadPoolExecutor(CROWD + 1) as biologists:
    add_playa_gandoca()
    fill_playa_gandoca(SIZE)
    call("POST", "/sightings", seen(1, "A1"))
    call("POST", "/accounts", {"name": "ana", "role": "volunteer"})
    volunteer = {"token": call("POST", "/accounts/2/token")["token"], "timeout": 2}

    for at, (kinds, beach_ids) in enumerate(ROUNDS):
        moving = biologists.submit(move, *beach_ids)
        time.sleep(2)
        list(biologists.map(lambda n: send_and_give_up(kinds, n, beach_ids), range(CROWD)))

        began = time.monotonic()
        call("POST", "/sightings", seen(1, f"N{at}"), **volunteer)
        call("GET", "/beaches", **volunteer)
        call("GET", "/turtles/A1", **volunteer)
        print(f"{time.monotonic() - began:6.2f} s  the volunteer's three requests", flush=True)
        assert not moving.done()
        assert moving.result() == {"moved": SIZE, "left_behind": 0}
        time.sleep(5)  # Those that waited are done now.
