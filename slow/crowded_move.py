#!/usr/bin/env python3
"""While 50 requests wait for a move of 100,000, a volunteer has to be answered within 2 seconds.

Set PROGRAM, PORT, URL and DATABASE_URL as for a script in test/, with an empty database. Set CROWD
for another number of requests. This needs `psql`.
"""
import concurrent.futures
import contextlib
import os
import pathlib
import sys
import time

sys.path.insert(0, str(pathlib.Path(__file__).parent.parent / "test"))
from service import call, psql, report, running

SIZE = 100000
CROWD = int(os.environ.get("CROWD", 50))
NESTINGS = f"""
    insert into sighting (beach_id, nested_on, tags, flippers, reported_by)
    select 3, '2010-07-01', array['T' || number], array['front_left'], 1
    from generate_series(1, {SIZE}) number
"""


def seen(tag):
    return report(1, "2010-07-01", None, {tag: "front_left"})


def send_and_give_up(request):
    with contextlib.suppress(OSError):
        call(*request, timeout=2)


with running(), concurrent.futures.ThreadPoolExecutor(CROWD + 1) as biologists:
    site = {"coast": "caribbean", "latitude": 9.59, "longitude": -82.6}
    call("POST", "/beaches", {"name": "Playa Gandoca", **site})
    psql(NESTINGS)
    call("POST", "/sightings", seen("A1"))
    call("POST", "/accounts", {"name": "ana", "role": "volunteer"})
    volunteer = {"token": call("POST", "/accounts/2/token")["token"], "timeout": 2}

    for kinds, from_id, to_id in [([0], 3, 2), ([1], 2, 3), ([2], 3, 2), ([0, 1, 2], 2, 3)]:
        move = ("POST", f"/beaches/{from_id}/move-sightings", {"to_beach_id": to_id, "reason": "x"})
        moving = biologists.submit(call, *move)
        time.sleep(2)
        crowd = [
            [
                move,
                ("POST", "/sightings/batch", {"sightings": [seen(f"W{number}")]}),
                ("PUT", f"/sightings/{number + 1}/set-aside", {"reason": "misread"}),
            ][kinds[number % len(kinds)]]
            for number in range(CROWD)
        ]
        list(biologists.map(send_and_give_up, crowd))

        began = time.monotonic()
        call("POST", "/sightings", seen(f"N{sum(kinds)}"), **volunteer)
        call("GET", "/beaches", **volunteer)
        call("GET", "/turtles/A1", **volunteer)
        print(f"{time.monotonic() - began:6.2f} s  the volunteer's three requests", flush=True)
        assert not moving.done()
        assert moving.result() == {"moved": SIZE, "left_behind": 0}
        time.sleep(5)  # Those that waited are done now.
