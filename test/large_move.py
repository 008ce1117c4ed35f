#!/usr/bin/env python3
"""A beach of 20,000 sightings has to move whole, even on a busy night, or not at all in a crash.

Set SIZE for another number. This needs `psql`.
"""
import concurrent.futures
import itertools
import os
import time

from service import call, psql, report, running, started

SIZE = int(os.environ.get("SIZE", 20000))
NESTINGS = f"""
    insert into sighting (beach_id, nested_on, tags, flippers, reported_by)
    select 3, '2010-07-01', array['T' || number], array['front_left'], 1
    from generate_series(1, {SIZE}) number
"""


def move(from_id, to_id):
    began = time.monotonic()
    body = {"to_beach_id": to_id, "reason": "entered twice"}
    moved = call("POST", f"/beaches/{from_id}/move-sightings", body)["moved"]
    print(f"{time.monotonic() - began:6.2f} s  moving {moved} sightings", flush=True)
    return moved


def females(beach_id):
    seasons = call("GET", f"/statistics/females?beach_id={beach_id}")["seasons"]
    return {season["season"]: season["females"] for season in seasons}


def correction_counts():
    return [len(call("GET", f"/sightings/{id}")["corrections"]) for id in [1, SIZE]]


def wait_for_update(moving):
    """Returns once the move has added its entries, and is changing the beaches."""
    active = "select count(*) from pg_stat_activity where state = 'active' and query ~ '^update'"
    while psql(f"{active} and datname = current_database()") == "0":
        assert not moving.done(), moving.result()
        time.sleep(0.02)


with concurrent.futures.ThreadPoolExecutor(1) as biologist:
    with running() as server:
        site = {"coast": "caribbean", "latitude": 9.59, "longitude": -82.6}
        call("POST", "/beaches", {"name": "Playa Gandoca", **site})
        psql(NESTINGS)

        moving = biologist.submit(move, 3, 2)
        wait_for_update(moving)
        server.kill()
        assert isinstance(moving.exception(), OSError)

    with started():
        assert females(3) == {2010: SIZE} and females(2) == {} and correction_counts() == [0, 0]
        assert move(3, 2) == SIZE

    with started():
        assert females(2) == {2010: SIZE} and females(3) == {} and correction_counts() == [1, 1]

        # Patrols go on reporting to the beach that's being emptied, and send each report twice.
        moving = biologist.submit(move, 2, 3)
        wait_for_update(moving)
        for sent in itertools.count():
            if moving.done():
                break
            seen = report(2, "2011-07-01", None, {f"P{sent}": "front_left"})
            assert call("POST", "/sightings", seen) == call("POST", "/sightings", seen)
            time.sleep(0.05)

        assert moving.result() == SIZE and sent > 1
        assert females(3) == {2010: SIZE} and females(2) == {2011: sent}
        assert correction_counts() == [2, 2]
