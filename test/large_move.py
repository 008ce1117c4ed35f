#!/usr/bin/env python3
"""A beach of 20,000 sightings has to move whole, even on a busy night, or not at all in a crash.

Set SIZE for another number. This needs `psql`.
"""
import concurrent.futures
import itertools
import os
import time

from service import (
    add_playa_gandoca,
    call,
    fill_playa_gandoca,
    move,
    psql,
    report,
    server_on_present_data,
    server_with_beaches,
)

SIZE = int(os.environ.get("SIZE", 20000))


def timed_move(from_id, to_id):
    began = time.monotonic()
    moved = move(from_id, to_id)["moved"]
    print(f"{time.monotonic() - began:6.2f} s  moving {moved} sightings", flush=True)
    return moved


def females(beach_id):
    seasons = call("GET", f"/statistics/females?beach_id={beach_id}")["seasons"]
    return {season["season"]: season["females"] for season in seasons}


def correction_counts():
    return [len(call("GET", f"/sightings/{id}")["corrections"]) for id in [1, SIZE]]


def wait_for_update(moving):
    """Returns once the move has added its entries, and is changing the beaches."""
    active = "select count(*) from pg_stat_activity where state = 'active' and query ~ '^update'"
    while psql(f"{active} and datname = current_database()") == "0":
        assert not moving.done(), moving.result()
        time.sleep(0.02)


with concurrent.futures.ThreadPoolExecutor(1) as biologist:
    with server_with_beaches() as server:
        add_playa_gandoca()
        fill_playa_gandoca(SIZE)

        moving = biologist.submit(timed_move, 3, 2)
        wait_for_update(moving)
        server.kill()
        assert isinstance(moving.exception(), OSError)

    with server_on_present_data():
        assert females(3) == {2010: SIZE} and females(2) == {} and correction_counts() == [0, 0]
        assert timed_move(3, 2) == SIZE

    with server_on_present_data():
        assert females(2) == {2010: SIZE} and females(3) == {} and correction_counts() == [1, 1]

        # Patrols go on reporting to the beach that's being emptied, and send each report twice.
        moving = biologist.submit(timed_move, 2, 3)
        wait_for_update(moving)
        for sent in itertools.count():
            if moving.done():
                break
            nesting = report(2, "2011-07-01", None, {f"P{sent}": "front_left"})
            assert call("POST", "/sightings", nesting) == call("POST", "/sightings", nesting)
            time.sleep(0.05)

        assert moving.result() == SIZE and sent > 1
        assert females(3) == {2010: SIZE} and females(2) == {2011: sent}
        assert correction_counts() == [2, 2]
