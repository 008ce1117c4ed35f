#!/usr/bin/env python3
"""After five other sightings were corrected 11 times each, a move of 20,000 should take at most
twice as long as after one correction each of 55. This needs a quiet machine and `psql`.

Set PROGRAM, PORT, URL and DATABASE_URL as for a script in test/. It empties that database.
"""
import pathlib
import sys
import time

sys.path.insert(0, str(pathlib.Path(__file__).parent.parent / "test"))
from service import add_playa_gandoca, call, empty_database, load, move, seen, server_with_beaches


def time_move(corrected_ids):
    empty_database()
    with server_with_beaches():
        add_playa_gandoca()
        load([seen(1, f"K{id}") for id in range(1, 56)])
        for at, id in enumerate(corrected_ids):
            correction = {"reason": "remeasured", "report": seen(1, f"K{id}", 50 + at)}
            call("POST", f"/sightings/{id}/corrections", correction)
        load([seen(3, f"T{number}") for number in range(20000)])
        time.sleep(75)  # Autovacuum comes round.

        began = time.monotonic()
        moved = move(3, 2)
        took = time.monotonic() - began
        print(f"{took:6.2f} s  moving after corrections of {len(set(corrected_ids))}", flush=True)
        assert moved == {"moved": 20000, "left_behind": 0}
        return took


assert time_move([1, 2, 3, 4, 5] * 11) <= 2 * time_move(range(1, 56))
