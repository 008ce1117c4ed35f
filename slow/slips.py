#!/usr/bin/env python3
"""In 500,000 sightings, 2.5% of them with a slip, a page of the worklist should take at most twice
as long as one of the turtles. This needs a quiet machine and `psql`.

Set PROGRAM, PORT, URL and DATABASE_URL as for a script in test/, with an empty database. Set
NESTINGS for the number of sightings of each female.
"""
import datetime
import os
import pathlib
import random
import sys
import time

sys.path.insert(0, str(pathlib.Path(__file__).parent.parent / "test"))
from service import call, psql, server_with_beaches

SIGHTINGS = 500000
NESTINGS = int(os.environ.get("NESTINGS", 10))
FLIPPERS = ["front_left", "front_right"]
rng = random.Random(1)


def with_slip(codes, shell_cm):
    kind = rng.choice(["sides", "sides", "tag", "tag", "length"])
    if kind == "sides":
        return codes[::-1], shell_cm
    if kind == "length":
        return codes, shell_cm - 20

    side, at = rng.randrange(2), rng.randrange(1, len(codes[0]))
    wrong = codes[side][:at] + str(rng.randrange(10)) + codes[side][at + 1 :]
    if wrong in codes:
        return codes, shell_cm
    return [wrong, codes[1]] if side == 0 else [codes[0], wrong], shell_cm


def rows():
    """Codes are issued in order, so a wrong digit often makes another female's."""
    issued = (f"T{number:06}" for number in range(10**6))
    for _ in range(SIGHTINGS // NESTINGS):
        worn, size = [next(issued), next(issued)], rng.randrange(90, 120)
        beach_id, night = rng.choice([1, 2]), datetime.date(rng.randrange(1960, 1975), 7, 1)
        for nesting in range(1, NESTINGS + 1):
            night += datetime.timedelta(days=13)
            if nesting % max(3, NESTINGS // 10) == 0:
                night += datetime.timedelta(days=3 * 365)
                worn[rng.randrange(2)] = next(issued)

            codes, shell_cm = with_slip(worn, size) if rng.random() < 0.025 else (worn, size)
            tags, flippers = (",".join(column) for column in zip(*sorted(zip(codes, FLIPPERS))))
            yield f"{beach_id}\t{night}\t{shell_cm}\t{{{tags}}}\t{{{flippers}}}\t1\n"


def seconds_for(path):
    began = time.monotonic()
    call("GET", path)
    return time.monotonic() - began


with server_with_beaches():
    columns = "beach_id, nested_on, shell_cm, tags, flippers, reported_by"
    psql(f"copy sighting ({columns}) from stdin", stdin="".join(rows()))
    psql("analyze sighting")

    tries = [(seconds_for("/turtles"), seconds_for("/worklist")) for _ in range(5)]
    turtles, worklist = (min(column) for column in zip(*tries))
    print(f"{turtles:6.2f} s  GET /turtles\n{worklist:6.2f} s  GET /worklist")
    print(f"{seconds_for('/worklist?limit=10000'):6.2f} s  GET /worklist?limit=10000")
    assert worklist <= 2 * turtles

    mendable = [her for her in call("GET", "/worklist")["items"] if her["proposals"]]
    for her in mendable:
        proposal = her["proposals"][0]
        correction = {"reason": proposal["kind"], "report": proposal["report"]}
        call("POST", f"/sightings/{proposal['sighting_id']}/corrections", correction)

    print(f"{len(mendable)} of the first 100 had a proposal")
    left = {her["name"] for her in call("GET", "/worklist")["items"]}
    assert not any(her["name"] in left for her in mendable)
