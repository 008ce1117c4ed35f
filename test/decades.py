#!/usr/bin/env python3
"""Patrols a made-up population for decades, and checks the service against what really happened.

Set FEMALES for a larger survey. Each is seen about six times.
"""
import collections
import datetime
import itertools
import os
import random

from service import call, load, report, server_with_beaches, timed_get

FEMALES = int(os.environ.get("FEMALES", 5000))
rng = random.Random(1)
codes = (f"T{number}" for number in itertools.count())
reports, misreadings, first_tags = [], [], []
females_by_year, returns_by_gap = collections.Counter(), collections.Counter()

for female in range(FEMALES):
    # Each small female is the age of the large one before her, so can't have grown into her.
    if female % 2 == 0:
        first_year = rng.randrange(1955, 2005)
    year = first_year
    shell_cm = 90 if female % 2 else 120
    worn = {"front_left": next(codes), "front_right": next(codes)}
    first_tags.append(worn["front_left"])

    for visit in range(rng.randint(2, 6)):
        if visit > 0:
            gap = rng.randint(2, 4)
            year += gap
            returns_by_gap[gap] += 1
            worn[rng.choice(list(worn))] = next(codes)  # She has lost a tag, and gets another.

        females_by_year[year] += 1
        beach_id = rng.choice([1, 2])
        tags = {tag: flipper for flipper, tag in worn.items()}
        for nest in range(rng.randint(1, 2)):
            night = datetime.date(year, 7, 1) + datetime.timedelta(days=13 * nest)
            reports.append(report(beach_id, night, shell_cm + rng.randint(-2, 2), tags))

    # Someone sees this small female, and writes down a tag of the large one before her.
    if female % 250 == 1:
        tags = {first_tags[-2]: "front_left", worn["front_right"]: "front_right"}
        misreadings.append(report(beach_id, datetime.date(year, 8, 20), None, tags))

reports += misreadings
rng.shuffle(reports)

with server_with_beaches():
    ids = load(reports)
    misread_ids = {id for id, sent in zip(ids, reports) if sent["shell_cm"] is None}

    flagged = timed_get("/turtles?is_flagged=true&limit=10000")["items"]
    assert len(flagged) == len(misreadings), flagged
    assert timed_get("/statistics/returns")["flagged_left_out"] == len(misreadings)

    # An honest retagging that was seen only once can look just as guilty, so it needn't be first.
    for turtle in flagged:
        suspects = call("GET", f"/turtles/{turtle['name']}/conflicts")["suspects"]
        clearing = {suspect["sighting"]["id"] for suspect in suspects if suspect["clears_history"]}
        [culprit] = clearing & misread_ids
        call("PUT", f"/sightings/{culprit}/set-aside", {"reason": "misread"})

    assert timed_get("/turtles?is_flagged=true")["items"] == []
    assert len(timed_get("/turtles?limit=10000")["items"]) == min(FEMALES, 10000)
    assert not timed_get(f"/turtles/{first_tags[1]}")["is_flagged"]

    seasons = timed_get("/statistics/females")["seasons"]
    assert {season["season"]: season["females"] for season in seasons} == females_by_year
    intervals = timed_get("/statistics/returns")["intervals"]
    assert {interval["years"]: interval["returns"] for interval in intervals} == returns_by_gap
