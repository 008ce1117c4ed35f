#!/usr/bin/env python3
"""Histories far larger than an animal's, as bad data makes, mustn't stop anyone's work.

Set SIZE for the number of sightings in each.
"""
import datetime
import os

from service import call, load, report, server_with_beaches, timed_get

SIZE = int(os.environ.get("SIZE", 10000))


def night(number):
    return datetime.date(1960, 1, 1) + datetime.timedelta(days=number * 20000 // SIZE)


def on_left(*tags):
    return {tag: "front_left" for tag in tags}


with server_with_beaches():
    # A logbook has NONE for every missing tag, which joins all of its turtles.
    load([report(1, night(n), 90 + n % 30, on_left("NONE", f"P{n}")) for n in range(SIZE)])
    assert len(timed_get("/turtles/NONE")["sightings"]) == SIZE
    found = timed_get("/turtles/NONE/conflicts")
    assert len(found["conflicts"]) == 500 and found["has_more_conflicts"]
    assert not any(suspect["clears_history"] for suspect in found["suspects"])

    # Each sighting shares one tag with the next, and only the two ends are in conflict.
    lengths = {0: 120, SIZE - 1: 90}
    load([report(1, night(n), lengths.get(n), on_left(f"C{n}", f"C{n + 1}")) for n in range(SIZE)])
    found = timed_get("/turtles/C7/conflicts")
    assert len(found["conflicts"]) == 1 and len(found["suspects"]) == SIZE
    assert all(suspect["clears_history"] for suspect in found["suspects"])

    # The same with thirty at each end, which makes more conflicts than are shown.
    lengths = {**{n: 120 for n in range(30)}, **{SIZE - 1 - n: 90 for n in range(30)}}
    load([report(1, night(n), lengths.get(n), on_left(f"D{n}", f"D{n + 1}")) for n in range(SIZE)])
    found = timed_get("/turtles/D7/conflicts")
    assert found["has_more_conflicts"]
    assert sum(suspect["clears_history"] for suspect in found["suspects"]) == SIZE - 58

    # Nothing is impossible here, so there's no first conflict to stop at. These are the largest
    # reports allowed.
    tags = [f"{number:020}" for number in range(15)]
    load([report(1, night(n), 100, on_left(f"W{n:019}", *tags)) for n in range(SIZE)])
    assert not timed_get(f"/turtles/{tags[0]}")["is_flagged"]

    assert timed_get("/statistics/returns")["flagged_left_out"] == 3
    assert timed_get("/statistics/females")["seasons"][0]["females"] == 4
    assert len(timed_get("/turtles")["items"]) == 4

    # A mistyped century is then in conflict with all but the first ten years of that history.
    [mistyped] = load([report(1, "1900-01-01", 100, on_left(tags[0]))])
    found = timed_get(f"/turtles/{tags[0]}/conflicts")
    assert [conflict["reasons"] for conflict in found["conflicts"]] == [["life_span"]] * 500
    assert [it["sighting"]["id"] for it in found["suspects"] if it["clears_history"]] == [mistyped]
    assert [her["proposals"] for her in timed_get("/worklist")["items"]] == [None] * 4

    # The largest history that has proposals. Any of its sightings could part the two ends, and each
    # code is one character away from about forty others.
    codes = [f"{'A' * 17}{n // 225:X}{n // 15 % 15:X}{n % 15:X}" for n in range(3001)]
    lengths = {0: 120, 199: 90}
    load([report(1, night(n), lengths.get(n), on_left(*codes[15 * n :][:16])) for n in range(200)])
    [her] = timed_get("/worklist?after=A&limit=1")["items"]
    assert len({proposal["sighting_id"] for proposal in her["proposals"]}) == 200

    proposal = her["proposals"][len(her["proposals"]) // 2]
    correction = {"reason": "misread", "report": proposal["report"]}
    call("POST", f"/sightings/{proposal['sighting_id']}/corrections", correction)
    assert not any(timed_get(f"/turtles/{end}")["is_flagged"] for end in [codes[0], codes[-1]])
