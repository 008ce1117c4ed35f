#!/usr/bin/env python3
"""A survey of the size that README.md gives has to be answered, and not stopped by a limit.

Set FEMALES for another size. Each nests six times, two years apart. A logbook with NONE for every
missing tag adds one flagged history, whose first sighting is in conflict with all the rest.
"""
import concurrent.futures
import os

from service import psql, server_with_beaches, timed_get

FEMALES = int(os.environ.get("FEMALES", 75000))
PLACEHOLDERS = FEMALES * 2 // 3

# Reporting this many would take minutes.
NESTINGS = f"""
    insert into sighting (beach_id, nested_on, shell_cm, tags, flippers, reported_by)
    select 1, make_date(1960 + female % 40 + 2 * visit, 7, 1), 100,
      array['T' || female || 'X' || visit, 'T' || female || 'X' || visit + 1],
      array['front_left', 'front_left'], 1
    from generate_series(1, {FEMALES}) female, generate_series(0, 5) visit
    union all
    select 1, date '1960-01-01' + number % 20000, case number when 0 then 120 else 90 end,
      array['NONE', 'P' || number], array['front_left', 'front_left'], 1
    from generate_series(0, {PLACEHOLDERS} - 1) number
"""

# Each route whose work grows with the data, a figure from its reply, and what that should be.
READS = [
    ("/statistics/returns", lambda it: it["intervals"], [{"years": 2, "returns": 5 * FEMALES}]),
    (
        "/statistics/females",
        lambda it: sum(season["females"] - season["flagged"] for season in it["seasons"]),
        6 * FEMALES,
    ),
    ("/turtles?is_flagged=true", lambda it: [her["name"] for her in it["items"]], ["NONE"]),
    ("/worklist", lambda it: [her["sighting_count"] for her in it["items"]], [PLACEHOLDERS]),
    ("/turtles/NONE", lambda it: len(it["sightings"]), PLACEHOLDERS),
    ("/turtles/NONE/conflicts", lambda it: it["suspects"][0]["resolves"], 500),
]


def is_answered(read):
    path, figure, expected = read
    try:
        return figure(timed_get(path)) == expected
    except OSError as refusal:
        print(f"{refusal}  GET {path}")
        return False


with server_with_beaches():
    psql(NESTINGS)

    # An idle server lets a request overrun its limits, and a busy one doesn't, so this tries both.
    alone = [is_answered(read) for read in READS]
    with concurrent.futures.ThreadPoolExecutor(len(READS)) as biologists:
        together = list(biologists.map(is_answered, READS))
    assert all(alone + together), (alone, together)
