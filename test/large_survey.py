#!/usr/bin/env python3
"""A survey of the size that README.md gives has to be answered, and not stopped by a limit.

Set FEMALES for another size. Each nests six times, two years apart.
"""
import os
import subprocess

from service import running, timed_get

FEMALES = int(os.environ.get("FEMALES", 84000))

# Reporting this many would take minutes.
NESTINGS = f"""
    insert into sighting (beach_id, nested_on, shell_cm, tags, flippers, reported_by)
    select 1, make_date(1960 + female % 40 + 2 * visit, 7, 1), 100,
      array['T' || female || 'X' || visit, 'T' || female || 'X' || visit + 1],
      array['front_left', 'front_left'], 1
    from generate_series(1, {FEMALES}) female, generate_series(0, 5) visit
"""

with running():
    subprocess.run(["psql", "-Xq", os.environ["DATABASE_URL"], "-c", NESTINGS], check=True)
    assert timed_get("/statistics/returns")["intervals"] == [{"years": 2, "returns": 5 * FEMALES}]
