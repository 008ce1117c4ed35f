#!/usr/bin/env python3
"""Whatever was corrected before it, and whenever Postgres last looked at the tables, a move and a
page of what it moved have to read a number of rows that's in proportion.

It counts rows and not seconds, so a busy machine makes no difference. Set SEED and DRAWS for other
histories. This needs `psql`.
"""
import os
import random
import time

from service import (
    add_playa_gandoca,
    call,
    empty_database,
    fill_playa_gandoca,
    load,
    move,
    psql,
    seen,
    server_with_beaches,
)

SIZE = 2000
MOST_ROWS_FOR_EACH = 50
rng = random.Random(int(os.environ.get("SEED", 1)))


def take_step(step, lengths):
    """A pair is a number of sightings to correct, and how many times each."""
    if step == "analyze":
        psql("vacuum analyze")
    elif step == "fill":
        fill_playa_gandoca(SIZE)
    elif step == "small moves":
        for _ in range(4):
            move(1, 2)
            move(2, 1)
    else:
        for id in list(range(1, step[0] + 1)) * step[1]:
            correction = {"reason": "remeasured", "report": seen(1, f"K{id}", next(lengths))}
            call("POST", f"/sightings/{id}/corrections", correction)


def rows_read(steps):
    empty_database()
    with server_with_beaches():
        for table in ["sighting", "correction", "wording_owner", "tag_index"]:
            psql(f"alter table {table} set (autovacuum_enabled = off)")
        add_playa_gandoca()
        load([seen(1, f"K{id}") for id in range(1, 7)])
        lengths = iter(range(1, 300))
        for step in steps:
            take_step(step, lengths)

        assert move(3, 2)["moved"] == SIZE
        assert len(call("GET", "/sightings?beach_id=2")["items"]) == 100

    # A connection reports its counts as it closes.
    others = "from pg_stat_activity where datname = current_database() and usename = current_user"
    while psql(f"select count(*) {others} and pid <> pg_backend_pid()") != "0":
        time.sleep(0.05)
    time.sleep(0.6)
    counts = "select sum(seq_tup_read + coalesce(idx_tup_fetch, 0)) from pg_stat_user_tables"
    return int(psql(counts))


def draw_history():
    steps = ["fill", "analyze"] + rng.sample(["analyze", "small moves"], rng.randrange(3))
    steps += [(rng.choice([1, 2, 5]), rng.choice([1, 11])) for _ in range(rng.randrange(1, 3))]
    rng.shuffle(steps)
    return steps


histories = [
    [(5, 11), "fill", "analyze"],
    [(1, 55), "analyze", "fill"],
    ["analyze", (5, 11), "small moves", "fill"],
]
histories += [draw_history() for _ in range(int(os.environ.get("DRAWS", 5)))]
costs = [rows_read(steps) // SIZE for steps in histories]
for cost, steps in zip(costs, histories):
    print(f"{cost:6} rows for each sighting after {steps}")
assert all(1 <= cost <= MOST_ROWS_FOR_EACH for cost in costs)
