# Reviews

## 2027-01-09, of f0e2771
One bug was found. It loses no data, and gives no wrong answer.

### Bug: requests that wait for a move stop all reads and reports
**Input,** with the default settings, and the three beaches of the ticket for moves:
1. Give beach 3 500,000 sightings with one tag each, as `NESTINGS` in test/large_move.py does.
2. Send `POST /beaches/3/move-sightings` with `{"to_beach_id": 2, "reason": "entered twice"}`. Here
   it took 115 s.
3. While it runs, send it 13 more times, one after another, as a client that gives up and tries
   again would. I used `curl -m 2`, so none of those is still connected.
4. As a volunteer, report a new tag at beach 1, and ask for `GET /beaches` and `GET /turtles/T1`.

**Right answer:** 201, 200 and 200, at once. README.md gives a move of this size, and says "Reads and
new reports go on meanwhile. Other moves wait for it." Beach 1 has no part in the move.

**What it did:** after 30 s the report got 503, and both reads got 504. Nothing that I sent was
answered until the move ended, 86 s later, and a move may last ten minutes. After only 12 repeats,
all three were answered within 0.05 s.

Other requests that wait for a move do the same. During a move of 100,000, I sent 14 batches at once,
each with one report at beach 1, and in another run 16 requests to set moving sightings aside. The
volunteer's three requests then waited 16 to 21 s, until the move ended. With 8 batches they didn't.

### For the owner to decide
I saw each of these. They follow from rules or gaps that README.md or NOTES.md gives.
- **README.md's cure for a move's 409 can take a nesting out of the counts.** Report A1 on 2010-07-01
  at beach 2 and at beach 3, and set the copy at beach 2 aside. Moving 3 to 2 gets 409, which names
  the copy at beach 3, the only one that counts. README.md says to set that one aside and give it
  another length. The move then works, and 2010 has no females. Nothing shows that the other copy was
  already set aside. This bears on the open question in NOTES.md.
- **After a move, reloading a logbook can bring a corrected slip back.** Report C1 at beach 1 and D1
  at beach 2 on 2000-07-01, and C1/D1 at beach 3 in 2003. Correct that to C1/C2, and move 3 to 2.
  Sending the C1/D1 report for beach 2, which patrols are now told to use, gets 201, and joins and
  flags the two turtles again. Had it first been reported at beach 2, it would get 200.
- **After a move, reloading a corrected logbook makes a copy.** Report B7 at beach 3, and correct it
  to B1. Reporting B1 there gets 200 before a move of 3 to 2, and 201 after it. She then counts at
  both beaches, and the next move gets 409. This and the last one fit rule 13, but README.md says
  that "reloading a logbook brings no slip back", and NOTES.md that any report can be sent again.
- **A wrong year makes a false return.** A1 on 2010-07-01 and 1983-07-01 isn't flagged, and gives a
  return of 27 years, which goes into the mean.
- **A beach can still be entered twice under look-alike names.** "RÍO ORO" is accepted beside "Río
  Oro", and so is a name with a separate accent, or a tab or a no-break space at its end. Spanish
  names make the first of those likely.
- **A biologist who's shut out can still read where turtles nest,** with a token that they issued to
  a volunteer, until that's replaced too.

### Tried, with nothing found
- 2,400 random reports, corrections, settings aside, restorings and moves, through the built program.
  After each, a model written for this review agreed on the sightings, turtles, conflicts, suspects,
  worklist and statistics, in small pages. README.md's examples, down to the move, give what it says.
- The edges of tags, lengths, dates, ids, reasons and cursors, the tag NULL, and the largest batch.
- A stranger and a volunteer on the biologists' routes, and a token that's replaced while its batch
  waits for its turn.
- Kills at five points in a move of 20,000, and two copies of the server with moves, corrections and
  reports at once. Each move was whole or undone, and no read of the statistics saw half of one.
- Moves of 20,000 after 14 kinds of history of corrections, vacuums and analyses. Each took under 5 s.
- Moves of up to 2,000,000, which finished. One of 2,500,000 got 503 at ten minutes and moved none.
  One of 3,000,000 also moved none, but got 500 for its memory, where README.md says 503.
- A worklist of 60 chains of 200 retaggings, which took 0.2 s. I didn't reach README.md's 504 there,
  or try the sizes that get 507.

## 2027-01-09, of b0056f7
This looked where the review above didn't. The code is the same, so that one's bug is still open.
Three more were found, and none loses data. The beaches are those of the ticket for moves, and the
settings are the defaults, on Postgres 15.

### Bug: correcting a date makes the next page of conflicts skip others, with no warning
**Input:**
1. Report A1 at beach 1 and then at beach 2, on each of 2001-07-01, 2004-07-01 and 2007-07-01. Her
   conflicts are sightings 1 and 2, 3 and 4, and 5 and 6.
2. `GET /turtles/A1/conflicts?limit=1` gives 1 and 2, with the `next` "1-2".
3. Correct sighting 2's date to 2010-07-01.
4. Ask for `GET /turtles/A1/conflicts?limit=1&after=1-2`.

**Right answer:** the conflict of 3 and 4, with a `next`, or else the 400 that says to start again.
README.md says to pass `next` as `after`, and that conflicts come "with none twice and none
skipped". The two that are left haven't changed or been shown, and mending what a page shows before
turning it is the ordinary way to work.

**What it did:** 200, with no conflicts, no suspects, and `has_more_conflicts` false. So she looks
finished, though a new first page still has both conflicts. It happens with the default `limit` too.
In a history with 720 conflicts, I corrected the year of the second sighting in the first page's
`next`. The second page was then empty, though 212 conflicts remained that hadn't been shown.

### Bug: after a few sightings are corrected many times, a move takes minutes or can't finish
**Input,** all through the routes, on a new database:
1. Report K1 to K55 at beach 1. Correct each of the first five 11 times, to a new length each time,
   as someone who's trying out corrections might.
2. Load beach 3 in batches with 50,000 sightings on 2010-07-01, each with one tag of its own.
3. Wait 75 s, so that Postgres's autovacuum has come round. Move 3 to 2.

**Right answer:** 200 in a few seconds, as when the same 55 corrections go to 55 different sightings.
None of the corrected sightings is moved. README.md says that a move's "time grows in proportion",
and that 500,000 can be moved.

**What it did:**

| Sightings moved | After 1 correction each of 55 | After 11 each of 5 |
|-|-|-|
| 20,000, with `analyze` in place of the wait | 2 s | 15 s |
| 50,000 | 6 s | 109 s |
| 200,000 | 26 s | 503 after ten minutes, and none moved |

It takes an unusual history. One sighting with 11 or 55 corrections did the same to a move of 20,000,
but 10 sightings with 6 each didn't, nor did 20 with 11 each.

### Bug: a worklist page of made-up chains gets 500
**Input:** 100 histories like the last one in test/huge_histories.py, each a chain of 200 retaggings
with 16 tags, and with codes of its own. I loaded them by `copy`. Then `GET /worklist`.

**Right answer:** the page, or the 504 that README.md gives for this case.

**What it did:** 500 with "it failed", after about 25 s, both times. A `limit` of 60 got 200. No real
survey is likely to meet this.

### For the owner to decide
I saw each of these. The first three follow from rules that README.md or NOTES.md gives.
- **A real nesting can't be reported if it matches a corrected misreading.** Report K101 at beach 1
  on 2012-07-01 with no length, and correct it to K107. If the true K101 nested there that night too,
  her report gets 200 with K107's sighting, and a batch just doesn't add it. `GET /turtles/K101` gets
  404. That's rule 13, and tags with near numbers are likely to be on one beach.
- **An old proposal undoes later changes.** Read the worklist, and have someone correct the year of
  a sighting on it and move its beach. Sending that sighting's `length` proposal then gets 200, and
  puts back the wrong year and the emptied beach. Only its `corrections` show that.
- **One long season makes a return.** L1 on 2010-02-20 and 2010-08-22 is one female in one season,
  and also a return of 1 year, which goes into the mean.
- **A misspelled filter gives the whole survey's figures.** `GET /statistics/females?beach=2` gets
  200 with every beach's females, and the reply doesn't say which beach it's for. A misspelled field
  in a body gets 400.

### Tried, with nothing found
- Databases of 3,000 random reports that builds of b86150b and a094805 wrote, opened by three copies
  of this one at once. Sightings, turtles, statistics and tokens were kept, reloading added nothing,
  and all 476 proposals that I sent cleared their histories. The old builds then refused to start.
- `pg_dump` and `pg_restore` of one of those, after corrections and a move. The replies were the same.
- Batches beside a steady stream of reports, 32 batches at once, and 100 reports or corrections at
  once. None was refused.
- Ending the database's connections during statistics and batches. Each got the right answer or
  503, and no batch was half recorded.
- With 500,000 sightings: the filters on sightings, pages of 10,000, and 40 statistics or 12
  worklists at once. All got 200, and reports took under a second meanwhile.
- The sizes that README.md says get 507, which do, and the smaller ones beside them, which don't.
- Repeated keys and odd numbers in JSON, control characters in reasons, empty and repeated query
  parameters, and odd paths and methods as a volunteer.
