# Reviews

## 2027-01-09, of f0e2771
One bug was found. It loses no data, and gives no wrong answer.

### Bug: requests that wait for a move stop all reads and reports
**Input,** with the default settings, and the three beaches of the ticket for moves:
1. Give beach 3 500,000 sightings with one tag each, as `NESTINGS` in test/large_move.py does.
2. Send `POST /beaches/3/move-sightings` with `{"to_beach_id": 2, "reason": "entered twice"}`. Here
   it took 115 s.
3. While it runs, send it 13 more times, one after another, as a client that gives up and tries
   again would. I used `curl -m 2`, so none of those is still connected.
4. As a volunteer, report a new tag at beach 1, and ask for `GET /beaches` and `GET /turtles/T1`.

**Right answer:** 201, 200 and 200, at once. README.md gives a move of this size, and says "Reads and
new reports go on meanwhile. Other moves wait for it." Beach 1 has no part in the move.

**What it did:** after 30 s the report got 503, and both reads got 504. Nothing that I sent was
answered until the move ended, 86 s later, and a move may last ten minutes. After only 12 repeats,
all three were answered within 0.05 s.

Other requests that wait for a move do the same. During a move of 100,000, I sent 14 batches at once,
each with one report at beach 1, and in another run 16 requests to set moving sightings aside. The
volunteer's three requests then waited 16 to 21 s, until the move ended. With 8 batches they didn't.

### For the owner to decide
I saw each of these. They follow from rules or gaps that README.md or NOTES.md gives.
- **README.md's cure for a move's 409 can take a nesting out of the counts.** Report A1 on 2010-07-01
  at beach 2 and at beach 3, and set the copy at beach 2 aside. Moving 3 to 2 gets 409, which names
  the copy at beach 3, the only one that counts. README.md says to set that one aside and give it
  another length. The move then works, and 2010 has no females. Nothing shows that the other copy was
  already set aside. This bears on the open question in NOTES.md.
- **After a move, reloading a logbook can bring a corrected slip back.** Report C1 at beach 1 and D1
  at beach 2 on 2000-07-01, and C1/D1 at beach 3 in 2003. Correct that to C1/C2, and move 3 to 2.
  Sending the C1/D1 report for beach 2, which patrols are now told to use, gets 201, and joins and
  flags the two turtles again. Had it first been reported at beach 2, it would get 200.
- **After a move, reloading a corrected logbook makes a copy.** Report B7 at beach 3, and correct it
  to B1. Reporting B1 there gets 200 before a move of 3 to 2, and 201 after it. She then counts at
  both beaches, and the next move gets 409. This and the last one fit rule 13, but README.md says
  that "reloading a logbook brings no slip back", and NOTES.md that any report can be sent again.
- **A wrong year makes a false return.** A1 on 2010-07-01 and 1983-07-01 isn't flagged, and gives a
  return of 27 years, which goes into the mean.
- **A beach can still be entered twice under look-alike names.** "RÍO ORO" is accepted beside "Río
  Oro", and so is a name with a separate accent, or a tab or a no-break space at its end. Spanish
  names make the first of those likely.
- **A biologist who's shut out can still read where turtles nest,** with a token that they issued to
  a volunteer, until that's replaced too.

### Tried, with nothing found
- 2,400 random reports, corrections, settings aside, restorings and moves, through the built program.
  After each, a model written for this review agreed on the sightings, turtles, conflicts, suspects,
  worklist and statistics, in small pages. README.md's examples, down to the move, give what it says.
- The edges of tags, lengths, dates, ids, reasons and cursors, the tag NULL, and the largest batch.
- A stranger and a volunteer on the biologists' routes, and a token that's replaced while its batch
  waits for its turn.
- Kills at five points in a move of 20,000, and two copies of the server with moves, corrections and
  reports at once. Each move was whole or undone, and no read of the statistics saw half of one.
- Moves of 20,000 after 14 kinds of history of corrections, vacuums and analyses. Each took under 5 s.
- Moves of up to 2,000,000, which finished. One of 2,500,000 got 503 at ten minutes and moved none.
  One of 3,000,000 also moved none, but got 500 for its memory, where README.md says 503.
- A worklist of 60 chains of 200 retaggings, which took 0.2 s. I didn't reach README.md's 504 there,
  or try the sizes that get 507.
