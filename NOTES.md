# Notes

## Rules that must always hold
1. Every accepted sighting belongs to exactly one turtle, and two are of the same turtle exactly
   when a chain of shared tags joins them. So the order in which the reports arrived makes no
   difference to turtles, flags or statistics.
2. A history is flagged exactly when two of its sightings break a rule in README.md's table of
   conflicts. A flagged history adds nothing to the return statistics.
3. Setting a sighting aside undoes every connection that depended on it, and no other. Restoring it
   brings back the same turtles, flags and statistics.
4. After any correction or move, turtles, flags and statistics are just what they'd be if each
   sighting had first been reported in its present wording, which is its beach, date, length, tags
   and flippers.
5. No report, earlier wording, or record of who changed it and why, is ever lost or altered.
6. A sighting owns its first wording and its present one, even if it's set aside. No wording ever
   has two owners, even if requests arrive at once.
7. A move never changes which sightings count. One that's refused, or cut short by a crash, changes
   nothing.
8. However many requests are waiting for a move, reads and unrelated reports go on.
9. A sighting is offered as the way to resolve a conflict, or to clear a flagged history, exactly
   when removing it alone would.
10. Every proposal clears its history if it's sent while the survey is unchanged, and none that's
    due is left out.
11. Following `next` to the end without a 400 shows, exactly once, each conflict that a turtle had
    throughout between two unchanged sightings.
12. Only a biologist can correct a sighting, move it or set it aside, and nobody sees where turtles
    nest without signing in.
13. Once a token has been replaced, no work is begun with it, even for a request that was on its
    way.
14. Nobody but the admin, who is whoever signs in with `ADMIN_TOKEN`, can get a new token that has a
    biologist's powers. Account 1 signs in by `ADMIN_TOKEN` alone.
15. A database that an earlier release wrote opens, with every account, beach and sighting.

## Other rules

### Reports
- A tag's code has 1 to 20 letters and digits. Case, spaces and hyphens are ignored, and leading
  zeros aren't. A code is taken to be issued once, across all projects and decades.
- A report has 1 to 16 different tags, including any that the patrol applies that night, and a date
  from 1900 to today in UTC. Its shell length is optional, and is in centimeters to one decimal
  place, up to 300.
- Every sighting counts as a nesting, and its date is the one on which the patrol's night began.
- A report is never refused for contradicting another.
- A report of a wording that a sighting owns gets 200 and not 201, whoever sends it. So a report can
  be retried safely, and `idempotency-key` headers are ignored. A wording that a sighting only had
  between two corrections is free again.

### Setting aside, correcting and moving
- A sighting shows who last set it aside, when and why, until it's restored. Wherever it shows that,
  it shows its corrections too, to volunteers as well. Restoring one that isn't set aside gets 200,
  and changes nothing.
- A reason can't be blank, and has up to 1,000 characters. A move's is checked even if there's
  nothing to move, and a bad one gets 400 even if the beach is unknown.
- A correction's report is checked as a new one is. A correction to the present wording gets 200 and
  adds no entry.
- A sighting that's set aside can be corrected, and stays set aside when it's corrected or moved.
- A move changes only its sightings' beach. The two beaches may be any distance apart, and neither
  is changed.
- A copy that a report or a correction makes during a move is treated as an earlier one would be.
- Batches and moves are done one at a time, so each waits for any that's under way. Other changes
  that wait for a move are done within a few seconds of its end, in no set order. A request that's
  waiting may still be done after its client has given up.

### Turtles, conflicts and proposals
- A turtle's name is the alphabetically first tag of its first night. It can change when sightings
  are added, corrected or set aside, but any tag on an accepted sighting finds the turtle.
- A history lists one night's sightings by id, and its conflicts are in order of the later
  sighting's date. So the order of the reports may decide which page a conflict is on, and the order
  of tied suspects.
- `life_span` is the last of a conflict's reasons.
- An earlier release's `next` for a page of conflicts has no dates, and is refused.
- Proposals are in order of sighting id, then kind, then the old code and the new, with digits
  before letters. One may take a sighting back to its own first wording.

### Statistics
- A season is a calendar year unless `first_month` says otherwise, and is named for the year in
  which it begins.
- A flagged history counts as one female, although it may be two.
- A return's gap is rounded to whole years, so a gap of 183 days within one season is a return of
  1 year. A visit that no patrol saw makes a gap look longer.
- A return belongs to each beach that she was on that night, and counts once overall. So the
  beaches' returns can add up to more than the survey's.

### Beaches and accounts
- A beach is one point, in degrees to six decimal places, and distances are rounded down to whole
  kilometers. Correcting a beach changes the flags of all its sightings, old and new.
- A new name of a beach or an account loses the spaces (U+0020) at its ends, and then needs 1 to 100
  characters. It gets 409 with `name_taken` if it matches another's. A beach may change the case of
  its own name.
- An earlier release may have stored blank names and look-alikes. Such a beach can be corrected
  under the name that it has, which it keeps exactly, or under one that's free. So with "Gandoca"
  and "gandoca" both stored, correcting the second to "GANDOCA" gets 409.
- Everyone who's signed in sees every sighting, and there's no quota on reports or reads, since a
  biologist invites each volunteer. So many lookups of a huge history hold up other lookups and the
  statistics, though not reports.
- Any biologist can replace any volunteer's token, whoever issued it. An account's `token_issued_by`
  doesn't say who added the account.
