# Notes

## Open questions about the spec
None.

## Rules that must always hold
1. Every accepted sighting belongs to exactly one turtle.
2. Two sightings are of the same turtle exactly when a chain of shared tags joins them, so the order
   in which the reports arrived makes no difference to turtles, flags or statistics.
3. A history is flagged exactly when two of its sightings break one of README.md's rules, as by
   putting one animal on distant beaches at once, or by being more than 25,550 days apart.
4. A flagged history adds nothing to the return statistics.
5. Setting a sighting aside undoes every connection that depended on it, and no other. The report
   itself is never lost, and restoring it brings back the same turtles, flags and statistics.
6. A sighting is offered as the way to resolve a conflict, or to clear a flagged history, exactly
   when removing it alone would.
7. Only a biologist can correct a sighting, move it or set it aside, and nobody sees where turtles
   nest without signing in.
8. Once a token has been replaced, no work is begun with it, even for a request that was on its way.
9. Nobody but the admin, who is whoever signs in with `ADMIN_TOKEN`, can get a new token that has a
   biologist's powers. Account 1 signs in by `ADMIN_TOKEN` alone.
10. A database that an earlier release wrote opens, with every account, beach and sighting.
11. Turtles, flags and statistics are just what they'd be if each sighting had first been reported
    in its present wording, which is its beach, date, length, tags and flippers.
12. No earlier wording, or record of who changed it and why, is ever lost or altered.
13. A sighting owns its first wording and its present one, even if it's set aside. No wording ever
    has two owners, even if requests arrive at once.
14. Every proposal clears its history if it's sent while the survey is unchanged, and none that's
    due is left out.
15. After a move, turtles, flags and statistics are just what they'd be if the moved sightings had
    first been reported at the other beach.
16. A move that's refused, or cut short by a crash, changes nothing.
17. A move never changes which sightings count.
18. Following `next` to the end without a 400 shows, exactly once, each conflict that a turtle had
    throughout between two unchanged sightings.
19. However many requests are waiting for a move, reads and unrelated reports go on.

## Other rules
The owner has settled these:
- The tolerances in README.md's table of conflicts stay.
- A flagged history counts as one female, although it may be two. Each count says how many of its
  females are flagged.
- A return belongs to each beach that she was on that night, and counts once overall. So the beaches'
  returns can add up to more than the survey's.
- A sighting that's set aside is nobody's, so "accepted" means recorded and not set aside. One with
  no tags is refused, and tags that the patrol applies that night count as seen.
- Reads have no quota, so many lookups of a huge history hold up other lookups and the statistics,
  though not reports. The sizes that README.md says get 507 may stay.
- The order of the reports may decide which page a conflict is on, and the order of tied suspects,
  since a history lists one night's sightings by id.
- With "Gandoca" and "gandoca" both stored, correcting the second to "GANDOCA" gets 409. It can keep
  the name that it has, or take one that's free.
- Only U+0020 counts as a space at the ends of a name.
- README.md's three limits on wordings and proposals stay.
- A season of 183 days or more makes a return of 1 year.

And these hold too:
- A tag's code has 1 to 20 letters and digits. Case, spaces and hyphens are ignored, and leading
  zeros aren't. A code is taken to be issued once, across all projects and decades.
- A report has 1 to 16 different tags, and a date from 1900 to today in UTC. Its shell length is
  optional, and is in centimeters to one decimal place, up to 300.
- Every sighting counts as a nesting, and its date is the one on which the patrol's night began.
- A report is never refused for contradicting another.
- A report of a wording that a sighting owns is that sighting, whoever sends it. It gets 200 and not
  201, and changes nothing. So a report can be retried safely, and `idempotency-key` headers are
  ignored. A wording that a sighting only had between two corrections is free again.
- Batches and moves are done one at a time, so each waits for any that's under way. Other changes
  that wait for a move are done within a few seconds of its end, in no set order. A request that's
  waiting may still be done after its client has given up.
- A sighting can't be deleted. It shows who last set it aside, when and why, until it's restored.
  Wherever it shows that, it shows its corrections too, to volunteers as well.
- A correction's reason is checked as for setting aside, and its report as a new one is. One to the
  present wording gets 200 and adds no entry. A sighting that's set aside can be corrected, and
  stays set aside.
- A move corrects the beach of the sightings at one beach, and nothing else. Each gains one entry in
  its corrections, and one that's set aside stays so. The beaches may be any distance apart. Neither
  is changed, and the emptied one still takes reports.
- A sighting is a copy if another owns the wording that a move would give it. One that's set aside
  stays behind, unchanged, and any that's accepted gets the whole move 409. That goes for a copy
  that a report or a correction makes during the move too.
- A move's reason is checked as a correction's is, even if there's nothing to move. A bad reason gets
  400 even if the beach is unknown.
- The worklist proposes an edit of the kind `sides`, `tag` or `length` exactly when it wouldn't be
  refused, and after it alone none of that history's sightings would be in a flagged turtle. The
  history may split, and a sighting may go back to its own first wording.
- Proposals are in order of sighting id, then kind, then the old code and the new, with digits
  before letters. A history of more than 200 sightings has null for them.
- A turtle's name is the alphabetically first tag of its first night. It can change when sightings
  are added, corrected or set aside, but any tag on an accepted sighting finds the turtle.
- A beach is one point, in degrees to six decimal places, and distances are rounded down to whole
  kilometers. Correcting a beach changes the flags of all its sightings, old and new.
- A history's conflicts are in order of the later sighting's date. `life_span` is the last of a
  conflict's reasons. A page's `next` is refused while either sighting of its last conflict is out
  of that history, or has another date. So is an earlier release's, which has no dates.
- A new name of a beach or an account loses the spaces at its ends, and then needs 1 to 100
  characters. It gets 409 with `name_taken` if it matches another's, ignoring spaces at the ends and
  the case of A to Z. A beach may change the case of its own name.
- Names that were stored before that rule stay as they are, even blank ones and look-alikes. Such a
  beach can be corrected under the name that it has, and keeps it exactly.
- A season is a calendar year unless `first_month` says otherwise, and is named for the year in which
  it begins. A female counts once in each season in which she was seen.
- A return is a gap of 183 days or more between one sighting and the next, rounded to whole years. A
  visit that no patrol saw makes a gap look longer.
- Everyone who's signed in sees every sighting, and there's no quota on reports, since a biologist
  invites each volunteer. Any biologist can replace any volunteer's token, whoever issued it.
- An account's `token_issued_by` is only about its present token, so it doesn't say who added it.
