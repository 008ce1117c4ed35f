# Notes

## Open questions about the spec
- **What is impossible?** The spec names only "distant beaches at once", and gives no numbers. The
  rules and tolerances here are a programmer's, and are meant to be generous. A biologist should
  review them.
- **Does a flagged history count as a nesting female?** The spec only keeps it out of return
  statistics. It counts as one female, although it may be two, and each count says how many of its
  females are flagged.
- **Which beach did she return to, if she was on two that night?** Both, since a report has no time
  of day. It's still one return in the whole survey, so the beaches' returns can add up to more.
- **Whose turtle is a sighting that was set aside?** Nobody's. "Accepted" is read as "recorded, and
  not set aside".
- **What about a turtle with no tags?** Nothing could ever link that sighting to another, so it's
  refused. Tags that the patrol applies that night count as seen.
- **Should one account's reads be limited?** They aren't. Many lookups of a huge history hold up
  other lookups and the statistics, though not reports. A quota would also refuse honest bursts.

## Rules that must always hold
1. Every accepted sighting belongs to exactly one turtle.
2. Two sightings are of the same turtle exactly when a chain of shared tags joins them, so the order
   in which the reports arrived makes no difference to turtles, flags or statistics.
3. A history is flagged exactly when two of its sightings break one of README.md's rules, as by
   putting one animal on distant beaches at once, or by being more than 25,550 days apart.
4. A flagged history adds nothing to the return statistics.
5. Setting a sighting aside undoes every connection that depended on it, and no other. The report
   itself is never lost, and restoring it brings back the same turtles, flags and statistics.
6. A sighting is offered as the way to resolve a conflict, or to clear a flagged history, exactly
   when removing it alone would.
7. Only a biologist can set a sighting aside, and nobody sees where turtles nest without signing in.
8. Once a token has been replaced, no work is begun with it, even for a request that was on its way.
9. Nobody but the admin, who is whoever signs in with `ADMIN_TOKEN`, can get a new token that has a
   biologist's powers. Account 1 signs in by `ADMIN_TOKEN` alone.
10. A database that an earlier release wrote opens, with every account, beach and sighting.

## Other rules
- A tag's code has 1 to 20 letters and digits. Case, spaces and hyphens are ignored, and leading
  zeros aren't. A code is taken to be issued once, across all projects and decades.
- A report has 1 to 16 different tags, and a date from 1900 to today in UTC. Its shell length is
  optional, and is in centimeters to one decimal place, up to 300.
- Every sighting counts as a nesting, and its date is the one on which the patrol's night began.
- A report is never refused for contradicting another.
- A report with the same beach, date, tags, flippers and length as an earlier one is that sighting,
  whoever sends it. It gets 200 and not 201, and stays set aside if it was. So any report can be sent
  again safely, and `idempotency-key` headers are ignored.
- Batches are loaded one at a time, so each waits for any that's under way.
- A sighting can't be edited or deleted. It shows who last set it aside, when and why, until it's
  restored.
- A turtle's name is the alphabetically first tag of its first night. It can change when sightings
  are added or set aside, but any tag on an accepted sighting finds the turtle.
- A beach is one point, in degrees to six decimal places, and distances are rounded down to whole
  kilometers. Correcting a beach changes the flags of all its sightings, old and new.
- A history's conflicts are in order of the later sighting's date. `life_span` is the last of a
  conflict's reasons. A page's `next` is refused once either sighting of its last conflict has left
  that history.
- A history lists one night's sightings by id. So the order of the reports can decide which page a
  conflict is on, and the order of suspects that rank alike.
- A new name of a beach or an account loses the spaces at its ends, and then needs 1 to 100
  characters. It gets 409 with `name_taken` if it matches another's, ignoring spaces at the ends and
  the case of A to Z. A beach may change the case of its own name.
- Names that were stored before that rule stay as they are, even blank ones and look-alikes. Such a
  beach can be corrected under the name that it has, and keeps it exactly.
- A season is a calendar year unless `first_month` says otherwise, and is named for the year in which
  it begins. A female counts once in each season in which she was seen.
- A return is a gap of 183 days or more between one sighting and the next, rounded to whole years. It
  belongs to each beach that she was on that night. A visit that no patrol saw makes a gap look
  longer.
- Everyone who's signed in sees every sighting, and there's no quota on reports, since a biologist
  invites each volunteer. Any biologist can replace any volunteer's token, whoever issued it.
- An account's `token_issued_by` is only about its present token, so it doesn't say who added it.
