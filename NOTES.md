# Notes

## Open questions about the spec
- **What is impossible?** The spec names only "distant beaches at once", and gives no numbers. The
  rules and tolerances here are a programmer's, and are meant to be generous. A biologist should
  review them.
- **Does a flagged history count as a nesting female?** The spec only keeps it out of return
  statistics. It counts as one female, although it may be two, and each count says how many of its
  females are flagged.
- **Whose turtle is a sighting that was set aside?** Nobody's. "Accepted" is read as "recorded, and
  not set aside".
- **What about a turtle with no tags?** Nothing could ever link that sighting to another, so it's
  refused. Tags that the patrol applies that night count as seen.

## Rules that must always hold
1. Every accepted sighting belongs to exactly one turtle.
2. Two sightings are of the same turtle exactly when a chain of shared tags joins them, so the order
   in which the reports arrived makes no difference.
3. A history that puts one animal on distant beaches at once is flagged, and a history in which
   nothing is impossible isn't.
4. A flagged history adds nothing to the return statistics.
5. Setting a sighting aside undoes every connection that depended on it, and no other. The report
   itself is never lost, and can be restored.
6. A sighting is offered as the way to resolve a conflict exactly when removing it alone would.
7. Only a biologist can set a sighting aside, and nobody sees where turtles nest without signing in.
