# One Turtle, Many Tags

An HTTP service on Postgres that follows overlapping flipper tags to recognize each sea turtle.
SPEC.md is the brief, and NOTES.md has the rules.
