# One Turtle, Many Tags

This is an HTTP service on Postgres that recognizes sea turtles by their overlapping flipper tags.
Volunteers report the tags that they saw together on a nesting female. The service follows shared
tags into life histories, flags those that no one animal could have lived, and shows biologists
which single sighting to correct or set aside. It also counts nesting females and their return
intervals.

No turtle is stored. Turtles, flags and statistics are worked out from the sightings on each
request. A sighting is *accepted* if it's recorded and isn't set aside, and only those count.
SPEC.md is the brief, and NOTES.md has the rules that must always hold and the smaller ones.

## Running it
You need Postgres 14 or later, and the examples use `jq` and curl 7.82 or later. The service creates
its own tables. If an earlier release wrote your database, read [Upgrading](#upgrading) first.

    stet release                                 # builds out/main
    createdb turtles
    export ADMIN_TOKEN=$(openssl rand -hex 16)   # signs in as the admin, who is account 1
    DATABASE_URL=postgres://localhost/turtles out/main &

It listens on 127.0.0.1:8080, unless `HOST` or `PORT` is set. `HOSTS` lists the names that it
answers to.

## Finding a misreading
Once it's listening, go on in the same shell. Here two females nest 144 km apart on one night, and a
later misreading joins them:

    api() { route=$1; shift; curl -s "127.0.0.1:8080$route" -H "Authorization: Bearer $ADMIN_TOKEN" "$@"; echo; }

    api /beaches --json '{"name": "Tortuguero", "coast": "caribbean", "latitude": 10.54, "longitude": -83.5}'
    api /beaches --json '{"name": "Gandoca", "coast": "caribbean", "latitude": 9.59, "longitude": -82.6}'
    api /sightings --json '{"beach_id": 1, "nested_on": "2000-07-01", "shell_cm": 101.5,
      "tags": [{"tag": "A1", "flipper": "front_left"}, {"tag": "A2", "flipper": "front_right"}]}'
    api /sightings --json '{"beach_id": 2, "nested_on": "2000-07-01",
      "tags": [{"tag": "B1", "flipper": "front_left"}, {"tag": "B2", "flipper": "front_right"}]}'
    api /sightings --json '{"beach_id": 1, "nested_on": "2003-07-10",
      "tags": [{"tag": "A1", "flipper": "front_left"}, {"tag": "B2", "flipper": "front_right"}]}'

They now look like one turtle that was in two places at once, so her history is flagged. Setting the
misreading aside parts them again:

    api /turtles/B1/conflicts    # sighting 3 is the first suspect
    api /sightings/3/set-aside -X PUT --json '{"reason": "A2 was misread as B2"}'
    api /statistics/females      # two females in 2000

## Conflicts and suspects
A conflict is any two sightings in one history that can't be the same animal.

| Reason | When |
|-|-|
| `distant_beaches` | The beaches are more than 30 km apart, plus 100 km for each day between the sightings |
| `both_coasts` | One is on the Caribbean and one on the Pacific, however long apart |
| `shell_length` | The shell shrank by more than 5 cm, or grew by more than 5 cm plus 2 cm a year |
| `moved_tag` | One tag is on two different flippers |
| `life_span` | They're more than 25,550 days apart, which is 70 years of 365 days |

A wrong year that keeps a history within 70 years isn't caught, unless it breaks another rule. It
counts in the wrong season, and can make a false return. Nor is one in a turtle's only sighting.

A conflict's `resolved_by` has its own two sightings, and each other without which they'd be
different turtles. `suspects` ranks all of those. First come any that `clears_history`, so that no
flag is left without it, then those that `resolves` the most conflicts, and then any that `is_link`
between two others. An honest retagging that was seen only once can rank as high as a misreading, so
check the logbook before setting one aside.

A page has up to 500 conflicts, or its `limit`. If it `has_more_conflicts`, pass its `next` as
`after`. Its suspects are counted from its own conflicts, but `clears_history` covers every page.

You can mend what a page shows before you turn it. If a sighting of its last conflict then has
another date, or has left the history, its `next` gets 400, so start again. Otherwise the pages go
on, and show each conflict that lasts between two unchanged sightings exactly once.

## From the worklist to a correction
`GET /worklist` lists the flagged turtles, each with the small edits that would clear her flag.
This goes on from above, and begins by restoring sighting 3:

    api /sightings/3/set-aside -X DELETE
    api /worklist | jq -c '.items[].proposals[]'   # two for sighting 3: it was B1/B2, or A1/A2

    # The logbook has A2, so send the second.
    api /sightings/3/corrections --json "$(api /worklist |
      jq '{reason: "logbook has A2", report: .items[0].proposals[1].report}')"
    api /worklist                # empty
    api /statistics/returns      # one return, of 3 years

**A proposal is a guess, so check it against the logbook.** Several can clear one history, and none
of them need be what happened. A history with two slips often has none, and no proposal changes a
date or a beach. Look at its conflicts then, and send a `report` of your own. A history of more than
200 sightings has null for its `proposals`.

| `kind` | The edit to one sighting |
|-|-|
| `sides` | All of its tags change between left and right. Front stays front, and rear stays rear |
| `tag` | One character of one code is replaced. The sighting lacks the new code, and another in the history has it on that flipper |
| `length` | Its shell length is dropped, since the true one can't be guessed |

An edit is proposed exactly when it wouldn't be refused, and after it alone none of that history's
sightings would be in a flagged turtle. The history may split.

A sighting's *wording* is its beach, date, length, tags and flippers, and only its present one
counts. Its `corrections` have `by`, `at`, `reason`, and the wording that it `was`. To undo one,
send that back as a correction. A sighting owns its first wording and its present one, so a report
of either changes nothing. A correction to a wording that another sighting owns, even one that's set
aside, gets 409 with the code `already_reported`.

Those rules have three limits:
- **After a move, reloading a logbook that has a corrected sighting can add it again,** slip and
  all. It owns neither its misreading at the new beach, nor its corrected wording at the old.
- **A real nesting that matches another's first wording is taken for that sighting.** If K101 was
  corrected to K107, a report of the true K101 on that night and beach, with the same length and
  flipper, gets 200 and isn't recorded.
- **A proposal is a whole wording, so an old one undoes later changes,** such as a corrected date or
  a move. Read the worklist again just before you send one.

## Moving one beach's sightings to another
If a beach was entered twice, move one entry's sightings to the other. This goes on from above:

    api /beaches --json '{"name": "Playa Gandoca", "coast": "caribbean", "latitude": 9.59, "longitude": -82.6}'
    api /sightings --json '{"beach_id": 3, "nested_on": "2002-07-01", "tags": [{"tag": "B1", "flipper": "front_left"}]}'

    api /beaches/3/move-sightings --json '{"to_beach_id": 2, "reason": "entered twice"}'
    # {"moved":1,"left_behind":0}
    api '/statistics/returns?beach_id=2'   # one return, of 2 years

Every sighting at the beach that isn't a copy moves, even one that's set aside, and gains an entry
in its `corrections`. The emptied beach is still listed and still takes reports, so tell the patrols
which to use. A report that arrives during the move stays there, until you send the move again.

**Moving them back would take along the other beach's own sightings,** so check both ids first. To
undo a move, send each moved sighting's last `was` back as a correction.

A sighting is a *copy* if another owns the wording that the move would give it, as when one nesting
was reported at both beaches. A copy that's set aside stays where it is, unchanged, and
`left_behind` counts those. If any copy is accepted, the move changes nothing, and gets 409 with the
code `already_reported`. Its `copies` lists the first 1,000 accepted ones by id, each with its
`sighting_id`, `owner_id` and `owner_is_set_aside`. **Leave one of each pair accepted:**
1. If `owner_is_set_aside`, restore the owner, or the nesting would no longer count.
2. Set the copy aside.
3. When you've done that for each, send the move again.

An owner that has been corrected may only own the wording as its first, so check it against the
logbook. If the copy is another nesting, restore it after the move, and it counts at its old beach.

## Routes
Every route but `GET /healthz` needs a bearer token, and "both" means a volunteer's or a
biologist's. A list has `items`, and a `next` to pass as `after` if there are more. It also takes a
`limit`.

| Route | Who | What it does |
|-|-|-|
| `GET /accounts` | biologist | Lists each account's `id`, `name`, `role`, `has_token` and `token_issued_by` |
| `POST /accounts` | biologist | Adds a `name` with the `role` `volunteer`. Only the admin can add a `biologist` |
| `POST /accounts/:id/token` | biologist | Gives the account a new token, and ends its last. Only the admin can for a biologist, and nobody can for account 1 |
| `GET /beaches` | both | Lists the beaches |
| `POST /beaches`, `PUT /beaches/:id` | biologist | Adds or corrects one. Its `coast` is `caribbean` or `pacific` |
| `POST /beaches/:id/move-sightings` | biologist | Moves its sightings to `to_beach_id`, with a `reason`, and says how many it `moved` and `left_behind` |
| `POST /sightings` | both | Records one. A `flipper` is `front_left`, `front_right`, `rear_left` or `rear_right` |
| `POST /sightings/batch` | biologist | Records up to 1,000 `sightings`, all or none |
| `GET /sightings`, `GET /sightings/:id` | both | Shows reports, by `beach_id`, `tag` or `is_set_aside` |
| `PUT`, `DELETE /sightings/:id/set-aside` | biologist | Sets one aside with a `reason`, or restores it |
| `POST /sightings/:id/corrections` | biologist | Corrects one to a whole `report`, with a `reason` |
| `GET /worklist` | biologist | Lists each flagged turtle's `name`, `sighting_count` and `proposals` |
| `GET /turtles/:tag` | both | The life history of the turtle that has worn this tag |
| `GET /turtles` | biologist | Lists the turtles. `?is_flagged=true` gives those to look into |
| `GET /turtles/:tag/conflicts` | biologist | Its conflicts, and the sightings whose removal would resolve them |
| `GET /statistics/females` | biologist | Females in each season. It takes `beach_id`, and the season's `first_month` |
| `GET /statistics/returns` | biologist | How many returns took each number of years, and the mean. It takes `beach_id` |

On each of those, a query name that the route doesn't take gets 400, with that name as its `field`,
and changes nothing. 401 and 403 come first. **An empty `beach_id=` counts as no filter,** so it
gives the whole survey's sightings or figures.

A new name of a beach or an account is compared with the others without the spaces at its ends or
the case of A to Z. A tab or a no-break space can still make a look-alike.

## Accounts
The admin adds the biologists, and they add the volunteers. Each then needs a token:

    api /accounts --json '{"name": "Bea", "role": "biologist"}'   # account 2
    bea=$(api /accounts/2/token -X POST | jq -r .token)
    (
      ADMIN_TOKEN=$bea   # so that these two are sent as Bea
      api /accounts --json '{"name": "Ana", "role": "volunteer"}' # account 3
      api /accounts/3/token -X POST
    )

### Shutting someone out
Replace their token, and keep the new one from them. A biologist can't take another of their own,
but the tokens that they gave to volunteers go on working, so that the night's patrols aren't
stopped. They may have kept copies, so replace those too. An account's `token_issued_by` is the id
of whoever issued its present token. Here the admin shuts Bea out:

    accounts() {   # prints the accounts on every page
      page=$(api "/accounts?after=$1")
      printf '%s' "$page" | jq -c '.items[]'
      next=$(printf '%s' "$page" | jq -r '.next // empty | @uri')
      [ -z "$next" ] || accounts "$next"
    }

    api /accounts/2/token -X POST                    # ends her own token
    accounts | jq -c 'select(.token_issued_by == 2)' # the volunteers that she gave tokens to
    api /accounts/3/token -X POST                    # for each of those, here Ana. Hand it over

## Waiting for a move
Reads and unrelated reports go on during a move, however many requests are waiting for it. Other
moves wait, within their own ten minutes. These wait too, and get 503 after 30 seconds:
- batches
- changes to the beach's sightings
- reports of the wordings that the move gives or frees
- a new name for the beach that they go to
- a new token for whoever sent the move

Other corrections and settings aside may wait while it commits. Each copy of the server has room for
200 batches and moves, and 200 other changes that are waiting, and any more get 503. One that's
refused while it waits has changed nothing. The log has a line with Postgres's code 55P03 each time
that a change meets a lock.

## Size and speed
With 500,000 sightings, one turtle takes a few milliseconds if `DATABASE_URL` ends in
`?options=-c%20jit%3Doff`. Otherwise Postgres compiles the query each time, which takes 15 to 300
ms. The statistics, and each page of `GET /turtles`, read the whole survey, which takes about a
second and 300 MB. So does each page of the worklist. With a slip in 2.5% of the sightings, a page
of 100 takes about as long as one of `GET /turtles`.

Moving 20,000 sightings takes about 9 seconds, or 20 if each has 16 tags, and the time grows in
proportion. **The limit on a move is ten minutes.** 500,000 with one tag took four, and 100,000 with
16 tags took two. Past the limit it gets 503, and has moved all of them or none, so look at the
beach. A move of 3,000,000 ran out of memory and got 500 instead, having moved none.

A made-up chain of 200 retaggings, whose codes are all alike, can have thousands of proposals and
take up to a second. More than about thirty of those on one page of the worklist can get 504, and
a page of 100 got 500 after about 25 seconds. Ask for a smaller `limit` there.

A history of 50,000 sightings, as a placeholder tag can make, is diagnosed in about a second, or up
to twenty if each has 16 tags. One of 200,000 can still be read, but one of 400,000 is refused with
507. So is a full page of conflicts between the two ends of a chain of 50,000 retaggings, which
would list 25 million ids. Ask for a `limit` of 50 there.

## What's proved, and what's tested

### Proved
These are proved of the sightings that the database gives, and for requests that get an answer:
- Each sighting is in exactly one history. Two are in the same one exactly when a chain of shared
  tags joins them. The two routes for one turtle reply about all the sightings that they read.
- A history is flagged exactly when two of its sightings break a rule in the table of conflicts.
- Every conflict on a page is real. They're found in order, with none twice and none skipped, and a
  page only stops short of the last if it's full and has a `next`.
- A conflict's `resolved_by` has a sighting exactly when removing it alone would resolve that
  conflict.
- On any page that has a conflict, a sighting is a suspect that `clears_history` exactly when
  removing it alone would leave no part of that history flagged.
- The suspects are counted and ranked as described above.
- The edits that are found for a flagged history are exactly those in the table of kinds that would
  leave none of its sightings in a flagged turtle. None brings in a tag from outside the history.
- Each female counts once in each season in which she was seen, and as `flagged` too if she is.
- A flagged history adds no return, and any other adds each of its own exactly once. A return is a
  gap of 183 days or more between one sighting and the next, and none is of more than 70 years.
- The number of returns, the list of intervals and `flagged_left_out` are exact, and the mean is
  right to the nearest hundredth.
- Both statistics routes reply with those figures, from all the sightings that they read, and for
  the `beach_id` and `first_month` that were asked for.
- The same sightings give the same turtles, flags and statistics, whatever their order and their
  ids. That the turtles get the same names is only tested.
- Every route but `GET /healthz` asks for a token, and for a biologist's unless the table of routes
  says "both". Finding a token's owner and role is only tested.
- The check on changing an account lets the admin change any, and another biologist just a
  volunteer's. Telling who is the admin, and that each route makes that check with the account's own
  role, are only tested.

The proofs begin once the database's rows have been made into sightings, and stop at the writing of
JSON. So they don't cover storing, correcting or moving a sighting, or setting one aside. The rules
above also rest on these jobs, which are only tested:
- Reading "ab-123" and "AB 123" as one tag, and working out the distance and the days between two
  sightings.
- Putting every flagged turtle on the worklist, and in `GET /turtles?is_flagged=true`.
- Leaving out the edits that would be refused, or whose history has more than 200 sightings, and
  putting the rest in order in the reply.
- Giving a conflict its `reasons`, and writing and reading a page's `next`, so that it keeps its
  place as the history changes.
- Copying `resolves`, `is_link`, `has_more_conflicts` and the order of the conflicts and suspects
  into the reply.

### Checked as it runs
Every read checks that the database gave no sighting that's set aside, and that those it gave for a
tag are one turtle, which has worn that tag.

The database itself enforces these rules:
- No wording has two owners, and each sighting has a beach and a tag, with none twice.
- A sighting or its row in the index of tags can't be deleted. Its wording can only change if its
  latest correction keeps the one before, and a correction can't be changed or deleted.
- Only a biologist can be named as correcting a sighting, or by an update as setting it aside.
- Account 1 can't have a stored token, and no other can be recorded as having issued a biologist's.

None of that stops an insert by hand of a false correction, a false row in an index or a sighting
that's set aside.

### Only tested
Everything else is only tested, mostly by the scenes in src/scenes/, which run the real server.
- **Changes to sightings.** Reports, corrections, settings aside, restorings and moves are drawn at
  random. After each, the sightings, turtles, conflicts, statistics and worklist are compared with
  plain models. Each proposal is sent, to see that it clears its history. Changes are also
  tried with races, crashes and lost replies, and one that's refused has to change nothing.
- **Access.** Every route is called as each kind of caller, and with a token that's replaced while
  the request is arriving. A volunteer mustn't change what a biologist decides, only the admin may
  change a biologist's account, and a stranger mustn't learn of a beach or a sighting.
- **Requests and replies.** Tests cover the checks on reports, names and query names, the filtering
  and paging of lists, turtles' names and tags, and who issued each token. Generated requests
  mustn't get a 500. The database itself only refuses a name that's an exact repeat.
- **Waiting.** Reads and unrelated reports have to go on while changes wait for a move. Slow reads
  have to leave room for changes, and overlapping batches mustn't deadlock.
- **Upgrades.** A database from an earlier release has to open with its accounts, tokens, beaches
  and sightings.
- **Size.** The scripts in test/ run the built program on decades of patrols with planted
  misreadings, 500,000 sightings, huge histories and large moves. Some need `psql`.

`stet prove --thorough` checks the proofs, and `stet test --thorough --scripts` runs the tests. The
scripts in slow/ time moves and the worklist, and are run by hand.

## Upgrading
Stop every copy of an earlier release before you start this one, if it's from before corrections or
didn't record who issued a token. It won't start again afterward. The first start after a release
from before corrections takes a few seconds with 500,000 sightings.

A release that didn't record who issued a token also let any biologist issue one for a biologist.
Those tokens still work, except account 1's, and any of them may be in the wrong hands. So find and
replace them as in [Shutting someone out](#shutting-someone-out), the biologists' first:

    accounts | jq -c 'select(.has_token and .token_issued_by == null)'
