// The routes that record sightings, look them up, correct them, move them and set them aside.
import error
import json { Json }
import sql { Row }
import time
import server/db { Page, Tx }
import server/http
import server/owned
import server/row
import server/verbs { Verbs }
import ./access { Biologist, Login, Member }
import ./beaches
import ./changes
import ./report { Refusal, Report }
import ./sighting { parse_tag }
import ./sighting_rows { SightingRow, SightingView, Wording, with_corrections }

pub fn add_routes(edit router: http.Router<Login>) {
  changes.add(edit router, "POST /sightings", add_sighting)
  router.with(http.Options { ..changes.limits, max_body: 2 << 20 }, group => {
    group.write("POST /sightings/batch", add_batch)
  })

  router.read("GET /sightings", list_sightings)
  router.read("GET /sightings/:id", show_sighting)
  changes.add(edit router, "PUT /sightings/:id/set-aside", set_aside)
  changes.add(edit router, "DELETE /sightings/:id/set-aside", restore)
  changes.add(edit router, "POST /sightings/:id/corrections", correct)
  router.with(http.Options { time_limit: 10m }, group => {
    group.write("POST /beaches/:id/move-sightings", move_sightings)
  })
}

fn add_sighting(caller: Member, edit tx: Tx, new: Report) -> http.Response {
  recorded = record(edit tx, caller, new)
  http.json(if recorded.is_new { 201 } else { 200 }, json.encode(recorded.row.view()))
}

type Reports = List<Report> where it.size <= 1000
data Batch is Json { sightings: Reports }
data BatchResult is Json { ids: List<Int> = [], added: Int = 0 }

// For loading old logbooks. If one report is refused, none is recorded.
fn add_batch(biologist: Biologist, batch: Batch) -> BatchResult {
  changes.run_batch(biologist, tx => record_all(edit tx, biologist.member(), batch))
}

fn record_all(edit tx: Tx, caller: Member, batch: Batch) -> BatchResult {
  var outcome = BatchResult {}
  for at, new in batch.sightings {
    recorded = record(edit tx, caller, new, path: "sightings[{at}].")
    outcome.ids.push(recorded.row.id)
    if recorded.is_new { outcome.added += 1 }
  }

  outcome
}

data Recorded { row: SightingRow, is_new: Bool }

// A report of a sighting's first or present wording is that sighting. A second copy of a misreading
// would hide it, since removing either copy would leave the animals joined. `path` says where the
// report is in the request, for errors.
fn record(edit tx: Tx, caller: Member, new: Report, path: Str = "") -> Recorded {
  Wording { beach_id, nested_on, shell_cm, tags, flippers } =
    check_report(edit tx, caller, new, path)

  // The database skips this if a sighting owns the wording.
  added = tx.execute_one<SightingRow>("""
    insert into {access.own_reports(caller)}
      (beach_id, nested_on, shell_cm, tags, flippers, reported_by)
    values ({beach_id}, {nested_on}, {shell_cm}, {tags}::text[], {flippers}::text[],
      {caller.account_id})
    returning *, '[]'::json as corrections
    """)
  if added is some(found) { return Recorded { row: found, is_new: true } }

  earlier = tx.one<SightingRow>("""
    select * from {with_corrections(caller)}
    where id = (
      select sighting_id from {access.wording_owners(caller)}
      where wording
        = row({beach_id}, {nested_on}, {shell_cm}, {tags}::text[], {flippers}::text[])::wording)
    """)
  Recorded { row: row.required(earlier), is_new: false }
}

fn check_report(edit tx: Tx, caller: Member, new: Report, path: Str) -> Wording {
  if new.refusal(time.date(Clock.now())) is some(refusal) { fail explain(refusal, path) }
  beaches.check_known(edit tx, caller, new.beach_id, "{path}beach_id")
  Wording.of(new)
}

fn explain(refusal: Refusal, path: Str) -> error.Error {
  match refusal {
    :in_the_future => error.with_field(error.bad_request("is in the future"), "{path}nested_on")
    :too_long_ago =>
      error.with_field(error.bad_request("is before {report.earliest_year}"), "{path}nested_on")
    :repeated_tag => error.with_field(error.bad_request("has the same tag twice"), "{path}tags")
  }
}

data Filter is http.Query { beach_id: Int? = none, tag: Text? = none, is_set_aside: Bool? = none }

fn list_sightings(caller: Member, filter: Filter, paging: owned.Wanted<100>) -> Page<SightingView> {
  var rows = with_corrections(caller)
  if filter.beach_id is some(beach_id) { rows = rows.where("beach_id = {beach_id}") }
  if filter.is_set_aside is some(wanted) {
    rows = rows.where("(set_aside_at is not null) = {wanted}")
  }

  if filter.tag is some(written) {
    tag = error.check_field("tag", parse_tag(written), "isn't a tag")
    rows = rows.where("""
      id in (select sighting_id from {access.tag_index(caller)} where tag = {tag})
        and {tag} = any(tags)
      """)
  }

  page = db.page<SightingRow>(rows, "id", paging.page())
  Page { items: page.items.map(found => found.view()), next: page.next }
}

fn show_sighting(caller: Member, id: Int) -> SightingView {
  error.found(db.find<SightingRow>(with_corrections(caller), id)).view()
}

// Postgres refuses a NUL too, but never sees the reason for a correction that changes nothing.
type Reason = Text where not it.is_blank() and it.char_count() <= 1000 and not it.has('\0')
data Decision is Json { reason: Reason }

fn set_aside(biologist: Biologist, edit tx: Tx, id: Int, decision: Decision) -> SightingView {
  tx.execute("""
    update {access.sightings_to_review(biologist)}
    set set_aside_by = {biologist.member().account_id}, set_aside_at = now(),
      set_aside_reason = {decision.reason}
    where id = {id}
    """)
  find_sighting(edit tx, biologist, id).view()
}

fn restore(biologist: Biologist, edit tx: Tx, id: Int) -> SightingView {
  tx.execute("""
    update {access.sightings_to_review(biologist)}
    set set_aside_by = null, set_aside_at = null, set_aside_reason = null
    where id = {id}
    """)
  find_sighting(edit tx, biologist, id).view()
}

data NewCorrection is Json { reason: Reason, report: Report }

fn correct(biologist: Biologist, edit tx: Tx, id: Int, new: NewCorrection) -> SightingView {
  stored = find_sighting(edit tx, biologist, id)
  wording = check_report(edit tx, biologist.member(), new.report, path: "report.")
  if wording == stored.wording { return stored.view() }

  was = stored.wording
  tx.execute("""
    insert into {access.own_corrections(biologist)}
      (sighting_id, corrected_by, corrected_at, reason, was)
    values ({id}, {biologist.member().account_id}, now(), {new.reason},
      row({was.beach_id}, {was.nested_on}, {was.shell_cm}, {was.tags}::text[],
        {was.flippers}::text[])::wording)
    """)

  // The database skips this if another sighting owns the wording.
  changed = tx.execute_and_count("""
    update {access.sightings_to_review(biologist)}
    set beach_id = {wording.beach_id}, nested_on = {wording.nested_on},
      shell_cm = {wording.shell_cm}, tags = {wording.tags}::text[],
      flippers = {wording.flippers}::text[]
    where id = {id}
    """)
  if changed == 0 {
    fail error.conflict("Another sighting owns that wording.", code: "already_reported")
  }

  find_sighting(edit tx, biologist, id).view()
}

data Move is Json { to_beach_id: Int, reason: Reason }
data MoveResult is Json { moved: Int, left_behind: Int }

fn move_sightings(biologist: Biologist, id: Int, move: Move) -> http.Response {
  // No beach is ever deleted, so this needn't wait for a turn.
  caller = biologist.member()
  db.snapshot(tx => {
    if not beaches.is_known(edit tx, caller, id) { fail error.not_found() }
    if move.to_beach_id == id or not beaches.is_known(edit tx, caller, move.to_beach_id) {
      fail error.with_field(error.bad_request("isn't another known beach"), "to_beach_id")
    }
  })

  loop {
    return changes.run_move(
      biologist,
      tx => try_move(edit tx, biologist, id, move),
    ) catch NewCopy(_) {
      continue
    }
  }
}

// It locks the sightings that are at the beach now, and later reports stay where they are.
fn try_move(edit tx: Tx, biologist: Biologist, id: Int, move: Move) -> http.Response {
  ids = lock_sightings_at(edit tx, biologist, id)
  copies = copies_among(biologist.member(), ids, move.to_beach_id)
  accepted = tx.page<CopyRow>(copies.where("not is_set_aside"), "sighting_id", db.PageRequest {
    limit: most_copies_listed,
  }).items

  if not accepted.is_empty() { return refuse_copies(accepted) }

  staying = Set.of(
    row.required(
      tx.one<Ids>("select array(select sighting_id from {copies} where is_set_aside) as ids")
    ).ids
  )
  moving = ids.filter(one => not staying.has(one))
  correct_beaches(edit tx, biologist, moving, move)
  http.json(200, json.encode(MoveResult { moved: moving.size, left_behind: staying.size }))
}

data Ids is Row { ids: List<Int> }

fn lock_sightings_at(edit tx: Tx, biologist: Biologist, beach_id: Int) -> List<Int> {
  row.required(tx.one<Ids>("""
    select array(
      select id from {access.sightings_to_review(biologist)}
      where beach_id = {beach_id} for no key update) as ids
    """)).ids
}

// A sighting is a copy if another owns the wording that a move would give it.
data CopyRow is Row {
  sighting_id: Int,
  is_set_aside: Bool,
  owner_id: Int,
  owner_is_set_aside: Bool,
}

// Each `offset 0` keeps a lookup from being turned into a join, which could scan a table for each
// sighting if Postgres thought that there were few.
fn copies_among(caller: Member, ids: [Int], to_beach_id: Int) -> sql.Rows<CopyRow> {
  """
    select seen.id as sighting_id, seen.set_aside_at is not null as is_set_aside,
      owned.sighting_id as owner_id, other.set_aside_at is not null as owner_is_set_aside
    from (select * from {access.sightings(caller)} where id = any({ids})) seen,
      lateral (
        select sighting_id from {access.wording_owners(caller)}
        where wording
          = row({to_beach_id}, seen.nested_on, seen.shell_cm, seen.tags, seen.flippers)::wording
        offset 0) owned,
      lateral (
        select set_aside_at from {access.sightings(caller)} where id = owned.sighting_id
        offset 0) other
    where owned.sighting_id <> seen.id
    """
}

const most_copies_listed = 1000

data CopyView is Json { sighting_id: Int, owner_id: Int, owner_is_set_aside: Bool }
data CopiesRefusal is Json { error: Text, code: Text, copies: List<CopyView> }

fn refuse_copies(copies: [CopyRow]) -> http.Response {
  require not copies.is_empty()

  refusal = CopiesRefusal {
    error: "Another sighting owns the wording that sighting {copies[0].sighting_id} would have.",
    code: "already_reported",
    copies: copies.map(one => CopyView {
      sighting_id: one.sighting_id,
      owner_id: one.owner_id,
      owner_is_set_aside: one.owner_is_set_aside,
    }),
  }

  http.json(409, json.encode(refusal))
}

// A report or a correction made a copy after the move had looked for them, so it has to start
// again.
type NewCopy {}

fn correct_beaches(edit tx: Tx, biologist: Biologist, ids: [Int], move: Move) {
  caller = biologist.member()
  tx.execute("""
    insert into {access.own_corrections(biologist)}
      (sighting_id, corrected_by, corrected_at, reason, was)
    select id, {caller.account_id}, statement_timestamp(), {move.reason},
      row(beach_id, nested_on, shell_cm, tags, flippers)::wording
    from {access.sightings(caller)} where id = any({ids})
    """)

  // The database skips each sighting whose new wording another owns.
  changed = tx.execute_and_count("""
    update {access.sightings_to_review(biologist)}
    set beach_id = {move.to_beach_id} where id = any({ids})
    """)
  if changed != ids.size { fail NewCopy {} }
}

fn find_sighting(edit tx: Tx, biologist: Biologist, id: Int) -> SightingRow {
  error.found(tx.find<SightingRow>(with_corrections(biologist.member()), id))
}
