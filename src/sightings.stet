// The routes that record sightings, look them up, correct them and set them aside.
import error
import json { Json }
import time
import server/db { Page, Tx }
import server/http
import server/owned
import server/row
import server/verbs { Verbs }
import ./access { Biologist, Login, Member }
import ./beaches
import ./changes
import ./report { Refusal, Report }
import ./sighting { parse_tag }
import ./sighting_rows { SightingRow, SightingView, Wording, with_corrections }

pub fn add_routes(edit router: http.Router<Login>) {
  changes.add(edit router, "POST /sightings", add_sighting)
  router.with(http.Options { ..changes.limits, max_body: 2 << 20 }, group => {
    group.write("POST /sightings/batch", add_batch)
  })

  router.read("GET /sightings", list_sightings)
  router.read("GET /sightings/:id", show_sighting)
  changes.add(edit router, "PUT /sightings/:id/set-aside", set_aside)
  changes.add(edit router, "DELETE /sightings/:id/set-aside", restore)
  changes.add(edit router, "POST /sightings/:id/corrections", correct)
}

fn add_sighting(caller: Member, edit tx: Tx, new: Report) -> http.Response {
  recorded = record(edit tx, caller, new)
  http.json(if recorded.is_new { 201 } else { 200 }, json.encode(recorded.row.view()))
}

type Reports = List<Report> where it.size <= 1000
data Batch is Json { sightings: Reports }
data BatchResult is Json { ids: List<Int> = [], added: Int = 0 }

// For loading old logbooks. If one report is refused, none is recorded.
fn add_batch(biologist: Biologist, batch: Batch) -> BatchResult {
  changes.run_batch(biologist, tx => record_all(edit tx, biologist.member(), batch))
}

fn record_all(edit tx: Tx, caller: Member, batch: Batch) -> BatchResult {
  var outcome = BatchResult {}
  for at, new in batch.sightings {
    recorded = record(edit tx, caller, new, path: "sightings[{at}].")
    outcome.ids.push(recorded.row.id)
    if recorded.is_new { outcome.added += 1 }
  }

  outcome
}

data Recorded { row: SightingRow, is_new: Bool }

// A report of a sighting's first or present wording is that sighting. A second copy of a misreading
// would hide it, since removing either copy would leave the animals joined. `path` says where the
// report is in the request, for errors.
fn record(edit tx: Tx, caller: Member, new: Report, path: Str = "") -> Recorded {
  Wording { beach_id, nested_on, shell_cm, tags, flippers } =
    check_report(edit tx, caller, new, path)

  // The database skips this if a sighting owns the wording.
  added = tx.execute_one<SightingRow>("""
    insert into {access.own_reports(caller)}
      (beach_id, nested_on, shell_cm, tags, flippers, reported_by)
    values ({beach_id}, {nested_on}, {shell_cm}, {tags}::text[], {flippers}::text[],
      {caller.account_id})
    returning *, '[]'::json as corrections
    """)
  if added is some(found) { return Recorded { row: found, is_new: true } }

  earlier = tx.one<SightingRow>("""
    select * from {with_corrections(caller)}
    where id = (
      select sighting_id from {access.wording_owners(caller)}
      where wording
        = row({beach_id}, {nested_on}, {shell_cm}, {tags}::text[], {flippers}::text[])::wording)
    """)
  Recorded { row: row.required(earlier), is_new: false }
}

fn check_report(edit tx: Tx, caller: Member, new: Report, path: Str) -> Wording {
  if new.refusal(time.date(Clock.now())) is some(refusal) { fail explain(refusal, path) }
  beaches.check_known(edit tx, caller, new.beach_id, "{path}beach_id")
  Wording.of(new)
}

fn explain(refusal: Refusal, path: Str) -> error.Error {
  match refusal {
    :in_the_future => error.with_field(error.bad_request("is in the future"), "{path}nested_on")
    :too_long_ago =>
      error.with_field(error.bad_request("is before {report.earliest_year}"), "{path}nested_on")
    :repeated_tag => error.with_field(error.bad_request("has the same tag twice"), "{path}tags")
  }
}

data Filter is http.Query { beach_id: Int? = none, tag: Text? = none, is_set_aside: Bool? = none }

fn list_sightings(caller: Member, filter: Filter, paging: owned.Wanted<100>) -> Page<SightingView> {
  var rows = with_corrections(caller)
  if filter.beach_id is some(beach_id) { rows = rows.where("beach_id = {beach_id}") }
  if filter.is_set_aside is some(wanted) {
    rows = rows.where("(set_aside_at is not null) = {wanted}")
  }

  if filter.tag is some(written) {
    tag = error.check_field("tag", parse_tag(written), "isn't a tag")
    rows = rows.where("""
      id in (select sighting_id from {access.tag_index(caller)} where tag = {tag})
        and {tag} = any(tags)
      """)
  }

  page = db.page<SightingRow>(rows, "id", paging.page())
  Page { items: page.items.map(found => found.view()), next: page.next }
}

fn show_sighting(caller: Member, id: Int) -> SightingView {
  error.found(db.find<SightingRow>(with_corrections(caller), id)).view()
}

// Postgres refuses a NUL too, but never sees the reason for a correction that changes nothing.
pub type Reason = Text where not it.is_blank() and it.char_count() <= 1000 and not it.has('\0')
data Decision is Json { reason: Reason }

fn set_aside(biologist: Biologist, edit tx: Tx, id: Int, decision: Decision) -> SightingView {
  tx.execute("""
    update {access.sightings_to_review(biologist)}
    set set_aside_by = {biologist.member().account_id}, set_aside_at = now(),
      set_aside_reason = {decision.reason}
    where id = {id}
    """)
  find_sighting(edit tx, biologist, id).view()
}

fn restore(biologist: Biologist, edit tx: Tx, id: Int) -> SightingView {
  tx.execute("""
    update {access.sightings_to_review(biologist)}
    set set_aside_by = null, set_aside_at = null, set_aside_reason = null
    where id = {id}
    """)
  find_sighting(edit tx, biologist, id).view()
}

data NewCorrection is Json { reason: Reason, report: Report }

fn correct(biologist: Biologist, edit tx: Tx, id: Int, new: NewCorrection) -> SightingView {
  stored = find_sighting(edit tx, biologist, id)
  wording = check_report(edit tx, biologist.member(), new.report, path: "report.")
  if wording == stored.wording { return stored.view() }

  was = stored.wording
  tx.execute("""
    insert into {access.own_corrections(biologist)}
      (sighting_id, corrected_by, corrected_at, reason, was)
    values ({id}, {biologist.member().account_id}, now(), {new.reason},
      row({was.beach_id}, {was.nested_on}, {was.shell_cm}, {was.tags}::text[],
        {was.flippers}::text[])::wording)
    """)

  // The database skips this if another sighting owns the wording.
  changed = tx.execute_and_count("""
    update {access.sightings_to_review(biologist)}
    set beach_id = {wording.beach_id}, nested_on = {wording.nested_on},
      shell_cm = {wording.shell_cm}, tags = {wording.tags}::text[],
      flippers = {wording.flippers}::text[]
    where id = {id}
    """)
  if changed == 0 {
    fail error.conflict("Another sighting owns that wording.", code: "already_reported")
  }

  find_sighting(edit tx, biologist, id).view()
}

fn find_sighting(edit tx: Tx, biologist: Biologist, id: Int) -> SightingRow {
  error.found(tx.find<SightingRow>(with_corrections(biologist.member()), id))
}
