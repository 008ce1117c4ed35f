// The routes that record sightings, look them up and set them aside.
import error
import json { Json }
import time
import server/db { Page, Tx }
import server/http
import server/owned
import server/row
import server/verbs { Verbs }
import ./access { Biologist, Login, Member }
import ./report { Refusal, Report }
import ./sighting { parse_tag }
import ./sighting_rows { SightingRow, SightingView }

pub fn add_routes(edit router: http.Router<Login>) {
  router.change("POST /sightings", add_sighting)
  router.with(http.Options { max_body: 2 << 20 }, group => {
    group.change("POST /sightings/batch", add_batch)
  })

  router.read("GET /sightings", list_sightings)
  router.read("GET /sightings/:id", show_sighting)
  router.change("PUT /sightings/:id/set-aside", set_aside)
  router.change("DELETE /sightings/:id/set-aside", restore)
}

fn add_sighting(caller: Member, edit tx: Tx, new: Report) -> http.Response {
  recorded = record(edit tx, caller, new)
  http.json(if recorded.is_new { 201 } else { 200 }, json.encode(recorded.row.view()))
}

type Reports = List<Report> where it.size <= 1000
data Batch is Json { sightings: Reports }
data BatchResult is Json { ids: List<Int> = [], added: Int = 0 }

const batch_lock = 1

// For loading old logbooks. If one report is refused, none is recorded.
fn add_batch(biologist: Biologist, edit tx: Tx, batch: Batch) -> BatchResult {
  // Batches take turns, since two that had the same reports in different orders would deadlock.
  tx.execute("select pg_advisory_xact_lock({batch_lock})")

  caller = biologist.member()
  var outcome = BatchResult {}
  for at, new in batch.sightings {
    recorded = record(edit tx, caller, new, path: "sightings[{at}].")
    outcome.ids.push(recorded.row.id)
    if recorded.is_new { outcome.added += 1 }
  }

  outcome
}

data Recorded { row: SightingRow, is_new: Bool }

// A report that says just what an earlier one did is that sighting. A second copy of a misreading
// would hide it, since removing either copy would leave the animals joined. `path` says where the
// report is in the request, for errors.
fn record(edit tx: Tx, caller: Member, new: Report, path: Str = "") -> Recorded {
  if new.refusal(time.date(Clock.now())) is some(refusal) { fail explain(refusal, path) }
  if tx.one<Int>("select id from {access.beaches(caller)} where id = {new.beach_id}") is none {
    fail error.with_field(error.bad_request("isn't a known beach"), "{path}beach_id")
  }

  readings = new.readings()
  tags = readings.map(reading => copy reading.tag)
  flippers = readings.map(reading => reading.flipper)

  // The database skips this if a sighting owns the wording.
  added = tx.execute_one<SightingRow>("""
    insert into {access.own_reports(caller)}
      (beach_id, nested_on, shell_cm, tags, flippers, reported_by)
    values ({new.beach_id}, {new.nested_on}, {new.shell_cm}, {tags}::text[], {flippers}::text[],
      {caller.account_id})
    returning *
    """)
  if added is some(found) { return Recorded { row: found, is_new: true } }

  earlier = tx.one<SightingRow>("""
    select * from {access.sightings(caller)}
    where id = (
      select sighting_id from {access.wording_owners(caller)}
      where wording = row({new.beach_id}, {new.nested_on}, {new.shell_cm}, {tags}::text[],
        {flippers}::text[])::wording)
    """)
  Recorded { row: row.required(earlier), is_new: false }
}

fn explain(refusal: Refusal, path: Str) -> error.Error {
  match refusal {
    :in_the_future => error.with_field(error.bad_request("is in the future"), "{path}nested_on")
    :too_long_ago =>
      error.with_field(error.bad_request("is before {report.earliest_year}"), "{path}nested_on")
    :repeated_tag => error.with_field(error.bad_request("has the same tag twice"), "{path}tags")
  }
}

data Filter is http.Query { beach_id: Int? = none, tag: Text? = none, is_set_aside: Bool? = none }

fn list_sightings(caller: Member, filter: Filter, paging: owned.Wanted<100>) -> Page<SightingView> {
  var rows = access.sightings(caller)
  if filter.beach_id is some(beach_id) { rows = rows.where("beach_id = {beach_id}") }
  if filter.is_set_aside is some(wanted) {
    rows = rows.where("(set_aside_at is not null) = {wanted}")
  }

  if filter.tag is some(written) {
    tag = error.check_field("tag", parse_tag(written), "isn't a tag")
    rows =
      rows.where("id in (select sighting_id from {access.tag_index(caller)} where tag = {tag})")
  }

  page = db.page<SightingRow>(rows, "id", paging.page())
  Page { items: page.items.map(found => found.view()), next: page.next }
}

fn show_sighting(caller: Member, id: Int) -> SightingView {
  error.found(db.find<SightingRow>(access.sightings(caller), id)).view()
}

type Reason = Text where not it.is_blank() and it.char_count() <= 1000
data Decision is Json { reason: Reason }

fn set_aside(biologist: Biologist, edit tx: Tx, id: Int, decision: Decision) -> SightingView {
  changed = tx.execute_one<SightingRow>("""
    update {access.sightings_to_review(biologist)}
    set set_aside_by = {biologist.member().account_id}, set_aside_at = now(),
      set_aside_reason = {decision.reason}
    where id = {id} returning *
    """)
  error.found(changed).view()
}

fn restore(biologist: Biologist, edit tx: Tx, id: Int) -> SightingView {
  changed = tx.execute_one<SightingRow>("""
    update {access.sightings_to_review(biologist)}
    set set_aside_by = null, set_aside_at = null, set_aside_reason = null
    where id = {id} returning *
    """)
  error.found(changed).view()
}
