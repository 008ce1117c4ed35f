// The routes that record reports as sightings, one at a time or in batches.
import error
import json { Json }
import time
import server/db { Tx }
import server/http
import server/row
import server/verbs { Verbs }
import ./access { Biologist, Login, Member }
import ./beaches
import ./changes
import ./report { Refusal, Report }
import ./sighting_rows { SightingRow, Wording, with_corrections }

pub fn add_routes(edit router: http.Router<Login>) {
  changes.add(edit router, "POST /sightings", add_sighting)
  router.with(http.Options { ..changes.limits, max_body: 2 << 20 }, group => {
    group.write("POST /sightings/batch", add_batch)
  })
}

fn add_sighting(caller: Member, edit tx: Tx, new: Report) -> http.Response {
  recorded = record(edit tx, caller, new)
  http.json(if recorded.is_new { 201 } else { 200 }, json.encode(recorded.row.view()))
}

type Reports = List<Report> where it.size <= 1000
data Batch is Json { sightings: Reports }
data BatchResult is Json { ids: List<Int> = [], added: Int = 0 }

// For loading old logbooks. If one report is refused, none is recorded.
fn add_batch(biologist: Biologist, batch: Batch) -> BatchResult {
  changes.run_batch(biologist, tx => record_all(edit tx, biologist.member(), batch))
}

fn record_all(edit tx: Tx, caller: Member, batch: Batch) -> BatchResult {
  var outcome = BatchResult {}
  for at, new in batch.sightings {
    recorded = record(edit tx, caller, new, path: "sightings[{at}].")
    outcome.ids.push(recorded.row.id)
    if recorded.is_new { outcome.added += 1 }
  }

  outcome
}

data Recorded { row: SightingRow, is_new: Bool }

// A report of a sighting's first or present wording is that sighting. A second copy of a misreading
// would hide it, since removing either copy would leave the animals joined. `path` says where the
// report is in the request, for errors.
fn record(edit tx: Tx, caller: Member, new: Report, path: Str = "") -> Recorded {
  wording = check_report(edit tx, caller, new, path)

  // The database skips this if a sighting owns the wording.
  added = tx.execute_one<SightingRow>("""
    insert into {access.own_reports(caller)}
    set reported_by = {caller.account_id}, {wording.as_columns()}
    returning *, '[]'::json as corrections
    """)
  if added is some(found) { return Recorded { row: found, is_new: true } }

  earlier = tx.one<SightingRow>("""
    select * from {with_corrections(caller)}
    where id = (
      select sighting_id from {access.wording_owners(caller)}
      where wording = row({wording.as_values()})::wording)
    """)
  Recorded { row: row.required(earlier), is_new: false }
}

// The wording that this report gives, unless it has to be refused.
pub fn check_report(edit tx: Tx, caller: Member, new: Report, path: Str) -> Wording {
  if new.refusal(time.date(Clock.now())) is some(refusal) { fail explain(refusal, path) }
  if not beaches.is_known(edit tx, caller, new.beach_id) { fail beaches.unknown("{path}beach_id") }
  Wording.of(new)
}

fn explain(refusal: Refusal, path: Str) -> error.Error {
  match refusal {
    :in_the_future => error.with_field(error.bad_request("is in the future"), "{path}nested_on")
    :too_long_ago =>
      error.with_field(error.bad_request("is before {report.earliest_year}"), "{path}nested_on")
    :repeated_tag => error.with_field(error.bad_request("has the same tag twice"), "{path}tags")
  }
}
