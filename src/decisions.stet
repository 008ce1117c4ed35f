// The routes by which a biologist sets one sighting aside, restores it or corrects it.
import error
import json { Json }
import server/db { Tx }
import server/http
import ./access { Biologist, Login }
import ./changes
import ./recording
import ./report { Report }
import ./sighting_rows { SightingRow, SightingView, with_corrections }

pub fn add_routes(edit router: http.Router<Login>) {
  changes.add(edit router, "PUT /sightings/:id/set-aside", set_aside)
  changes.add(edit router, "DELETE /sightings/:id/set-aside", restore)
  changes.add(edit router, "POST /sightings/:id/corrections", correct)
}

// Postgres refuses a NUL too, but never sees the reason for a correction that changes nothing.
pub type Reason = Text where not it.is_blank() and it.char_count() <= 1000 and not it.has('\0')
data Decision is Json { reason: Reason }

fn set_aside(biologist: Biologist, edit tx: Tx, id: Int, decision: Decision) -> SightingView {
  tx.execute("""
    update {access.sightings_to_review(biologist)}
    set set_aside_by = {biologist.member().account_id}, set_aside_at = now(),
      set_aside_reason = {decision.reason}
    where id = {id}
    """)
  find_sighting(edit tx, biologist, id).view()
}

fn restore(biologist: Biologist, edit tx: Tx, id: Int) -> SightingView {
  tx.execute("""
    update {access.sightings_to_review(biologist)}
    set set_aside_by = null, set_aside_at = null, set_aside_reason = null
    where id = {id}
    """)
  find_sighting(edit tx, biologist, id).view()
}

data NewCorrection is Json { reason: Reason, report: Report }

fn correct(biologist: Biologist, edit tx: Tx, id: Int, new: NewCorrection) -> SightingView {
  stored = find_sighting(edit tx, biologist, id)
  wording = recording.check_report(edit tx, biologist.member(), new.report, path: "report.")
  if wording == stored.wording { return stored.view() }

  tx.execute("""
    insert into {access.own_corrections(biologist)}
      (sighting_id, corrected_by, corrected_at, reason, was)
    values ({id}, {biologist.member().account_id}, now(), {new.reason},
      row({stored.wording.as_values()})::wording)
    """)

  // The database skips this if another sighting owns the wording.
  changed = tx.execute_and_count(
    "update {access.sightings_to_review(biologist)} set {wording.as_columns()} where id = {id}"
  )
  if changed == 0 {
    fail error.conflict("Another sighting owns that wording.", code: "already_reported")
  }

  find_sighting(edit tx, biologist, id).view()
}

fn find_sighting(edit tx: Tx, biologist: Biologist, id: Int) -> SightingRow {
  error.found(tx.find<SightingRow>(with_corrections(biologist.member()), id))
}
