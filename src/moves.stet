// The route that moves one beach's sightings to another, by correcting the beach of each.
import error
import json { Json }
import sql { Row }
import server/db { Tx }
import server/http
import server/row
import server/verbs { Verbs }
import ./access { Biologist, Login, Member }
import ./beaches
import ./changes
import ./decisions { Reason }
import ./sighting_rows { columns_after_beach }

pub fn add_routes(edit router: http.Router<Login>) {
  router.with(http.Options { time_limit: 10m }, group => {
    group.write("POST /beaches/:id/move-sightings", move_sightings)
  })
}

data Move is Json { to_beach_id: Int, reason: Reason }
data MoveResult is Json { moved: Int, left_behind: Int }

// A report or a correction made a copy after the move had looked for them.
type NewCopy {}

fn move_sightings(biologist: Biologist, id: Int, move: Move) -> http.Response {
  // No beach is ever deleted, so this needn't wait for a turn.
  caller = biologist.member()
  db.snapshot(tx => {
    if not beaches.is_known(edit tx, caller, id) { fail error.not_found() }
    if move.to_beach_id == id or not beaches.is_known(edit tx, caller, move.to_beach_id) {
      fail error.with_field(error.bad_request("isn't another known beach"), "to_beach_id")
    }
  })

  // Reports go on during a move, so one can take a wording that it was about to give. The move is
  // then rolled back, and its next try finds that copy as it does any other.
  loop {
    return changes.run_move(
      biologist,
      tx => try_move(edit tx, biologist, id, move),
    ) catch NewCopy(_) {
      continue
    }
  }
}

// It locks the sightings that are at the beach now, and later reports stay where they are.
fn try_move(edit tx: Tx, biologist: Biologist, id: Int, move: Move) -> http.Response {
  ids = lock_sightings_at(edit tx, biologist, id)
  copies = copies_among(biologist.member(), ids, move.to_beach_id)
  accepted = tx.page<CopyRow>(copies.where("not is_set_aside"), "sighting_id", db.PageRequest {
    limit: most_copies_listed,
  }).items

  if not accepted.is_empty() { return refuse_copies(accepted) }

  staying = Set.of(
    row.required(
      tx.one<Ids>("select array(select sighting_id from {copies} where is_set_aside) as ids")
    ).ids
  )
  moving = ids.filter(one => not staying.has(one))
  apply_move(edit tx, biologist, moving, move)
  http.json(200, json.encode(MoveResult { moved: moving.size, left_behind: staying.size }))
}

data Ids is Row { ids: List<Int> }

fn lock_sightings_at(edit tx: Tx, biologist: Biologist, beach_id: Int) -> List<Int> {
  row.required(tx.one<Ids>("""
    select array(
      select id from {access.sightings_to_review(biologist)}
      where beach_id = {beach_id} for no key update) as ids
    """)).ids
}

// Gives each of these sightings the new beach, and an entry in its corrections that keeps the old.
fn apply_move(edit tx: Tx, biologist: Biologist, ids: [Int], move: Move) {
  caller = biologist.member()
  tx.execute("""
    insert into {access.own_corrections(biologist)}
      (sighting_id, corrected_by, corrected_at, reason, was)
    select id, {caller.account_id}, statement_timestamp(), {move.reason},
      row(beach_id, {columns_after_beach})::wording
    from {access.sightings(caller)} where id = any({ids})
    """)

  // The database skips each sighting whose new wording another owns.
  changed = tx.execute_and_count("""
    update {access.sightings_to_review(biologist)}
    set beach_id = {move.to_beach_id} where id = any({ids})
    """)
  if changed != ids.size { fail NewCopy {} }
}

// ## Copies

// A sighting is a copy if another owns the wording that a move would give it.
data CopyRow is Row {
  sighting_id: Int,
  is_set_aside: Bool,
  owner_id: Int,
  owner_is_set_aside: Bool,
}

// Each `offset 0` keeps a lookup from being turned into a join, which could scan a table for each
// sighting if Postgres thought that there were few.
fn copies_among(caller: Member, ids: [Int], to_beach_id: Int) -> sql.Rows<CopyRow> {
  """
    select sighting.id as sighting_id, sighting.set_aside_at is not null as is_set_aside,
      owned.sighting_id as owner_id, other.set_aside_at is not null as owner_is_set_aside
    from (select * from {access.sightings(caller)} where id = any({ids})) sighting,
      lateral (
        select sighting_id from {access.wording_owners(caller)}
        where wording = row({to_beach_id}, {columns_after_beach})::wording
        offset 0) owned,
      lateral (
        select set_aside_at from {access.sightings(caller)} where id = owned.sighting_id
        offset 0) other
    where owned.sighting_id <> sighting.id
    """
}

const most_copies_listed = 1000

data CopyView is Json { sighting_id: Int, owner_id: Int, owner_is_set_aside: Bool }
data CopiesRefusal is Json { error: Text, code: Text, copies: List<CopyView> }

fn refuse_copies(copies: [CopyRow]) -> http.Response {
  require not copies.is_empty()

  refusal = CopiesRefusal {
    error: "Another sighting owns the wording that sighting {copies[0].sighting_id} would have.",
    code: "already_reported",
    copies: copies.map(one => CopyView {
      sighting_id: one.sighting_id,
      owner_id: one.owner_id,
      owner_is_set_aside: one.owner_is_set_aside,
    }),
  }

  http.json(409, json.encode(refusal))
}
