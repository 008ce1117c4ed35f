// The routes for the beaches that are patrolled, and the check on a beach's id that others share.
import error
import json { Json }
import sql { Row }
import server/db { Page, Tx }
import server/http { Created }
import server/owned
import server/row
import server/verbs { Verbs }
import ./access { Biologist, Login, Member }
import ./changes
import ./naming { WrittenName }
import ./site { Coast, Latitude, Longitude }

pub fn add_routes(edit router: http.Router<Login>) {
  router.read("GET /beaches", list_beaches)
  changes.add(edit router, "POST /beaches", add_beach)
  changes.add(edit router, "PUT /beaches/:id", correct_beach)
}

data NewBeach is Json { name: WrittenName, coast: Coast, latitude: Latitude, longitude: Longitude }

data Beach is Json, Row {
  id: Int,
  name: Text,
  coast: Coast,
  latitude: Latitude,
  longitude: Longitude,
}

fn list_beaches(caller: Member, paging: owned.Wanted<100>) -> Page<Beach> {
  db.page<Beach>(access.beaches(caller), "id", paging.page())
}

fn add_beach(biologist: Biologist, edit tx: Tx, new: NewBeach) -> Created<Beach> {
  name =
    naming.check_new(edit tx, new.name, access.beaches(biologist.member())) else fail name_taken()
  added = tx.execute_one<Beach>("""
    insert into {access.beaches_to_edit(biologist)} (name, coast, latitude, longitude)
    values ({name}, {new.coast}, {new.latitude}, {new.longitude}) returning *
    """)
  Created(row.required(added))
}

fn correct_beach(biologist: Biologist, edit tx: Tx, id: Int, new: NewBeach) -> Beach {
  beaches = access.beaches(biologist.member())
  stored = error.found(tx.find<Beach>(beaches, id))

  // A beach can keep the name that it has, even an old one that would be refused now.
  name = if stored.name == new.name or stored.name == naming.trim(new.name) {
    stored.name
  } else {
    naming.check_new(edit tx, new.name, beaches.where("id <> {id}")) else fail name_taken()
  }

  row.required(tx.execute_one<Beach>("""
    update {access.beaches_to_edit(biologist)}
    set name = {name}, coast = {new.coast}, latitude = {new.latitude}, longitude = {new.longitude}
    where id = {id} returning *
    """))
}

fn name_taken() -> error.Error {
  error.conflict("Another beach has that name.", code: "name_taken")
}

// This finds a row if there's such a beach. It's a statement so that a read can send it by itself,
// since beginning a transaction would cost another trip to the database.
pub fn lookup(caller: Member, id: Int) -> sql.Statement<Int> {
  "select id from {access.beaches(caller)} where id = {id}"
}

pub fn is_known(edit tx: Tx, caller: Member, id: Int) -> Bool {
  tx.one<Int>(lookup(caller, id)) is not none
}

// `field` is where the request gave the beach's id.
pub fn unknown(field: Str) -> error.Error {
  error.with_field(error.bad_request("isn't a known beach"), field)
}
