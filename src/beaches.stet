// The routes for the beaches that are patrolled.
import error
import json { Json }
import sql { Row }
import server/db { Page, Tx }
import server/http { Created }
import server/owned
import server/verbs { Verbs }
import ./access { Biologist, Login, Member }
import ./site { Coast, Latitude, Longitude }

pub fn add_routes(edit router: http.Router<Login>) {
  router.read("GET /beaches", list_beaches)
  router.change("POST /beaches", add_beach)
  router.change("PUT /beaches/:id", correct_beach)
}

type Name = Text where 1 <= it.char_count() <= 100

data NewBeach is Json { name: Name, coast: Coast, latitude: Latitude, longitude: Longitude }

data Beach is Json, Row {
  id: Int,
  name: Text,
  coast: Coast,
  latitude: Latitude,
  longitude: Longitude,
}

fn list_beaches(caller: Member, paging: owned.Wanted<100>) -> Page<Beach> {
  db.page<Beach>(access.beaches(caller), "id", paging.page())
}

fn add_beach(biologist: Biologist, edit tx: Tx, new: NewBeach) -> Created<Beach> {
  added = tx.execute_one<Beach>("""
    insert into {access.beaches_to_edit(biologist)} (name, coast, latitude, longitude)
    values ({new.name}, {new.coast}, {new.latitude}, {new.longitude})
    on conflict (name) do nothing returning *
    """)
  Created(added else fail error.conflict("Another beach has that name.", code: "name_taken"))
}

// If the unique key refuses the name, the reply is a 409.
fn correct_beach(biologist: Biologist, edit tx: Tx, id: Int, new: NewBeach) -> Beach {
  error.found(tx.execute_one<Beach>("""
    update {access.beaches_to_edit(biologist)}
    set name = {new.name}, coast = {new.coast}, latitude = {new.latitude},
      longitude = {new.longitude}
    where id = {id} returning *
    """))
}
