// Reads the server's replies. Those that take no reply ask for one, as the admin.
import json { Json }
import server/scenarios { Reply }
import ../../sighting { Reading }
import ./requests { admin }

pub fn names(page: Reply) -> List<Text> {
  List.filled_by(page.int_at("items.size"), at => page.text_at("items.{at}.name"))
}

pub fn is_bad_field(reply: Reply, field: Str) -> Bool {
  reply.status() == 400 and reply.text_at("field") == field
}

// ## Sightings and moves

pub data ShownId is Json { id: Int }

pub fn listed_ids(query: Str) -> List<Int> {
  json.decode<List<ShownId>>(admin().get("/sightings?{query}").json_at("items")).map(it => it.id)
}

// In the tests of races, a wording is known by its beach and its one tag.
pub data ShownWording is Json { beach_id: Int, tags: List<Reading> }

pub data ShownCorrection is Json { reason: Text, was: ShownWording }

pub data ShownSighting is Json {
  id: Int,
  beach_id: Int,
  tags: List<Reading>,
  corrections: List<ShownCorrection>,
}

pub fn is_already_reported(reply: Reply) -> Bool {
  reply.status() == 409 and reply.text_at("code") == "already_reported"
}

pub fn has_moved(reply: Reply, count: Int, left_behind: Int = 0) -> Bool {
  reply.status() == 200 and reply.body == "\{\"moved\":{count},\"left_behind\":{left_behind}}"
}

data ShownCopy is Json { sighting_id: Int, owner_id: Int, owner_is_set_aside: Bool }

pub fn copies_in(refused: Reply) -> List<(Int, Int, Bool)> {
  expect is_already_reported(refused)
  json.decode<List<ShownCopy>>(refused.json_at("copies"))
    .map(it => (it.sighting_id, it.owner_id, it.owner_is_set_aside))
}

// ## Turtles and conflicts

pub fn sighting_ids(turtle: Reply) -> List<Int> {
  List.filled_by(turtle.int_at("sightings.size"), at => turtle.int_at("sightings.{at}.id"))
}

pub fn is_flagged(tag: Str) -> Bool {
  admin().get("/turtles/{tag}").json_at("is_flagged") == "true"
}

pub data ShownConflict is Json { sightings: List<Int>, reasons: List<Text>, resolved_by: List<Int> }

pub data ShownSuspect is Json {
  sighting: ShownId,
  resolves: Int,
  is_link: Bool,
  clears_history: Bool,
}

// ## The worklist

data ShownProposal is Json { sighting_id: Int, kind: Text, report: json.RawJson }

pub fn proposals_in(page: Reply, at: Int = 0) -> List<(Int, Text, Text)> {
  json.decode<List<ShownProposal>>(page.json_at("items.{at}.proposals"))
    .map(it => (it.sighting_id, copy it.kind, "{it.report.text()}"))
}

pub fn worklist_page(query: Str = "") -> Reply { admin().get("/worklist?{query}") }

pub fn is_worklist_empty() -> Bool { worklist_page().body == `{"items":[]}` }

// ## Statistics

// Each season, with its number of females.
pub fn females(query: Str = "") -> List<(Int, Int)> {
  counted = admin().get("/statistics/females?{query}")
  List.filled_by(
    counted.int_at("seasons.size"),
    at => (counted.int_at("seasons.{at}.season"), counted.int_at("seasons.{at}.females")),
  )
}

pub fn intervals(query: Str = "") -> Text {
  admin().get("/statistics/returns?{query}").json_at("intervals")
}
