// Reads sightings for the rules to work on. No turtle is ever stored. Each is worked out from the
// sightings whenever it's asked for, so there's no stale link to undo.
import sql { Row }
import time { Date }
import server/db
import server/http
import ./access { Biologist, Member }
import ./history { History }
import ./sighting { Flipper, ShellLength, Sighting, Tag }
import ./sighting_rows { pair_up }
import ./site { Site }

data SitedRow is Row {
  id: Int,
  beach_id: Int,
  site: Site,
  nested_on: Date,
  shell_cm: ShellLength?,
  tags: List<Tag>,
  flippers: List<Flipper>,
  set_aside_at: Moment?,
}

fn SitedRow.sighting(self) -> Sighting {
  // No proof can see into a statement, so this checks that it left out what's set aside.
  require @set_aside_at is none

  Sighting {
    id: @id,
    beach_id: @beach_id,
    site: @site,
    nested_on: @nested_on,
    shell_cm: @shell_cm,
    tags: pair_up(@tags, @flippers),
  }
}

const sited_columns: Sql = """
  sighting.id, beach_id, coast, latitude, longitude, nested_on, shell_cm, tags, flippers,
  set_aside_at
  """

// For a route that calls `joined_to`. It may compute for as long as a request lasts, so it has to
// do that inside `request.compute`.
pub const one_turtle_limits = http.Options { cpu: 30s }

// The sightings of the turtle that has worn this tag. The database follows the tags too, so that
// one turtle doesn't cost a read of the whole survey.
pub fn joined_to(caller: Member, tag: Tag) -> List<Sighting> {
  (accepted, tag_index) = (access.accepted_sightings(caller), access.tag_index(caller))

  // Each `offset 0` keeps a lookup from being turned into a join, which could scan a table at every
  // step of the chain.
  read_sightings("""
    with recursive worn (tag) as (
      select {tag}::text
      union
      select unnest(seen.tags)
      from worn,
        lateral (select sighting_id from {tag_index} where tag = worn.tag offset 0) indexed,
        lateral (select tags from {accepted} where id = indexed.sighting_id offset 0) seen
      where worn.tag = any(seen.tags))
    select {sited_columns}
    from worn,
      lateral (select sighting_id from {tag_index} where tag = worn.tag offset 0) indexed,
      lateral (select * from {accepted} where id = indexed.sighting_id offset 0) sighting
      join {access.beaches(caller)} on beach.id = beach_id
    where tags[1] = worn.tag
    order by sighting.id
    """)
}

pub spec fn has_just(turtle: History, sightings: [Sighting]) -> Bool {
  every seen: Sighting { turtle.sightings.has(seen) == sightings.has(seen) }
}

// Makes a history of what `joined_to` gave for this tag.
pub fn turtle_with(sightings: [Sighting], tag: Tag) -> History? {
  claim if result is some(turtle) { has_just(turtle, sightings) } else { sightings.is_empty() }

  var turtles = history.assemble(sightings)
  if turtles.size > 1
      or turtles.any(turtle => not turtle.sightings.any(seen => seen.has_tag(tag))) {
    panic("the sightings that one tag leads to are of the one turtle that has worn it")
  }

  turtles.pop()
}

// The same for `all_accepted`, which needs about 500 bytes and 2 µs for each sighting.
pub const whole_survey_limits = http.Options { cpu: 30s, memory: 2 << 30 }

// Every accepted sighting, as they were at one moment.
pub fn all_accepted(biologist: Biologist) -> List<Sighting> {
  caller = biologist.member()
  read_sightings("""
    select {sited_columns}
    from {access.accepted_sightings(caller)} join {access.beaches(caller)} on beach.id = beach_id
    """)
}

// These reads share a quarter of the connections, so that reports are taken however slow they are.
fn read_sightings(query: sql.Statement<SitedRow>) -> List<Sighting> {
  var sightings = List<Sighting>()
  db.each_batch<SitedRow>(query, rows => for found in rows { sightings.push(found.sighting()) })
  sightings
}
