// The routes that show turtles and their conflicts.
import error
import json { Json }
import time { Date }
import server/db { Page }
import server/http { SignedIn }
import server/verbs { Verbs }
import ./access { Biologist }
import ./conflicts
import ./diagnosis
import ./history { History }
import ./impossible { Reason }
import ./sighting { Reading, ShellLength, Sighting, Tag, parse_tag }
import ./survey

pub fn add_routes(edit router: http.Router<Text>) {
  router.read("GET /turtles/:tag", show_turtle)
  router.with(survey.whole_survey_limits, group => group.read("GET /turtles", list_turtles))
  router.read("GET /turtles/:tag/conflicts", show_conflicts)
}

data Nesting {
  id: Int,
  beach_id: Int,
  nested_on: Date,
  shell_cm: ShellLength?,
  tags: List<Reading>,
}

Nesting is Json { writes_null = true }

fn Nesting.of(seen: Sighting) -> Nesting {
  Nesting {
    id: seen.id,
    beach_id: seen.beach_id,
    nested_on: seen.nested_on,
    shell_cm: seen.shell_cm,
    tags: seen.tags,
  }
}

data TurtleView is Json { name: Tag, is_flagged: Bool, tags: List<Tag>, sightings: List<Nesting> }

fn find_turtle(caller: SignedIn<Text>, written_tag: Str) -> History {
  error.found(survey.turtle_with(caller, error.found(parse_tag(written_tag))))
}

fn show_turtle(caller: SignedIn<Text>, request: http.Request, tag: Str) -> TurtleView {
  turtle = find_turtle(caller, tag)
  request.compute(() => TurtleView.of(turtle))
}

fn TurtleView.of(turtle: History) -> TurtleView {
  TurtleView {
    name: turtle.name(),
    is_flagged: conflicts.is_flagged(turtle),
    tags: turtle.tags(),
    sightings: turtle.sightings.map(seen => Nesting.of(seen)),
  }
}

data ConflictView is Json { sightings: [Int; 2], reasons: List<Reason>, resolved_by: List<Int> }
data SuspectView is Json { sighting: Nesting, resolves: Int, is_link: Bool, clears_history: Bool }

data DiagnosisView is Json {
  turtle: Tag,
  suspects: List<SuspectView>,
  conflicts: List<ConflictView>,
  has_more_conflicts: Bool,
}

const most_conflicts_shown = 500

fn show_conflicts(biologist: Biologist, request: http.Request, tag: Str) -> DiagnosisView {
  turtle = find_turtle(http.caller_of_staff(biologist), tag)
  request.compute(() => DiagnosisView.of(turtle))
}

fn DiagnosisView.of(turtle: History) -> DiagnosisView {
  found = diagnosis.diagnose(turtle, most_conflicts_shown)
  sightings = turtle.sightings
  DiagnosisView {
    turtle: turtle.name(),
    suspects: found.suspects.map(suspect => SuspectView {
      sighting: Nesting.of(sightings[suspect.at]),
      resolves: suspect.resolves,
      is_link: suspect.is_link,
      clears_history: suspect.clears_history,
    }),
    conflicts: found.findings.map(finding => {
      (earlier, later) = (sightings[finding.conflict.earlier], sightings[finding.conflict.later])
      ConflictView {
        sightings: [earlier.id, later.id],
        reasons: impossible.reasons(earlier, later),
        resolved_by: finding.resolved_by.map(at => sightings[at].id),
      }
    }),
    has_more_conflicts: found.has_more,
  }
}

type PageSize = Int where 1 <= it <= 10_000
data Listing is http.Query { is_flagged: Bool? = none, after: Tag? = none, limit: PageSize = 100 }

data Summary is Json {
  name: Tag,
  is_flagged: Bool,
  sighting_count: Int,
  first_seen: Date,
  last_seen: Date,
}

fn Summary.of(turtle: History) -> Summary {
  Summary {
    name: turtle.name(),
    is_flagged: conflicts.is_flagged(turtle),
    sighting_count: turtle.sightings.size,
    first_seen: turtle.sightings[0].nested_on,
    last_seen: turtle.sightings[turtle.sightings.size - 1].nested_on,
  }
}

fn list_turtles(biologist: Biologist, request: http.Request, wanted: Listing) -> Page<Summary> {
  sightings = survey.all_accepted(biologist)
  request.compute(() => page_of(history.assemble(sightings), wanted))
}

fn page_of(turtles: [History], wanted: Listing) -> Page<Summary> {
  var items = turtles.map(turtle => Summary.of(turtle))
  if wanted.is_flagged is some(is_flagged) { items.retain(item => item.is_flagged == is_flagged) }
  if wanted.after is some(after) { items.retain(item => item.name > after) }
  items.sort_by(item => item.name[..])
  if items.size <= wanted.limit { return Page { items, next: none } }

  items.truncate(wanted.limit)
  next = copy items[wanted.limit - 1].name
  Page { items, next }
}
