// The routes that show turtles.
import error
import json { Json }
import time { Date }
import server/http { SignedIn }
import server/verbs { Verbs }
import ./conflicts
import ./history { History }
import ./sighting { Reading, ShellLength, Sighting, Tag, parse_tag }
import ./survey

pub fn add_routes(edit router: http.Router<Text>) { router.read("GET /turtles/:tag", show_turtle) }

data Nesting {
  id: Int,
  beach_id: Int,
  nested_on: Date,
  shell_cm: ShellLength?,
  tags: List<Reading>,
}

Nesting is Json { writes_null = true }

fn Nesting.of(seen: Sighting) -> Nesting {
  Nesting {
    id: seen.id,
    beach_id: seen.beach_id,
    nested_on: seen.nested_on,
    shell_cm: seen.shell_cm,
    tags: seen.tags,
  }
}

data TurtleView is Json { name: Tag, is_flagged: Bool, tags: List<Tag>, sightings: List<Nesting> }

fn find_turtle(caller: SignedIn<Text>, written_tag: Str) -> History {
  error.found(survey.turtle_with(caller, error.found(parse_tag(written_tag))))
}

fn show_turtle(caller: SignedIn<Text>, tag: Str) -> TurtleView {
  turtle = find_turtle(caller, tag)
  TurtleView {
    name: turtle.name(),
    is_flagged: conflicts.is_flagged(turtle),
    tags: turtle.tags(),
    sightings: turtle.sightings.map(seen => Nesting.of(seen)),
  }
}
