// The routes that show turtles and their conflicts.
import error
import json { Json }
import time { Date }
import server/db { Page }
import server/http
import server/verbs { Verbs }
import ./access { Biologist, Login, Member }
import ./clearing { clears }
import ./conflicts { Conflict, comes_before, is_conflict, is_possible }
import ./diagnosis
import ./history { History }
import ./impossible { Reason }
import ./links { stay_joined }
import ./paging
import ./query { ConflictCount, ConflictsQuery, TurtlesQuery }
import ./sighting { Reading, ShellLength, Sighting, Tag, parse_tag }
import ./survey

pub fn add_routes(edit router: http.Router<Login>) {
  router.with(survey.whole_survey_limits, group => group.read("GET /turtles", list_turtles))
  router.with(survey.one_turtle_limits, group => {
    group.read("GET /turtles/:tag", show_turtle)
    group.read("GET /turtles/:tag/conflicts", show_conflicts)
  })
}

data Nesting {
  id: Int,
  beach_id: Int,
  nested_on: Date,
  shell_cm: ShellLength?,
  tags: List<Reading>,
}

Nesting is Json { writes_null = true }

fn Nesting.of(seen: Sighting) -> Nesting {
  Nesting {
    id: seen.id,
    beach_id: seen.beach_id,
    nested_on: seen.nested_on,
    shell_cm: seen.shell_cm,
    tags: seen.tags,
  }
}

data TurtleView is Json { name: Tag, is_flagged: Bool, tags: List<Tag>, sightings: List<Nesting> }

fn show_turtle(caller: Member, request: http.Request, tag: Str) -> TurtleView {
  // The reply has all that was read, and nothing else.
  claim if succeeds {
    any TurtleView.of(_) returned view { result == view }
  }

  claim before TurtleView.of(turtle) {
    last survey.joined_to returned joined and survey.has_just(turtle, joined)
  }

  worn = error.found(parse_tag(tag))
  sightings = survey.joined_to(caller, worn)
  request.compute(() => TurtleView.of(error.found(survey.turtle_with(sightings, worn))))
}

fn TurtleView.of(turtle: History) -> TurtleView {
  claim result.is_flagged == not is_possible(turtle)
  claim result.sightings.map(shown => shown.id) == turtle.sightings.map(seen => seen.id)

  TurtleView {
    name: turtle.name(),
    is_flagged: conflicts.is_flagged(turtle),
    tags: turtle.tags(),
    sightings: turtle.sightings.map(seen => Nesting.of(seen)),
  }
}

data ConflictView is Json { sightings: [Int; 2], reasons: List<Reason>, resolved_by: List<Int> }
data SuspectView is Json { sighting: Nesting, resolves: Int, is_link: Bool, clears_history: Bool }

data DiagnosisView is Json {
  turtle: Tag,
  suspects: List<SuspectView>,
  conflicts: List<ConflictView>,
  has_more_conflicts: Bool,
  next: Text?,
}

// A history is in order of date and then id, so a page's `next` has both for the sightings of its
// last conflict. While those stand, every conflict between unchanged sightings stays on its side.
fn cursor_of(turtle: History, last: Conflict) -> Text {
  "{place_of(turtle.sightings[last.earlier])}_{place_of(turtle.sightings[last.later])}"
}

fn place_of(seen: Sighting) -> Text { "{seen.nested_on}.{seen.id}" }

fn conflict_at(turtle: History, cursor: Str) -> Conflict? {
  (earlier, later) = cursor.cut('_')
  Conflict { earlier: try position_of(turtle, earlier), later: try position_of(turtle, try later) }
}

fn position_of(turtle: History, place: Str) -> Size? {
  (_, written_id) = place.cut('.')
  id = try (try written_id).to_int()
  turtle.sightings.find_where(seen => seen.id == id and place_of(seen) == place)
}

fn show_conflicts(
  biologist: Biologist,
  request: http.Request,
  tag: Str,
  wanted: ConflictsQuery,
) -> DiagnosisView {
  // The reply is the diagnosis of all that was read, from the start unless a place was asked for.
  claim if succeeds {
    any DiagnosisView.of(_, _, _) returned view { result == view }
  }

  claim before DiagnosisView.of(turtle, most, after) {
    last survey.joined_to returned joined
      and survey.has_just(turtle, joined)
      and most == wanted.limit
      and (wanted.after is not none or after == conflicts.start)
  }

  worn = error.found(parse_tag(tag))
  sightings = survey.joined_to(biologist.member(), worn)
  request.compute(() => {
    turtle = error.found(survey.turtle_with(sightings, worn))
    after = if wanted.after is some(cursor) {
      error.check_field(
        "after",
        conflict_at(turtle, cursor),
        "isn't a place in this history as it is now, so start again",
      )
    } else {
      conflicts.start
    }

    DiagnosisView.of(turtle, wanted.limit, after)
  })
}

fn DiagnosisView.of(turtle: History, most: ConflictCount, after: Conflict) -> DiagnosisView {
  claim if after == conflicts.start { result.conflicts.is_empty() == is_possible(turtle) }

  // A conflict is only left out if it's for an earlier page, or this one is full and has a next.
  claim every later in 0..turtle.sightings.size {
    every earlier in 0..later {
      if is_conflict(turtle, earlier, later) and comes_before(after, Conflict { earlier, later }) {
        (any shown in result.conflicts { shows_conflict(shown, turtle, earlier, later) })
          or (result.conflicts.size == most
            and result.has_more_conflicts
            and result.next is not none)
      }
    }
  }

  // Each conflict is real, and is resolved by just the sightings whose removal parts its two.
  claim every shown in result.conflicts {
    any later in 0..turtle.sightings.size {
      any earlier in 0..later {
        is_conflict(turtle, earlier, later) and shows_conflict(shown, turtle, earlier, later)
      }
    }
  }

  // A suspect is said to clear the history if it would, and none that would is left out.
  claim every shown in result.suspects {
    any at in 0..turtle.sightings.size { shows_suspect(shown, turtle, at) }
  }

  claim result.conflicts.is_empty() or every at in 0..turtle.sightings.size {
    if clears(turtle, at) {
      any shown in result.suspects { shows_suspect(shown, turtle, at) }
    }
  }

  found = diagnosis.diagnose(turtle, most, after)
  views = found.findings.map(finding => ConflictView.of(turtle, finding))
  DiagnosisView {
    turtle: turtle.name(),
    suspects: found.suspects.map(suspect => SuspectView {
      sighting: Nesting.of(turtle.sightings[suspect.at]),
      resolves: suspect.resolves,
      is_link: suspect.is_link,
      clears_history: suspect.clears_history,
    }),
    conflicts: views,
    has_more_conflicts: found.has_more,
    next: if found.has_more {
      cursor_of(turtle, found.findings[views.size - 1].conflict)
    } else {
      none
    },
  }
}

fn ConflictView.of(turtle: History, finding: diagnosis.Finding) -> ConflictView {
  claim if diagnosis.is_traced(turtle, finding) {
    shows_conflict(result, turtle, finding.conflict.earlier, finding.conflict.later)
  }

  sightings = turtle.sightings
  (earlier, later) = (sightings[finding.conflict.earlier], sightings[finding.conflict.later])
  ConflictView {
    sightings: [earlier.id, later.id],
    reasons: impossible.reasons(earlier, later),
    resolved_by: finding.resolved_by.map(at => sightings[at].id),
  }
}

spec fn shows_conflict(shown: ConflictView, turtle: History, earlier: Int, later: Int) -> Bool {
  sightings = turtle.sightings
  0 <= earlier < sightings.size
    and 0 <= later < sightings.size
    and shown.sightings[0] == sightings[earlier].id
    and shown.sightings[1] == sightings[later].id
    and every id: Int {
      shown.resolved_by.has(id) == any at in 0..sightings.size {
        sightings[at].id == id and not stay_joined(turtle, at, earlier, later)
      }
    }
}

spec fn shows_suspect(shown: SuspectView, turtle: History, at: Int) -> Bool {
  0 <= at < turtle.sightings.size
    and shown.sighting.id == turtle.sightings[at].id
    and shown.clears_history == clears(turtle, at)
}

data Summary is Json {
  name: Tag,
  is_flagged: Bool,
  sighting_count: Int,
  first_seen: Date,
  last_seen: Date,
}

fn Summary.of(turtle: History) -> Summary {
  claim result.is_flagged == not is_possible(turtle)

  Summary {
    name: turtle.name(),
    is_flagged: conflicts.is_flagged(turtle),
    sighting_count: turtle.sightings.size,
    first_seen: turtle.sightings[0].nested_on,
    last_seen: turtle.sightings[turtle.sightings.size - 1].nested_on,
  }
}

fn list_turtles(
  biologist: Biologist,
  request: http.Request,
  wanted: TurtlesQuery,
) -> Page<Summary> {
  sightings = survey.all_accepted(biologist)
  request.compute(() => page_of(history.assemble(sightings), wanted))
}

fn page_of(turtles: [History], wanted: TurtlesQuery) -> Page<Summary> {
  var items = turtles.map(turtle => Summary.of(turtle))
  if wanted.is_flagged is some(is_flagged) { items.retain(item => item.is_flagged == is_flagged) }
  paging.by_name(items, wanted.after, wanted.limit, item => item.name)
}
