import ./samples { model_proposals, only_turtle, random_survey, seen, slipped_survey }
import ./conflicts

fn changes(sightings: [Sighting]) -> List<(Int, Edit)> {
  proposals_for(only_turtle(sightings)).map(it => (it.corrected.id, copy it.change))
}

test "a wrong digit that joins two animals could be in either code" {
  expect changes([
    seen(1, "A11 A120"),
    seen(2, "A21 A220", beach: :gandoca),
    seen(3, "A11 A220", "2003-07-10"),
  ]) == [(3, :tag("A11", "A21")), (3, :tag("A220", "A120"))]
}

test "if either of two sightings could be wrong, the lower id comes first" {
  later = seen(1, "A1", "2003-07-01", shell_cm: 90)
  expect changes([later, seen(2, "A1", shell_cm: 120)]) == [(1, :length), (2, :length)]
}

test "a history with two slips has no proposal, even if both are in one sighting" {
  honest = [seen(1, "A1", shell_cm: 100), seen(2, "A1", "2001-07-01", shell_cm: 100)]
  swapped = seen(3, "A1", "2002-07-01", flipper: :front_right)
  expect changes(honest + [swapped]) == [(3, :sides)]
  expect changes(honest + [swapped, seen(4, "A1", "2003-07-01", shell_cm: 50)]) == []
  expect changes(honest + [Sighting { ..swapped, shell_cm: 50 }]) == []
}

test "the proposals are those that trying every edit of every sighting finds" (seed: Int) {
  for survey in [random_survey(seed), slipped_survey(seed)] {
    for turtle in history.assemble(survey).filter(her => conflicts.is_flagged(her)) {
      expect proposals_for(turtle).map(it => copy it.corrected)
        == model_proposals(survey, turtle.sightings).map(it => copy it.corrected)
    }
  }
}
