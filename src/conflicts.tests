import ./samples { model_conflicts, only_turtle, random_survey, seen, shuffled }

test "a conflict is found even if each sighting could follow the one before it" {
  turtle = only_turtle([
    seen(0, "A1", "2000-07-01", shell_cm: 100),
    seen(1, "A1", "2002-07-01", shell_cm: 96),
    seen(2, "A1", "2004-07-01"),
    seen(3, "A1", "2006-07-01", shell_cm: 92),
  ])

  expect is_flagged(turtle) and find(turtle, 10) == [Conflict { earlier: 0, later: 3 }]
}

test "a limit keeps the first conflicts" {
  turtle =
    only_turtle([seen(0, "A1"), seen(1, "A1", beach: :gandoca), seen(2, "A1", beach: :pacuare)])
  expect find(turtle, 10).size == 3
  expect find(turtle, 2) == [Conflict { earlier: 0, later: 1 }, Conflict { earlier: 0, later: 2 }]
}

test "in any order of reports, the conflicts are those of trying every pair" (
  seed: Int,
  order: Int,
) {
  survey = random_survey(seed)
  for turtle in history.assemble(shuffled(survey, order)) {
    ids = turtle.sightings.map(one => one.id)
    expected = model_conflicts(survey).filter(pair => ids.has(pair.0))
    found = find(turtle, 1000).map(pair => (ids[pair.earlier], ids[pair.later]))
    expect found.map(((a, b)) => (min(a, b), max(a, b))).sorted() == expected
    expect is_flagged(turtle) == not expected.is_empty()
  }
}
