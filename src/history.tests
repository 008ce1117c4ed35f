import ./samples { model_turtle, random_survey, seen, shuffled }

fn History.ids(self) -> List<Int> { @sightings.map(one => one.id) }

expect assemble([]).is_empty()

test "a history runs by date, and keeps the name of its first night" {
  turtles = assemble([
    seen(1, "A7", "2019-08-01"),
    seen(2, "M2 M1", "1984-07-15"),
    seen(3, "M2 A7", "2001-06-30"),
    seen(4, "M2 K5", "1984-07-15"),
  ])

  expect turtles.size == 1 and turtles[0].ids() == [2, 4, 3, 1]
  expect turtles[0].name() == "K5"
  expect turtles[0].tags() == ["A7", "K5", "M1", "M2"]
}

fn names_and_ids(survey: [Sighting]) -> List<(Tag, List<Int>)> {
  assemble(survey).map(turtle => (turtle.name(), turtle.ids().sorted())).sorted()
}

test "any order of reports gives the same turtles, with the same names" (seed: Int, order: Int) {
  survey = random_survey(seed)
  turtles = names_and_ids(survey)
  expect names_and_ids(shuffled(survey, order)) == turtles
  for (name, ids) in turtles {
    expect ids == model_turtle(survey, survey[ids[0]])
    expect ids.any(id => survey[id].has_tag(name))
  }
}
