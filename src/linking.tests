import ./samples { model_turtle, random_survey, seen }

expect label_turtles([]) == []

test "an old female who carries none of her first tags is still one turtle" {
  survey = [seen(0, "A1 A2"), seen(1, "C1 C2"), seen(2, "Z9"), seen(3, "A2 B1"), seen(4, "B1 C1")]
  expect label_turtles(survey) == [0, 0, 2, 0, 0]
}

test "turtles are what following the tags one by one gives" (seed: Int) {
  survey = random_survey(seed)
  labels = label_turtles(survey)
  for one in survey {
    same = survey.filter(other => labels[other.id] == labels[one.id])
    expect same.map(other => other.id) == model_turtle(survey, one)
  }
}
