import ./samples { model_conflicts, only_turtle, random_survey, seen }
import ./sighting

// Sighting 2 misreads A2 as B2, and joins a small female to a large one.
fn two_females() -> List<sighting.Sighting> {
  [
    seen(0, "A1 A2", "2000-07-01", shell_cm: 90),
    seen(1, "B1 B2", "2000-07-02", shell_cm: 120),
    seen(2, "A1 B2", "2002-07-01"),
    seen(3, "A1 A2", "2004-07-01", shell_cm: 91),
    seen(4, "B1 B2", "2004-07-02", shell_cm: 121),
  ]
}

test "the misreading that joins two animals is the one sighting that clears the history" {
  found = diagnose(only_turtle(two_females()), 100)
  expect found.findings.size == 4 and not found.has_more
  expect found.findings[0].resolved_by == [0, 2, 1]
  expect found.suspects[0] == Suspect { at: 2, resolves: 4, is_link: true, clears_history: true }
  expect found.suspects.count(suspect => suspect.clears_history) == 1
}

test "if the misreading was made twice, no single sighting clears the history" {
  found = diagnose(only_turtle(two_females() + [seen(5, "A2 B1", "2006-07-01")]), 100)
  expect found.findings.all(finding => finding.resolved_by.size == 2)
  expect found.suspects.all(suspect => not suspect.clears_history and not suspect.is_link)
}

test "a sighting that only resolves the conflicts that are shown doesn't clear the history" {
  found = diagnose(only_turtle(two_females()), 1)
  expect found.has_more
  expect found.suspects.map(it => (it.at, it.clears_history)) == [(2, true), (0, false), (1, false)]
}

test "a sighting that joins three turtles doesn't clear the history if the third is flagged" {
  turtle = only_turtle([
    seen(0, "A1", "2000-07-01", shell_cm: 120),
    seen(1, "B1", "2001-07-01", shell_cm: 90),
    seen(2, "A1 B1 C1", "2002-07-01"),
    seen(3, "C1", "2003-07-01"),
    seen(4, "C1", "2003-07-01", :gandoca),
  ])

  expect diagnose(turtle, 1).suspects.all(suspect => not suspect.clears_history)
}

test "pages have all the findings, and each names all that clear the history" (seed: Int) {
  most = each(1, 3)
  for turtle in history.assemble(random_survey(seed)) {
    whole = diagnose(turtle, 1000)
    var findings = List<Finding>()
    loop {
      page = diagnose(turtle, most, findings.last()?.conflict else conflicts.start)
      findings.extend(page.findings)
      expect page.clearing() == whole.clearing()
      if not page.has_more { break }
    }

    expect findings == whole.findings
  }
}

fn Diagnosis.clearing(self) -> List<Size> {
  @suspects.filter(it => it.clears_history).map(it => it.at).sorted()
}

test "the suspects are those that removing each sighting in turn finds" (seed: Int) {
  most = each(1, 3, 1000)
  for turtle in history.assemble(random_survey(seed)) {
    found = diagnose(turtle, most)
    ids = turtle.sightings.map(one => one.id)
    total = model_conflicts(turtle.sightings).size
    expect found.findings.size == min(total, most) and found.has_more == (total > most)

    for at, id in ids {
      left = model_conflicts(turtle.sightings.filter(one => one.id != id))
      var resolves = 0
      for finding in found.findings {
        (a, b) = (ids[finding.conflict.earlier], ids[finding.conflict.later])
        is_resolved = not left.has((min(a, b), max(a, b)))
        expect finding.resolved_by.has(at) == is_resolved
        if is_resolved { resolves += 1 }
      }

      suspect = found.suspects.first_where(it => it.at == at)
      expect (suspect?.resolves else 0) == resolves
      expect (suspect?.clears_history else false) == (total > 0 and left.is_empty())
    }
  }
}
