// Lemmas and terms that only the proofs of a diagnosis need.
part of diagnosis

proof fn first_are_listed(
  turtle: History,
  after: Conflict,
  found: [Conflict],
  most: Int,
  findings: [Finding],
) {
  require most >= 1,
    findings.size == min(most, found.size),
    every i, finding in findings { finding.conflict == found[i] }
  require found.strictly_sorted((a, b) => comes_before(a, b)),
    every it in found {
      is_conflict(turtle, it.earlier, it.later) and comes_before(after, it)
    }

  require every later in 0..turtle.sightings.size {
    every earlier in 0..later {
      if is_conflict(turtle, earlier, later) and comes_before(after, Conflict { earlier, later }) {
        found.has(Conflict { earlier, later })
          or (found.size > most and comes_before(found[most], Conflict { earlier, later }))
      }
    }
  }

  claim lists_conflicts(turtle, after, findings, found.size > most)
}

spec fn has_no_repeats(positions: [Size]) -> Bool {
  every j in 0..positions.size {
    every i in 0..j { positions[i] != positions[j] }
  }
}

spec fn is_updated(
  before: Map<Size, Suspect>,
  after: Map<Size, Suspect>,
  at: Size,
  finding: Finding,
  named: [Size],
) -> Bool {
  if not named.has(at) { return after.get(at) == before.get(at) }
  was = before.get(at) else Suspect { at }
  after.get(at) is some(now)
    and now.at == was.at
    and now.resolves == was.resolves + 1
    and now.is_link == (was.is_link or is_between(at, finding))
}

proof fn resolving_all_clears(
  turtle: History,
  after: Conflict,
  findings: [Finding],
  has_more: Bool,
  at: Size,
) {
  require lists_conflicts(turtle, after, findings, has_more),
    findings.size > 0,
    every finding in findings { is_traced(turtle, finding) }
  claim if clears(turtle, at) {
    every finding in findings { finding.resolved_by.has(at) }
  }

  claim if after == conflicts.start
      and not has_more
      and every finding in findings { finding.resolved_by.has(at) } {
    clears(turtle, at)
  }

  if at < turtle.sightings.size { clearing.clears_if_none_survives(turtle, at) }
}
