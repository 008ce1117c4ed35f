// Finds the single sightings whose removal would resolve a history's conflicts.
part proofs/diagnosis

import ./clearing { clears }
import ./conflicts { Conflict, comes_before, is_conflict }
import ./cuts { Cuts }
import ./history { History }
import ./links { is_chain }

// Sightings are given as positions in the history. Removing any one of `resolved_by` takes away one
// of the conflict's two sightings, or leaves them in different turtles. They're in the order that
// the tags lead, from the earlier sighting to the later.
pub data Finding { conflict: Conflict, resolved_by: List<Size> }

pub spec fn is_traced(turtle: History, finding: Finding) -> Bool {
  is_chain(turtle, finding.resolved_by, finding.conflict.earlier, finding.conflict.later)
}

pub data Suspect {
  at: Size,
  resolves: Int = 0,             // How many of the findings its removal resolves.
  is_link: Bool = false,         // It's all that joins two other sightings that are in conflict.
  clears_history: Bool = false,  // Without it, none of the turtles that are left is flagged.
}

pub data Diagnosis { findings: List<Finding>, has_more: Bool, suspects: List<Suspect> }

// Whether the findings are the conflicts that come next, with none twice and none skipped, and
// `has_more` says if any comes after them.
pub spec fn lists_conflicts(
  turtle: History,
  after: Conflict,
  findings: [Finding],
  has_more: Bool,
) -> Bool {
  (every it in findings {
    is_conflict(turtle, it.conflict.earlier, it.conflict.later) and comes_before(after, it.conflict)
  })
    and findings.strictly_sorted((a, b) => comes_before(a.conflict, b.conflict))
    and (every later in 0..turtle.sightings.size {
      every earlier in 0..later {
        if is_left_over(turtle, after, findings, Conflict { earlier, later }) {
          every it in findings { comes_before(it.conflict, Conflict { earlier, later }) }
        }
      }
    })
    and has_more == any later in 0..turtle.sightings.size {
      any earlier in 0..later {
        is_left_over(turtle, after, findings, Conflict { earlier, later })
      }
    }
}

spec fn is_left_over(
  turtle: History,
  after: Conflict,
  findings: [Finding],
  pair: Conflict,
) -> Bool {
  is_conflict(turtle, pair.earlier, pair.later)
    and comes_before(after, pair)
    and every it in findings { it.conflict != pair }
}

// Whether the suspects are the sightings that the findings name, each once and rightly counted.
pub spec fn is_tally(suspects: [Suspect], findings: [Finding]) -> Bool {
  (every suspect in suspects { suspect.resolves >= 1 and is_counted(suspect, findings) })
    and (every finding in findings {
      every at in finding.resolved_by {
        any suspect in suspects { suspect.at == at }
      }
    })
    and every j in 0..suspects.size {
      every i in 0..j { suspects[i].at != suspects[j].at }
    }
}

pub spec fn is_counted(suspect: Suspect, findings: [Finding]) -> Bool {
  suspect.resolves == findings.count(finding => finding.resolved_by.has(suspect.at))
    and suspect.is_link == any finding in findings { is_between(suspect.at, finding) }
}

spec fn is_between(at: Size, finding: Finding) -> Bool {
  finding.resolved_by.has(at) and at != finding.conflict.earlier and at != finding.conflict.later
}

// Whether the suspects that are said to clear the history are just the sightings that would.
pub spec fn names_clearing(turtle: History, suspects: [Suspect]) -> Bool {
  (every suspect in suspects { suspect.clears_history == clears(turtle, suspect.at) })
    and every at in 0..turtle.sightings.size {
      if clears(turtle, at) {
        any suspect in suspects { suspect.at == at }
      }
    }
}

pub spec fn is_ranked(suspects: [Suspect]) -> Bool {
  every j in 0..suspects.size {
    every i in 0..j { not is_likelier(suspects[j], suspects[i]) }
  }
}

spec fn is_likelier(a: Suspect, b: Suspect) -> Bool {
  if a.clears_history != b.clears_history { return a.clears_history }
  if a.resolves != b.resolves { return a.resolves > b.resolves }
  a.is_link and not b.is_link
}

// Looks at the next `most` conflicts, and puts the likeliest suspect first.
pub fn diagnose(turtle: History, most: Int, after: Conflict = conflicts.start) -> Diagnosis {
  require most >= 1
  claim lists_conflicts(turtle, after, result.findings, result.has_more)
  claim result.findings.size <= most and (not result.has_more or result.findings.size == most)
  claim every finding in result.findings { is_traced(turtle, finding) }
  claim is_tally(result.suspects, result.findings) and is_ranked(result.suspects)
  claim result.findings.is_empty() or names_clearing(turtle, result.suspects)

  found = conflicts.find(turtle, most + 1, after)
  has_more = found.size > most
  findings = trace_conflicts(turtle, found.first_items(most))
  prove lists_conflicts(turtle, after, findings, has_more) by {
    first_are_listed(turtle, after, found, most, findings)
  }

  suspects = tally(findings)
  clearing_all = Set.of(find_clearing(turtle, after, findings, has_more, suspects))
  Diagnosis { findings, has_more, suspects: rank(suspects, clearing_all, findings) }
}

// Only a sighting that resolves all the findings can clear the history.
fn find_clearing(
  turtle: History,
  after: Conflict,
  findings: [Finding],
  has_more: Bool,
  suspects: [Suspect],
) -> List<Size> {
  proved require lists_conflicts(turtle, after, findings, has_more) and is_tally(suspects, findings)
  proved require every finding in findings { is_traced(turtle, finding) }
  claim every at: Size { result.has(at) == (findings.size > 0 and clears(turtle, at)) }
  claim every at in result { findings[0].resolved_by.has(at) }

  first = findings.first() else return []
  resolving_all = Set.of(suspects.filter(it => it.resolves == findings.size).map(it => it.at))
  prove every at: Size {
    resolving_all.has(at) == every finding in findings { finding.resolved_by.has(at) }
  } by {
    prove (findings.count(finding => finding.resolved_by.has(at)) == findings.size)
      == every finding in findings { finding.resolved_by.has(at) }
  }

  chain = first.resolved_by.filter(at => resolving_all.has(at))
  prove every at: Size {
    chain.has(at) == every finding in findings { finding.resolved_by.has(at) }
  }

  has_others = has_more or after != conflicts.start
  prove every at: Size {
    if clears(turtle, at) { chain.has(at) } else { has_others or not chain.has(at) }
  } by {
    resolving_all_clears(turtle, after, findings, has_more, at)
  }

  if has_others { clearing.keep_clearing(turtle, first.conflict, chain) } else { chain }
}

fn rank(
  take suspects: List<Suspect>,
  clearing_all: Set<Size>,
  findings: [Finding],
) -> List<Suspect> {
  proved require is_tally(suspects, findings)
  claim is_tally(result, findings) and is_ranked(result)
  claim every suspect in result { suspect.clears_history == clearing_all.has(suspect.at) }

  for edit suspect in suspects { suspect.clears_history = clearing_all.has(suspect.at) }
  prove is_tally(suspects, findings)
  suspects.sort_by(it => (not it.clears_history, -it.resolves, not it.is_link, it.at))
  suspects
}

// Conflicts that have the same later sighting are next to each other, and share a search.
fn trace_conflicts(turtle: History, found: [Conflict]) -> List<Finding> {
  proved require every conflict in found {
    conflict.earlier < conflict.later < turtle.sightings.size
  }

  claim result.size == found.size
  claim every i, finding in result { finding.conflict == found[i] and is_traced(turtle, finding) }

  first = found.first() else return []
  graph = links.link_graph(turtle.sightings)
  var findings = List<Finding>(), to_later = Cuts(graph, first.later)
  for at, conflict in found {
    invariant identical(to_later.links, proof_only(graph)) and findings.size == at

    if to_later.root != conflict.later { to_later = Cuts(graph, conflict.later) }
    resolved_by = links.chain_between(turtle, graph, to_later, conflict.earlier)
    findings.push(Finding { conflict, resolved_by })
  }

  findings
}

// The suspects are in the order in which the findings first name them.
fn tally(findings: [Finding]) -> List<Suspect> {
  proved require every finding in findings { has_no_repeats(finding.resolved_by) }
  claim is_tally(result, findings)

  var suspects = Map<Size, Suspect>()
  for done, finding in findings {
    invariant every at, suspect in suspects { suspect.at == at and suspect.resolves >= 1 }
    invariant every at: Size {
      is_counted(suspects.get(at) else Suspect { at }, findings[..done])
    }

    add_finding(edit suspects, finding)
  }

  suspects.values()
}

fn add_finding(edit suspects: Map<Size, Suspect>, finding: Finding) {
  proved require has_no_repeats(finding.resolved_by)
  claim every at: Size {
    is_updated(old suspects, suspects, at, finding, finding.resolved_by)
  }

  for done, at in finding.resolved_by {
    invariant every other: Size {
      is_updated(old suspects, suspects, other, finding, finding.resolved_by[..done])
    }

    edit suspect = suspects.get_or_insert(at, Suspect { at })
    suspect.resolves += 1
    if at != finding.conflict.earlier and at != finding.conflict.later { suspect.is_link = true }
  }
}
