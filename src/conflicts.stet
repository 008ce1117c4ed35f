// Checks a history for pairs of sightings that can't be the same animal.
import ./history { History, are_joined, are_turtles_of }
import ./sighting { Sighting }
import ./impossible { could_follow }
import ./precedents { Precedents }
import ./site

// Two positions in a history's sightings.
pub data Conflict { earlier: Size, later: Size }

// This comes before every conflict.
pub const start = Conflict { earlier: 0, later: 0 }

pub spec fn is_conflict(turtle: History, earlier: Int, later: Int) -> Bool {
  0 <= earlier < later < turtle.sightings.size
    and not could_follow(turtle.sightings[earlier], turtle.sightings[later])
}

pub spec fn comes_before(a: Conflict, b: Conflict) -> Bool {
  a.later < b.later or (a.later == b.later and a.earlier < b.earlier)
}

pub spec fn is_possible(turtle: History) -> Bool {
  every later in 0..turtle.sightings.size {
    every earlier in 0..later {
      could_follow(turtle.sightings[earlier], turtle.sightings[later])
    }
  }
}

// The same, without regard to where the sightings are in the history.
pub proof fn possible_in_any_order(turtle: History) {
  claim is_possible(turtle) == every a in turtle.sightings {
    every b in turtle.sightings {
      if a.night() <= b.night() { could_follow(a, b) }
    }
  }

  spec sightings = turtle.sightings
  prove every i in 0..sightings.size {
    every j in 0..sightings.size {
      if is_possible(turtle) and sightings[i].night() <= sightings[j].night() {
        could_follow(sightings[i], sightings[j])
      }
    }
  } by {
    impossible.one_night_has_no_order(sightings[i], sightings[j])
  }
}

// Whether no two of these sightings that a chain of tags joins are in conflict.
pub spec fn is_clear(sightings: [Sighting]) -> Bool {
  every a in sightings {
    every b in sightings {
      if are_joined(sightings, a, b) and a.night() <= b.night() { could_follow(a, b) }
    }
  }
}

pub proof fn clear_is_unflagged(sightings: [Sighting], turtles: [History]) {
  require are_turtles_of(turtles, sightings)
  claim is_clear(sightings) == every turtle in turtles { is_possible(turtle) }

  prove every turtle in turtles {
    is_possible(turtle) == every a in turtle.sightings {
      every b in turtle.sightings {
        if a.night() <= b.night() { could_follow(a, b) }
      }
    }
  } by {
    possible_in_any_order(turtle)
  }
}

pub fn is_flagged(turtle: History) -> Bool {
  claim result == not is_possible(turtle)

  // However the rules change, one animal is never on distant beaches at once.
  claim result or every later, b in turtle.sightings {
    every a in turtle.sightings[..later] {
      if a.nested_on == b.nested_on and a.site != b.site { site.km_apart(a.site, b.site) <= 30 }
    }
  }

  // Nor does she go on nesting for more than 70 years.
  claim result or every a in turtle.sightings {
    every b in turtle.sightings { b.night() - a.night() <= 25_550 }
  }

  not find(turtle, 1).is_empty()
}

// The history's next conflicts, by their later sighting. There has to be a limit, since a code
// that's used for many animals makes a history with millions.
pub fn find(turtle: History, most: Int, after: Conflict = start) -> List<Conflict> {
  require most >= 1
  claim result.size <= most
  claim every found in result {
    found.earlier < found.later < turtle.sightings.size
      and comes_before(after, found)
      and not could_follow(turtle.sightings[found.earlier], turtle.sightings[found.later])
  }

  // They're in order, with none twice, and none is skipped on the way to the last.
  claim result.strictly_sorted((a, b) => comes_before(a, b))
  claim every later in 0..turtle.sightings.size {
    every earlier in 0..later {
      could_follow(turtle.sightings[earlier], turtle.sightings[later])
        or not comes_before(after, Conflict { earlier, later })
        or result.has(Conflict { earlier, later })
        or (result.size == most and comes_before(result[most - 1], Conflict { earlier, later }))
    }
  }

  sightings = turtle.sightings
  var found = List<Conflict>(), before = Precedents()
  for later in 0..sightings.size {
    // This is why a sighting that the precedents allow needn't be tried against the rest.
    invariant before.stand_for(sightings, later)

    if later >= after.later and before.rule_out(turtle, later) {
      compares_tags = before.has_moved_tag(sightings[later])
      for earlier in 0..later {
        invariant found.size < most and found.strictly_sorted((a, b) => comes_before(a, b))
        invariant every one in found {
          one.earlier < one.later
            and comes_before(after, one)
            and comes_before(one, Conflict { earlier, later })
            and not could_follow(sightings[one.earlier], sightings[one.later])
        }

        invariant has_all_between(turtle, found, after, Conflict { earlier, later })

        if later == after.later and earlier <= after.earlier { continue }
        if impossible.are_in_conflict(sightings[earlier], sightings[later], compares_tags) {
          found.push(Conflict { earlier, later })
          if found.size == most { return found }
        }
      }
    }

    before.add(turtle, later)
  }

  found
}

spec fn has_all_between(
  turtle: History,
  found: [Conflict],
  after: Conflict,
  next: Conflict,
) -> Bool {
  every j in 0..turtle.sightings.size {
    every i in 0..j {
      if comes_before(after, Conflict { earlier: i, later: j })
          and comes_before(Conflict { earlier: i, later: j }, next) {
        could_follow(turtle.sightings[i], turtle.sightings[j])
          or found.has(Conflict { earlier: i, later: j })
      }
    }
  }
}
