// Why it's enough to look at the turtles that a new sighting shares a tag with.
part of remainder

pub spec fn touches(turtle: History, added: Sighting) -> Bool {
  any seen in turtle.sightings { share_a_tag(seen, added) }
}

pub spec fn could_have(turtle: History, other: Sighting) -> Bool {
  every seen in turtle.sightings { could_be_one(seen, other) }
}

pub spec fn could_join(first: History, second: History) -> Bool {
  every seen in second.sightings { could_have(first, seen) }
}

// Whether the new sighting and the turtles that it touches could all be one animal.
pub spec fn fits(turtles: [History], added: Sighting) -> Bool {
  every j in 0..turtles.size {
    if touches(turtles[j], added) {
      could_have(turtles[j], added) and every i in 0..j {
        if touches(turtles[i], added) { could_join(turtles[i], turtles[j]) }
      }
    }
  }
}

// ## The parts of a Remainder

// Whether each tag is on one flipper of one turtle.
spec fn are_apart(turtles: [History]) -> Bool {
  every i in 0..turtles.size {
    every j in 0..turtles.size {
      every a in turtles[i].sightings {
        every b in turtles[j].sightings { tags_stayed(a, b) and (i == j or not share_a_tag(a, b)) }
      }
    }
  }
}

spec fn are_real(wearers: Map<Tag, Wearer>, turtles: [History]) -> Bool {
  every tag, wearer in wearers {
    wearer.turtle < turtles.size and any seen in turtles[wearer.turtle].sightings {
      any reading in seen.tags { reading.tag == tag and reading.flipper == wearer.flipper }
    }
  }
}

spec fn has_tags(wearers: Map<Tag, Wearer>, readings: [Reading]) -> Bool {
  every reading in readings { wearers.has(reading.tag) }
}

spec fn are_wearers(wearers: Map<Tag, Wearer>, turtles: [History]) -> Bool {
  are_real(wearers, turtles) and every i in 0..turtles.size {
    every seen in turtles[i].sightings {
      every reading in seen.tags {
        wearers.get(reading.tag) is some(its) and its.turtle == i and its.flipper == reading.flipper
      }
    }
  }
}

spec fn are_clashes(clashes: [(Size, Size)], turtles: [History]) -> Bool {
  (every (i, j) in clashes {
    i < j < turtles.size and not could_join(turtles[i], turtles[j])
  })
    and every j in 0..turtles.size {
      every i in 0..j { could_join(turtles[i], turtles[j]) or clashes.has((i, j)) }
    }
}

proof fn clear_turtles_are_apart(rest: [Sighting], turtles: [History]) {
  require are_turtles_of(turtles, rest), is_clear(rest)
  claim are_apart(turtles)
}

// ## Adding a sighting

pub proof fn more_keep_joins(rest: [Sighting], added: Sighting) {
  claim every a in rest {
    every b in rest {
      if are_joined(rest, a, b) { are_joined(rest + [added], a, b) }
    }
  }
}

proof fn touched_is_joined(rest: [Sighting], turtles: [History], added: Sighting, at: Int) {
  require are_turtles_of(turtles, rest), 0 <= at < turtles.size, touches(turtles[at], added)
  claim every a in turtles[at].sightings { are_joined(rest + [added], a, added) }

  more_keep_joins(rest, added)
}

proof fn untouched_is_cut_off(rest: [Sighting], turtles: [History], added: Sighting, at: Int) {
  require are_turtles_of(turtles, rest), 0 <= at < turtles.size, not touches(turtles[at], added)
  claim is_cut_off(rest + [added], turtles[at].sightings)

  prove every a in rest {
    every b in rest {
      if share_a_tag(a, b) { are_joined(rest, a, b) and are_joined(rest, b, a) }
    }
  }
}

proof fn clear_fits(rest: [Sighting], turtles: [History], added: Sighting) {
  require are_turtles_of(turtles, rest), is_clear(rest + [added])
  claim fits(turtles, added)

  spec all = rest + [added]
  prove every a in all {
    every b in all {
      if are_joined(all, a, added) and are_joined(all, b, added) { could_be_one(a, b) }
    }
  } by {
    prove are_joined(all, a, b) and are_joined(all, b, a)
  }

  prove are_joined(all, added, added)
  prove every at in 0..turtles.size {
    if touches(turtles[at], added) {
      every a in turtles[at].sightings { are_joined(all, a, added) }
    }
  } by {
    touched_is_joined(rest, turtles, added, at)
  }
}

// Whether it's in a turtle that the new sighting touches.
spec fn is_reached(turtles: [History], added: Sighting, seen: Sighting) -> Bool {
  any at in 0..turtles.size {
    touches(turtles[at], added) and turtles[at].sightings.has(seen)
  }
}

proof fn unreached_keeps_its_turtle(
  rest: [Sighting],
  turtles: [History],
  added: Sighting,
  a: Sighting,
  b: Sighting,
) {
  require are_turtles_of(turtles, rest), are_joined(rest + [added], a, b)
  claim a == added
    or is_reached(turtles, added, a)
    or (are_joined(rest, a, b) and are_joined(rest, b, a))

  prove every at in 0..turtles.size {
    if turtles[at].sightings.has(a) and not touches(turtles[at], added) {
      are_joined(rest, a, b) and are_joined(rest, b, a)
    }
  } by {
    untouched_is_cut_off(rest, turtles, added, at)
    prove turtles[at].sightings.has(b)
  }
}

proof fn joined_could_be_one(rest: [Sighting], a: Sighting, b: Sighting) {
  require is_clear(rest), are_joined(rest, a, b)
  claim could_be_one(a, b)
}

proof fn either_order(a: Sighting, b: Sighting) {
  claim could_be_one(a, a) and could_be_one(a, b) == could_be_one(b, a)
  claim if could_be_one(a, b) and a.night() <= b.night() { could_follow(a, b) }
}

proof fn reached_could_be_one(
  rest: [Sighting],
  turtles: [History],
  added: Sighting,
  a: Sighting,
  b: Sighting,
) {
  require are_turtles_of(turtles, rest), is_clear(rest), fits(turtles, added)
  require is_reached(turtles, added, a), is_reached(turtles, added, b)
  claim could_be_one(a, b)

  prove every i in 0..turtles.size {
    every j in 0..turtles.size {
      if touches(turtles[i], added)
          and touches(turtles[j], added)
          and turtles[i].sightings.has(a)
          and turtles[j].sightings.has(b) {
        could_be_one(a, b)
      }
    }
  } by {
    either_order(a, b)
    if i == j { joined_could_be_one(rest, a, b) }
  }
}

proof fn fitting_is_clear(rest: [Sighting], turtles: [History], added: Sighting) {
  require are_turtles_of(turtles, rest), is_clear(rest), fits(turtles, added)
  claim is_clear(rest + [added])

  spec all = rest + [added]
  prove every seen in all {
    if is_reached(turtles, added, seen) { could_be_one(seen, added) }
  }

  prove every a in all {
    every b in all {
      if are_joined(all, a, b) and a.night() <= b.night() { could_follow(a, b) }
    }
  } by {
    either_order(a, b)

    // Either they were one turtle already, or each is the new sighting or in a turtle that it
    // joins.
    unreached_keeps_its_turtle(rest, turtles, added, a, b)
    unreached_keeps_its_turtle(rest, turtles, added, b, a)
    if is_reached(turtles, added, a) and is_reached(turtles, added, b) {
      reached_could_be_one(rest, turtles, added, a, b)
    }
  }
}

pub proof fn clear_if_it_fits(rest: [Sighting], turtles: [History], added: Sighting) {
  require are_turtles_of(turtles, rest), is_clear(rest)
  claim is_clear(rest + [added]) == fits(turtles, added)

  if is_clear(rest + [added]) { clear_fits(rest, turtles, added) }
  if fits(turtles, added) { fitting_is_clear(rest, turtles, added) }
}
