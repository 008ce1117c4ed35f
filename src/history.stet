// A turtle's life history: all the sightings that its tags join, from the earliest to the latest.
import ./linking { share_a_tag }
import ./sighting { Sighting, Tag }

pub type History { pub readonly sightings: List<Sighting> }
  claim @sightings.size >= 1
  claim is_in_date_order(@sightings)
  claim is_one_turtle(@sightings)

pub spec fn is_in_date_order(sightings: [Sighting]) -> Bool {
  every later in 0..sightings.size {
    every earlier in 0..later { sightings[earlier].night() <= sightings[later].night() }
  }
}

fn History.of(take sightings: List<Sighting>) -> History {
  require sightings.size >= 1
  proved require is_one_turtle(sightings)
  claim is_permutation(result.sightings, old sightings)

  sightings.sort_by_int(seen => seen.night())
  proof same_members_are_one_turtle(old sightings, sightings)
  History { sightings }
}

// A turtle is named for the lowest of the tags that it wore on its first night. That doesn't depend
// on the order of the reports, and doesn't change when it's given new tags.
pub fn History.name(self) -> Tag {
  first_night = @sightings.filter(seen => seen.night() == @sightings[0].night())
  tags_of(first_night)[0]
}

// Every tag that the turtle has worn, in alphabetical order.
pub fn History.tags(self) -> List<Tag> { tags_of(@sightings) }

fn tags_of(sightings: [Sighting]) -> List<Tag> {
  var tags = sightings.flat_map(seen => seen.tags.map(reading => copy reading.tag))
  tags.sort()
  tags.dedup()
  tags
}

// Whether no shared tag leads from one of the sightings in `side` to one that's outside it.
pub spec fn is_cut_off(sightings: [Sighting], side: [Sighting]) -> Bool {
  every a in sightings {
    every b in sightings {
      if share_a_tag(a, b) { side.has(a) == side.has(b) }
    }
  }
}

// Whether a chain of shared tags leads from `a` to `b`, so that no side has just one of them.
pub spec fn are_joined(sightings: [Sighting], a: Sighting, b: Sighting) -> Bool {
  sightings.has(a) and sightings.has(b) and every side: List<Sighting> {
    if is_cut_off(sightings, side) { side.has(a) == side.has(b) }
  }
}

pub spec fn is_one_turtle(sightings: [Sighting]) -> Bool {
  opaque
  every a in sightings {
    every b in sightings { are_joined(sightings, a, b) }
  }
}

// Whether each sighting is in one of the turtles, with just those that it's joined to.
pub spec fn are_turtles_of(turtles: [History], sightings: [Sighting]) -> Bool {
  (every seen in sightings { turtles.count(turtle => turtle.sightings.has(seen)) == 1 })
    and (every turtle in turtles {
      every seen in turtle.sightings { sightings.has(seen) }
    })
    and every turtle in turtles {
      every a in turtle.sightings {
        every b in sightings { turtle.sightings.has(b) == are_joined(sightings, a, b) }
      }
    }
}

// Sorts the sightings into one history for each turtle.
pub fn assemble(sightings: [Sighting]) -> List<History> {
  // Every sighting is in exactly one history, and the histories hold nothing else.
  claim every seen in sightings { result.count(turtle => turtle.sightings.has(seen)) == 1 }
  claim every turtle in result {
    every seen in turtle.sightings { sightings.has(seen) }
  }

  claim result.sum(turtle => turtle.sightings.size) == sightings.size

  // Sightings that share a tag are together, and only chains of such sightings are.
  claim every turtle in result { is_cut_off(sightings, turtle.sightings) }
  claim every side: List<Sighting> {
    if is_cut_off(sightings, side) {
      every turtle in result {
        every a in turtle.sightings {
          every b in turtle.sightings { side.has(a) == side.has(b) }
        }
      }
    }
  }

  claim are_turtles_of(result, sightings)

  groups = group_by_turtle(sightings)
  var turtles = List<History>()
  for at, group in groups {
    invariant turtles.sum(turtle => turtle.sightings.size) == groups[..at].sum(done => done.size)
    invariant every seen in sightings {
      turtles.count(turtle => turtle.sightings.has(seen))
        == groups[..at].count(done => done.has(seen))
    }

    invariant every turtle in turtles {
      any done in groups { is_permutation(turtle.sightings, done) }
    }

    proof group_is_one_turtle(sightings, group)
    if not group.is_empty() { turtles.push(History.of(group)) }
  }

  turtles
}

// Has a group for each label that a turtle could have, so many of them are empty.
fn group_by_turtle(sightings: [Sighting]) -> List<List<Sighting>> {
  claim every seen in sightings { result.count(group => group.has(seen)) == 1 }
  claim every group in result {
    every seen in group { sightings.has(seen) }
  }

  claim result.sum(group => group.size) == sightings.size
  claim every group in result { is_cut_off(sightings, group) }
  claim every side: List<Sighting> {
    if is_cut_off(sightings, side) {
      every group in result {
        every a in group {
          every b in group { side.has(a) == side.has(b) }
        }
      }
    }
  }

  labels = linking.label_turtles(sightings)
  var groups = List.filled(sightings.size, List<Sighting>())
  for at, seen in sightings {
    invariant every i in 0..at { groups[labels[i]].has(sightings[i]) }
    invariant every label, group in groups {
      every one in group {
        any i in 0..at { sightings[i] == one and labels[i] == label }
      }
    }

    groups[labels[at]].push(seen)
  }

  prove every i in 0..sightings.size { share_a_tag(sightings[i], sightings[i]) }
  prove every i in 0..sightings.size {
    every label, group in groups { group.has(sightings[i]) == (label == labels[i]) }
  }

  prove every side: List<Sighting> {
    if is_cut_off(sightings, side) {
      every i in 0..sightings.size { side.has(sightings[i]) == side.has(sightings[labels[i]]) }
    }
  } by {
    spec marks = sightings.map(seen => if side.has(seen) { 1 } else { 0 })
    prove linking.follows_tags(sightings, marks)
  }

  groups
}

proof fn same_members_are_one_turtle(before: [Sighting], after: [Sighting]) {
  require is_one_turtle(before), is_permutation(before, after)
  claim is_one_turtle(after)

  prove every side: List<Sighting> {
    if is_cut_off(after, side) { is_cut_off(before, side) }
  }
}

// The chains that join a group don't leave it.
proof fn group_is_one_turtle(sightings: [Sighting], group: [Sighting]) {
  require is_cut_off(sightings, group)
  require every a in group {
    every b in group { are_joined(sightings, a, b) }
  }

  claim is_one_turtle(group)

  prove every side: List<Sighting> {
    if is_cut_off(group, side) {
      every a in group {
        every b in group { side.has(a) == side.has(b) }
      }
    }
  } by {
    spec within = side.filter(seen => group.has(seen))
    prove every seen in sightings { within.has(seen) == (side.has(seen) and group.has(seen)) }
    prove is_cut_off(sightings, within)
  }
}
