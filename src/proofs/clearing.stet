// Why two binary searches find every cut that clears a history.
part of clearing

// ## What's left without one sighting

pub spec fn survives(turtle: History, removed: Int, earlier: Int, later: Int) -> Bool {
  is_conflict(turtle, earlier, later) and stay_joined(turtle, removed, earlier, later)
}

// Whether the turtle that `end` is left in still has a conflict.
spec fn keeps_conflict(turtle: History, removed: Int, end: Int) -> Bool {
  any later in 0..turtle.sightings.size {
    any earlier in 0..later {
      survives(turtle, removed, earlier, later) and stay_joined(turtle, removed, end, earlier)
    }
  }
}

proof fn find_survivor(turtle: History, removed: Int, a: Sighting, b: Sighting) {
  require 0 <= removed < turtle.sightings.size,
    are_joined(turtle.sightings.without(removed), a, b),
    a.night() <= b.night(),
    not could_follow(a, b)
  claim any later in 0..turtle.sightings.size {
    any earlier in 0..later {
      survives(turtle, removed, earlier, later)
        and are_joined(turtle.sightings.without(removed), a, turtle.sightings[earlier])
    }
  }

  spec sightings = turtle.sightings
  links.members_without(sightings, removed)
  impossible.one_night_has_no_order(a, b)
}

pub proof fn clears_if_none_survives(turtle: History, removed: Int) {
  require 0 <= removed < turtle.sightings.size
  claim clears(turtle, removed) == every later in 0..turtle.sightings.size {
    every earlier in 0..later { not survives(turtle, removed, earlier, later) }
  }

  spec rest = turtle.sightings.without(removed)
  prove every a in rest {
    every b in rest {
      if are_joined(rest, a, b) and a.night() <= b.night() and not could_follow(a, b) {
        any later in 0..turtle.sightings.size {
          any earlier in 0..later { survives(turtle, removed, earlier, later) }
        }
      }
    }
  } by {
    find_survivor(turtle, removed, a, b)
  }

  prove every later in 0..turtle.sightings.size {
    every earlier in 0..later {
      if survives(turtle, removed, earlier, later) { not is_clear(rest) }
    }
  } by {
    prove are_joined(rest, turtle.sightings[earlier], turtle.sightings[later])
  }
}

proof fn flag_is_kept_conflict(
  turtle: History,
  removed: Int,
  end: Int,
  turtles: [History],
  left: History,
) {
  require 0 <= removed < turtle.sightings.size, 0 <= end < turtle.sightings.size, end != removed
  require are_turtles_of(turtles, turtle.sightings.without(removed)),
    turtles.has(left),
    left.sightings.has(turtle.sightings[end])
  claim is_possible(left) == not keeps_conflict(turtle, removed, end)

  spec sightings = turtle.sightings
  spec rest = sightings.without(removed)
  conflicts.possible_in_any_order(left)
  prove every seen in left.sightings { are_joined(rest, sightings[end], seen) }
  prove every a in left.sightings {
    every b in left.sightings {
      if a.night() <= b.night() and not could_follow(a, b) { keeps_conflict(turtle, removed, end) }
    }
  } by {
    find_survivor(turtle, removed, a, b)
    prove every later in 0..sightings.size {
      every earlier in 0..later {
        if survives(turtle, removed, earlier, later) and are_joined(rest, a, sightings[earlier]) {
          stay_joined(turtle, removed, end, earlier)
        }
      }
    }
  }

  prove every later in 0..sightings.size {
    every earlier in 0..later {
      if survives(turtle, removed, earlier, later) and stay_joined(turtle, removed, end, earlier) {
        not is_possible(left)
      }
    }
  } by {
    prove are_joined(rest, sightings[end], sightings[earlier])
      and are_joined(rest, sightings[end], sightings[later])
    prove left.sightings.has(sightings[earlier]) and left.sightings.has(sightings[later])
  }
}

// ## Two cuts

// A chain that has no way to reach `other` doesn't need it.
proof fn avoids(turtle: History, removed: Int, other: Int, a: Int, b: Int) {
  require stay_joined(turtle, removed, a, b),
    0 <= other < turtle.sightings.size,
    not stay_joined(turtle, removed, a, other)
  claim stay_joined(turtle, other, a, b)

  spec count = turtle.sightings.size
  spec marks = range_list(0, count)
    .map(i => stay_joined(turtle, removed, a, i) and stay_joined(turtle, other, a, i))
  prove every i in 0..count {
    every j in 0..count {
      if i != removed and j != removed and share_a_tag(turtle.sightings[i], turtle.sightings[j]) {
        marks[i] == marks[j]
      }
    }
  } by {
    links.joins_alike(turtle, removed, i, j)
    if i != other and j != other { links.joins_alike(turtle, other, i, j) }
  }

  links.joined_are_marked_alike(turtle, removed, marks, a, b)
}

// A history is all joined up, so a chain from `start` meets one of the two before the other.
proof fn one_is_met_first(turtle: History, start: Int, x: Int, y: Int) {
  require 0 <= start < turtle.sightings.size,
    0 <= x < turtle.sightings.size,
    0 <= y < turtle.sightings.size,
    x != y
  claim stay_joined(turtle, x, start, y) or stay_joined(turtle, y, start, x)

  spec sightings = turtle.sightings
  spec marks = range_list(0, sightings.size)
    .map(i => stay_joined(turtle, x, i, y) or stay_joined(turtle, y, i, x))
  prove every i in 0..sightings.size {
    every j in 0..sightings.size {
      if share_a_tag(sightings[i], sightings[j]) { marks[i] == marks[j] }
    }
  } by {
    if i != x and j != x { links.joins_alike(turtle, x, i, j) }

    if i != y and j != y { links.shared_tag_joins(turtle, y, i, j) }
  }

  all_are_marked_alike(turtle, marks, start, x)
}

proof fn all_are_marked_alike(turtle: History, marks: [Bool], a: Int, b: Int) {
  require links.follows_links(turtle, -1, marks), 0 <= a < marks.size, 0 <= b < marks.size
  claim marks[a] == marks[b]

  spec sightings = turtle.sightings
  spec side = sightings.filter(seen => links.is_marked(turtle, -1, marks, seen))
  prove every i in 0..sightings.size { side.has(sightings[i]) == marks[i] } by {
    links.shares_with_itself(sightings[i])
  }

  prove are_joined(sightings, sightings[a], sightings[b])
}

// Whether every chain from `from` to `end` passes `cut`.
spec fn stands_between(turtle: History, from: Int, cut: Int, end: Int) -> Bool {
  0 <= from < turtle.sightings.size
    and 0 <= cut < turtle.sightings.size
    and 0 <= end < turtle.sightings.size
    and from != cut
    and not stay_joined(turtle, cut, end, from)
}

// The turtle that's left at one end only grows as the cut moves away from it.
proof fn conflict_is_kept(turtle: History, far: Int, near: Int, end: Int) {
  require stands_between(turtle, far, near, end), keeps_conflict(turtle, near, end)
  claim keeps_conflict(turtle, far, end)

  prove every later in 0..turtle.sightings.size {
    every earlier in 0..later {
      if survives(turtle, near, earlier, later) and stay_joined(turtle, near, end, earlier) {
        survives(turtle, far, earlier, later) and stay_joined(turtle, far, end, earlier)
      }
    }
  } by {
    links.joins_alike(turtle, near, end, earlier)
    avoids(turtle, near, far, end, earlier)
  }
}

// Along a chain `first`, `x`, `y`, `last`, all that `x` leaves is with `last`, or is with `first`
// once `y` is the cut.
proof fn both_sides_cover(turtle: History, first: Int, x: Int, y: Int, last: Int) {
  require stands_between(turtle, x, y, last), stands_between(turtle, y, x, first)
  require not keeps_conflict(turtle, x, last), not keeps_conflict(turtle, y, first)
  claim clears(turtle, x)

  one_is_met_first(turtle, last, x, y)
  prove every later in 0..turtle.sightings.size {
    every earlier in 0..later { not survives(turtle, x, earlier, later) }
  } by {
    if survives(turtle, x, earlier, later) {
      links.joins_alike(turtle, x, last, y)
      avoids(turtle, x, y, earlier, later)
      links.joins_alike(turtle, y, earlier, x)

      // So the conflict would be left with `first`, which has none.
      prove stay_joined(turtle, y, first, earlier) and survives(turtle, y, earlier, later)
    }
  }

  clears_if_none_survives(turtle, x)
}

proof fn cuts_are_in_line(turtle: History, chain: [Size], conflict: Conflict, i: Int, j: Int) {
  require are_cuts_of(turtle, chain, conflict), 0 <= i < j < chain.size
  claim stands_between(turtle, chain[i], chain[j], conflict.later)
  claim stands_between(turtle, chain[j], chain[i], conflict.earlier)

  one_is_met_first(turtle, conflict.later, chain[i], chain[j])
}

// ## The binary searches

proof fn only_between_can_clear(
  turtle: History,
  chain: [Size],
  conflict: Conflict,
  start: Int,
  end: Int,
) {
  require are_cuts_of(turtle, chain, conflict), 0 <= start <= chain.size, 0 <= end <= chain.size
  require start == 0 or keeps_conflict(turtle, chain[start - 1], conflict.later)
  require start == chain.size or not keeps_conflict(turtle, chain[start], conflict.later)
  require end == 0 or not keeps_conflict(turtle, chain[end - 1], conflict.earlier)
  require end == chain.size or keeps_conflict(turtle, chain[end], conflict.earlier)
  claim every i in 0..chain.size {
    if clears(turtle, chain[i]) { start <= i < end }
  }

  claim every i in start..end { end - start == 1 or clears(turtle, chain[i]) }

  prove every j in 0..chain.size {
    every i in 0..j {
      keeps_conflict(turtle, chain[i], conflict.later)
        or not keeps_conflict(turtle, chain[j], conflict.later)
    }
  } by {
    // The earlier cut is on the far side of the later one, so it leaves that one's turtle whole.
    cuts_are_in_line(turtle, chain, conflict, i, j)
    if keeps_conflict(turtle, chain[j], conflict.later) {
      conflict_is_kept(turtle, chain[i], chain[j], conflict.later)
    }
  }

  prove every j in 0..chain.size {
    every i in 0..j {
      keeps_conflict(turtle, chain[j], conflict.earlier)
        or not keeps_conflict(turtle, chain[i], conflict.earlier)
    }
  } by {
    cuts_are_in_line(turtle, chain, conflict, i, j)
  }

  prove every i in 0..chain.size {
    if clears(turtle, chain[i]) { start <= i < end }
  } by {
    clears_if_none_survives(turtle, chain[i])
  }

  prove every i in start..end - 1 { clears(turtle, chain[i]) and clears(turtle, chain[i + 1]) } by {
    cuts_are_in_line(turtle, chain, conflict, i, i + 1)
    both_sides_cover(turtle, conflict.earlier, chain[i], chain[i + 1], conflict.later)

    // The same argument, from the other end, covers the second cut.
    both_sides_cover(turtle, conflict.later, chain[i + 1], chain[i], conflict.earlier)
  }
}
