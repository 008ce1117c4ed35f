part of any_order

// ## Turtles

proof fn stays_joined(
  first: [Sighting],
  second: [Sighting],
  a: Sighting,
  b: Sighting,
  c: Sighting,
  d: Sighting,
) {
  require first.size <= Size.max_items(), have_same_reports(first, second)
  require are_joined(first, a, b),
    second.has(c),
    second.has(d),
    is_same_report(a, c),
    is_same_report(b, d)
  claim are_joined(second, c, d)

  prove every side: List<Sighting> {
    if is_cut_off(second, side) { side.has(c) == side.has(d) }
  } by {
    spec same_side = first.filter(seen => is_on_side(second, side, seen))
    prove every x in first { same_side.has(x) == is_on_side(second, side, x) }
    prove every x in first {
      every y in first {
        if share_a_tag(x, y) { is_on_side(second, side, x) == is_on_side(second, side, y) }
      }
    } by {
      sides_agree(second, side, x, y)
    }

    prove is_cut_off(first, same_side)
    side_of_report(second, side, a, c)
    side_of_report(second, side, b, d)
  }
}

spec fn is_on_side(sightings: [Sighting], side: [Sighting], report: Sighting) -> Bool {
  opaque
  any seen in sightings { is_same_report(seen, report) and side.has(seen) }
}

proof fn side_of_report(sightings: [Sighting], side: [Sighting], report: Sighting, seen: Sighting) {
  require is_cut_off(sightings, side), sightings.has(seen), is_same_report(report, seen)
  claim is_on_side(sightings, side, report) == side.has(seen)

  prove every other in sightings {
    if is_same_report(other, report) { share_a_tag(other, seen) }
  }
}

proof fn sides_agree(sightings: [Sighting], side: [Sighting], a: Sighting, b: Sighting) {
  require is_cut_off(sightings, side),
    has_report(sightings, a),
    has_report(sightings, b),
    share_a_tag(a, b)
  claim is_on_side(sightings, side, a) == is_on_side(sightings, side, b)

  if sightings.first_where(seen => is_same_report(seen, a)) is some(c)
      and sightings.first_where(seen => is_same_report(seen, b)) is some(d) {
    side_of_report(sightings, side, a, c)
    side_of_report(sightings, side, b, d)
    prove share_a_tag(c, d)
  }
}

// Whether any two that have a report in common have all of them.
spec fn are_alike(firsts: [History], seconds: [History]) -> Bool {
  every a in firsts {
    every b in seconds {
      if any seen in a.sightings { has_report(b.sightings, seen) } {
        have_same_reports(a.sightings, b.sightings)
      }
    }
  }
}

proof fn turtles_match(
  first: [Sighting],
  second: [Sighting],
  firsts: [History],
  seconds: [History],
) {
  require first.size <= Size.max_items(),
    second.size <= Size.max_items(),
    have_same_reports(first, second)
  require are_turtles_of(firsts, first), are_turtles_of(seconds, second)
  claim are_alike(firsts, seconds)

  prove every a in firsts {
    every b in seconds {
      every x in a.sightings {
        every y in b.sightings {
          if is_same_report(x, y) { have_same_reports(a.sightings, b.sightings) }
        }
      }
    }
  } by {
    has_every_report(first, second, a, b, x, y)
    has_every_report(second, first, b, a, y, x)
  }
}

proof fn has_every_report(
  first: [Sighting],
  second: [Sighting],
  a: History,
  b: History,
  x: Sighting,
  y: Sighting,
) {
  require first.size <= Size.max_items(),
    have_same_reports(first, second),
    is_same_report(x, y),
    second.has(y)
  require every seen in a.sightings { are_joined(first, x, seen) }
  require every seen in second {
    if are_joined(second, y, seen) { b.sightings.has(seen) }
  }

  claim every seen in a.sightings { has_report(b.sightings, seen) }

  prove every seen in a.sightings {
    every other in second {
      if is_same_report(seen, other) { b.sightings.has(other) }
    }
  } by {
    stays_joined(first, second, x, seen, y, other)
  }
}

proof fn flags_match(a: History, b: History) {
  claim if have_same_reports(a.sightings, b.sightings) { is_possible(a) == is_possible(b) }

  conflicts.possible_in_any_order(a)
  conflicts.possible_in_any_order(b)
}
