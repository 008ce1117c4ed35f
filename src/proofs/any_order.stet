// Why two surveys that have the same reports have turtles that pair off, and so the same totals.
part of any_order

// ## Turtles

proof fn stays_joined(
  first: [Sighting],
  second: [Sighting],
  a: Sighting,
  b: Sighting,
  c: Sighting,
  d: Sighting,
) {
  require first.size <= Size.max_items(), have_same_reports(first, second)
  require are_joined(first, a, b),
    second.has(c),
    second.has(d),
    is_same_report(a, c),
    is_same_report(b, d)
  claim are_joined(second, c, d)

  prove every side: List<Sighting> {
    if is_cut_off(second, side) { side.has(c) == side.has(d) }
  } by {
    spec same_side = first.filter(seen => is_on_side(second, side, seen))
    prove every x in first { same_side.has(x) == is_on_side(second, side, x) }
    prove every x in first {
      every y in first {
        if share_a_tag(x, y) { is_on_side(second, side, x) == is_on_side(second, side, y) }
      }
    } by {
      sides_agree(second, side, x, y)
    }

    prove is_cut_off(first, same_side)
    side_of_report(second, side, a, c)
  }
}

spec fn is_on_side(sightings: [Sighting], side: [Sighting], report: Sighting) -> Bool {
  opaque
  any seen in sightings { is_same_report(seen, report) and side.has(seen) }
}

proof fn same_reports_share_a_tag(a: Sighting, b: Sighting) {
  require is_same_report(a, b)
  claim share_a_tag(a, b)
}

proof fn side_of_report(sightings: [Sighting], side: [Sighting], report: Sighting, seen: Sighting) {
  require is_cut_off(sightings, side), sightings.has(seen), is_same_report(report, seen)
  claim is_on_side(sightings, side, report) == side.has(seen)
}

proof fn sides_agree(sightings: [Sighting], side: [Sighting], a: Sighting, b: Sighting) {
  require is_cut_off(sightings, side),
    has_report(sightings, a),
    has_report(sightings, b),
    share_a_tag(a, b)
  claim is_on_side(sightings, side, a) == is_on_side(sightings, side, b)
}

// Whether any two that have a report in common have all of them.
spec fn are_alike(firsts: [History], seconds: [History]) -> Bool {
  every a in firsts {
    every b in seconds {
      if any seen in a.sightings { has_report(b.sightings, seen) } {
        have_same_reports(a.sightings, b.sightings)
      }
    }
  }
}

proof fn turtles_match(
  first: [Sighting],
  second: [Sighting],
  firsts: [History],
  seconds: [History],
) {
  require first.size <= Size.max_items(),
    second.size <= Size.max_items(),
    have_same_reports(first, second)
  require are_turtles_of(firsts, first), are_turtles_of(seconds, second)
  claim are_alike(firsts, seconds)

  prove every a in firsts {
    every b in seconds {
      every x in a.sightings {
        every y in b.sightings {
          if is_same_report(x, y) { have_same_reports(a.sightings, b.sightings) }
        }
      }
    }
  } by {
    has_every_report(first, second, a, b, x, y)
    has_every_report(second, first, b, a, y, x)
  }
}

proof fn has_every_report(
  first: [Sighting],
  second: [Sighting],
  a: History,
  b: History,
  x: Sighting,
  y: Sighting,
) {
  require first.size <= Size.max_items(),
    have_same_reports(first, second),
    is_same_report(x, y),
    second.has(y)
  require every seen in a.sightings { are_joined(first, x, seen) }
  require every seen in second {
    if are_joined(second, y, seen) { b.sightings.has(seen) }
  }

  claim every seen in a.sightings { has_report(b.sightings, seen) }

  prove every seen in a.sightings {
    every other in second {
      if is_same_report(seen, other) { b.sightings.has(other) }
    }
  } by {
    stays_joined(first, second, x, seen, y, other)
  }
}

proof fn flags_match(a: History, b: History) {
  claim if have_same_reports(a.sightings, b.sightings) { is_possible(a) == is_possible(b) }

  conflicts.possible_in_any_order(a)
  conflicts.possible_in_any_order(b)
}

// ## Sums over two lists whose items pair off

proof fn sums_match<T: Exact>(
  xs: [T],
  ys: [T],
  are_pair: fn(T, T) -> Bool,
  f: fn(T) -> Int,
  g: fn(T) -> Int,
) {
  require every x in xs { f(x) == 0 or ys.count(y => are_pair(x, y)) == 1 }
  require every y in ys { g(y) == 0 or xs.count(x => are_pair(x, y)) == 1 }
  require every x in xs {
    every y in ys {
      if are_pair(x, y) { f(x) == g(y) }
    }
  }

  claim xs.sum(f) == ys.sum(g)

  prove every y in ys {
    g(y) == xs.sum(x => if are_pair(x, y) { f(x) } else { 0 })
  } by {
    sum_of_constant(xs, x => are_pair(x, y), x => if are_pair(x, y) { f(x) } else { 0 }, g(y))
  }

  sum_by_rows_or_columns(xs, ys, (x, y) => if are_pair(x, y) { f(x) } else { 0 }, f, g)
}

proof fn sum_of_constant<T: Exact>(xs: [T], passes: fn(T) -> Bool, f: fn(T) -> Int, constant: Int) {
  require every x in xs {
    f(x) == if passes(x) { constant } else { 0 }
  }

  claim xs.sum(f) == constant * xs.count(passes)
}

proof fn turtles_pair_off(
  first: [Sighting],
  second: [Sighting],
  firsts: [History],
  seconds: [History],
) {
  require first.size <= Size.max_items(),
    second.size <= Size.max_items(),
    have_same_reports(first, second)
  require are_turtles_of(firsts, first), are_turtles_of(seconds, second)
  claim pair_off(firsts, seconds)

  turtles_match(first, second, firsts, seconds)

  prove every b in seconds { firsts.count(a => is_twin(a, b)) == 1 } by {
    has_one_twin(first, seconds, firsts, b)
    count_same(firsts, a => is_twin(a, b), a => is_twin(b, a))
  }
}

proof fn has_one_twin(second: [Sighting], firsts: [History], seconds: [History], a: History) {
  require are_turtles_of(seconds, second),
    are_alike(firsts, seconds),
    firsts.has(a),
    has_report(second, a.sightings[0])
  claim seconds.count(b => is_twin(a, b)) == 1

  if second.first_where(seen => is_same_report(seen, a.sightings[0])) is some(same) {
    prove every b in seconds { is_twin(a, b) == b.sightings.has(same) } by {
      if b.sightings.first_where(seen => is_same_report(seen, a.sightings[0])) is some(other) {
        same_reports_share_a_tag(other, same)
        prove are_joined(second, other, same)
        prove b.sightings.has(same)
      } else {
        prove not is_twin(a, b)
      }
    }
  }
}

proof fn counts_match(firsts: [History], seconds: [History], passes: fn(History) -> Bool) {
  require pair_off(firsts, seconds)
  require every a in firsts {
    every b in seconds {
      if is_twin(a, b) { passes(a) == passes(b) }
    }
  }

  claim firsts.count(passes) == seconds.count(passes)

  sums_match(firsts, seconds, (a, b) => is_twin(a, b), a => Int(passes(a)), b => Int(passes(b)))
}

// ## Females

proof fn season_matches(
  firsts: [History],
  seconds: [History],
  season: Int,
  beach_id: Int?,
  first_month: Int,
) {
  require pair_off(firsts, seconds)
  claim firsts.count(it => nested_in(it, season, beach_id, first_month))
    == seconds.count(it => nested_in(it, season, beach_id, first_month))
  claim firsts.count(it => nested_in(it, season, beach_id, first_month) and not is_possible(it))
    == seconds.count(it => nested_in(it, season, beach_id, first_month) and not is_possible(it))

  prove every a in firsts {
    every b in seconds {
      if is_twin(a, b) { is_possible(a) == is_possible(b) }
    }
  } by {
    flags_match(a, b)
  }

  counts_match(firsts, seconds, it => nested_in(it, season, beach_id, first_month))
  counts_match(
    firsts,
    seconds,
    it => nested_in(it, season, beach_id, first_month) and not is_possible(it),
  )
}

proof fn censuses_match(
  firsts: [History],
  seconds: [History],
  mine: [SeasonCount],
  theirs: [SeasonCount],
  beach_id: Int?,
  first_month: Int,
) {
  require pair_off(firsts, seconds),
    is_census(mine, firsts, beach_id, first_month),
    is_census(theirs, seconds, beach_id, first_month)
  claim mine == theirs

  prove every count in mine { theirs.has(count) } by {
    season_matches(firsts, seconds, count.season, beach_id, first_month)
  }

  prove every count in theirs { mine.has(count) } by {
    season_matches(firsts, seconds, count.season, beach_id, first_month)
  }

  same_members_sorted(mine, theirs, (a, b) => a.season < b.season)
}

// ## Returns

proof fn left_out_match(firsts: [History], seconds: [History], beach_id: Int?) {
  require pair_off(firsts, seconds)
  claim firsts.count(it => is_left_out(it, beach_id))
    == seconds.count(it => is_left_out(it, beach_id))

  prove every a in firsts {
    every b in seconds {
      if is_twin(a, b) { is_left_out(a, beach_id) == is_left_out(b, beach_id) }
    }
  } by {
    flags_match(a, b)
  }

  counts_match(firsts, seconds, it => is_left_out(it, beach_id))
}

proof fn totals_match(firsts: [History], seconds: [History], years: Int, beach_id: Int?) {
  require pair_off(firsts, seconds)
  claim total_returns(firsts, years, beach_id) == total_returns(seconds, years, beach_id)

  prove every a in firsts {
    every b in seconds {
      if is_twin(a, b) {
        returns_added(a, years, beach_id) == returns_added(b, years, beach_id)
      }
    }
  } by {
    flags_match(a, b)
    returns_match(a, b, years, beach_id)
  }

  sums_match(
    firsts,
    seconds,
    (a, b) => is_twin(a, b),
    a => returns_added(a, years, beach_id),
    b => returns_added(b, years, beach_id),
  )
}

// Whether both are the first sighting of the same night, and neither is the history's first.
spec fn is_same_arrival(a: History, i: Int, b: History, j: Int) -> Bool {
  1 <= i < a.sightings.size
    and 1 <= j < b.sightings.size
    and a.sightings[i - 1].night() < a.sightings[i].night()
    and b.sightings[j - 1].night() < b.sightings[j].night()
    and a.sightings[i].night() == b.sightings[j].night()
}

proof fn returns_match(a: History, b: History, years: Int, beach_id: Int?) {
  require have_same_reports(a.sightings, b.sightings)
  claim count_returns(a, years, beach_id) == count_returns(b, years, beach_id)

  spec mine = range_list(1, a.sightings.size)
  spec theirs = range_list(1, b.sightings.size)
  prove every i in mine {
    if is_return(a, i, years, beach_id) { theirs.count(j => is_same_arrival(a, i, b, j)) == 1 }
  }

  prove every j in theirs {
    if is_return(b, j, years, beach_id) { mine.count(i => is_same_arrival(a, i, b, j)) == 1 }
  } by {
    arrives_once(b, j, a)
    count_same(mine, i => is_same_arrival(a, i, b, j), i => is_same_arrival(b, j, a, i))
  }

  prove every i in mine {
    every j in theirs {
      if is_same_arrival(a, i, b, j) {
        is_return(a, i, years, beach_id) == is_return(b, j, years, beach_id)
      }
    }
  } by {
    gaps_match(a, i, b, j, years, beach_id)
  }

  sums_match(
    mine,
    theirs,
    (i, j) => is_same_arrival(a, i, b, j),
    i => Int(is_return(a, i, years, beach_id)),
    j => Int(is_return(b, j, years, beach_id)),
  )
}

proof fn arrives_once(a: History, i: Int, b: History) {
  require have_same_reports(a.sightings, b.sightings),
    1 <= i < a.sightings.size,
    a.sightings[i - 1].night() < a.sightings[i].night()
  claim range_list(1, b.sightings.size).count(j => is_same_arrival(a, i, b, j)) == 1

  if b.sightings.find_where(seen => seen.night() == a.sightings[i].night()) is some(first) {
    count_differs_at(
      range_list(1, b.sightings.size),
      first - 1,
      j => is_same_arrival(a, i, b, j),
      _ => false,
    )
  }
}

proof fn gaps_match(a: History, i: Int, b: History, j: Int, years: Int, beach_id: Int?) {
  require have_same_reports(a.sightings, b.sightings), is_same_arrival(a, i, b, j)
  claim is_return(a, i, years, beach_id) == is_return(b, j, years, beach_id)

  prove population.was_on(a, a.sightings[i].night(), beach_id)
    == population.was_on(b, a.sightings[i].night(), beach_id)
}
