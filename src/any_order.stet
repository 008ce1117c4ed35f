// Proofs that the turtles, their flags and the statistics depend only on which reports are
// accepted. Their order and their ids make no difference, so nor does setting one aside and
// restoring it.
part proofs/any_order

import time
import ./conflicts { is_possible }
import ./history { History, are_joined, are_turtles_of, is_cut_off }
import ./linking { share_a_tag }
import ./population {
  SeasonCount, count_females, summarize_returns, count_returns, is_census, is_left_out, is_return,
  nested_in, returns_added, total_returns,
}
import ./sighting { Sighting }

// Ids are given out as reports arrive, so they're left out.
pub spec fn is_same_report(a: Sighting, b: Sighting) -> Bool {
  a.beach_id == b.beach_id
    and a.site == b.site
    and a.nested_on == b.nested_on
    and a.shell_cm == b.shell_cm
    and a.tags == b.tags
}

pub spec fn has_report(sightings: [Sighting], wanted: Sighting) -> Bool {
  any seen in sightings { is_same_report(seen, wanted) }
}

pub spec fn have_same_reports(first: [Sighting], second: [Sighting]) -> Bool {
  (every seen in first { has_report(second, seen) })
    and (every seen in second { has_report(first, seen) })
}

pub spec fn is_twin(a: History, b: History) -> Bool {
  opaque
  have_same_reports(a.sightings, b.sightings)
}

pub spec fn pair_off(firsts: [History], seconds: [History]) -> Bool {
  (every a in firsts { seconds.count(b => is_twin(a, b)) == 1 })
    and every b in seconds { firsts.count(a => is_twin(a, b)) == 1 }
}

// Whether these are what `history.assemble` could make of the same reports.
pub spec fn are_from_same_reports(
  first: [Sighting],
  second: [Sighting],
  firsts: [History],
  seconds: [History],
) -> Bool {
  max(first.size, second.size) <= Size.max_items()
    and have_same_reports(first, second)
    and are_turtles_of(firsts, first)
    and are_turtles_of(seconds, second)
}

// Each turtle has a twin, which has the same reports and the same flag.
pub proof fn turtles_are_the_same(
  first: [Sighting],
  second: [Sighting],
  firsts: [History],
  seconds: [History],
) {
  require are_from_same_reports(first, second, firsts, seconds)
  claim pair_off(firsts, seconds)
  claim every a in firsts {
    every b in seconds {
      if is_twin(a, b) { is_possible(a) == is_possible(b) }
    }
  } by {
    flags_match(a, b)
  }

  turtles_pair_off(first, second, firsts, seconds)
}

pub proof fn females_are_the_same(
  first: [Sighting],
  second: [Sighting],
  firsts: [History],
  seconds: [History],
  beach_id: Int?,
  first_month: time.Month,
) {
  require are_from_same_reports(first, second, firsts, seconds),
    max(firsts.size, seconds.size) <= Size.max_items()
  claim if count_females(firsts, beach_id, first_month) returns mine
      and count_females(seconds, beach_id, first_month) returns theirs {
    mine == theirs
  }

  turtles_pair_off(first, second, firsts, seconds)
  if count_females(firsts, beach_id, first_month) returns mine
      and count_females(seconds, beach_id, first_month) returns theirs {
    censuses_match(firsts, seconds, mine, theirs, beach_id, first_month)
  }
}

pub proof fn returns_are_the_same(
  first: [Sighting],
  second: [Sighting],
  firsts: [History],
  seconds: [History],
  beach_id: Int?,
) {
  require are_from_same_reports(first, second, firsts, seconds),
    max(firsts.size, seconds.size) <= Size.max_items()
  claim if summarize_returns(firsts, beach_id) returns mine
      and summarize_returns(seconds, beach_id) returns theirs {
    mine == theirs
  }

  turtles_pair_off(first, second, firsts, seconds)
  left_out_match(firsts, seconds, beach_id)
  prove every years: Int {
    total_returns(firsts, years, beach_id) == total_returns(seconds, years, beach_id)
  } by {
    totals_match(firsts, seconds, years, beach_id)
  }

  if summarize_returns(firsts, beach_id) returns mine
      and summarize_returns(seconds, beach_id) returns theirs {
    prove every row in mine.intervals { theirs.intervals.has(row) }
    prove every row in theirs.intervals { mine.intervals.has(row) }
    same_members_sorted(mine.intervals, theirs.intervals, (a, b) => a.years < b.years)
    prove mine.returns == theirs.returns
    prove mine.mean_years == theirs.mean_years
  }
}
