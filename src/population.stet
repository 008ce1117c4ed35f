// Counts nesting females, and the years between their visits.
import json { Json }
import time { Date }
import ./conflicts { is_possible }
import ./history { History }
import ./sighting { Sighting }

// With no beach, every sighting counts.
fn is_on(seen: Sighting, beach_id: Int?) -> Bool { beach_id is none or seen.beach_id == beach_id }

// ## Nesting females

// A flagged history counts as one of the `females`, though it may be several.
pub data SeasonCount is Json { season: Int, females: Int = 0, flagged: Int = 0 }

// A season is a year long, and is named for the year in which it begins.
fn season_of(night: Date, first_month: time.Month) -> Int {
  if night.month >= first_month { night.year } else { night.year - 1 }
}

// Whether she was seen in the twelve months that begin with `first_month` of the year `season`.
pub spec fn nested_in(turtle: History, season: Int, beach_id: Int?, first_month: Int) -> Bool {
  any seen in turtle.sightings {
    (beach_id is none or seen.beach_id == beach_id)
      and 0 <= 12 * (seen.nested_on.year - season) + seen.nested_on.month - first_month < 12
  }
}

// Each female counts once in each season in which she was seen, and no other season is listed.
pub spec fn is_census(
  counts: [SeasonCount],
  turtles: [History],
  beach_id: Int?,
  first_month: Int,
) -> Bool {
  (every count in counts {
    count.females >= 1
      and count.females == turtles.count(it => nested_in(it, count.season, beach_id, first_month))
      and count.flagged == turtles.count(
        it => nested_in(it, count.season, beach_id, first_month) and not is_possible(it)
      )
  })
    and (every turtle in turtles {
      every season: Int {
        if nested_in(turtle, season, beach_id, first_month) {
          any count in counts { count.season == season }
        }
      }
    })
    and counts.strictly_sorted((a, b) => a.season < b.season)
}

// Has each season in which a female was seen, from the earliest.
pub fn count_females(
  turtles: [History],
  beach_id: Int?,
  first_month: time.Month,
) -> List<SeasonCount> {
  claim is_census(result, turtles, beach_id, first_month)

  var counts = Map<Int, SeasonCount>()
  for at, turtle in turtles {
    invariant every season, count in counts { count.season == season and count.females >= 1 }
    invariant every season: Int {
      (counts.get(season)?.females else 0)
        == turtles[..at].count(it => nested_in(it, season, beach_id, first_month))
    }

    invariant every season: Int {
      (counts.get(season)?.flagged else 0) == turtles[..at].count(
        it => nested_in(it, season, beach_id, first_month) and not is_possible(it)
      )
    }

    add_female(edit counts, seasons_of(turtle, beach_id, first_month), conflicts.is_flagged(turtle))
  }

  counts.values().sorted_by(count => count.season)
}

fn seasons_of(turtle: History, beach_id: Int?, first_month: time.Month) -> Set<Int> {
  claim every season: Int {
    result.has(season) == nested_in(turtle, season, beach_id, first_month)
  }

  var seasons = Set<Int>()
  for seen in turtle.sightings {
    if is_on(seen, beach_id) { seasons.add(season_of(seen.nested_on, first_month)) }
  }

  seasons
}

fn add_female(edit counts: Map<Int, SeasonCount>, seasons: Set<Int>, is_flagged: Bool) {
  claim every season: Int {
    if seasons.has(season) {
      counts.get(season) is some(now)
        and now.season == ((old counts).get(season)?.season else season)
        and now.females == ((old counts).get(season)?.females else 0) + 1
        and now.flagged == ((old counts).get(season)?.flagged else 0) + Int(is_flagged)
    } else {
      counts.get(season) == (old counts).get(season)
    }
  }

  for season in seasons {
    edit count = counts.get_or_insert(season, SeasonCount { season })
    count.females += 1
    if is_flagged { count.flagged += 1 }
  }
}

// ## Returns

pub spec fn was_on(turtle: History, night: Int, beach_id: Int?) -> Bool {
  any seen in turtle.sightings {
    seen.night() == night and (beach_id is none or seen.beach_id == beach_id)
  }
}

// Whether the turtle came back at this sighting, after a gap that's within half a year of `years`.
// A year is 365.25 days. A return belongs to each beach that she was on that night, since nothing
// says which she came to first.
pub spec fn is_return(turtle: History, at: Int, years: Int, beach_id: Int?) -> Bool {
  1 <= at < turtle.sightings.size
    and years >= 1
    and was_on(turtle, turtle.sightings[at].night(), beach_id)
    and -731
      < 4 * (turtle.sightings[at].night() - turtle.sightings[at - 1].night()) - 1461 * years
      < 731
}

pub spec fn count_returns(turtle: History, years: Int, beach_id: Int?) -> Int {
  range_list(1, turtle.sightings.size).count(at => is_return(turtle, at, years, beach_id))
}

// A flagged history adds nothing, and every other adds each of its returns once.
pub spec fn returns_added(turtle: History, years: Int, beach_id: Int?) -> Int {
  opaque
  if is_possible(turtle) { count_returns(turtle, years, beach_id) } else { 0 }
}

pub spec fn total_returns(turtles: [History], years: Int, beach_id: Int?) -> Int {
  turtles.sum(turtle => returns_added(turtle, years, beach_id))
}

// The years that each return took.
pub fn return_intervals(turtles: [History], beach_id: Int?) -> List<Int> {
  claim every years: Int {
    result.count_of(years) == total_returns(turtles, years, beach_id)
  }

  // Whatever dates were typed, no return is longer than a life.
  claim every years in result { years <= 70 }

  var intervals = List<Int>()
  for at, turtle in turtles {
    invariant every years: Int {
      intervals.count_of(years) == total_returns(turtles[..at], years, beach_id)
    }

    if not conflicts.is_flagged(turtle) { intervals.append(intervals_of(turtle, beach_id)) }
  }

  intervals
}

// This goes by the gap and not by the calendar, so that a season which spans New Year isn't a
// return.
fn intervals_of(turtle: History, beach_id: Int?) -> List<Int> {
  claim every years: Int {
    result.count_of(years) == count_returns(turtle, years, beach_id)
  }

  var intervals = List<Int>()
  for at in 1..turtle.sightings.size {
    invariant every years: Int {
      intervals.count_of(years)
        == range_list(1, at).count(done => is_return(turtle, done, years, beach_id))
    }

    gap = nearest_years(turtle.sightings[at].night() - turtle.sightings[at - 1].night())
    if gap >= 1 and is_on_that_night(turtle, at, beach_id) { intervals.push(gap) }
  }

  intervals
}

// `first` is the position of the night's first sighting. The order of the rest is that of the
// database's rows, so it mustn't matter.
fn is_on_that_night(turtle: History, first: Size, beach_id: Int?) -> Bool {
  proved require 1 <= first < turtle.sightings.size
    and turtle.sightings[first - 1].night() < turtle.sightings[first].night()
  claim result == was_on(turtle, turtle.sightings[first].night(), beach_id)

  sightings = turtle.sightings
  for at in first..sightings.size {
    if sightings[at].night() > sightings[first].night() { break }
    if is_on(sightings[at], beach_id) { return true }
  }

  false
}

// There are 1461 days in four years.
fn nearest_years(days: Size) -> Int { (4 * days + 1461 / 2) / 1461 }

pub type MeanYears = Decimal(2)
pub data IntervalCount is Json { years: Int, returns: Int }

pub data ReturnSummary {
  returns: Int,
  mean_years: MeanYears?,
  intervals: List<IntervalCount>,
  flagged_left_out: Int,
}

pub ReturnSummary is Json { writes_null = true }

pub fn summarize_returns(turtles: [History], beach_id: Int?) -> ReturnSummary {
  // Each number of years that a return took is listed once, with all the returns that took it.
  claim result.intervals.strictly_sorted((a, b) => a.years < b.years)
  claim every row in result.intervals {
    row.returns >= 1 and row.returns == total_returns(turtles, row.years, beach_id)
  }

  claim every years: Int {
    total_returns(turtles, years, beach_id) == 0
      or any row in result.intervals { row.years == years }
  }

  // The total and the mean are those of that list, and the mean is right to the nearest hundredth.
  claim result.returns == result.intervals.sum(row => row.returns)
  claim (result.mean_years is none) == (result.returns == 0)
  claim if result.mean_years is some(mean) {
    -result.returns
      <= 2
        * (mean.units * result.returns - 100 * result.intervals.sum(row => row.years * row.returns))
      <= result.returns
  }

  claim result.flagged_left_out == turtles.count(turtle => is_left_out(turtle, beach_id))

  intervals = return_intervals(turtles, beach_id).sorted()
  ReturnSummary {
    returns: intervals.size,
    mean_years: if intervals.is_empty() {
      none
    } else {
      MeanYears(intervals.sum()).div(intervals.size, :half_even)
    },
    intervals: count_each(intervals),
    flagged_left_out: count_left_out(turtles, beach_id),
  }
}

pub spec fn is_left_out(turtle: History, beach_id: Int?) -> Bool {
  not is_possible(turtle)
    and any seen in turtle.sightings { beach_id is none or seen.beach_id == beach_id }
}

fn count_left_out(turtles: [History], beach_id: Int?) -> Int {
  claim result == turtles.count(turtle => is_left_out(turtle, beach_id))

  var left_out = 0
  for turtle in turtles {
    if turtle.sightings.any(seen => is_on(seen, beach_id)) and conflicts.is_flagged(turtle) {
      left_out += 1
    }
  }

  left_out
}

fn count_each(intervals: [Int]) -> List<IntervalCount> {
  proved require intervals.is_sorted()
  claim result.strictly_sorted((a, b) => a.years < b.years)
  claim every row in result {
    row.returns >= 1 and row.returns == intervals.count_of(row.years)
  }

  claim every years in intervals {
    any row in result { row.years == years }
  }

  claim result.sum(row => row.returns) == intervals.size
  claim result.sum(row => row.years * row.returns) == intervals.sum()

  var rows = List<IntervalCount>()
  for at, years in intervals {
    invariant rows.strictly_sorted((a, b) => a.years < b.years)
    invariant every row in rows {
      row.returns >= 1 and row.returns == intervals[..at].count_of(row.years)
    }

    invariant every row in rows { at > 0 and row.years <= intervals[at - 1] }

    invariant every done in intervals[..at] {
      any row in rows { row.years == done }
    }

    invariant rows.sum(row => row.returns) == at
    invariant rows.sum(row => row.years * row.returns) == intervals[..at].sum()

    if rows.last()?.years == years {
      rows[rows.size - 1].returns += 1
    } else {
      prove not intervals[..at].has(years)
      rows.push(IntervalCount { years, returns: 1 })
    }
  }

  rows
}
