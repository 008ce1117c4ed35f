// A few of a history's earlier sightings, which stand for all of them: a sighting that could follow
// each of these could follow every one. That saves trying every pair in a long history.
import ./history { History }
import ./impossible { could_follow, size_for_date }
import ./sighting { Flipper, Reading, Sighting }
import ./site { Site }

// Sightings are given as positions in the history. Of their tags, it's enough to keep the readings.
// The earliest is a precedent too, and is always at position 0.
pub type Precedents {
  latest_at: Map<Site, Size> = Map(),
  longest: Size? = none,
  smallest_for_date: Size? = none,
  readings: Set<Reading> = Set(),
}

// Whether these stand for the first `count` sightings.
pub spec fn Precedents.stand_for(self, sightings: [Sighting], count: Int) -> Bool {
  count <= sightings.size
    and (every _, at in @latest_at { at < count })
    and (@longest is none or @longest is some(at) and at < count)
    and (@smallest_for_date is none or @smallest_for_date is some(at) and at < count)
    and (every i in 0..count {
      @latest_at.get(sightings[i].site) is some(at)
        and i <= at
        and sightings[at].site == sightings[i].site
    })
    and (every i in 0..count {
      every reading in sightings[i].tags { @readings.has(reading) }
    })
    and (every i in 0..count {
      sightings[i].shell_cm is none
        or @longest is some(at) and is_no_shorter(sightings[at], sightings[i])
    })
    and (every i in 0..count {
      sightings[i].shell_cm is none
        or @smallest_for_date is some(at) and is_no_larger_for_date(sightings[at], sightings[i])
    })
}

pub fn Precedents.new() -> Precedents { Precedents {} }

// Takes in the next sighting, which is at position `next`.
pub fn Precedents.add(edit self, turtle: History, next: Size) {
  proved require next < turtle.sightings.size and @stand_for(turtle.sightings, next)
  claim @stand_for(turtle.sightings, next + 1)

  sightings = turtle.sightings
  seen = sightings[next]
  @latest_at[seen.site] = next
  @readings.extend(seen.tags)
  if seen.shell_cm is none { return }
  if not (@longest is some(at) and is_no_shorter(sightings[at], seen)) { @longest = next }
  if not (@smallest_for_date is some(at) and is_no_larger_for_date(sightings[at], seen)) {
    @smallest_for_date = next
  }
}

// Whether the next sighting is in conflict with any that's before it.
pub fn Precedents.rule_out(self, turtle: History, next: Size) -> Bool {
  proved require next < turtle.sightings.size and @stand_for(turtle.sightings, next)
  claim result or every earlier in 0..next {
    could_follow(turtle.sightings[earlier], turtle.sightings[next])
  }

  @latest_at.any((_, at) => is_against(turtle, at, next))
    or is_against(turtle, 0, next)
    or is_against(turtle, @longest, next)
    or is_against(turtle, @smallest_for_date, next)
    or @has_moved_tag(turtle.sightings[next])
}

// Whether one of its tags has been seen on another flipper.
pub fn Precedents.has_moved_tag(self, seen: Sighting) -> Bool {
  seen.tags.any(reading => Flipper.all.any(flipper => {
    flipper != reading.flipper and @readings.has(Reading { tag: reading.tag, flipper })
  }))
}

fn is_against(turtle: History, precedent: Size?, next: Size) -> Bool {
  precedent is some(at) and impossible.are_in_conflict(turtle.sightings[at], turtle.sightings[next])
}

fn is_no_shorter(a: Sighting, b: Sighting) -> Bool {
  a.shell_cm is some(mine) and b.shell_cm is some(theirs) and mine >= theirs
}

fn is_no_larger_for_date(a: Sighting, b: Sighting) -> Bool {
  a.shell_cm is some(mine)
    and b.shell_cm is some(theirs)
    and size_for_date(mine, a.night()) <= size_for_date(theirs, b.night())
}
