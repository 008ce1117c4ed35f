// What two sightings of one animal can't both say. The limits are generous, since a history that's
// flagged by mistake is lost to the return statistics.
import json { Json }
import ./sighting { Centimeters, ShellLength, Sighting }
import ./site { Site }

// A beach is recorded as one point, and a female may try two that are close in one night.
const same_night_km = 30
const km_per_day = 100

// Two people's tapes differ, and a shell can be chipped. Adults hardly grow.
const measuring_error: Centimeters = 5
const growth_per_year: Centimeters = 2

const longest_life_days = 70 * 365

// A conflict's reasons are listed in this order.
pub type Reason = both_coasts | distant_beaches | shell_length | moved_tag | life_span
pub Reason is Json

// The rules as README.md gives them, with lengths in millimeters.
pub spec fn could_follow(earlier: Sighting, later: Sighting) -> Bool {
  days = later.night() - earlier.night()
  days <= 25_550
    and earlier.site.coast == later.site.coast
    and (earlier.site == later.site or site.km_apart(earlier.site, later.site) <= 30 + 100 * days)
    and (if earlier.shell_cm is some(was) and later.shell_cm is some(now) {
      was.units - now.units <= 50 and 365 * (now.units - was.units) <= 365 * 50 + 20 * days
    } else {
      true
    })
    and tags_stayed(earlier, later)
}

pub spec fn tags_stayed(earlier: Sighting, later: Sighting) -> Bool {
  every mine in earlier.tags {
    every theirs in later.tags { mine.tag != theirs.tag or mine.flipper == theirs.flipper }
  }
}

// So the order of one night's sightings doesn't matter.
pub proof fn one_night_has_no_order(a: Sighting, b: Sighting) {
  claim could_follow(a, a)
  claim if a.night() == b.night() { could_follow(a, b) == could_follow(b, a) }

  site.distance_is_symmetric(a.site, b.site)
}

// Why these can't be the same turtle. It's empty if they can.
pub fn reasons(earlier: Sighting, later: Sighting) -> List<Reason> {
  require earlier.night() <= later.night()
  claim result.is_empty() == could_follow(earlier, later)

  Reason.all.filter(reason => reason.applies(earlier, later))
}

// Comparing tags is most of the work, so a caller who knows that none has moved can leave it out.
pub fn are_in_conflict(earlier: Sighting, later: Sighting, compares_tags: Bool = true) -> Bool {
  require earlier.night() <= later.night()
  proved require compares_tags or tags_stayed(earlier, later)
  claim result == not could_follow(earlier, later)

  Reason.all.any(
    reason => (compares_tags or reason != :moved_tag) and reason.applies(earlier, later)
  )
}

pub spec fn could_be_one(a: Sighting, b: Sighting) -> Bool {
  opaque
  (a.night() > b.night() or could_follow(a, b)) and (b.night() > a.night() or could_follow(b, a))
}

// The same, for two sightings that may come in either order.
pub fn are_in_conflict_unordered(a: Sighting, b: Sighting, compares_tags: Bool) -> Bool {
  proved require compares_tags or tags_stayed(a, b)
  claim result == not could_be_one(a, b)

  proof one_night_has_no_order(a, b)
  if a.night() > b.night() { return are_in_conflict(b, a, compares_tags) }
  are_in_conflict(a, b, compares_tags)
}

fn Reason.applies(self, earlier: Sighting, later: Sighting) -> Bool {
  days = later.night() - earlier.night()
  match self {
    // The coasts are close on a map, but the way by sea is round South America.
    :both_coasts => earlier.site.coast != later.site.coast
    :distant_beaches => is_too_far(earlier.site, later.site, days)
    :shell_length => earlier.shell_cm is some(was)
      and later.shell_cm is some(now)
      and (shrank(was, now) or grew_too_fast(was, now, days))
    :moved_tag => earlier.tags.any(mine => {
      later.tags.any(theirs => mine.tag == theirs.tag and mine.flipper != theirs.flipper)
    })
    :life_span => days > longest_life_days
  }
}

fn is_too_far(from: Site, to: Site, days: Int) -> Bool {
  from != to and site.distance_km(from, to) > same_night_km + km_per_day * days
}

fn shrank(was: ShellLength, now: ShellLength) -> Bool { was - now > measuring_error }

fn grew_too_fast(was: ShellLength, now: ShellLength, days: Int) -> Bool {
  (now - was - measuring_error) * 365 > growth_per_year * days
}

// A number that stays the same while a shell grows as fast as it can. So the sighting for which
// it's lowest is the one that limits later lengths the most.
pub fn size_for_date(length: ShellLength, night: Int) -> Int {
  (length * 365 - growth_per_year * night).units
}
