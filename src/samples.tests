// Sightings for the tests of the rules, and plain models to compare those with.
import random
import time { Date }
import ./history { History }
import ./sighting { Flipper, Reading, ShellLength, Sighting }
import ./site { Site }

pub type Beach = tortuguero | pacuare | gandoca | ostional | jalova

// Pacuare is 46 km from Tortuguero, and Gandoca is 144 km from it. Jalova lies between
// Tortuguero and Pacuare, and is within a night's swim of each.
pub table site_of(beach: Beach) -> Site {
  :tortuguero => Site { coast: :caribbean, latitude: 10.54, longitude: -83.5 }
  :pacuare    => Site { coast: :caribbean, latitude: 10.2, longitude: -83.26 }
  :gandoca    => Site { coast: :caribbean, latitude: 9.59, longitude: -82.6 }
  :ostional   => Site { coast: :pacific, latitude: 9.99, longitude: -85.7 }
  :jalova     => Site { coast: :caribbean, latitude: 10.35, longitude: -83.39 }
}

// `tags` has a space between codes, and they're all on one flipper.
pub fn seen(
  id: Int,
  tags: Str,
  on: Str = "2000-07-01",
  beach: Beach = :tortuguero,
  shell_cm: ShellLength? = none,
  flipper: Flipper = :front_left,
) -> Sighting {
  Sighting {
    id,
    beach_id: Int(beach),
    site: site_of(beach),
    nested_on: Date.parse(on) else panic("that isn't a date"),
    shell_cm,
    tags: tags.words().map(tag => Reading { tag, flipper }),
  }
}

const neighbors = [Beach.tortuguero, :jalova]

// A small survey with so few tags and nights that links, ties and conflicts are all common.
pub fn random_survey(seed: Int) -> List<Sighting> {
  var rng = random.new(seed)
  tag_count = 2 + rng.below(14)
  List.filled_by(rng.below(13), id => {
    tags = Set.of(List.filled_by(1 + rng.below(3), _ => "T{rng.below(tag_count)}")).keys()
    seen(
      id,
      tags.join(" "),
      "{2000 + rng.below(4)}-07-0{1 + rng.below(3)}",
      if rng.below(5) == 0 { Beach.all[rng.below(5)] } else { neighbors[rng.below(2)] },
      if rng.below(3) == 0 { ShellLength(95 + rng.below(12)) } else { none },
      if rng.below(20) == 0 { :front_right } else { :front_left },
    )
  })
}

pub fn shuffled(sightings: [Sighting], seed: Int) -> List<Sighting> {
  var rng = random.new(seed), mixed = copy sightings
  rng.shuffle(edit mixed)
  mixed
}

// The ids of the sightings that a chain of shared tags joins to `start`, in ascending order.
pub fn model_turtle(survey: [Sighting], start: Sighting) -> List<Int> {
  var found: List<Sighting> = [start]
  loop {
    tags = found.flat_map(one => one.tags.map(reading => copy reading.tag))
    joined = survey.filter(other => other.tags.any(reading => tags.has(reading.tag)))
    if joined.size == found.size { return found.map(one => one.id).sorted() }
    found = joined
  }
}

pub fn only_turtle(sightings: [Sighting]) -> History {
  [turtle] = history.assemble(sightings) else panic("those aren't one turtle")
  turtle
}

// Kilometers between the beaches, in the order that Beach lists them.
const model_km = [
  [0, 46, 144, 248, 24],
  [46, 0, 99, 268, 21],
  [144, 99, 0, 342, 120],
  [248, 268, 342, 0, 255],
  [24, 21, 120, 255, 0],
]

fn model_is_impossible(a: Sighting, b: Sighting) -> Bool {
  days = time.days_between(a.nested_on, b.nested_on)
  if days < 0 { return model_is_impossible(b, a) }
  if a.site.coast != b.site.coast { return true }
  if model_km[a.beach_id][b.beach_id] > 30 + 100 * days { return true }
  if a.shell_cm is some(was) and b.shell_cm is some(now) {
    growth = F64(now) - F64(was)
    if growth < -5.0 or growth > 5.0 + 2.0 * F64(days) / 365.0 { return true }
  }

  a.tags.any(mine => b.has_tag(mine.tag) and not b.tags.has(mine))
}

// The ids of each two sightings that are joined but can't be one animal, with the lower first.
pub fn model_conflicts(survey: [Sighting]) -> List<(Int, Int)> {
  var pairs = List<(Int, Int)>()
  for a in survey {
    joined = model_turtle(survey, a)
    for b in survey {
      if a.id < b.id and joined.has(b.id) and model_is_impossible(a, b) { pairs.push((a.id, b.id)) }
    }
  }

  pairs.sorted()
}
