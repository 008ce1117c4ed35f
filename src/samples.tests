// Sightings for the tests of the rules, and plain models to compare those with.
import random
import time { Date }
import ./history { History }
import ./population { IntervalCount, MeanYears, ReturnSummary, SeasonCount }
import ./sighting { Flipper, Reading, ShellLength, Sighting }
import ./site { Site }

pub type Beach = tortuguero | pacuare | gandoca | ostional | jalova

// Pacuare is 46 km from Tortuguero, and Gandoca is 144 km from it. Jalova lies between
// Tortuguero and Pacuare, and is within a night's swim of each.
pub table site_of(beach: Beach) -> Site {
  :tortuguero => Site { coast: :caribbean, latitude: 10.54, longitude: -83.5 }
  :pacuare    => Site { coast: :caribbean, latitude: 10.2, longitude: -83.26 }
  :gandoca    => Site { coast: :caribbean, latitude: 9.59, longitude: -82.6 }
  :ostional   => Site { coast: :pacific, latitude: 9.99, longitude: -85.7 }
  :jalova     => Site { coast: :caribbean, latitude: 10.35, longitude: -83.39 }
}

// `tags` has a space between codes, and they're all on one flipper.
pub fn seen(
  id: Int,
  tags: Str,
  on: Str = "2000-07-01",
  beach: Beach = :tortuguero,
  shell_cm: ShellLength? = none,
  flipper: Flipper = :front_left,
) -> Sighting {
  Sighting {
    id,
    beach_id: Int(beach),
    site: site_of(beach),
    nested_on: Date.parse(on) else panic("that isn't a date"),
    shell_cm,
    tags: tags.words().map(tag => Reading { tag, flipper }),
  }
}

const neighbors = [Beach.tortuguero, :jalova]

// A small survey with so few tags and nights that links, ties and conflicts are all common. Its
// Januaries are just under or just over half a year from its Julys. In some surveys, a few
// sightings are a whole life earlier, and so just under or just over that from the rest.
pub fn random_survey(seed: Int) -> List<Sighting> {
  var rng = random.new(seed)
  tag_count = 2 + rng.below(14)
  has_old_dates = rng.below(3) == 0
  List.filled_by(rng.below(13), id => {
    numbers = Set.of(List.filled_by(1 + rng.below(3), _ => rng.below(tag_count))).keys()
    tags = numbers.map(number => Reading {
      tag: "T{number}",
      flipper: Flipper.all[if rng.below(30) == 0 { rng.below(4) } else { number % 4 }],
    })

    one = seen(
      id,
      "T0",
      "{2000 + rng.below(4)}-{if rng.below(5) == 0 { "01" } else { "07" }}-0{1 + rng.below(3)}",
      if rng.below(5) == 0 { Beach.all[rng.below(5)] } else { neighbors[rng.below(2)] },
      if rng.below(3) == 0 { ShellLength(95 + rng.below(12)) } else { none },
    )
    days_back = if has_old_dates and rng.below(4) == 0 { 70 * 365 } else { 0 }
    nested_on = one.nested_on.plus_days(-days_back) else panic("that's a date")
    Sighting { ..one, tags, nested_on }
  })
}

// Three females who lose tags, with a slip or two. Most of a random survey's flagged histories have
// too many conflicts for one edit to clear.
pub fn slipped_survey(seed: Int) -> List<Sighting> {
  var rng = random.new(seed), survey = List<Sighting>()
  for female in 0..3 {
    var oldest_tag = 0
    for year in 2000..=2000 + rng.below(4) {
      tags = List.filled_by(2 + rng.below(2), at => Reading {
        tag: "T{female}{oldest_tag + at}",
        flipper: Flipper.all[(oldest_tag + at) % 2],
      })

      shell_cm = if rng.below(2) == 0 { some(ShellLength(90 + 15 * female)) } else { none }
      beach = if female == 1 { Beach.gandoca } else { :tortuguero }
      survey.push(Sighting { ..seen(survey.size, "T0", "{year}-07-01", beach, shell_cm), tags })
      oldest_tag += rng.below(2)
    }
  }

  for _ in 0..=rng.below(2) {
    at = rng.below(survey.size)
    survey[at] = with_slip(survey[at], edit rng)
  }

  survey
}

fn with_slip(one: Sighting, edit rng: random.Rng) -> Sighting {
  match rng.below(4) {
    0 => mirrored(one)
    1 => Sighting { ..one, shell_cm: 60 }
    else => {
      (right, wrong) = (one.tags[rng.below(one.tags.size)].tag, "T{rng.below(3)}{rng.below(4)}")
      if one.has_tag(wrong) { copy one } else { recoded(one, right, wrong) }
    }
  }
}

fn mirrored(one: Sighting) -> Sighting {
  tags = one.tags.map(reading => {
    (end, side) = reading.flipper.name.cut('_')
    flipper = Flipper.from_name(if side == "left" { "{end}_right" } else { "{end}_left" })
    Reading { tag: reading.tag, flipper: flipper else panic("that's a flipper") }
  })

  Sighting { ..one, tags }
}

fn recoded(one: Sighting, from: Str, to: Str) -> Sighting {
  tags = one.tags.map(it => if it.tag == from { Reading { ..it, tag: to } } else { copy it })
  Sighting { ..one, tags }
}

pub fn shuffled(sightings: [Sighting], seed: Int) -> List<Sighting> {
  var rng = random.new(seed), mixed = copy sightings
  rng.shuffle(edit mixed)
  mixed
}

// The ids of the sightings that a chain of shared tags joins to `start`, in ascending order.
pub fn model_turtle(survey: [Sighting], start: Sighting) -> List<Int> {
  var found: List<Sighting> = [start]
  loop {
    tags = found.flat_map(one => one.tags.map(reading => copy reading.tag))
    joined = survey.filter(other => other.tags.any(reading => tags.has(reading.tag)))
    if joined.size == found.size { return found.map(one => one.id).sorted() }
    found = joined
  }
}

pub fn only_turtle(sightings: [Sighting]) -> History {
  [turtle] = history.assemble(sightings) else panic("those aren't one turtle")
  turtle
}

// Kilometers between the beaches, in the order that Beach lists them.
const model_km = [
  [0, 46, 144, 248, 24],
  [46, 0, 99, 268, 21],
  [144, 99, 0, 342, 120],
  [248, 268, 342, 0, 255],
  [24, 21, 120, 255, 0],
]

fn model_distance(a: Site, b: Site) -> Int {
  (from, to) =
    (Beach.all.find_where(it => site_of(it) == a), Beach.all.find_where(it => site_of(it) == b))
  model_km[from else panic("that's no beach")][to else panic("that's no beach")]
}

// Why the two can't be one animal, as README.md names the reasons, in alphabetical order.
pub fn model_reasons(a: Sighting, b: Sighting) -> List<Text> {
  days = time.days_between(a.nested_on, b.nested_on)
  if days < 0 { return model_reasons(b, a) }

  var reasons = List<Text>()
  if a.site.coast != b.site.coast { reasons.push("both_coasts") }
  if model_distance(a.site, b.site) > 30 + 100 * days { reasons.push("distant_beaches") }
  if days > 70 * 365 { reasons.push("life_span") }
  if a.tags.any(mine => b.has_tag(mine.tag) and not b.tags.has(mine)) { reasons.push("moved_tag") }
  if a.shell_cm is some(was) and b.shell_cm is some(now) {
    growth = F64(now) - F64(was)
    if growth < -5.0 or growth > 5.0 + 2.0 * F64(days) / 365.0 { reasons.push("shell_length") }
  }

  reasons
}

// The ids of each two sightings that are joined but can't be one animal, with the lower first.
pub fn model_conflicts(survey: [Sighting]) -> List<(Int, Int)> {
  var pairs = List<(Int, Int)>()
  for a in survey {
    joined = model_turtle(survey, a)
    for b in survey {
      if a.id < b.id and joined.has(b.id) and not model_reasons(a, b).is_empty() {
        pairs.push((a.id, b.id))
      }
    }
  }

  pairs.sorted()
}

pub data ModelProposal { kind: Text, corrected: Sighting }

// The edits after which none of her sightings is in a flagged turtle, whether or not they'd be
// refused. This makes each in the whole survey.
pub fn model_proposals(survey: [Sighting], hers: [Sighting]) -> List<ModelProposal> {
  hers.sorted_by(one => one.id).flat_map(one => model_edits(one, hers)).filter(tried => {
    after =
      survey.map(one => if one.id == tried.corrected.id { copy tried.corrected } else { copy one })
    flagged = model_females(after)
      .filter(female => female.is_flagged)
      .flat_map(female => copy female.sightings)
    not flagged.any(one => hers.any(mine => mine.id == one.id))
  })
}

fn model_edits(one: Sighting, hers: [Sighting]) -> List<ModelProposal> {
  var edits: List<ModelProposal> = [ModelProposal { kind: "sides", corrected: mirrored(one) }]
  for reading in one.tags.sorted_by(it => it.tag[..]) {
    for code in misspellings(reading.tag).sorted() {
      is_worn =
        hers.any(other => other.tags.any(it => it.tag == code and it.flipper == reading.flipper))
      if is_worn and not one.has_tag(code) {
        edits.push(ModelProposal { kind: "tag", corrected: recoded(one, reading.tag, code) })
      }
    }
  }

  edits + [ModelProposal { kind: "length", corrected: Sighting { ..one, shell_cm: none } }]
}

fn misspellings(code: Str) -> List<Text> {
  var codes = List<Text>()
  for at in 0..code.size {
    for character in "ABCDEFGHIJKLMNOPQRSTUVWXYZ0123456789".chars {
      codes.push("{code[..at]}{character}{code[at + 1..]}")
    }
  }

  codes
}

pub data ModelFemale { sightings: List<Sighting>, is_flagged: Bool }

pub fn model_females(survey: [Sighting]) -> List<ModelFemale> {
  Set.of(survey.map(one => model_turtle(survey, one))).keys().map(ids => {
    sightings = survey.filter(one => ids.has(one.id))
    ModelFemale { sightings, is_flagged: not model_conflicts(sightings).is_empty() }
  })
}

pub fn ModelFemale.on_beach(self, beach_id: Int?) -> List<Sighting> {
  @sightings.filter(one => one.beach_id == (beach_id else one.beach_id))
}

// This has just the seasons that a random survey can have.
pub fn model_seasons(survey: [Sighting], beach_id: Int?, first_month: Int) -> List<SeasonCount> {
  females = model_females(survey)
  var counts = List<SeasonCount>()
  for season in 1929..2004 {
    (from, to) = ("{season}-{first_month.zero_pad(2)}", "{season + 1}-{first_month.zero_pad(2)}")
    here = females.filter(her => her.on_beach(beach_id).any(one => from < "{one.nested_on}" < to))
    if not here.is_empty() {
      counts.push(SeasonCount {
        season,
        females: here.size,
        flagged: here.count(her => her.is_flagged),
      })
    }
  }

  counts
}

pub fn model_returns(survey: [Sighting], beach_id: Int?) -> ReturnSummary {
  females = model_females(survey)
  var gaps = List<Int>()
  for her in females.filter(one => not one.is_flagged) {
    for night in Set.of(her.on_beach(beach_id).map(one => one.nested_on)) {
      waits = her.sightings.map(one => time.days_between(one.nested_on, night))
      days = waits.filter(wait => wait > 0).min() else continue
      if days >= 183 {
        gaps.push((F64(days) / 365.25).round().to_int() else panic("it's small"))
      }
    }
  }

  ReturnSummary {
    returns: gaps.size,
    mean_years: if gaps.is_empty() {
      none
    } else {
      MeanYears(gaps.sum()).div(gaps.size, :half_even)
    },
    intervals: Set.of(gaps)
      .keys()
      .sorted()
      .map(years => IntervalCount { years, returns: gaps.count(gap => gap == years) }),
    flagged_left_out: females.count(
      her => her.is_flagged and not her.on_beach(beach_id).is_empty()
    ),
  }
}
