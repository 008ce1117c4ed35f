// What a patrol saw of one nesting female on one night.
import json { Json }
import sql { Row }
import time { Date }
import ./site { Site }

// A tag's code has one spelling, since two spellings of one tag would look like two turtles.
pub type Tag = Text where 1 <= it.size <= 20 and it.bytes.all(c => c is 'A'..='Z' | '0'..='9')

// Reads a code as people write it, so that "ab-123" and "AB 123" are both AB123.
pub fn parse_tag(written: Str) -> Tag? {
  Tag.of(written.upper_ascii().replace(" ", "").replace("-", ""))
}

pub type Flipper = front_left | front_right | rear_left | rear_right
pub Flipper is Json
pub Flipper is Row

pub data Reading is Json { tag: Tag, flipper: Flipper }

// With one tag on two flippers, a sighting would be in conflict with itself.
pub type Readings = List<Reading>
  where it.size >= 1,
    every j in 0..it.size {
      every i in 0..j { it[i].tag != it[j].tag }
    }

pub type Centimeters = Decimal(1)
pub type ShellLength = Centimeters where 0 < it <= 300

pub data Sighting {
  id: Int,
  beach_id: Int,
  site: Site,
  nested_on: Date,
  shell_cm: ShellLength?,
  tags: Readings,
}

pub fn Sighting.has_tag(self, tag: Str) -> Bool { @tags.any(reading => reading.tag == tag) }

// The date as a count of days, for arithmetic.
pub fn Sighting.night(self) -> Int { @nested_on.day_number() }
