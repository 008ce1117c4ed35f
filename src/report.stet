// A sighting as a volunteer sends it, and what it has to meet to be accepted.
import json { Json }
import time { Date }
import ./sighting { Flipper, Reading, ShellLength, Sighting, parse_tag }

type WrittenTag = Text
  where parse_tag(it) is not none,
    "must have 1 to 20 letters and digits, and nothing else but spaces and hyphens"

pub data WrittenReading is Json { tag: WrittenTag, flipper: Flipper }

type WrittenReadings = List<WrittenReading> where 1 <= it.size <= 16, "must have 1 to 16 tags"

pub data Report is Json {
  beach_id: Int,
  nested_on: Date,
  shell_cm: ShellLength? = none,
  tags: WrittenReadings,
}

// This is none if the sighting has more tags than a report may.
pub fn Report.of(seen: Sighting) -> Report? {
  tags = seen.tags.map(reading => WrittenReading { tag: reading.tag, flipper: reading.flipper })
  Report {
    beach_id: seen.beach_id,
    nested_on: seen.nested_on,
    shell_cm: seen.shell_cm,
    tags: try WrittenReadings.of(tags),
  }
}

// The tags in their standard spelling and in alphabetical order, so that two reports of the same
// thing are equal.
pub fn Report.readings(self) -> List<Reading> {
  var readings = @tags.map(written => Reading {
    tag: parse_tag(written.tag) else panic("a WrittenTag can be parsed"),
    flipper: written.flipper,
  })

  readings.sort_by(reading => reading.tag[..])
  readings
}

pub type Refusal = in_the_future | too_long_ago | repeated_tag

// Nobody tagged turtles before this, so an earlier year is a slip of the keyboard.
pub const earliest_year = 1900

// This only looks at the report itself. If it looked at others, their order would matter.
pub fn Report.refusal(self, today: Date) -> Refusal? {
  if @nested_on > today { return :in_the_future }
  if @nested_on.year < earliest_year { return :too_long_ago }
  if Set.of(@readings().map(reading => copy reading.tag)).size < @tags.size { return :repeated_tag }
  none
}
