expect parse_tag("AB123") == "AB123"
expect parse_tag(" ab-1 23") == "AB123"
expect parse_tag("007") == "007"
expect parse_tag("A".repeat(20)) is not none
expect parse_tag("A".repeat(21)) is none
expect parse_tag(each("", " - ", "AB1?3", "AÑ1")) is none

test "a sighting has a tag, and has none twice" {
  left = Reading { tag: "A1", flipper: :front_left }
  expect Readings.of([]) is none
  expect Readings.of([left, Reading { ..left, flipper: :rear_left }]) is none
  expect Readings.of([left, Reading { ..left, tag: "A2" }]) is not none
}
