fn date(text: Str) -> Date { Date.parse(text) else panic("that isn't a date") }

fn report(on: Str, left: Str = "A1", right: Str = "A2") -> Report {
  Report {
    beach_id: 1,
    nested_on: date(on),
    tags: [
      WrittenReading { tag: left, flipper: :front_left },
      WrittenReading { tag: right, flipper: :front_right },
    ],
  }
}

const today = date("2027-03-01")

expect report("2027-03-01").refusal(today) is none
expect report("2027-03-02").refusal(today) == :in_the_future
expect report("1900-01-01").refusal(today) is none
expect report("1899-12-31").refusal(today) == :too_long_ago
expect report("2000-07-01", "ab-1", "AB 1").refusal(today) == :repeated_tag

test "tags are respelled and sorted, and stay on their flippers" {
  expect report("2000-07-01", "z-9", "a 1").readings()
    == [Reading { tag: "A1", flipper: :front_right }, Reading { tag: "Z9", flipper: :front_left }]
}
