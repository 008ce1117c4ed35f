import ./samples { seen }

test "a code can become one that's a character away, on the same flipper, if the sighting lacks it" {
  one = seen(0, "A21 A11", shell_cm: 100)
  worn =
    one.tags + seen(1, "B21 A1B A12 A1 A111 A32").tags + seen(2, "A13", flipper: :rear_left).tags
  expect edits_of(one, worn)
    == [:sides, :tag("A11", "A12"), :tag("A11", "A1B"), :tag("A21", "B21"), :length]
}

expect edits_of(seen(0, "A1"), []) == [:sides]

test "each edit changes just what it names" {
  one = seen(0, "A1 A2", shell_cm: 100)
  expect Edit.length.applied_to(one) == seen(0, "A1 A2")
  expect Edit.tag("A2", "A3").applied_to(one) == seen(0, "A1 A3", shell_cm: 100)
}

test "when sides are swapped, front stays front and rear stays rear" {
  pairs: List<(Flipper, Flipper)> = [(:front_left, :front_right), (:rear_left, :rear_right)]
  for (left, right) in pairs {
    (on_left, on_right) = (seen(0, "A1 A2", flipper: left), seen(0, "A1 A2", flipper: right))
    expect Edit.sides.applied_to(on_left) == on_right and Edit.sides.applied_to(on_right) == on_left
  }
}
