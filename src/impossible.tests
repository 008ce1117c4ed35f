import ./samples { Beach, seen }

fn travel(to: Beach, on: Str) -> List<Reason> { reasons(seen(1, "A1"), seen(2, "A1", on, to)) }

expect travel(:tortuguero, "2000-07-01") == []
expect travel(:pacuare, "2000-07-01") == [:distant_beaches]
expect travel(:pacuare, "2000-07-02") == []
expect travel(:gandoca, "2000-07-02") == [:distant_beaches]
expect travel(:gandoca, "2000-07-03") == []
expect travel(:ostional, "2000-07-01") == [:both_coasts, :distant_beaches]
expect travel(:ostional, "2070-06-14") == [:both_coasts]
expect travel(:ostional, "9999-12-31") == [:both_coasts, :life_span]

// These are 25,550 and 25,551 days later.
expect travel(:tortuguero, "2070-06-14") == []
expect travel(:tortuguero, "2070-06-15") == [:life_span]

expect reasons(seen(1, "A1", shell_cm: 120), seen(2, "A1", "2100-07-01", :ostional, 90, :rear_left))
  == [:both_coasts, :shell_length, :moved_tag, :life_span]

test "30 km in one night is possible, and 31 km isn't" {
  here = seen(1, "A1")
  near = Sighting { ..here, site: Site { ..here.site, latitude: 10.815 } }
  far = Sighting { ..here, site: Site { ..here.site, latitude: 10.82 } }
  expect site.distance_km(here.site, near.site) == 30 and reasons(here, near) == []
  expect site.distance_km(here.site, far.site) == 31 and reasons(here, far) == [:distant_beaches]
}

fn growth_from_100(to: ShellLength?, on: Str) -> List<Reason> {
  reasons(seen(1, "A1", shell_cm: 100), seen(2, "A1", on, shell_cm: to))
}

expect growth_from_100(none, "2000-07-01") == []
expect growth_from_100(each(95, 105), "2000-07-01") == []
expect growth_from_100(each(94.9, 105.1), "2000-07-01") == [:shell_length]
expect growth_from_100(107, "2001-07-01") == []
expect growth_from_100(107.1, "2001-07-01") == [:shell_length]
expect growth_from_100(94.9, "2040-07-01") == [:shell_length]

expect reasons(seen(1, "A1 A2"), seen(2, "A2", flipper: :rear_left)) == [:moved_tag]
expect reasons(seen(1, "A1 A2"), seen(2, "A3", flipper: :rear_left)) == []
