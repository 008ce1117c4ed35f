fn at(latitude: Latitude, longitude: Longitude) -> Site {
  Site { coast: :caribbean, latitude, longitude }
}

// A degree of a great circle is 111.19 km.
expect distance_km(at(10, -83), at(11, -83)) == 111
expect distance_km(at(0, 179.5), at(0, -179.5)) == 111
expect distance_km(at(60, 0), at(60, 1)) == 55
expect distance_km(at(10, -83), at(-10, 97)) == 20_015
expect distance_km(at(90, 0), at(90, 180)) == 0

test "a distance is the same both ways, and at most half way round the earth" (a: Site, b: Site) {
  expect distance_km(a, b) == distance_km(b, a)
  expect 0 <= distance_km(a, b) <= 20_015
  expect distance_km(a, a) == 0
}
