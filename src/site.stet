// Where a beach is, and how far it is from another.
import json { Json }
import sql { Row }

pub type Coast = caribbean | pacific
pub Coast is Json
pub Coast is Row

pub type Degrees = Decimal(6)
pub type Latitude = Degrees where -90 <= it <= 90
pub type Longitude = Degrees where -180 <= it <= 180

pub data Site is Row { coast: Coast, latitude: Latitude, longitude: Longitude }

const earth_radius_km: F64 = 6371.0

// The great-circle distance in whole kilometers, rounded down. No turtle's route is shorter.
pub fn distance_km(from: Site, to: Site) -> Int {
  claim result == km_apart(from, to)

  great_circle_km(from, to) else panic("a distance on the earth is a small number")
}

// The same for claims, which can't use a function that may panic.
pub spec fn km_apart(from: Site, to: Site) -> Int { great_circle_km(from, to) else 0 }

pub proof fn distance_is_symmetric(a: Site, b: Site) { claim km_apart(a, b) == km_apart(b, a) }

fn great_circle_km(from: Site, to: Site) -> Int? {
  claim never panics
  claim terminates

  haversine = haversine_of(to.latitude - from.latitude)
    + radians(from.latitude).cos() * radians(to.latitude).cos()
      * haversine_of(to.longitude - from.longitude)

  // For opposite ends of the earth, rounding can leave the haversine just over 1.
  km = 2.0 * earth_radius_km * min(haversine, 1.0).sqrt().asin()
  km.floor().to_int()
}

fn radians(angle: Degrees) -> F64 { F64(angle).to_radians() }

type Difference = Degrees where -360 <= it <= 360

fn haversine_of(angle: Difference) -> F64 { (radians(angle.abs()) / 2.0).sin().powi(2) }
