// Where parties are, and how far apart.
import json { Json }

pub type Degrees = Decimal(6)

// These two are typed as text, so it's the form that has to say their limits.
pub type Latitude = Degrees where -90 <= it <= 90
pub const latitude_limits = "Give the latitude as a number from -90 to 90."

pub type Longitude = Degrees where -180 <= it <= 180
pub const longitude_limits = "Give the longitude as a number from -180 to 180."

pub data Place is Json { town: Text, latitude: Latitude, longitude: Longitude }

const earth_radius_meters = 6_371_000.0
const radians_per_degree = 0.017453292519943295

pub fn degrees(angle: Degrees) -> F64 { F64(angle.units) / 1_000_000.0 }

fn radians(angle: Degrees) -> F64 { degrees(angle) * radians_per_degree }

// The distance as the crow flies, by the haversine formula. It's rounded to the hundred meters that
// the page shows, so that the figures there add up.
pub fn meters_between(a: Place, b: Place) -> Int {
  north = ((radians(b.latitude) - radians(a.latitude)) / 2.0).sin()
  east = ((radians(b.longitude) - radians(a.longitude)) / 2.0).sin()
  haversine = north * north + radians(a.latitude).cos() * radians(b.latitude).cos() * east * east
  meters = 2.0 * earth_radius_meters * min(haversine, 1.0).sqrt().asin()
  (meters / 100.0).round().to_int_clamped(0, 210_000) * 100
}

test "a degree is 111 km going north, and 68 km going east in Holland" {
  here = Place { town: "", latitude: 52, longitude: 4 }
  expect meters_between(here, here) == 0
  expect meters_between(here, Place { ..here, latitude: 53 }) == 111_200
  expect meters_between(here, Place { ..here, longitude: 5 }) == 68_500
}
