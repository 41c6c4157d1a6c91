// Points on the Earth, and the straight-line distances between them.
import json { Json }
import sql { Row }

pub type Latitude = F64 where -90.0 <= it <= 90.0, "must be from -90 to 90"
pub type Longitude = F64 where -180.0 <= it <= 180.0, "must be from -180 to 180"

pub data Position is Json, Row { latitude: Latitude, longitude: Longitude }

// No two points are farther apart than this.
pub type Meters = Int where 0 <= it <= 20_100_000

const earth_radius_meters = 6_371_008.8

// This is the haversine formula, which takes the Earth to be a sphere.
pub fn Position.meters_to(self, other: Position) -> Meters {
  (from, to) = (@latitude.to_radians(), other.latitude.to_radians())
  north = ((to - from) / 2.0).sin()
  east = ((other.longitude - @longitude).to_radians() / 2.0).sin()
  haversine = north * north + from.cos() * to.cos() * east * east

  // Rounding can take it just past 1 for opposite points.
  angle = 2.0 * haversine.clamp(0.0, 1.0).sqrt().asin()
  (angle * earth_radius_meters).round().to_int(0, 20_100_000)
    else panic("an angle is at most half a turn")
}
