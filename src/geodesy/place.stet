// Points on the globe.

pub type Latitude = F64 where -90.0 <= it <= 90.0
pub type Longitude = F64 where -180.0 <= it <= 180.0

// In degrees north and east.
pub data Place { latitude: Latitude, longitude: Longitude }

const earth_radius_km = 6371.0

// The distance along a great circle.
pub fn Place.km_to(self, other: Place) -> F64 {
  (from, to) = (@latitude.to_radians(), other.latitude.to_radians())
  turn = (other.longitude - @longitude).to_radians()
  across = to.cos() * turn.sin()
  along = from.cos() * to.sin() - from.sin() * to.cos() * turn.cos()
  earth_radius_km
    * across.hypot(along).atan2(from.sin() * to.sin() + from.cos() * to.cos() * turn.cos())
}
