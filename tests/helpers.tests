import horizon { Place, Point }

// Whole degrees often land exactly on the horizon, on a pole or on one another.
pub type Longitude = Int where -180 <= it <= 180
pub type Latitude = Int where -90 <= it <= 90
pub data Spot { longitude: Longitude, latitude: Latitude }

pub fn Spot.place(self) -> Place { at(F64(@longitude), F64(@latitude)) }

pub fn at(longitude: F64, latitude: F64) -> Place { Place { longitude, latitude } }

// Makes places from longitudes and latitudes in turn.
pub fn places(degrees: [F64]) -> List<Place> { degrees.chunks(2).map(pair => at(pair[0], pair[1])) }

pub fn is_at(point: Point, x: F64, y: F64) -> Bool { (point.x - x).hypot(point.y - y) < 1e-9 }

// The textbook formulas for the projection: the screen's x and y on a unit globe, and the height
// above the horizon's plane.
pub fn textbook(center: Place, place: Place) -> (F64, F64, F64) {
  east = (place.longitude - center.longitude).to_radians()
  (from, to) = (center.latitude.to_radians(), place.latitude.to_radians())
  x = to.cos() * east.sin()
  y = from.sin() * to.cos() * east.cos() - from.cos() * to.sin()
  (x, y, from.sin() * to.sin() + from.cos() * to.cos() * east.cos())
}
