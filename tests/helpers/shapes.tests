// The places, rings and polygons that tests start from.
import horizon { Course, Place, Polygon }
import random { Rng }

// Whole degrees often land exactly on the horizon, on a pole or on one another.
pub type Longitude = Int where -180 <= it <= 180
pub type Latitude = Int where -90 <= it <= 90
pub data Spot { longitude: Longitude, latitude: Latitude }

pub fn Spot.place(self) -> Place { at(F64(@longitude), F64(@latitude)) }

pub fn is_opposite(a: Spot, b: Spot) -> Bool {
  a.latitude == -b.latitude and (a.latitude.abs() == 90 or (a.longitude - b.longitude).abs() == 180)
}

pub const origin = Place { longitude: 0.0, latitude: 0.0 }

pub fn at(longitude: F64, latitude: F64) -> Place { Place { longitude, latitude } }

// Makes places from longitudes and latitudes in turn.
pub fn places(degrees: [F64]) -> List<Place> { degrees.chunks(2).map(pair => at(pair[0], pair[1])) }

pub fn closed(ring: [Place]) -> List<Place> { ring + [ring[0]] }

// A ring that runs east along a parallel, so that the north is to its left.
pub fn parallel(latitude: F64) -> List<Place> { List.filled_by(360, i => at(F64(i), latitude)) }

// A counterclockwise box between two meridians, which reaches as far south as it does north.
pub fn box(west: F64, east: F64, north: F64 = 30.0) -> List<Place> {
  places([west, -north, east, -north, east, north, west, north])
}

// A closed counterclockwise box on the flat map.
pub fn flat_box(west: F64, south: F64, east: F64, north: F64) -> List<Place> {
  places([west, south, east, south, east, north, west, north, west, south])
}

// The border of the flat map as just its four corners, which needs the flat-map course.
pub fn whole_map() -> List<Place> { flat_box(-180.0, -90.0, 180.0, 90.0) }

// All that's north of a bottom of five places, with its east side at this longitude.
pub fn ocean(south: F64, east: F64) -> List<Place> {
  places([-180.0, south, -90.0, south, 0.0, south, 90.0, south, east, south])
    + places([east, 0.0, east, 90.0, -180.0, 90.0, -180.0, 0.0, -180.0, south])
}

// A counterclockwise square on the equator, with about this area on Earth.
pub fn plot(square_meters: F64) -> List<Place> {
  side = square_meters.sqrt() / 111_195.0
  box(10.0, 10.0 + side, side / 2.0)
}

// All that's north of a parallel, with a slit to the pole.
pub fn north_of(south: F64) -> List<Place> {
  List.filled_by(13, i => at(30.0 * F64(i), south)) + places([360.0, 90.0, 0.0, 90.0, 0.0, south])
}

// A counterclockwise triangle on the flat map, whose base is at 50 degrees north.
pub fn sliver(top: F64) -> List<Place> { places([0.0, 50.0, 2.0, 50.0, 1.0, top]) }

// Turns the globe over, which swaps the poles and keeps the interior on the left.
pub fn turned_over(ring: [Place]) -> List<Place> {
  ring.map(place => at(-place.longitude, -place.latitude))
}

pub fn reverse_some(edit rng: Rng, rings: [List<Place>]) -> List<List<Place>> {
  var given = copy rings
  for edit ring in given {
    if rng.chance(0.5) { ring.reverse() }
  }

  given
}

pub fn each_way(ring: [Place]) -> List<Place> { each(copy ring, ring.reversed()) }

pub fn each_course() -> Course? { each(none, some(:great_circle), some(:flat_map)) }

// The border of the flat map, counterclockwise and closed. It has a place halfway up each side, so
// that great circles can follow it.
pub fn border(east: F64 = 180.0, north: F64 = 90.0) -> List<Place> {
  east_side = places([east, -north, east, 0.0, east, north])
  [at(-180.0, -north)] + east_side + places([-180.0, north, -180.0, 0.0, -180.0, -north])
}

// The same without its first place, so that the package has to close it.
pub fn open_border(north: F64 = 90.0) -> List<Place> { copy border(north: north)[1..] }

pub fn flat_polygon(outer: [Place], holes: [List<Place>] = [], accuracy: F64 = 0.001) -> Polygon {
  Polygon.new(outer, holes, :flat_map, accuracy)
}

pub fn either_way(outer: [Place], holes: [List<Place>] = [], course: Course? = none) -> Polygon {
  Polygon.new(outer, holes, course, winding: :either_way)
}
