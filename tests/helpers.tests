import horizon { ClippedPolygon, Place, Point }
import math { pi }
import random { Rng }

// Whole degrees often land exactly on the horizon, on a pole or on one another.
pub type Longitude = Int where -180 <= it <= 180
pub type Latitude = Int where -90 <= it <= 90
pub data Spot { longitude: Longitude, latitude: Latitude }

pub fn Spot.place(self) -> Place { at(F64(@longitude), F64(@latitude)) }

pub fn is_opposite(a: Spot, b: Spot) -> Bool {
  a.latitude == -b.latitude and (a.latitude.abs() == 90 or (a.longitude - b.longitude).abs() == 180)
}

pub fn at(longitude: F64, latitude: F64) -> Place { Place { longitude, latitude } }

// Makes places from longitudes and latitudes in turn.
pub fn places(degrees: [F64]) -> List<Place> { degrees.chunks(2).map(pair => at(pair[0], pair[1])) }

pub fn reverse_some(edit rng: Rng, rings: [List<Place>]) -> List<List<Place>> {
  var given = copy rings
  for edit ring in given {
    if rng.chance(0.5) { ring.reverse() }
  }

  given
}

pub fn is_at(point: Point, x: F64, y: F64) -> Bool { (point.x - x).hypot(point.y - y) < 1e-9 }

// The textbook formulas for the projection: the screen's x and y on a unit globe, and the height
// above the horizon's plane.
pub fn textbook(center: Place, place: Place) -> (F64, F64, F64) {
  east = (place.longitude - center.longitude).to_radians()
  (from, to) = (center.latitude.to_radians(), place.latitude.to_radians())
  x = to.cos() * east.sin()
  y = from.sin() * to.cos() * east.cos() - from.cos() * to.sin()
  (x, y, from.sin() * to.sin() + from.cos() * to.cos() * east.cos())
}

// The area that the rings fill on the screen, where a ring that looks clockwise takes area away.
pub fn filled_area(clipped: ClippedPolygon) -> F64 {
  var total = 0.0
  for ring in clipped.rings {
    for i in 1..ring.points.size {
      (a, b) = (ring.points[i - 1], ring.points[i])
      total += (a.y * b.x - a.x * b.y) / 2.0
    }
  }

  total
}

// How much of the disk the even-odd rule fills, measured along rows of the screen.
pub fn percent_filled(clipped: ClippedPolygon) -> F64 {
  rows = 1000
  var area = 0.0
  for row in 0..rows {
    y = (2.0 * F64(row) + 1.0) / F64(rows) - 1.0
    var crossings = List<F64>()
    for ring in clipped.rings {
      for i in 1..ring.points.size {
        (a, b) = (ring.points[i - 1], ring.points[i])
        if (a.y > y) != (b.y > y) { crossings.push(a.x + (b.x - a.x) * (y - a.y) / (b.y - a.y)) }
      }
    }

    area += crossings.sorted().chunks(2).map(pair => pair[1] - pair[0]).sum() * 2.0 / F64(rows)
  }

  100.0 * area / pi
}

// The sweep of each ring's arcs, in whole degrees.
pub fn sweeps(clipped: ClippedPolygon) -> List<List<F64>> {
  clipped.rings.map(ring => ring.arcs.map(arc => arc.sweep.to_degrees().round()))
}

// A ring that runs east along a parallel, so that the north is to its left.
pub fn parallel(latitude: F64) -> List<Place> { List.filled_by(360, i => at(F64(i), latitude)) }

// A counterclockwise box between two meridians, which reaches as far south as it does north.
pub fn box(west: F64, east: F64, north: F64 = 30.0) -> List<Place> {
  places([west, -north, east, -north, east, north, west, north])
}

// All that's north of a bottom of five places, with its east side at this longitude.
pub fn ocean(south: F64, east: F64) -> List<Place> {
  places([-180.0, south, -90.0, south, 0.0, south, 90.0, south, east, south])
    + places([east, 0.0, east, 90.0, -180.0, 90.0, -180.0, 0.0, -180.0, south])
}

// A closed counterclockwise box on the flat map.
pub fn flat_box(west: F64, south: F64, east: F64, north: F64) -> List<Place> {
  places([west, south, east, south, east, north, west, north, west, south])
}
