// Measures what was drawn.
import horizon { ClippedPolygon, Place, Point, View }
import math { pi }

// The textbook formulas for the projection: the screen's x and y on a unit globe, and the height
// above the horizon's plane.
pub fn textbook(center: Place, place: Place) -> (F64, F64, F64) {
  east = (place.longitude - center.longitude).to_radians()
  (from, to) = (center.latitude.to_radians(), place.latitude.to_radians())
  x = to.cos() * east.sin()
  y = from.sin() * to.cos() * east.cos() - from.cos() * to.sin()
  (x, y, from.sin() * to.sin() + from.cos() * to.cos() * east.cos())
}

pub fn is_at(point: Point, x: F64, y: F64) -> Bool { (point.x - x).hypot(point.y - y) < 1e-9 }

// How many times the rings go counterclockwise around a point of the screen.
pub fn winding(rings: [List<Point>], x: F64, y: F64) -> Int {
  var count = 0
  for ring in rings {
    for i in 1..ring.size {
      (a, b) = (ring[i - 1], ring[i])
      if (a.y > y) != (b.y > y) and a.x + (b.x - a.x) * (y - a.y) / (b.y - a.y) > x {
        count += if a.y > y { 1 } else { -1 }
      }
    }
  }

  count
}

// Whether the even-odd rule fills a point of the screen.
pub fn is_odd(rings: [List<Point>], x: F64, y: F64) -> Bool { winding(rings, x, y) % 2 != 0 }

// The area that the rings fill on the screen, where a ring that looks clockwise takes area away.
pub fn filled_area(clipped: ClippedPolygon) -> F64 {
  var total = 0.0
  for ring in clipped.rings {
    for i in 1..ring.points.size {
      (a, b) = (ring.points[i - 1], ring.points[i])
      total += (a.y * b.x - a.x * b.y) / 2.0
    }
  }

  total
}

// How much of the disk the even-odd rule fills, measured along rows of the screen.
pub fn percent_filled(clipped: ClippedPolygon) -> F64 {
  rows = 1000
  var area = 0.0
  for row in 0..rows {
    y = (2.0 * F64(row) + 1.0) / F64(rows) - 1.0
    var crossings = List<F64>()
    for ring in clipped.rings {
      for i in 1..ring.points.size {
        (a, b) = (ring.points[i - 1], ring.points[i])
        if (a.y > y) != (b.y > y) { crossings.push(a.x + (b.x - a.x) * (y - a.y) / (b.y - a.y)) }
      }
    }

    area += crossings.sorted().chunks(2).map(pair => pair[1] - pair[0]).sum() * 2.0 / F64(rows)
  }

  100.0 * area / pi
}

// The sweep of each ring's arcs, in whole degrees.
pub fn sweeps(clipped: ClippedPolygon) -> List<List<F64>> {
  clipped.rings.map(ring => ring.arcs.map(arc => arc.sweep.to_degrees().round()))
}

// Whether the even-odd rule fills about this much of the disk.
pub fn fills(clipped: ClippedPolygon, percent: F64) -> Bool {
  percent_filled(clipped).is_near(percent, 0.3)
}

// The same by signed area, which also shows a ring that runs the wrong way.
pub fn fills_by_area(clipped: ClippedPolygon, percent: F64) -> Bool {
  (100.0 * filled_area(clipped) / pi).is_near(percent, 0.3)
}

pub fn winding_at(center: Place, clipped: ClippedPolygon, place: Place) -> Int {
  point = View.new(center).project(place) else panic("the place is in view")
  winding(clipped.rings.map(ring => ring.points), point.x, point.y)
}

pub fn is_filled_at(center: Place, clipped: ClippedPolygon, place: Place) -> Bool {
  winding_at(center, clipped, place) % 2 != 0
}
