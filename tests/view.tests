// Checks the projection, and the tolerance at the horizon.
import horizon { Point, Polygon, Screen, View }
import ./helpers/measures { is_at, textbook }
import ./helpers/shapes { Spot, at, places }

test "north is up and east is to the right" {
  view = View.new(at(0.0, 0.0), Screen { center: Point { x: 400.0, y: 300.0 }, radius: 200.0 })
  expect view.project(at(0.0, 0.0)) == Point { x: 400.0, y: 300.0 }
  expect view.project(at(0.0, 90.0)) == Point { x: 400.0, y: 100.0 }
  expect view.project(at(30.0, 0.0)) == Point { x: 500.0, y: 300.0 }
  expect view.project(at(91.0, 0.0)) is none
}

test "a place is drawn where the textbook says" (center: Spot, spot: Spot) {
  (x, y, height) = textbook(center.place(), spot.place())
  drawn = View.new(center.place()).project(spot.place())
  if height < -1e-14 {
    expect drawn is none
  } else {
    expect drawn is some(point) and is_at(point, x, y)
  }
}

test "a place that's exactly on the horizon is visible" {
  longitude = F64(each(0..90))
  expect View.new(at(longitude, 0.0)).project(at(longitude + 90.0, 37.0)) is not none
}

test "longitudes wrap around" {
  view = View.new(at(180.0, 10.0))
  expect view.project(at(190.0, 5.0)) == view.project(at(-170.0, 5.0))
  expect view.project(at(360e14 + 192.0, 5.0)) == view.project(at(192.0, 5.0))
}

test "the tolerance is a trillionth of the screen's size" {
  view = View.new(at(0.0, 0.0), Screen { center: Point { x: 300.0, y: -200.0 }, radius: 500.0 })
  expect view.tolerance().is_near(1e-9, 1e-20)
  expect view.contains(Point { x: 800.0 + 0.9e-9, y: -200.0 })
  expect not view.contains(Point { x: 800.0 + 1.1e-9, y: -200.0 })
  expect not view.contains(Point { x: 700.0, y: 200.0 })
}

test "the horizon is within the tolerance on screens of any size" (center: Spot) {
  for radius in [3e-308, 1e-9, 1.0, 1e300] {
    for x in [0.0, -0.1, 1e300] {
      view = View.new(center.place(), Screen { center: Point { x, y: 0.0 }, radius })
      edge = at(F64(center.longitude + 90), 0.0)
      expect view.project(edge) is some(point) and view.contains(point)
    }
  }
}

test "a clipped polygon is within the tolerance on screens of any size" (center: Spot) {
  wedge = Polygon.new(places([0.0, 80.0, 10.0, -80.0, 150.0, 5.0]))

  // The proof covers those from 1e-25 to 1e25, and these lie on both sides of each bound.
  for radius in [3e-308, 0.9e-25, 1e-25, 240.0, 1e25, 1.1e25, 1e300] {
    for x in [0.0, -0.1, 1e300] {
      view = View.new(center.place(), Screen { center: Point { x, y: 0.0 }, radius, sides: 24 })
      reach = radius + 1e-12 * (radius + x.abs())
      for ring in horizon.clip_polygon(view, wedge).rings {
        expect ring.points.all(point => (point.x - x).hypot(point.y) <= reach)
      }
    }
  }
}
