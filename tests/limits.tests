// Tries each side of the limits that NOTES.md gives.
import horizon { Line, Polygon, Screen, View }
import math { pi }
import ./helpers/clipped { clip, covers, reports }
import ./helpers/measures { filled_area }
import ./helpers/shapes { at, box, open_border, parallel, places, plot }

test "a clockwise ring means the rest of the globe if it's 100 m², but not if it's 10" {
  expect covers(at(-170.0, 0.0), Polygon.new(plot(100.0).reversed()))
  expect clip(at(-170.0, 0.0), Polygon.new(plot(10.0).reversed())).rings.is_empty()
}

test "a lens that's a centimeter wide has an outside, even with an edge of 179.98 degrees" {
  lens = places([0.0, 89.99, 0.0, -89.99, 1e-7, 0.0])
  expect covers(at(180.0, 0.0), Polygon.new(lens.reversed()))
}

test "a slit of thousands of places encloses nothing" {
  (east, center) = (each(0.0, 33.3, 151.0), at(each(0.0, 80.0), each(-50.0, 10.0)))
  out = List.filled_by(5000, i => at(east + 0.37 * F64(i), 80.0 * (F64(i) / 700.0).sin()))
  slit = out + out.reversed()
  expect not covers(center, Polygon.new(slit))
  expect covers(center, Polygon.new(open_border(), [slit, plot(10.0).reversed()]))
}

test "a slit of a hundred thousand even steps encloses nothing" {
  // Even steps all round the same way, so their errors add up.
  span = each(170.0, 250.0, 333.0)
  out = List.filled_by(100_001, i => at(span * F64(i) / 100_000.0, 0.0))
  slit = out + places([span * 0.75, 0.0, span * 0.5, 0.0, span * 0.25, 0.0])
  expect reports(at(0.0, 90.0), Polygon.new(each(slit, slit.reversed()))) == [:hidden(0)]
}

test "a hole may be as large as its polygon, and no larger" {
  west = F64(each(0..36)) * 10.1
  land = box(west, west + 60.0)
  expect filled_area(clip(at(west, 0.0), Polygon.new(land, [land.reversed()]))).abs() < 1e-9
  expect Polygon.new(land, [box(west, west + 60.000001).reversed()]) fails :hole_too_large(1)
}

test "places are opposite within 1e-9 radii, and the refusal names both" {
  (start, near) = (at(30.0, 0.0), at(-150.0, 0.9e-9.to_degrees()))
  expect Line.new([start, near]) fails :opposite_places(a, b) and a == start and b == near
  expect Line.new([start, at(-150.0, 1.1e-9.to_degrees())]) succeeds
}

test "the horizon has as many sides as the screen asks for" {
  sides: u16 = each(3, 7, 65535)
  view = View.new(at(0.0, 90.0), Screen { sides })
  clipped = horizon.clip_polygon(view, Polygon.new(parallel(-40.0)))
  expect clipped.rings.map(ring => ring.points.size) == [Int(sides) + 1]
  expect filled_area(clipped).is_near(F64(sides) / 2.0 * (2.0 * pi / F64(sides)).sin(), 1e-9)
}
