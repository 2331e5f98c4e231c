// Checks which rings are within rounding of nothing, and so never mean the rest of the globe.
import horizon { Place, Polygon }
import math { pi }
import ./helpers/clipped { both_poles, clip, covers, poles, reports }
import ./helpers/measures { filled_area }
import ./helpers/shapes {
  Spot, at, border, box, each_course, each_way, either_way, flat_polygon, north_of, open_border,
  origin, places, plot,
}

test "a clockwise ring means the rest of the globe if it's 100 m², but not if it's 10" {
  expect covers(at(-170.0, 0.0), Polygon.new(plot(100.0).reversed()))
  expect clip(at(-170.0, 0.0), Polygon.new(plot(10.0).reversed())).rings.is_empty()
}

// A cap around the north pole, with about this area on Earth.
fn cap(square_meters: F64) -> List<Place> {
  north_of(90.0 - (square_meters / pi).sqrt() / 111_195.0)
}

test "with :either_way, a ring of 100 m² encloses a pole, and one of 10 encloses nothing" {
  (square_meters, course) = (each(100.0, 10.0), each_course())
  (ring, is_nothing) = (each_way(cap(square_meters)), square_meters < 40.0)
  island = clip(at(0.0, -90.0), either_way(ring, [], course))
  expect island.rings.is_empty() and poles(island) == if is_nothing { [] } else { both_poles[..1] }

  sea = clip(at(0.0, 90.0), either_way(border(), [ring], course))
  expect poles(sea) == if is_nothing { both_poles[..] } else { both_poles[1..] }
  expect sea.reports.has(:covers_disk) == is_nothing
}

test "a tiny island on the horizon never floods the disk" (center: Spot, size: u8) {
  // From a kilometer across down to a nanometer, where rounding decides which way it runs.
  half = 0.01 / 10.0.powi(Int(size) % 13)
  middle = F64(center.longitude + 90)
  island = Polygon.new(box(middle - half, middle + half, half))
  clipped = clip(center.place(), island)
  expect filled_area(clipped).abs() < 1e-6
  expect clipped.reports.all(report => report is :hidden(0) | :never_came_back(0))
}

test "a ring that encloses nothing doesn't flood the disk, however long its edge" (center: Spot) {
  for gap in [0.1, 0.01, 1e-4, 1e-6] {
    // This goes over the north pole to a place that's nearly opposite, and back the same way.
    (east, north) = (F64(center.latitude) * 1.7, 1.0 + F64(center.longitude.abs()) * 0.4)
    ring = places([east, north, east + 180.0, gap - north, east, 90.0])
    clipped = clip(center.place(), Polygon.new(ring))
    expect clipped.reports.all(report => report is :hidden(0) | :never_came_back(0))
    expect clipped.rings.all(each => each.arcs.all(arc => arc.sweep.abs() < 3.15))
  }
}

test "a flat-map ring that encloses nothing is never the rest of the globe" {
  ring =
    each(places([0.1, 0.1, 70.7, 70.7, 20.2, 20.2]), places([-180.0, 70.0, 180.0, 70.0]), [origin])
  clipped = clip(at(30.0, -50.0), flat_polygon(each(ring, ring.reversed()), [], each(0.1, 1e-5)))
  expect filled_area(clipped).abs() < 0.1 and poles(clipped) == []
}

test "a slit of thousands of places encloses nothing" {
  (east, center) = (each(0.0, 33.3, 151.0), at(each(0.0, 80.0), each(-50.0, 10.0)))
  out = List.filled_by(5000, i => at(east + 0.37 * F64(i), 80.0 * (F64(i) / 700.0).sin()))
  slit = out + out.reversed()
  expect not covers(center, Polygon.new(slit))
  expect covers(center, Polygon.new(open_border(), [slit, plot(10.0).reversed()]))
}

test "a slit of a hundred thousand even steps encloses nothing" {
  // Even steps all round the same way, so their errors add up.
  span = each(170.0, 250.0, 333.0)
  out = List.filled_by(100_001, i => at(span * F64(i) / 100_000.0, 0.0))
  slit = out + places([span * 0.75, 0.0, span * 0.5, 0.0, span * 0.25, 0.0])
  expect reports(at(0.0, 90.0), Polygon.new(each(slit, slit.reversed()))) == [:hidden(0)]
}

test "a lens that's a centimeter wide has an outside, even with an edge of 179.98 degrees" {
  lens = places([0.0, 89.99, 0.0, -89.99, 1e-7, 0.0])
  expect covers(at(180.0, 0.0), Polygon.new(lens.reversed()))
}

test "a thin lens with a very long edge still has an outside" (center: Spot) {
  lens = places([0.0, 89.99999, 0.0, -89.99999, 0.001, 0.0])
  clipped = clip(center.place(), Polygon.new(lens.reversed()))
  expect clipped.reports.has(:pole_inside(:north)) and clipped.reports.has(:pole_inside(:south))
}
