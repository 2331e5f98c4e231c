// Checks the reports on a ring, `hidden` and `never_came_back`, and which rings count as closed.
import horizon { Course, Polygon, View }
import random
import ./helpers/clipped { clip, from_north, poles, reports }
import ./helpers/measures { sweeps }
import ./helpers/shapes { at, box, each_course, either_way, flat_polygon, origin, places }

test "an ordinary polygon has no reports, whether or not it crosses the horizon" {
  ring = box(0.0, 60.0)
  expect reports(at(each(30.0, -60.0, 120.0), 0.0), Polygon.new(ring + [ring[0]])) == []
}

test "a ring on the far side is reported as hidden" {
  expect reports(at(-150.0, 0.0), Polygon.new(box(0.0, 60.0))) == [:hidden(0)]
  ring = box(0.0, 60.0)
  expect reports(at(-80.0, 0.0), Polygon.new(ring + [ring[0]], [box(20.0, 40.0, 9.0).reversed()]))
    == [:hidden(1)]
}

test "an unclosed ring that ends on the far side is closed and reported" {
  ring = places([0.0, 30.0, 0.0, -30.0, 40.0, -30.0])
  view = View.new(at(0.0, 90.0))
  open = horizon.clip_polygon(view, Polygon.new(ring))
  closed = horizon.clip_polygon(view, Polygon.new(ring + [ring[0]]))
  expect open.reports == [:never_came_back(0)] and closed.reports == []
  expect open.rings == closed.rings and sweeps(open) == [[20.0]]

  // From the south it starts hidden, but ends in view.
  expect reports(at(0.0, -90.0), Polygon.new(ring)) == []
}

test "a ring that ends a full turn from its start is closed, even at a fraction of a degree" {
  cap = places([-0.1, 60.0, 120.0, 60.0, 240.0, 60.0, 359.9, 60.0])
  expect reports(at(179.9, 0.0), Polygon.new(cap)) == [:pole_inside(:north)]
  expect from_north(cap).rings[0].points.size == 4
}

test "a ring is closed just if it ends on its start, however that's written" (seed: u32) {
  var rng = random.new(seed)
  (west, latitude) = (360.0 * rng.float() - 180.0, 10.0 + 70.0 * rng.float())
  start = places([west, latitude, west + 120.0, latitude, west + 240.0, latitude])
  (behind, above) = (View.new(at(west + 180.0, 0.0)), View.new(at(0.0, 90.0)))

  // The gap is nothing, or about a hundredth of a millimeter on Earth.
  for gap in [0.0, 1e-10] {
    end = at(west + 360.0 * F64(rng.between(-3, 3)) - gap, latitude.to_radians().to_degrees())
    cap = Polygon.new(start + [end])
    expect horizon.clip_polygon(behind, cap).reports.has(:never_came_back(0)) == (gap > 0.0)
    expect horizon.clip_polygon(above, cap).rings[0].points.size == if gap > 0.0 { 5 } else { 4 }
  }
}

test "each unclosed hole that ends on the far side is reported by its own number" {
  (center, sea) = (at(0.0, 90.0), box(0.0, 90.0))
  ends_hidden = box(10.0, 20.0, 9.0).reversed()
  ends_visible = places([30.0, -9.0, 30.0, 9.0, 40.0, 9.0])
  closed = places([50.0, -9.0, 50.0, 9.0, 60.0, 9.0, 50.0, -9.0])
  expect reports(center, Polygon.new(sea, [ends_hidden])) == [:never_came_back(1)]
  expect reports(center, Polygon.new(sea, [ends_visible, closed, ends_hidden]))
    == [:never_came_back(3)]
}

test "an unclosed ring that ends on the horizon hasn't gone behind it" {
  start = places([0.0, 30.0, 0.0, -30.0])
  expect reports(at(0.0, 90.0), Polygon.new(start + [at(40.0, 0.0)])) == []
  expect reports(at(0.0, 90.0), Polygon.new(start + [at(40.0, -1e-9)])) == [:never_came_back(0)]
}

test "never_came_back goes by the last place that was given, and not by an added one" {
  course = each(Course.all)
  ends_behind = places([0.0, 0.0, 0.0, -30.0, 120.0, 0.0])
  expect reports(origin, Polygon.new(ends_behind, [], course)) == [:never_came_back(0)]
  expect reports(origin, Polygon.new(ends_behind + [origin], [], course)) == []
  expect reports(origin, Polygon.new(ends_behind[2..] + ends_behind[..2], [], course)) == []
}

test "a flat-map ring that ends on its first pole is closed, unless it's a whole turn away" {
  east = each(50.0, 179.9999996, 180.0)
  ring = places([-180.0, 90.0, -180.0, -10.0, east, -10.0, east, 90.0])
  (center, closed) = (at(0.0, -90.0), flat_polygon(ring + [ring[0]]))
  expect clip(center, flat_polygon(ring)).rings == clip(center, closed).rings
  expect reports(center, flat_polygon(ring)).has(:never_came_back(0)) == (east > 50.0)
  expect poles(clip(center, flat_polygon(ring)))
    == if east > 50.0 { [:pole_inside(:north)] } else { [] }
}

test "with :either_way, a ring never came back by the last place that was given" {
  (ends_behind, course) = (places([0.0, 0.0, 0.0, each(-30.0, 30.0), 120.0, 0.0]), each_course())
  expect reports(origin, either_way(ends_behind, [], course)) == [:never_came_back(0)]
  expect reports(origin, either_way(ends_behind.reversed(), [], course)) == []
}
