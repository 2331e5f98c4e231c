import horizon { Polygon, View }
import random { Rng }
import ./helpers/clipped { both_poles, from_north, poles_inside, reports }
import ./helpers/measures { sweeps }
import ./helpers/shapes { at, box, origin, parallel, places, turned_over }

test "an ordinary polygon has no reports, whether or not it crosses the horizon" {
  ring = box(0.0, 60.0)
  expect reports(at(each(30.0, -60.0, 120.0), 0.0), Polygon.new(ring + [ring[0]])) == []
}

test "a ring on the far side is reported as hidden" {
  expect reports(at(-150.0, 0.0), Polygon.new(box(0.0, 60.0))) == [:hidden(0)]
  ring = box(0.0, 60.0)
  expect reports(at(-80.0, 0.0), Polygon.new(ring + [ring[0]], [box(20.0, 40.0, 9.0).reversed()]))
    == [:hidden(1)]
}

test "an unclosed ring that ends on the far side is closed and reported" {
  ring = places([0.0, 30.0, 0.0, -30.0, 40.0, -30.0])
  view = View.new(at(0.0, 90.0))
  open = horizon.clip_polygon(view, Polygon.new(ring))
  closed = horizon.clip_polygon(view, Polygon.new(ring + [ring[0]]))
  expect open.reports == [:never_came_back(0)] and closed.reports == []
  expect open.rings == closed.rings and sweeps(open) == [[20.0]]

  // From the south it starts hidden, but ends in view.
  expect reports(at(0.0, -90.0), Polygon.new(ring)) == []
}

test "a ring that ends a full turn from its start is closed, even at a fraction of a degree" {
  cap = places([-0.1, 60.0, 120.0, 60.0, 240.0, 60.0, 359.9, 60.0])
  expect reports(at(179.9, 0.0), Polygon.new(cap)) == [:pole_inside(:north)]
  expect from_north(cap).rings[0].points.size == 4
}

test "a ring is closed just if it ends on its start, however that's written" (seed: u32) {
  var rng = random.new(seed)
  (west, latitude) = (360.0 * rng.float() - 180.0, 10.0 + 70.0 * rng.float())
  start = places([west, latitude, west + 120.0, latitude, west + 240.0, latitude])
  (behind, above) = (View.new(at(west + 180.0, 0.0)), View.new(at(0.0, 90.0)))

  // The gap is nothing, or about a hundredth of a millimeter on Earth.
  for gap in [0.0, 1e-10] {
    end = at(west + 360.0 * F64(rng.between(-3, 3)) - gap, latitude.to_radians().to_degrees())
    cap = Polygon.new(start + [end])
    expect horizon.clip_polygon(behind, cap).reports.has(:never_came_back(0)) == (gap > 0.0)
    expect horizon.clip_polygon(above, cap).rings[0].points.size == if gap > 0.0 { 5 } else { 4 }
  }
}

test "a pole inside the polygon is reported" {
  center = at(0.0, 0.0)
  expect reports(center, Polygon.new(parallel(70.0))) == [:pole_inside(:north)]
  expect reports(center, Polygon.new(parallel(-70.0).reversed())) == [:pole_inside(:south)]
  expect reports(center, Polygon.new(box(0.0, 60.0).reversed())) == both_poles
}

test "a pole that's in a hole or on an edge isn't inside" {
  expect reports(at(0.0, 90.0), Polygon.new(parallel(60.0), [parallel(80.0).reversed()])) == []
  west = F64(each(0..36)) * 10.0 + 0.1
  wedge = places([west, 70.0, west + 100.0, 70.0, 0.0, 90.0])
  half_cap = places([west, 70.0, west + 90.0, 70.0, west + 180.0, 70.0])
  expect reports(at(0.0, 90.0), Polygon.new(wedge)) == []
    and reports(at(0.0, 90.0), Polygon.new(half_cap)) == []
}

test "a cap with a slit to the pole, as maps store Antarctica, has the pole inside" {
  coast = places([180.0, -70.0, 60.0, -70.0, -60.0, -70.0, -180.0, -70.0])
  slit = places([-180.0, -90.0, 0.0, -90.0, 180.0, -90.0, 180.0, -70.0])
  center = at(F64(each(0..8)) * 45.0, each(-90.0, -10.0, 0.0, 5.0))
  expect reports(center, Polygon.new(coast + slit)) == [:pole_inside(:south)]
}

test "a pole on a corner isn't inside, however little of the turn around it is missing" {
  (west, width) = (each(0.0, 100.1, -170.0), each(30.0, 200.0, 270.0, 350.0, 359.99))
  rim = List.filled_by(5, i => at(west + width * F64(i) / 4.0, 70.0))
  wedge = rim + [at(0.0, 90.0)]
  expect reports(at(0.0, 90.0), Polygon.new(wedge)) == []
  expect reports(at(0.0, -90.0), Polygon.new(turned_over(wedge))) == []

  // It's also on the polygon's edge if it's a hole that has the corner.
  expect reports(at(0.0, 90.0), Polygon.new(parallel(40.0), [wedge.reversed()])) == []
}

test "a pole that's barely inside is reported, and one that's barely outside isn't" {
  (west, gap) = (each(0.0, 100.1, -170.0), each(1.0, 1e-3, 6e-7, 1e-7))
  rim = places([west, 70.0, west + 50.0, 70.0, west + 100.0, 70.0])
  expect reports(at(0.0, 90.0), Polygon.new(rim + [at(west + 230.0, 90.0 - gap)]))
    == if gap > 5e-7 { [:pole_inside(:north)] } else { [] }
  expect reports(at(0.0, 90.0), Polygon.new(rim + [at(west + 50.0, 90.0 - gap)])) == []
}

test "both poles are found beside an edge that runs nearly from one to the other" {
  outside_lens = places([0.0, -89.99999, -60.0, 0.0, 30.0, 89.99999])
  expect reports(origin, Polygon.new(outside_lens)) == both_poles
}

// From 30 degrees to a few centimeters away from either pole.
fn near_a_pole(edit rng: Rng) -> F64 {
  latitude = 90.0 - 10.0.pow(1.5 - 8.0 * rng.float())
  if rng.chance(0.5) { latitude } else { -latitude }
}

test "the poles inside a triangle are found, however near its corners are to them" (seed: u32) {
  var rng = random.new(seed)
  for _ in 0..50 {
    start = at(360.0 * rng.float() - 180.0, near_a_pole(edit rng))
    step = 30.0 + 110.0 * rng.float()
    next = at(start.longitude + step, near_a_pole(edit rng))

    // A pole with one corner on it is never inside. With two, the triangle is only a slit, and both
    // poles are on the same side of it.
    on_north = [start, next].count(place => place.latitude > 89.9999995)
    on_south = [start, next].count(place => place.latitude < -89.9999995)

    // A ring that goes east all the way around has just the north pole to its left.
    around = [start, next, at(start.longitude + step / 2.0 + 180.0, 0.0)]
    (north, south) = (both_poles[..1], both_poles[1..])
    expect poles_inside(around)
      == if on_south == 2 { both_poles[..] } else if on_north == 0 { north } else { [] }
    expect poles_inside(around.reversed())
      == if on_north == 2 { both_poles[..] } else if on_south == 0 { south } else { [] }

    // One that stays within half a turn of longitude has both poles on the same side.
    aside = [start, next, at(start.longitude - 30.0, 0.0)]
    expect [poles_inside(aside).size, poles_inside(aside.reversed()).size].sorted()
      == [0, [on_north, on_south].count(corners => corners != 1)]
  }
}

test "each unclosed hole that ends on the far side is reported by its own number" {
  (center, sea) = (at(0.0, 90.0), box(0.0, 90.0))
  ends_hidden = box(10.0, 20.0, 9.0).reversed()
  ends_visible = places([30.0, -9.0, 30.0, 9.0, 40.0, 9.0])
  closed = places([50.0, -9.0, 50.0, 9.0, 60.0, 9.0, 50.0, -9.0])
  expect reports(center, Polygon.new(sea, [ends_hidden])) == [:never_came_back(1)]
  expect reports(center, Polygon.new(sea, [ends_visible, closed, ends_hidden]))
    == [:never_came_back(3)]
}

test "an unclosed ring that ends on the horizon hasn't gone behind it" {
  start = places([0.0, 30.0, 0.0, -30.0])
  expect reports(at(0.0, 90.0), Polygon.new(start + [at(40.0, 0.0)])) == []
  expect reports(at(0.0, 90.0), Polygon.new(start + [at(40.0, -1e-9)])) == [:never_came_back(0)]
}
