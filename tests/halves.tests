// Checks which rings halve the globe, and so go by their direction even with `:either_way`.
import horizon { Course, Place, Polygon }
import math { tau }
import random
import ./helpers/clipped { clip, poles_inside }
import ./helpers/measures { fills, is_odd }
import ./helpers/shapes {
  at, border, each_way, either_way, open_border, origin, places, turned_over,
}

fn equator() -> List<Place> {
  places([0.0, 0.0, 90.0, 0.0, 180.0, 0.0, -90.0, 0.0, 0.0, 0.0])
}

test "a ring that halves the globe goes by its direction" {
  north = clip(at(0.0, 30.0), either_way(equator(), [], :great_circle))
  expect fills(north, 75.0) and north.reports == [:pole_inside(:north)]
  south = clip(at(0.0, 30.0), either_way(equator().reversed(), [], :great_circle))
  expect fills(south, 25.0) and south.reports == [:pole_inside(:south)]
}

test "a hole that halves the globe takes away what's to its right" {
  (center, world) = (at(0.0, 30.0), each_way(border()))
  north = clip(center, either_way(world, [equator()], :great_circle))
  expect fills(north, 75.0) and north.reports == [:pole_inside(:north)]
  south = clip(center, either_way(world, [equator().reversed()], :great_circle))
  expect fills(south, 25.0) and south.reports == [:pole_inside(:south)]
}

test "a ring that's a meter off the equator halves the globe, and one that's 100 off doesn't" {
  near = equator().map(place => at(place.longitude, -0.00001))
  north = clip(at(0.0, 30.0), either_way(near, [], :great_circle))
  expect fills(north, 75.0) and north.reports == [:pole_inside(:north)]

  far = equator().map(place => at(place.longitude, -0.001))
  south =
    clip(at(0.0, 30.0), either_way(each(near.reversed(), far, far.reversed()), [], :great_circle))
  expect fills(south, 25.0) and south.reports == [:pole_inside(:south)]
}

test "a ring that's barely beyond a millionth of the globe from a half doesn't halve it" {
  latitude = each(0.0000901, -0.0000901)
  ring = each_way(equator().map(place => at(place.longitude, latitude)))
  clipped = clip(at(0.0, 30.0), either_way(ring, [], :great_circle))
  expect fills(clipped, if latitude > 0.0 { 75.0 } else { 25.0 })
  expect clipped.reports == [:pole_inside(if latitude > 0.0 { :north } else { :south })]
}

// A counterclockwise circle that takes in half of the globe and this share more. It's written with
// 6 decimals.
fn night_side(middle: Place, excess: F64, count: Int) -> List<Place> {
  (height, north) = (-2.0 * excess, middle.latitude.to_radians())
  List.filled_by(count, i => {
    angle = tau * F64(i) / F64(count)
    (right, up) = (angle.cos(), angle.sin())
    (x, z) = (height * north.cos() - up * north.sin(), height * north.sin() + up * north.cos())
    longitude = middle.longitude + right.atan2(x).to_degrees()
    at(longitude.round_to(6), z.atan2(x.hypot(right)).to_degrees().round_to(6))
  })
}

fn has_middle(middle: Place, rings: [List<Place>], course: Course?) -> Bool {
  polygon = Polygon.new(rings[0], rings[1..], course, winding: :either_way)
  clipped = clip(middle, polygon)
  is_odd(clipped.rings.map(ring => ring.points), 0.0, 0.01)
}

test "a ring goes by its direction just if it's within a millionth of the globe of a half" (
  seed: u32,
) {
  var rng = random.new(seed)
  world = open_border()
  for excess in [0.0, 0.97e-6, -0.97e-6, 1.03e-6, -1.03e-6] {
    middle = at(360.0 * rng.float(), 180.0 * rng.float() - 90.0)
    course: Course? = if rng.chance(0.5) { none } else { :great_circle }
    night = night_side(middle, excess, rng.between(30, 100))
    (is_half, is_smaller) = (excess.abs() < 1e-6, excess < 0.0)
    expect has_middle(middle, [night], course) == (is_half or is_smaller)
    expect has_middle(middle, [night.reversed()], course) == (not is_half and is_smaller)

    // A hole that halves the globe takes away what's to its right.
    expect has_middle(middle, [world, night], course) == (is_half or not is_smaller)
    expect has_middle(middle, [world, night.reversed()], course) == (not is_half and not is_smaller)
  }
}

test "a slice that's over a half by more than a millionth of the globe means the rest" {
  (west, east) = (-180.00037, 0.0)
  wide = places([east, -90.0, east, 0.0, east, 90.0, west, 0.0])
  clipped = clip(origin, either_way(each(wide, wide.reversed())))
  expect clipped.rings[0].points.all(point => point.x >= 0.0)
}

test "the eastern hemisphere goes by its direction, even if its east side is a hair off" {
  east = each(180.0, 180.0000004, 179.9999996)
  ring = places([0.0, -90.0, east, -90.0, east, 0.0, east, 90.0, 0.0, 90.0, 0.0, 0.0, 0.0, -90.0])
  expect fills(clip(at(60.0, 0.0), either_way(ring, [], :great_circle)), 93.3)
  expect fills(clip(at(60.0, 0.0), either_way(ring.reversed(), [], :great_circle)), 6.7)
}

// The northern hemisphere, with its east side at this longitude.
fn hemisphere(east: F64) -> List<Place> {
  places([-180.0, 0.0, -60.0, 0.0, 60.0, 0.0, east, 0.0, east, 90.0, -180.0, 90.0])
}

test "a hemisphere's outline within the margin halves the globe, and a narrower one doesn't" {
  near = hemisphere(each(180.0, 180.0000004, 179.9999996))
  expect poles_inside(near, [], :either_way) == [:pole_inside(:north)]
  expect poles_inside(near.reversed(), [], :either_way) == [:pole_inside(:south)]

  // This has the north pole on a corner, and leaves the south pole out.
  narrow = hemisphere(179.999)
  expect poles_inside(each(narrow, narrow.reversed()), [], :either_way) == []
}

test "a hemisphere's outline halves the globe, wherever its slit ends within the margin" {
  // The lower coast puts the exact outline so near to the limit that its slit could tip it over.
  (tip, south) = (each(90.0, -90.0), each(0.0, -0.00006927))
  coast = hemisphere(180.0)[..4].map(place => at(place.longitude, south))
  ring = coast + places([tip, 89.9999996, -tip, 89.9999996])
  expect poles_inside(ring, [], :either_way) == [:pole_inside(:north)]
  expect poles_inside(turned_over(ring), [], :either_way) == [:pole_inside(:south)]
}

test "an outline that would be refused if it were exact goes by its own area" {
  ring = places([10.0, -89.9999996, 10.0, 89.9999996, 180.0, 45.0, -180.0, -45.0])
  clipped = clip(origin, either_way(each(ring, ring.reversed())))
  expect clipped.rings.size == 1 and clipped.rings[0].points.all(point => point.x >= 0.0)
}
