// Tries polygons whose rings may run either way.
import horizon { ClippedPolygon, Place, Polygon, View }
import math { pi }
import ./helpers/clipped { both_poles, clip, covers, poles }
import ./helpers/measures { fills, is_odd, percent_filled }
import ./helpers/shapes {
  at, border, each_course, each_way, either_way, flat_box, north_of, origin, places, whole_map,
}

fn is_filled_at(center: Place, clipped: ClippedPolygon, place: Place) -> Bool {
  point = View.new(center).project(place) else panic("the place is in view")
  is_odd(clipped.rings.map(ring => ring.points), point.x, point.y)
}

test "an island is an island either way, and floods the globe only without the choice" {
  island = flat_box(60.0, -20.0, 120.0, 20.0)
  clipped = clip(origin, either_way(each_way(island), [], :flat_map))
  expect clipped.rings.map(ring => ring.arcs.size) == [1]
  expect fills(clipped, 2.9) and clipped.reports == []

  flooded = clip(origin, Polygon.new(island.reversed(), [], :flat_map))
  expect fills(flooded, 97.1) and poles(flooded) == both_poles
}

test "a hidden island with a lake gives no rings" {
  (island, lake) = (each_way(flat_box(1.0, 1.0, 5.0, 5.0)), each_way(flat_box(2.0, 2.0, 3.0, 3.0)))
  clipped = clip(at(180.0, 0.0), either_way(island, [lake], each_course()))
  expect clipped.rings.is_empty() and clipped.reports == [:hidden(0), :hidden(1)]
}

test "a hole is taken away whichever way it runs, and is refused only for its size" {
  land = each_way(flat_box(30.0, -40.0, 150.0, 40.0))
  lake = each_way(flat_box(60.0, -20.0, 120.0, 20.0))
  clipped = clip(origin, either_way(land, [lake], :flat_map))
  expect fills(clipped, 16.1) and clipped.reports == []
  expect is_filled_at(origin, clipped, at(45.0, 0.0))
  expect not is_filled_at(origin, clipped, at(75.0, 0.0))
  expect either_way(lake, [land], each_course()) fails :hole_too_large(1)
  expect either_way(land, [each_way(land)], each_course()) succeeds
}

test "a flat-map ring is what it encloses, even if that's most of the globe" {
  clipped = clip(origin, either_way(each_way(flat_box(-180.0, -60.0, 180.0, 90.0)), [], :flat_map))
  expect fills(clipped, 97.1) and clipped.reports == [:pole_inside(:north)]
}

test "any other ring is the smaller of its two parts" {
  coast = each_way(List.filled_by(361, i => at(F64(i - 180), -60.0)))
  clipped = clip(origin, either_way(coast, [], each(none, some(:great_circle))))
  expect fills(clipped, 2.9) and clipped.reports == [:pole_inside(:south)]
}

test "a sliver is next to nothing, even if it's drawn inside out" {
  sliver = each_way(places([0.0, 50.0, 2.0, 50.0, 1.0, 50.000001, 0.0, 50.0]))
  clipped = clip(at(91.0, 0.0), either_way(sliver, [], :flat_map))
  expect percent_filled(clipped) < 0.01 and clipped.reports == []

  // As a hole, it's still a gap.
  sea = either_way(border(), [sliver], :flat_map)
  expect not covers(at(each(0.0, 91.0), 0.0), sea)
  expect covers(at(180.0, -50.0), sea)
}

test "a visible ring keeps its points in the order that they were given" {
  (island, lake) = (each_way(flat_box(1.0, 1.0, 5.0, 5.0)), each_way(flat_box(2.0, 2.0, 3.0, 3.0)))
  clipped = clip(origin, either_way(island, [lake]))
  expect clipped.rings.map(ring => ring.points)
    == [island, lake].map(ring => ring.filter_map(place => View.new(origin).project(place)))
}

// A cap around the north pole, with about this area on Earth.
fn cap(square_meters: F64) -> List<Place> {
  north_of(90.0 - (square_meters / pi).sqrt() / 111_195.0)
}

test "a ring of 100 m² encloses a pole, and one of 10 encloses nothing" {
  (square_meters, course) = (each(100.0, 10.0), each_course())
  (ring, is_nothing) = (each_way(cap(square_meters)), square_meters < 40.0)
  island = clip(at(0.0, -90.0), either_way(ring, [], course))
  expect island.rings.is_empty() and poles(island) == if is_nothing { [] } else { both_poles[..1] }

  sea = clip(at(0.0, 90.0), either_way(border(), [ring], course))
  expect poles(sea) == if is_nothing { both_poles[..] } else { both_poles[1..] }
  expect sea.reports.has(:covers_disk) == is_nothing
}

test "a hole that takes in the whole view leaves nothing, even with a slit in view" {
  (sea, around) = (each_way(north_of(-40.0)), each_way(north_of(-20.0)))
  lake = each_way(flat_box(10.0, -35.0, 20.0, -30.0))
  clipped = clip(at(0.0, 90.0), either_way(sea, [around, lake], :flat_map))
  expect fills(clipped, 0.0) and not clipped.reports.has(:covers_disk)
}

test "the horizon that a hole takes away has that hole as its source" {
  // The sea has a slit that comes into view, so its own arcs take in the horizon.
  sea = each_way(whole_map()[..4] + places([-180.0, 0.0, -30.0, 0.0, -180.0, 0.0]))
  (around, lake) =
    (each_way(flat_box(-100.0, -90.0, 100.0, 90.0)), each_way(flat_box(170.0, 0.0, 171.0, 1.0)))
  clipped = clip(origin, either_way(sea, [around, lake], :flat_map))
  expect fills(clipped, 0.0) and clipped.rings.map(ring => ring.source) == [0, 1]
}
