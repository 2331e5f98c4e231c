// Checks which part of the globe a ring means, if it may run either way.
import horizon { Polygon, View }
import ./helpers/clipped { both_poles, clip, poles }
import ./helpers/measures { fills, is_filled_at }
import ./helpers/shapes { at, each_course, each_way, either_way, flat_box, origin }

test "an island is an island either way, and floods the globe only without the choice" {
  island = flat_box(60.0, -20.0, 120.0, 20.0)
  clipped = clip(origin, either_way(each_way(island), [], :flat_map))
  expect clipped.rings.map(ring => ring.arcs.size) == [1]
  expect fills(clipped, 2.9) and clipped.reports == []

  flooded = clip(origin, Polygon.new(island.reversed(), [], :flat_map))
  expect fills(flooded, 97.1) and poles(flooded) == both_poles
}

test "a hidden island with a lake gives no rings" {
  (island, lake) = (each_way(flat_box(1.0, 1.0, 5.0, 5.0)), each_way(flat_box(2.0, 2.0, 3.0, 3.0)))
  clipped = clip(at(180.0, 0.0), either_way(island, [lake], each_course()))
  expect clipped.rings.is_empty() and clipped.reports == [:hidden(0), :hidden(1)]
}

test "a hole is taken away whichever way it runs, and is refused only for its size" {
  land = each_way(flat_box(30.0, -40.0, 150.0, 40.0))
  lake = each_way(flat_box(60.0, -20.0, 120.0, 20.0))
  clipped = clip(origin, either_way(land, [lake], :flat_map))
  expect fills(clipped, 16.1) and clipped.reports == []
  expect is_filled_at(origin, clipped, at(45.0, 0.0))
  expect not is_filled_at(origin, clipped, at(75.0, 0.0))
  expect either_way(lake, [land], each_course()) fails :hole_too_large(1)
  expect either_way(land, [each_way(land)], each_course()) succeeds
}

test "a flat-map ring is what it encloses, even if that's most of the globe" {
  clipped = clip(origin, either_way(each_way(flat_box(-180.0, -60.0, 180.0, 90.0)), [], :flat_map))
  expect fills(clipped, 97.1) and clipped.reports == [:pole_inside(:north)]
}

test "any other ring is the smaller of its two parts" {
  coast = each_way(List.filled_by(361, i => at(F64(i - 180), -60.0)))
  clipped = clip(origin, either_way(coast, [], each(none, some(:great_circle))))
  expect fills(clipped, 2.9) and clipped.reports == [:pole_inside(:south)]
}

test "a visible ring keeps its points in the order that they were given" {
  (island, lake) = (each_way(flat_box(1.0, 1.0, 5.0, 5.0)), each_way(flat_box(2.0, 2.0, 3.0, 3.0)))
  clipped = clip(origin, either_way(island, [lake]))
  expect clipped.rings.map(ring => ring.points)
    == [island, lake].map(ring => ring.filter_map(place => View.new(origin).project(place)))
}
