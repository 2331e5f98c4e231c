// Checks that a flat-map ring is what it encloses on the map, however wide or thin it is.
import horizon { Polygon }
import math { pi }
import ./helpers/clipped { both_poles, clip, covers, poles }
import ./helpers/measures { filled_area, fills, fills_by_area, percent_filled, winding_at }
import ./helpers/shapes {
  at, border, each_way, either_way, flat_box, flat_polygon, origin, places, sliver,
}

test "the tropics are a band around the globe, whether or not they're given closed" {
  tropics = flat_polygon(flat_box(-180.0, -23.5, 180.0, 23.5))
  clipped = clip(origin, tropics)
  expect clipped.rings.map(ring => ring.arcs.size) == [2] and clipped.reports == []
  expect fills_by_area(clipped, 49.4) and fills_by_area(clip(at(0.0, 90.0), tropics), 15.9)

  unclosed =
    clip(origin, flat_polygon(places([180.0, -23.5, 180.0, 23.5, -180.0, 23.5, -180.0, -23.5])))
  expect fills_by_area(unclosed, 49.4) and unclosed.reports == [:never_came_back(0)]
}

test "a cap, a time zone and a box of more than half a turn are what they enclose" {
  cap = clip(at(0.0, 90.0), flat_polygon(flat_box(-180.0, 66.5, 180.0, 90.0)))
  expect fills_by_area(cap, 15.9) and cap.reports == [:pole_inside(:north)]
  zone = clip(origin, flat_polygon(flat_box(-7.5, -90.0, 7.5, 90.0)))
  expect fills_by_area(zone, 13.1) and zone.reports == []

  wide = flat_polygon(flat_box(-100.0, -30.0, 100.0, 30.0))
  (front, back) = (clip(origin, wide), clip(at(180.0, 0.0), wide))
  expect fills_by_area(front, 60.9) and front.reports == []
  expect fills_by_area(back, 0.9) and back.rings.size == 2 and back.reports == []
}

test "a box across the 180th meridian goes by its longitudes as written, unlike a great circle's" {
  center = at(180.0, -17.0)
  (jumping, running_on) =
    (flat_box(177.0, -19.0, -178.0, -16.0), flat_box(177.0, -19.0, 182.0, -16.0))
  flooded = clip(center, flat_polygon(jumping))
  expect fills(flooded, 96.8) and flooded.reports == both_poles

  polygon =
    each(flat_polygon(running_on), Polygon.new(each(jumping, running_on), [], :great_circle))
  island = clip(center, polygon)
  expect percent_filled(island).round_to(1) == 0.1 and island.reports == []
}

test "a sliver is next to nothing at any accuracy, and the rest of the globe if it's reversed" {
  (ring, accuracy) = (sliver(each(50.002, 50.000001)), each(0.1, 0.001, 1e-6))
  center = each(at(0.0, 50.0), at(1.0, -40.0), at(91.0, 0.0))
  thin = clip(center, flat_polygon(ring, [], accuracy))
  expect filled_area(thin).abs() < 1e-4 * pi and poles(thin) == []
  rest = clip(center, flat_polygon(ring.reversed(), [], accuracy))
  expect fills_by_area(rest, 100.0) and poles(rest) == both_poles
}

test "with :either_way, a sliver is next to nothing, even if it's drawn inside out" {
  thin = each_way(sliver(50.000001) + [at(0.0, 50.0)])
  clipped = clip(at(91.0, 0.0), either_way(thin, [], :flat_map))
  expect percent_filled(clipped) < 0.01 and clipped.reports == []

  // As a hole, it's still a gap.
  sea = either_way(border(), [thin], :flat_map)
  expect not covers(at(each(0.0, 91.0), 0.0), sea)
  expect covers(at(180.0, -50.0), sea)
}

test "a thin spiral isn't the whole globe, even if its sides are drawn globes apart" {
  // One side is a single edge, and the other has a place every ten degrees.
  fine = List.filled_by(3601, i => at(10.0 * F64(i), 30.0 + F64(i) / 180.0))
  ring = fine + [at(36000.0, 50.001), at(0.0, 30.001)]
  center = at(0.0, each(-90.0, 0.0))
  below = at(1.0, -20.0)
  expect winding_at(center, clip(center, flat_polygon(ring, [], 0.1)), below) == 0
  expect winding_at(center, clip(center, flat_polygon(ring.reversed(), [], 0.1)), below) == 1
}

test "a box that's more than a turn wide fills what it encloses, by the nonzero rule" {
  (east, south) = (each(400.0, 700.0, 1000.0), each(-90.0, -30.0))
  center = each(origin, at(-20.0, 10.0), at(-10.0, -50.0))
  clipped = clip(center, flat_polygon(flat_box(0.0, south, east, 90.0)))
  expect winding_at(center, clipped, at(each(-50.0, -10.0, 10.0), 0.0)) > 0
  expect (winding_at(center, clipped, at(-10.0, -60.0)) > 0) == (south == -90.0)
}

test "a box that runs along the poles for any number of turns is drawn with few points" {
  east = each(1e9, 1e100, F64.max_value())
  center = each(origin, at(100.0, 30.0))
  clipped = clip(center, flat_polygon(flat_box(each(10.0, -east), -90.0, east, 90.0)))
  expect clipped.rings.sum(ring => ring.points.size) < 5000 and poles(clipped) == both_poles
  expect winding_at(center, clipped, at(each(15.0, 80.0), 0.0)) > 0
}
