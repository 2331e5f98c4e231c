// Checks that a ring is closed along the horizon, so that just its visible interior is filled.
import horizon { Polygon, Screen, View }
import math { pi }
import ./helpers/clipped { clip, from_north }
import ./helpers/measures { filled_area, is_at, sweeps }
import ./helpers/shapes { Spot, at, box, parallel, places }

test "a visible ring comes back with the same points in the same order" {
  view = View.new(at(10.0, 50.0), Screen { radius: 300.0 })
  ring = places([0.0, 40.0, 20.0, 40.0, 20.0, 40.0, 100.0, 0.0, 0.0, 60.0, 0.0, 40.0])
  given = each(ring, copy ring[..5])
  clipped = horizon.clip_polygon(view, Polygon.new(given))
  expect sweeps(clipped) == [[]]
  expect clipped.rings[0].points.map(point => some(point)) == ring.map(place => view.project(place))
}

test "a ring that leaves the view is closed along the horizon" {
  view = View.new(at(0.0, 90.0), Screen { sides: 12 })
  ring = horizon.clip_polygon(view, Polygon.new(box(0.0, 45.0))).rings[0]
  (half, far) = (0.5.sqrt(), 0.75.sqrt())
  expected = [(half, half), (far * half, far * half), (0.0, far), (0.0, 1.0), (0.5, far)]
  expect ring.points.size == 6 and ring.points[5] == ring.points[0]
  for i, (x, y) in expected { expect is_at(ring.points[i], x, y) }
  expect ring.arcs.map(arc => (arc.exit, arc.entry)) == [(3, 5)]
}

test "the arc keeps the interior on the left, even if that's the long way around" {
  west = F64(each(-180, -110, -90, -45, 0, 90, 170))
  expect sweeps(from_north(box(west, west + 20.0))) == [[20.0]]
  expect sweeps(from_north(box(west, west + 20.0).reversed())) == [[340.0]]
}

test "a U gives two rings if just its tips show, and one if just its base does" {
  outside = places([0.0, 20.0, 0.0, -30.0, 30.0, -30.0, 30.0, 20.0])
  inside = places([20.0, 20.0, 20.0, -10.0, 10.0, -10.0, 10.0, 20.0])
  expect sweeps(from_north(outside + inside)) == [[10.0], [10.0]]
  from_south = clip(at(0.0, -90.0), Polygon.new(outside + inside))
  expect sweeps(from_south) == [[10.0, 10.0]]
}

test "a hidden ring gives nothing, or the whole disk if it's around the viewer's side" {
  expect from_north(parallel(-40.0).reversed()).rings.is_empty()
  disk = from_north(parallel(-40.0))
  expect disk.rings.size == 1 and filled_area(disk).is_near(pi, 1e-3)
}

test "a visible ring whose interior is outside it is cut out of the disk" {
  clipped = from_north(parallel(60.0).reversed())
  expect clipped.rings.size == 2 and filled_area(clipped).is_near(0.75 * pi, 1e-3)
}

test "a ring that's all on the horizon gives the disk or nothing" {
  equator = places([0.0, 0.0, 120.0, 0.0, 240.0, 0.0])
  expect filled_area(from_north(equator)).is_near(pi, 1e-3)
  expect from_north(equator.reversed()).rings.is_empty()
}

test "a ring that touches the horizon from behind gives nothing" {
  expect from_north(places([0.0, 0.0, -20.0, -30.0, 20.0, -30.0])).rings.is_empty()
  expect from_north(places([40.0, 0.0, 0.0, 0.0, 20.0, -30.0])).rings.is_empty()
}

test "a spike that barely crosses the horizon doesn't flood the disk" {
  longitude = F64(each(0..36)) * 10.0
  tip = at(longitude, each(1e-11, 1e-12))
  spike = [tip, at(longitude - 1e-4, -30.0), at(longitude + 1e-4, -30.0)]
  expect sweeps(from_north(spike)) == [[0.0]]
  expect sweeps(from_north(spike.reversed())) == [[360.0]]
}

test "a visible ring with an edge on the horizon is filled on the right side, wherever that edge is" {
  west = F64(each(0..12)) * 30.0
  wedge = places([0.0, 90.0, west - 15.0, 0.0, west + 15.0, 0.0])
  expect filled_area(from_north(wedge)).is_near(0.25, 1e-9)
  expect filled_area(from_north(wedge.reversed())).is_near(pi - 0.25, 1e-3)
}

test "a ring whose edges are nearly half a turn long is filled on the right side" (center: Spot) {
  // A thin lens along the meridian 0, whose west side is one edge.
  lens = Polygon.new(places([0.0, 89.99999, 0.0, -89.99999, 0.001, 0.0]))
  clipped = clip(center.place(), lens)
  expect not clipped.reports.has(:covers_disk) and clipped.rings.size <= 1
  expect clipped.rings.all(ring => ring.arcs.all(arc => -1e-9 < arc.sweep < 3.15))
}

test "the horizon has as many sides as the screen asks for" {
  sides: u16 = each(3, 7, 65535)
  view = View.new(at(0.0, 90.0), Screen { sides })
  clipped = horizon.clip_polygon(view, Polygon.new(parallel(-40.0)))
  expect clipped.rings.map(ring => ring.points.size) == [Int(sides) + 1]
  expect filled_area(clipped).is_near(F64(sides) / 2.0 * (2.0 * pi / F64(sides)).sin(), 1e-9)
}
