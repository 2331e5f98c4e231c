// Checks what a hole takes away, which holes there's room for, and the source of each ring.
import horizon { ClippedPolygon, Course, Place, Polygon, Problem, View, Winding }
import math { pi }
import ./helpers/clipped { clip, from_north }
import ./helpers/measures { filled_area, fills, sweeps }
import ./helpers/shapes {
  Longitude, Spot, at, box, each_way, either_way, flat_box, flat_polygon, north_of, origin,
  parallel, places, sliver, whole_map,
}

fn sources(clipped: ClippedPolygon) -> List<Size> { clipped.rings.map(ring => ring.source) }

test "a hole that crosses the horizon is closed with its own entry, and stays clockwise" {
  west = F64(each(-120, 0, 60))
  clipped = from_north(box(west, west + 60.0), [box(west + 20.0, west + 40.0, 10.0).reversed()])
  expect sources(clipped) == [0, 1] and sweeps(clipped) == [[60.0], [-20.0]]
}

test "a visible hole is cut out of the disk" {
  clipped = from_north(parallel(-40.0), [parallel(60.0).reversed()])
  expect sources(clipped) == [0, 1] and filled_area(clipped).is_near(0.75 * pi, 1e-3)
}

test "a hole that takes in the whole view leaves nothing" {
  expect from_north(parallel(-40.0), [parallel(-20.0).reversed()]).rings.is_empty()
}

test "a band is the same whichever of its edges is the outer ring" {
  (south, north) = (parallel(30.0), parallel(60.0).reversed())
  clipped = each(from_north(south, [north]), from_north(north, [south]))
  expect sources(clipped) == [0, 1] and filled_area(clipped).is_near(0.5 * pi, 1e-3)
}

test "a hole that encloses nothing takes nothing away" {
  clipped = from_north(parallel(-40.0), [places([10.0, -20.0, 10.0, 50.0, 10.0, 30.0])])
  expect filled_area(clipped).is_near(pi, 1e-3)
}

test "a hole that runs the wrong way is refused" {
  lake = box(20.0, 40.0, 10.0)
  expect Polygon.new(box(0.0, 60.0), [lake.reversed(), lake]) fails :hole_too_large(2)
  expect Polygon.new(box(0.0, 60.0).reversed(), [lake]) fails :hole_too_large(1)
}

test "a hole may be as large as its polygon, and no larger" {
  west = F64(each(0..36)) * 10.1
  land = box(west, west + 60.0)
  expect filled_area(clip(at(west, 0.0), Polygon.new(land, [land.reversed()]))).abs() < 1e-9
  expect Polygon.new(land, [box(west, west + 60.000001).reversed()]) fails :hole_too_large(1)
}

test "a hole is too large just if its true area is" {
  (thin, thinner, accuracy) = (sliver(50.002), sliver(50.001), each(0.1, 1e-6))
  expect Polygon.new(thin, [thinner.reversed()], :flat_map, accuracy) succeeds
  expect flat_polygon(thinner, [thin.reversed()], accuracy) fails :hole_too_large(1)
  expect flat_polygon(thin, [thinner], accuracy) fails :hole_too_large(1)
  expect flat_polygon(thin, [flat_box(180.0, -89.99999, -180.0, 89.99999)]) fails :hole_too_large(1)
}

// Returns none if the polygon is accepted.
fn refusal(outer: [Place], hole: [Place], course: Course?, winding: Winding) -> Problem? {
  _ = Polygon.new(outer, [copy hole], course, winding: winding) catch problem { return problem }
  none
}

test "a refused hole's text gives both causes, and says when direction is one" {
  (lake, land) = (flat_box(60.0, -20.0, 120.0, 20.0), flat_box(30.0, -40.0, 150.0, 40.0))
  (island, pond) = (flat_box(1.0, 1.0, 5.0, 5.0), flat_box(2.0, 2.0, 3.0, 3.0))
  refused = each(
    refusal(lake, land, :flat_map, :either_way),
    refusal(island, pond, each(none, some(Course.flat_map)), :interior_on_left),
  )
  expect refused is some(problem)
    and problem == :hole_too_large(1)
    and "{problem}"
      == "ring 1 is a hole that's larger than its polygon, or runs counterclockwise without :either_way"
}

fn area_seen(view: View, outer: [Place], holes: [List<Place>] = []) -> F64 {
  filled_area(horizon.clip_polygon(view, Polygon.new(outer, holes)))
}

// All that's between two meridians, from pole to pole. At a width of 360 it's the whole globe.
fn slice(west: F64, width: F64) -> List<Place> {
  east = west + width
  places([east, -90.0, east, 0.0, east, 90.0, west, 90.0, west, 0.0, west, -90.0])
}

test "a hole of any size takes away what it would fill, if there's room for it" (
  center: Spot,
  west: Longitude,
) {
  view = View.new(center.place())
  widths = [0.0, 1.0, 90.0, 180.0, 270.0, 359.0, 360.0]
  for outer_width in widths {
    for hole_width in widths {
      (outer, lake) = (slice(F64(west), outer_width), slice(F64(west), hole_width))
      if hole_width > outer_width {
        expect Polygon.new(outer, [lake.reversed()]) fails :hole_too_large(1)
        continue
      }

      left = area_seen(view, outer) - area_seen(view, lake)
      expect area_seen(view, outer, [lake.reversed()]).is_near(left, 1e-3)
    }
  }
}

test "a hole that takes in the whole view leaves nothing, even with a slit in view" {
  sea = parallel(-40.0) + places([360.0, -40.0, 360.0, 90.0, 0.0, 90.0, 0.0, -40.0])
  clipped = from_north(sea, [parallel(-20.0).reversed()])
  expect filled_area(clipped).abs() < 1e-9 and not clipped.reports.has(:covers_disk)
}

test "with :either_way, a hole that takes in the whole view leaves nothing, even with a slit in view" {
  (sea, around) = (each_way(north_of(-40.0)), each_way(north_of(-20.0)))
  lake = each_way(flat_box(10.0, -35.0, 20.0, -30.0))
  clipped = clip(at(0.0, 90.0), either_way(sea, [around, lake], :flat_map))
  expect fills(clipped, 0.0) and not clipped.reports.has(:covers_disk)
}

test "the horizon that a hole takes away has that hole as its source" {
  sea = parallel(-40.0) + places([360.0, -40.0, 360.0, 90.0, 0.0, 90.0, 0.0, -40.0])
  (around, lake) = (parallel(-20.0).reversed(), places([9.0, -30.0, 20.0, -30.0, 20.0, -35.0]))
  view = View.new(at(0.0, 90.0))
  expect sources(horizon.clip_polygon(view, Polygon.new(sea, [around, lake]))) == [0, 1]
  expect sources(horizon.clip_polygon(view, Polygon.new(sea, [lake, around]))) == [0, 2]
}

test "with :either_way, the horizon that a hole takes away has that hole as its source" {
  // The sea has a slit that comes into view, so its own arcs take in the horizon.
  sea = each_way(whole_map()[..4] + places([-180.0, 0.0, -30.0, 0.0, -180.0, 0.0]))
  (around, lake) =
    (each_way(flat_box(-100.0, -90.0, 100.0, 90.0)), each_way(flat_box(170.0, 0.0, 171.0, 1.0)))
  clipped = clip(origin, either_way(sea, [around, lake], :flat_map))
  expect fills(clipped, 0.0) and clipped.rings.map(ring => ring.source) == [0, 1]
}

test "the horizon that's added around visible holes has the outer ring as its source" {
  lakes = [parallel(80.0).reversed(), places([9.0, 30.0, 20.0, 35.0, 20.0, 30.0])]
  clipped = clip(at(0.0, 90.0), Polygon.new(parallel(-40.0), lakes))
  expect sources(clipped) == [0, 1, 2] and clipped.rings[2].points.size == 4
}
