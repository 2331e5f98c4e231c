import horizon { ClippedPolygon, Course, Place, Polygon, Problem, View, Winding }
import math { pi }
import ./helpers/clipped { clip, from_north }
import ./helpers/measures { filled_area, sweeps }
import ./helpers/shapes { Longitude, Spot, at, box, flat_box, parallel, places }

fn sources(clipped: ClippedPolygon) -> List<Size> { clipped.rings.map(ring => ring.source) }

test "a hole that crosses the horizon is closed with its own entry, and stays clockwise" {
  west = F64(each(-120, 0, 60))
  clipped = from_north(box(west, west + 60.0), [box(west + 20.0, west + 40.0, 10.0).reversed()])
  expect sources(clipped) == [0, 1] and sweeps(clipped) == [[60.0], [-20.0]]
}

test "a visible hole is cut out of the disk" {
  clipped = from_north(parallel(-40.0), [parallel(60.0).reversed()])
  expect sources(clipped) == [0, 1] and filled_area(clipped).is_near(0.75 * pi, 1e-3)
}

test "a hole that takes in the whole view leaves nothing" {
  expect from_north(parallel(-40.0), [parallel(-20.0).reversed()]).rings.is_empty()
}

test "a band is the same whichever of its edges is the outer ring" {
  (south, north) = (parallel(30.0), parallel(60.0).reversed())
  clipped = each(from_north(south, [north]), from_north(north, [south]))
  expect sources(clipped) == [0, 1] and filled_area(clipped).is_near(0.5 * pi, 1e-3)
}

test "a hole that encloses nothing takes nothing away" {
  clipped = from_north(parallel(-40.0), [places([10.0, -20.0, 10.0, 50.0, 10.0, 30.0])])
  expect filled_area(clipped).is_near(pi, 1e-3)
}

test "a hole that runs the wrong way is refused" {
  lake = box(20.0, 40.0, 10.0)
  expect Polygon.new(box(0.0, 60.0), [lake.reversed(), lake]) fails :hole_too_large(2)
  expect Polygon.new(box(0.0, 60.0).reversed(), [lake]) fails :hole_too_large(1)
}

// Returns none if the polygon is accepted.
fn refusal(outer: [Place], hole: [Place], course: Course?, winding: Winding) -> Problem? {
  _ = Polygon.new(outer, [copy hole], course, winding: winding) catch problem { return problem }
  none
}

test "a refused hole's text gives both causes, and says when direction is one" {
  (lake, land) = (flat_box(60.0, -20.0, 120.0, 20.0), flat_box(30.0, -40.0, 150.0, 40.0))
  (island, pond) = (flat_box(1.0, 1.0, 5.0, 5.0), flat_box(2.0, 2.0, 3.0, 3.0))
  refused = each(
    refusal(lake, land, :flat_map, :either_way),
    refusal(island, pond, each(none, some(Course.flat_map)), :interior_on_left),
  )
  expect refused is some(problem)
    and problem == :hole_too_large(1)
    and "{problem}"
      == "ring 1 is a hole that's larger than its polygon, or runs counterclockwise without :either_way"
}

fn area_seen(view: View, outer: [Place], holes: [List<Place>] = []) -> F64 {
  filled_area(horizon.clip_polygon(view, Polygon.new(outer, holes)))
}

// All that's between two meridians, from pole to pole. At a width of 360 it's the whole globe.
fn slice(west: F64, width: F64) -> List<Place> {
  east = west + width
  places([east, -90.0, east, 0.0, east, 90.0, west, 90.0, west, 0.0, west, -90.0])
}

test "a hole of any size takes away what it would fill, if there's room for it" (
  center: Spot,
  west: Longitude,
) {
  view = View.new(center.place())
  widths = [0.0, 1.0, 90.0, 180.0, 270.0, 359.0, 360.0]
  for outer_width in widths {
    for hole_width in widths {
      (outer, lake) = (slice(F64(west), outer_width), slice(F64(west), hole_width))
      if hole_width > outer_width {
        expect Polygon.new(outer, [lake.reversed()]) fails :hole_too_large(1)
        continue
      }

      left = area_seen(view, outer) - area_seen(view, lake)
      expect area_seen(view, outer, [lake.reversed()]).is_near(left, 1e-3)
    }
  }
}

test "a hole that takes in the whole view leaves nothing, even with a slit in view" {
  sea = parallel(-40.0) + places([360.0, -40.0, 360.0, 90.0, 0.0, 90.0, 0.0, -40.0])
  clipped = from_north(sea, [parallel(-20.0).reversed()])
  expect filled_area(clipped).abs() < 1e-9 and not clipped.reports.has(:covers_disk)
}

test "the horizon that a hole takes away has that hole as its source" {
  sea = parallel(-40.0) + places([360.0, -40.0, 360.0, 90.0, 0.0, 90.0, 0.0, -40.0])
  (around, lake) = (parallel(-20.0).reversed(), places([9.0, -30.0, 20.0, -30.0, 20.0, -35.0]))
  view = View.new(at(0.0, 90.0))
  expect sources(horizon.clip_polygon(view, Polygon.new(sea, [around, lake]))) == [0, 1]
  expect sources(horizon.clip_polygon(view, Polygon.new(sea, [lake, around]))) == [0, 2]
}

test "the horizon that's added around visible holes has the outer ring as its source" {
  lakes = [parallel(80.0).reversed(), places([9.0, 30.0, 20.0, 35.0, 20.0, 30.0])]
  clipped = clip(at(0.0, 90.0), Polygon.new(parallel(-40.0), lakes))
  expect sources(clipped) == [0, 1, 2] and clipped.rings[2].points.size == 4
}
