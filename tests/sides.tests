// Checks that a ring which reaches both sides of the map goes by its exact sides, for every course
// and winding.
import horizon { ClippedPolygon, Course, Place, Polygon, Report, View, Winding }
import ./helpers { at, flat_box, ocean, percent_filled }

const both_poles: List<Report> = [:pole_inside(:north), :pole_inside(:south)]

fn clip(center: Place, polygon: Polygon) -> ClippedPolygon {
  horizon.clip_polygon(View.new(center), polygon)
}

fn fills(clipped: ClippedPolygon, percent: F64) -> Bool {
  percent_filled(clipped).is_near(percent, 0.3)
}

fn each_east() -> F64 { each(180.0, 180.0000004, 179.9999996) }

fn each_way(ring: [Place]) -> List<Place> { each(copy ring, ring.reversed()) }

test "an ocean that stops short of a pole fills the disk, and has room for an island" {
  (sea, course) = (ocean(-89.999, each_east()), each(none, some(Course.great_circle)))
  open = clip(at(20.0, 20.0), Polygon.new(sea, [], course))
  expect fills(open, 100.0) and open.reports == [:pole_inside(:north), :covers_disk]

  island = flat_box(10.0, 10.0, 30.0, 30.0).reversed()
  clipped = clip(at(20.0, 20.0), Polygon.new(sea, [island], course))
  expect fills(clipped, 96.4) and clipped.reports == [:pole_inside(:north)]
}

test "an ocean that stops a meter short of a pole is the whole globe, if it may run either way" {
  (sea, island) =
    (each_way(ocean(-89.99999, each_east())), each_way(flat_box(10.0, 10.0, 30.0, 30.0)))
  clipped = clip(at(20.0, 20.0), Polygon.new(sea, [island], :great_circle, winding: :either_way))
  expect fills(clipped, 96.4) and clipped.reports == both_poles
}
