// Checks that `covers_disk` is never reported with an island in view, whatever the rest of its ring
// does.
import horizon { Course, Place, Polygon, Report, View, Winding }
import ./helpers { at, flat_box, places }

fn reports(center: Place, polygon: Polygon) -> List<Report> {
  horizon.clip_polygon(View.new(center), polygon).reports
}

fn closed(ring: [Place]) -> List<Place> { ring + [ring[0]] }

// An ocean with a bay that reaches up to this latitude. Its last four places are an island.
fn bay(top: F64) -> List<Place> {
  places([-180.0, -90.0, -2.5, -90.0, -2.5, top, 2.5, top, 2.5, -90.0, 180.0, -90.0])
    + places([180.0, 90.0, -180.0, 90.0])
    + places([-180.0, 45.2, -179.8, 45.2, -179.8, 45.0, -180.0, 45.0])
}

test "a bay that grazes the horizon doesn't hide an island" {
  (center, winding) = (at(180.0, 45.0), each(Winding.all))
  sea = Polygon.new(closed(bay(each(44.97, 44.98, 44.99))), [], :flat_map, winding: winding)
  expect reports(center, sea) == [:pole_inside(:north)]

  open_sea = Polygon.new(closed(bay(44.97)[..8]), [], :flat_map, winding: winding)
  expect reports(center, open_sea) == [:pole_inside(:north), :covers_disk]
}

test "a thin hole that grazes the horizon still uncovers the disk" {
  hole = closed(places([-3.0, 57.0, -3.0, 57.002, 60.0, 57.0]))
  sea = Polygon.new(flat_box(-180.0, -90.0, 180.0, 90.0), [hole], :flat_map)
  expect reports(at(180.0, each(32.96, 32.97, 32.98)), sea)
    == [:pole_inside(:north), :pole_inside(:south)]
}
