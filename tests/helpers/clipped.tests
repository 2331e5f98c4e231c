// Clips shapes to the default screen, and reads the reports.
import horizon { ClippedPolygon, Course, Line, Place, Point, Polygon, Report, View, Winding }
import ./rules { expect_closed_and_inside }
import ./shapes { at, origin }

pub const both_poles: List<Report> = [:pole_inside(:north), :pole_inside(:south)]

// It also checks the rules that hold for any polygon.
pub fn clip(center: Place, polygon: Polygon) -> ClippedPolygon {
  clipped = horizon.clip_polygon(View.new(center), polygon)
  expect_closed_and_inside(clipped)
  clipped
}

// From above the north pole, the horizon is the equator and longitudes are angles around it.
pub fn from_north(outer: [Place], holes: [List<Place>] = []) -> ClippedPolygon {
  clip(at(0.0, 90.0), Polygon.new(outer, holes))
}

pub fn clip_line(
  center: Place,
  path: [Place],
  course: Course? = none,
  accuracy: F64 = 0.001,
) -> List<List<Point>> {
  horizon.clip_line(View.new(center), Line.new(path, course, accuracy))
}

pub fn reports(center: Place, polygon: Polygon) -> List<Report> { clip(center, polygon).reports }

pub fn covers(center: Place, polygon: Polygon) -> Bool {
  reports(center, polygon).has(:covers_disk)
}

pub fn poles(clipped: ClippedPolygon) -> List<Report> {
  clipped.reports.filter(report => report is :pole_inside(_))
}

pub fn poles_inside(
  outer: [Place],
  holes: [List<Place>] = [],
  choice: Winding = :interior_on_left,
) -> List<Report> {
  poles(clip(origin, Polygon.new(outer, holes, winding: choice)))
}
