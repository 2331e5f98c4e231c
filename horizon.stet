// Clips lines and polygons to the visible half of a globe, in orthographic view.

pub module

// A panic would stop the caller's renderer, so every index, sum and `require` has to be proved.
must only panic explicitly
must terminate

import ./clipping
import ./course
import ./globe
import ./lines
import ./outline
import ./poles
import ./polygons
import ./reports
import ./trigonometry { broken_trigonometry }
import ./view as viewing
import ./winding

pub type Place = globe.Place
pub type Problem = globe.Problem
pub type Course = course.Course
pub type Winding = winding.Winding
pub type Point = viewing.Point
pub type Screen = viewing.Screen
pub type View = viewing.View
pub type Line = lines.Line
pub type Polygon = polygons.Polygon
pub type ClippedPolygon = polygons.ClippedPolygon
pub type ClippedRing = clipping.ClippedRing
pub type Arc = outline.Arc
pub type Report = reports.Report
pub type Pole = poles.Pole

// Returns the visible parts of a line, in order. Each has at least two points.
pub fn clip_line(view: View, line: Line) -> List<List<Point>> {
  claim never panics except [View.check_on_extreme_screen]
  claim identical(result, lines.visible_parts(view, line))
  claim identical(lines.strokes(result), lines.visible_edges(view, line))
  claim every part in result { part.size >= 2 and view.contains_all(part) }

  lines.clip(view, line)
}

// Returns closed rings that, filled as one path, cover the visible part of a polygon. If its rings
// may run either way, that's by the even-odd rule.
pub fn clip_polygon(view: View, polygon: Polygon) -> ClippedPolygon {
  claim never panics except [broken_trigonometry, View.check_on_extreme_screen]
  claim every ring in result.rings { ring.is_closed() and view.contains_all(ring.points) }
  claim polygons.closes_every_exit(view, polygon, result.rings)
  claim polygons.uses_each_crossing_once(view, polygon, result.rings)
  claim every ring in result.rings { ring.has_arcs_within() }
  claim polygons.keeps_visible_rings(view, polygon, result.rings)
  claim polygons.has_right_sources(view, polygon, result.rings)
  claim polygons.has_right_reports(view, polygon, result.reports)

  polygons.clip(view, polygon)
}
