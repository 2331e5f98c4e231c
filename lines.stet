// Breaks lines where they cross the horizon.
import ./globe { Place, Problem, UnitVector, crossing }
import ./trigonometry { broken_trigonometry }
import ./view as viewing { Point, View }

// A line that has been checked, and can be clipped to any number of views.
pub type Line { path: List<UnitVector> }

pub fn Line.new(places: [Place]) -> Line fails Problem {
  claim never panics except [broken_trigonometry]

  Line { path: globe.path_through(places) }
}

internal fn clip(view: View, line: Line) -> List<List<Point>> {
  claim every part in result { part.size >= 2 and view.contains_all(part) }

  path = line.path.map(point => view.rotate(point))
  var parts = List<List<Point>>(), part = List<Point>()
  for at, point in path {
    if point.z < 0.0 { continue }
    has_hidden_before = at > 0 and path[at - 1].z < 0.0
    has_hidden_after = at + 1 < path.size and path[at + 1].z < 0.0

    // A point that's on the horizon is its own crossing.
    is_inside = point.z > 0.0
    if is_inside and has_hidden_before { part.push(view.to_screen(crossing(point, path[at - 1]))) }
    part.push(view.to_screen(point))
    if is_inside and has_hidden_after { part.push(view.to_screen(crossing(point, path[at + 1]))) }

    if has_hidden_after or at + 1 == path.size {
      finished = replace(edit part, [])
      if finished.size >= 2 { parts.push(finished) }
    }
  }

  parts
}
