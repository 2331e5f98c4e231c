// Breaks lines where they cross the horizon.
part proofs/lines

import ./course as courses { Course, checked_accuracy, default_accuracy, full_budget }
import ./globe { Place, Problem, UnitVector, Vector, crossing }
import ./trigonometry { broken_trigonometry }
import ./view as viewing { Point, View }

// A line that has been checked, and can be clipped to any number of views.
pub type Line { path: List<UnitVector> }

// With a course, points are added so that each edge is drawn within `accuracy` radii of it. Without
// one, an edge is drawn straight.
pub fn Line.new(places: [Place], course: Course? = none, accuracy: F64 = default_accuracy) -> Line
    fails Problem {
  claim never panics except [broken_trigonometry]
  claim if course is none {
    succeeds == (globe.is_path(places) and 1e-9 <= accuracy <= 0.1)
  }

  claim if succeeds and course is none { result.path.size == places.size }
  claim if succeeds and course is none {
    every at in 0..places.size {
      if places[at].vector() returns point { identical(result.path[at], point) }
    }
  }

  claim if course is some(chosen) {
    succeeds
      == (1e-9 <= accuracy <= 0.1
        and courses.is_course(places, chosen)
        and courses.total_added(places, chosen, accuracy) <= 10_000_000)
  }

  claim if succeeds and course is some(chosen) {
    courses.passes_through(result.path, places, chosen, accuracy)
  }

  // Whatever is added, a caller's memory is safe, and a refusal is about what they gave.
  claim if succeeds { result.path.size <= places.size + 10_000_000 }
  claim if fails Problem(problem) { problem.names_only(places) }

  within = checked_accuracy(accuracy)
  chosen = course else return Line { path: globe.path_through(places) }
  _ = courses.spend(full_budget, places, chosen, within)
  Line { path: courses.path_along(places, chosen, within) }
}

// The line's points in view space.
spec fn rotated(view: View, line: Line) -> [Vector] { line.path.map(point => view.rotate(point)) }

spec fn is_visible(path: [Vector], at: Int) -> Bool { 0 <= at < path.size and path[at].z >= 0.0 }

// A part for each run of visible points, in order, unless the run has no length to draw.
pub spec fn visible_parts(view: View, line: Line) -> [[Point]] {
  parts_up_to(view, rotated(view, line), line.path.size)
}

spec fn parts_up_to(view: View, path: [Vector], end: Int) -> [[Point]] {
  if end <= 0 { return [] }
  earlier = parts_up_to(view, path, end - 1)
  if is_visible(path, end - 1) and not is_visible(path, end) {
    part = run_up_to(view, path, end) + crossing_on(view, path, end - 1, end)
    if part.size >= 2 { return earlier + [part] }
  }

  earlier
}

// The run of visible points that stops before `end`, from where it came over the horizon.
spec fn run_up_to(view: View, path: [Vector], end: Int) -> [Point] {
  if not is_visible(path, end - 1) { return [] }
  run_up_to(view, path, end - 1)
    + crossing_on(view, path, end - 1, end - 2)
    + [view.scaled(path[end - 1])]
}

// Where the edge between two points is cut, if one is in front of the horizon and the other behind.
spec fn crossing_on(view: View, path: [Vector], front: Int, back: Int) -> [Point] {
  if 0 <= front < path.size
      and 0 <= back < path.size
      and path[front].z > 0.0
      and path[back].z < 0.0 {
    [view.scaled(crossing(path[front], path[back]))]
  } else {
    []
  }
}

// The strokes that a pen makes when it draws these parts.
pub spec fn strokes(parts: [[Point]]) -> [(Point, Point)] {
  parts.flat_map(part => strokes_of(part))
}

spec fn strokes_of(part: [Point]) -> [(Point, Point)] {
  if part.size < 2 { return [] }
  strokes_of(part[..part.size - 1]) + [(part[part.size - 2], part[part.size - 1])]
}

// A stroke for the visible piece of each edge, so none is lost and none goes across the far side.
pub spec fn visible_edges(view: View, line: Line) -> [(Point, Point)] {
  edges_up_to(view, rotated(view, line), line.path.size)
}

spec fn edges_up_to(view: View, path: [Vector], end: Int) -> [(Point, Point)] {
  if end < 2 { return [] }
  earlier = edges_up_to(view, path, end - 1)
  if end > path.size { return earlier }
  (from, to) = (path[end - 2], path[end - 1])
  if from.z >= 0.0 and to.z >= 0.0 {
    earlier + [(view.scaled(from), view.scaled(to))]
  } else if from.z > 0.0 {
    earlier + [(view.scaled(from), view.scaled(crossing(from, to)))]
  } else if to.z > 0.0 {
    earlier + [(view.scaled(crossing(to, from)), view.scaled(to))]
  } else {
    earlier
  }
}

internal fn clip(view: View, line: Line) -> List<List<Point>> {
  claim identical(result, visible_parts(view, line))
  claim identical(strokes(result), visible_edges(view, line)) by {
    parts_draw_edges(view, rotated(view, line), line.path.size)
  }

  claim every part in result { part.size >= 2 and view.contains_all(part) }

  path = line.path.map(point => view.rotate(point))
  prove identical(path, rotated(view, line))
  var parts = List<List<Point>>(), part = List<Point>()
  for at, point in path {
    // These two keep the proof that every point is inside the horizon quick.
    invariant view.contains_all(part)
    invariant every each in parts { each.size >= 2 and view.contains_all(each) }

    invariant identical(parts, parts_up_to(view, path, at))
    invariant identical(part, if is_visible(path, at) { run_up_to(view, path, at) } else { [] })

    if point.z < 0.0 { continue }
    has_hidden_before = at > 0 and path[at - 1].z < 0.0
    has_hidden_after = at + 1 < path.size and path[at + 1].z < 0.0

    // A point that's on the horizon is its own crossing.
    is_inside = point.z > 0.0
    if is_inside and has_hidden_before { part.push(view.to_screen(crossing(point, path[at - 1]))) }
    part.push(view.to_screen(point))
    if is_inside and has_hidden_after { part.push(view.to_screen(crossing(point, path[at + 1]))) }

    if has_hidden_after or at + 1 == path.size {
      finished = replace(edit part, [])
      if finished.size >= 2 { parts.push(finished) }
    }
  }

  parts
}
