// Draws output rings on the screen. A ring that has left the view is held inside an OpenExit, and
// the only way to get it back is to close the gap with an arc to an entry.
import math { tau }
import vectors { Vec3 }
import extra/space
import ./globe { Vector }
import ./stretch { Stretch }
import ./view as viewing { Point, View }

// A part of a ring that runs along the horizon. `exit` and `entry` are the positions of its ends in
// the ring's points. `sweep` is its angle in radians, and is positive if it looks counterclockwise.
pub data Arc { exit: Size, entry: Size, sweep: F64 }

// A ring that's being drawn.
internal type Outline { internal readonly points: List<Point>, internal readonly arcs: List<Arc> }

// An outline whose last point is an exit, at this angle around the horizon.
internal unique type OpenExit { outline: Outline, angle: F64 } must finish

internal fn Outline.new(view: View, entry: Vector) -> Outline {
  Outline { points: [view.to_screen(entry)], arcs: [] }
}

// Goes on from a stretch's entry, where the outline now ends, to its exit.
internal fn Outline.follow(take self, view: View, stretch: Stretch) -> OpenExit {
  var outline = self
  for point in stretch.points { outline.points.push(view.to_screen(point)) }
  outline.points.push(view.to_screen(stretch.exit))
  OpenExit { outline, angle: space.angle_of(stretch.exit.xy()) }
}

// Goes along the horizon to an entry that's `sweep` radians away.
internal fn OpenExit.close(take self, view: View, entry: Vector, sweep: F64) -> Outline {
  OpenExit { outline: open, angle } = take self
  var outline = open
  exit = outline.points.size - 1
  outline.points.append(corners_between(view, angle, angle + sweep))
  outline.points.push(view.to_screen(entry))
  outline.arcs.push(Arc { exit, entry: outline.points.size - 1, sweep })
  outline
}

// Returns the whole horizon as a closed ring, counterclockwise.
internal fn whole_horizon(view: View) -> List<Point> {
  corners(view, 0, Int(view.screen.sides)) + [corner(view, 0)]
}

// Returns the corners of the horizon's polygon that lie between two angles. All arcs use the same
// corners, so two that overlap lie exactly on one another.
fn corners_between(view: View, from: F64, to: F64) -> List<Point> {
  side = tau / F64(view.screen.sides)
  first = (min(from, to) / side).floor().to_int() else panic("an arc's angle is finite")
  end = (max(from, to) / side).ceil().to_int() else panic("an arc's angle is finite")
  between = corners(view, first + 1, end)
  if from <= to { between } else { between.reversed() }
}

fn corners(view: View, first: Int, end: Int) -> List<Point> {
  var points = List<Point>()
  for index in first..end { points.push(corner(view, index)) }
  points
}

fn corner(view: View, index: Int) -> Point {
  sides = Int(view.screen.sides)
  degrees = 360.0 * F64(index.floor_mod(sides)) / F64(sides)
  view.to_screen(Vec3.of(space.direction_from_degrees(degrees), 0.0))
}
