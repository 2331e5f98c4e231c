// Draws output rings on the screen. A ring that has left the view is held inside an OpenExit, and
// the only way to get it back is to close the gap with an arc to an entry.
import math { tau }
import vectors { Vec3 }
import ./globe { Vector }
import ./pairing { Sweep }
import ./stretch { Crossing, Stretch, count_if_entry, count_if_exit }
import ./trigonometry { Angle, angle_of, direction }
import ./view as viewing { Point, View }

// A part of a ring that runs along the horizon. `exit` and `entry` are the positions of its ends in
// the ring's points. `sweep` is its angle in radians, and is positive if it looks counterclockwise.
pub data Arc { exit: Size, entry: Size, sweep: F64 }

internal spec fn is_closed(points: [Point]) -> Bool {
  points.size >= 2 and points[points.size - 1] == points[0]
}

// Each arc goes from one of the points to a later one.
internal spec fn has_arcs_within(points: [Point], arcs: [Arc]) -> Bool {
  every arc in arcs { arc.exit < arc.entry < points.size }
}

// How many arcs begin at this exit, or end at this entry.
internal spec fn count_arc_ends(points: [Point], arcs: [Arc], wanted: Crossing) -> Int {
  arcs.sum(arc => count_ends(points, arc, wanted))
}

internal spec fn count_ends(points: [Point], arc: Arc, wanted: Crossing) -> Int {
  if not (arc.exit < arc.entry < points.size) { return 0 }
  count_if_exit(points[arc.exit], wanted) + count_if_entry(points[arc.entry], wanted)
}

// A ring that's being drawn.
internal type Outline { internal readonly points: List<Point>, internal readonly arcs: List<Arc> }
  where points.size > 0

// An outline whose last point is an exit, at this angle around the horizon.
internal unique type OpenExit { outline: Outline, angle: Angle } must finish

internal fn Outline.new(view: View, entry: Vector) -> Outline {
  Outline { points: [view.to_screen(entry)], arcs: [] }
}

internal spec fn Outline.last(self) -> Point { @points[@points.size - 1] }

// The outline has grown from an earlier one, and has gained no points outside the horizon.
spec fn Outline.continues(self, view: View, earlier: Outline) -> Bool {
  @points.size > earlier.points.size
    and (every at in 0..earlier.points.size { identical(@points[at], earlier.points[at]) })
    and every at in earlier.points.size..@points.size { view.contains(@points[at]) }
}

// Goes on from a stretch's entry, where the outline now ends, to its exit.
internal fn Outline.follow(take self, view: View, stretch: Stretch) -> OpenExit {
  claim result.outline.continues(view, old self) and identical(result.outline.arcs, (old self).arcs)
  claim identical(result.outline.last(), view.scaled(stretch.exit))

  var outline = self
  outline.points.append(stretch.points.map(point => view.to_screen(point)))
  outline.points.push(view.to_screen(stretch.exit))
  OpenExit { outline, angle: angle_of(stretch.exit.xy()) }
}

// Goes along the horizon to an entry that's `sweep` radians away.
internal fn OpenExit.close(take self, view: View, entry: Vector, sweep: Sweep) -> Outline {
  spec before = (old self).outline

  claim result.continues(view, before) and identical(result.last(), view.scaled(entry))
  claim result.arcs.size == before.arcs.size + 1
    and identical(result.arcs[..before.arcs.size], before.arcs)
  claim result.arcs[before.arcs.size].exit == before.points.size - 1
    and result.arcs[before.arcs.size].entry == result.points.size - 1

  OpenExit { outline: open, angle } = take self
  var outline = open
  exit = outline.points.size - 1
  outline.points.append(corners_between(view, angle, angle + sweep))
  outline.points.push(view.to_screen(entry))
  outline.arcs.push(Arc { exit, entry: outline.points.size - 1, sweep })
  outline
}

// Returns the whole horizon as a closed ring, counterclockwise.
internal fn whole_horizon(view: View) -> List<Point> {
  claim is_closed(result) and view.contains_all(result)

  start = corner(view, 0)
  [start] + corners(view, 1, Int(view.screen.sides)) + [start]
}

// Returns the corners of the horizon's polygon that lie between two angles. All arcs use the same
// corners, so two that overlap lie exactly on one another.
fn corners_between(view: View, from: Angle, to: F64) -> List<Point> {
  proved require to.is_finite()

  claim view.contains_all(result)

  // An arc that reached this limit would have far more corners than fit in memory.
  limit = 1 << 62
  side = tau / F64(view.screen.sides)
  first = (min(from, to) / side).floor().to_int_clamped(-limit, limit)
  end = (max(from, to) / side).ceil().to_int_clamped(-limit, limit)
  between = corners(view, first + 1, end)
  if from <= to { between } else { between.reversed() }
}

fn corners(view: View, first: Int, end: Int) -> List<Point> {
  claim view.contains_all(result)

  var points = List<Point>()
  for index in first..end { points.push(corner(view, index)) }
  points
}

fn corner(view: View, index: Int) -> Point {
  claim view.contains(result)

  sides = Int(view.screen.sides)
  degrees = 360.0 * F64(index.floor_mod(sides)) / F64(sides)
  view.to_screen(Vec3.of(direction(degrees), 0.0))
}
