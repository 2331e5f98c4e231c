// Measures the area to the left of a closed path on the unit sphere.
import math { tau }
import extra/space
import ./globe { Vector, crossing }

internal const whole_globe = 2.0 * tau

// Each edge adds at most a few globes to an area, and a list holds at most 2^48 of them.
const max_globes = 1 << 52
internal type Globes = Int where -max_globes <= it <= max_globes

// Returns the area to the left of a closed path, give or take some whole globes.
//
// The circle z = 0 cuts that area in two. Each half is a fan of triangles about the middle of its
// own hemisphere, where they're well conditioned, and of sectors that stand on arcs of the circle.
// An arc runs from where the path goes down to where it comes up, and its two sectors have twice
// its angle as their area. Angles are taken from -pi to pi, so the answer is short by a whole globe
// for each arc that passes the angle pi. That's how the clipper learns whether one does.
internal fn unwrapped_area(path: [Vector]) -> F64 {
  var total = 0.0
  for at in 1..path.size {
    (from, to) = (path[at - 1], path[at])
    total += match (from.z > 0.0, to.z > 0.0) {
      (true, true) => triangle(from, to)
      (false, false) => -triangle(from, to)
      (true, false) => area_going_down(from, to)
      (false, true) => -area_going_down(to, from)
    }
  }

  total
}

// Returns the area between the point z = 1 and a path that never goes below z = 0. It's negative if
// the path runs clockwise. Such a path has no arcs, even where it touches the circle.
internal fn uncut_area(path: [Vector]) -> F64 {
  var total = 0.0
  for at in 1..path.size { total += triangle(path[at - 1], path[at]) }
  total
}

fn area_going_down(above: Vector, below: Vector) -> F64 {
  require above.z > 0.0, not (below.z > 0.0)

  middle = crossing(above, below)
  triangle(above, middle) - triangle(middle, below) - 2.0 * space.angle_of(middle.xy())
}

// Returns the area between an edge and the middle of its hemisphere. It's positive if the edge goes
// counterclockwise about the z axis.
fn triangle(a: Vector, b: Vector) -> F64 {
  2.0 * a.xy().cross(b.xy()).atan2((1.0 + a.z.abs()) * (1.0 + b.z.abs()) + a.xy().dot(b.xy()))
}

// Returns the number of whole globes that's nearest to an area.
internal fn count_globes(area: F64) -> Globes {
  (area / whole_globe).round().to_int(-max_globes, max_globes)
    else panic("each edge adds at most a few globes")
}

// How far rounding may put off the area of a path. If an edge's ends are nearly opposite, a slight
// move of either one swings it a long way, by the tangent of half its length.
internal fn area_error(path: [Vector]) -> F64 {
  var swing = 0.0
  for at in 1..path.size {
    (from, to) = (path[at - 1], path[at])
    swing += ((to - from).length_squared() / (to + from).length_squared()).sqrt()
  }

  1e-12 + 1e-15 * F64(path.size) + 2e-14 * swing
}

// Returns the area to the left of a closed path. A path that encloses nothing has both nothing and
// everything to its left, and rounding mustn't choose between them, so it gets an area near 0.
internal fn area_to_left(path: [Vector], error: F64) -> F64 {
  (unwrapped_area(path) + error).floor_mod(whole_globe) - error
}
