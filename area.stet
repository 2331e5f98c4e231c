// Measures the area to the left of a closed path on the unit sphere.
part proofs/area

import math { tau }
import vectors { vec2 }
import ./globe { Vector, crossing }
import ./trigonometry { angle_of, wrapped }

internal const whole_globe = 2.0 * tau

// The half of the globe that a view shows.
internal const whole_disk = whole_globe / 2.0

// These bounds refuse no input. They follow from a list holding at most 2^48 points, and show the
// prover that areas are finite, and that a count of globes fits in an Int.
//
// An edge adds at most 32 to the area of a path, and at most 2e-4 to its rounding.
internal const max_area = 1e16
internal const max_error = 1e12

// A ring is drawn around the globe at most once for each of its points. That's far enough below
// `max_area` for a polygon to add or take away a few globes.
internal const max_path_area = 4e15

// This is more than fit in the difference between two areas.
internal const max_globes = 1 << 52
internal type Globes = Int where -max_globes <= it <= max_globes

// Returns the area to the left of a closed path, give or take some whole globes.
//
// The circle z = 0 cuts that area in two. Each half is a fan of triangles about the middle of its
// own hemisphere, where they're well conditioned, and of sectors that stand on arcs of the circle.
// An arc runs from where the path goes down to where it comes up, and its two sectors have twice
// its angle as their area. Angles are taken from -pi to pi, so the answer is short by a whole globe
// for each arc that passes the angle pi. That's how the clipper learns whether one does.
internal fn unwrapped_area(path: [Vector]) -> F64 {
  claim result.abs() <= max_area

  var total = 0.0
  for at in 1..path.size {
    // Each edge adds at most a globe and a half, so the number of globes fits in an Int.
    invariant is_small_sum(total, at)

    (from, to) = (path[at - 1], path[at])
    area = match (from.z > 0.0, to.z > 0.0) {
      (true, true) => triangle(from, to)
      (false, false) => -triangle(from, to)
      (true, false) => area_going_down(from, to)
      (false, true) => -area_going_down(to, from)
    }

    proof sum_stays_small(total, area, at)
    total += area
  }

  total
}

// Returns the area between the point z = 1 and a path that never goes below z = 0. It's negative if
// the path runs clockwise. Such a path has no arcs, even where it touches the circle.
internal fn uncut_area(path: [Vector]) -> F64 {
  claim result.abs() <= max_area

  var total = 0.0
  for at in 1..path.size {
    area = triangle(path[at - 1], path[at])
    proof sum_stays_small(total, area, at)
    total += area
  }

  total
}

fn area_going_down(above: Vector, below: Vector) -> F64 {
  require above.z > 0.0, not (below.z > 0.0)

  claim result.abs() <= 19.0

  middle = crossing(above, below)
  triangle(above, middle) - triangle(middle, below) - 2.0 * angle_of(middle.xy())
}

// Returns the area between an edge and the middle of its hemisphere. It's positive if the edge goes
// counterclockwise about the z axis.
fn triangle(a: Vector, b: Vector) -> F64 {
  claim result.abs() <= tau

  divisor = (1.0 + a.z.abs()) * (1.0 + b.z.abs()) + a.xy().dot(b.xy())
  2.0 * angle_of(vec2(divisor, a.xy().cross(b.xy())))
}

// Returns the number of whole globes that's nearest to an area.
internal fn count_globes(area: F64) -> Globes {
  proved require area.abs() <= 2.0 * max_area

  (area / whole_globe).round().to_int(-max_globes, max_globes) else never
}

// How far rounding may put off the area of a path. If an edge's ends are nearly opposite, a slight
// move of either one swings it a long way, by the tangent of half its length.
internal fn area_error(path: [Vector]) -> F64 {
  claim 0.0 < result <= max_error

  var swing = 0.0
  for at in 1..path.size {
    // This is the bound on each tangent, with room for the sum's rounding.
    invariant 0.0 <= swing <= 1e10 * F64(at)

    swing += tangent_of_half(path[at - 1], path[at])
  }

  1e-12 + rounding_of_sum(path.size) + 2e-14 * swing
}

// How far rounding may put off a sum of this many small areas.
internal fn rounding_of_sum(count: Size) -> F64 { 1e-15 * F64(count) }

// Ends that are opposite have been refused, and the tiny term only shows that to the prover.
fn tangent_of_half(from: Vector, to: Vector) -> F64 {
  claim 0.0 <= result <= 9e9

  ((to - from).length_squared() / ((to + from).length_squared() + 1e-18)).sqrt()
}

// Returns the area to the left of a closed path. A path that encloses nothing has both nothing and
// everything to its left, and rounding mustn't choose between them, so it gets an area near 0.
internal fn area_to_left(path: [Vector], error: F64) -> F64 {
  proved require 0.0 < error <= max_error

  claim -error <= result <= whole_globe

  wrapped(unwrapped_area(path) + error, whole_globe) - error
}
