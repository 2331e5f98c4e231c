// A model of an edge's true course, without any of the package's own geometry.
import horizon { Course, Place, Point }
import vectors { Vec3, vec3 }
import ./measures { textbook }
import ./shapes { at }

pub type Vector = Vec3<F64>

// A place as it's seen from a center: where it is on the screen, and how far in front of the
// horizon.
pub fn seen_from(center: Place, place: Place) -> Vector {
  (x, y, height) = textbook(center, place)
  vec3(x, y, height)
}

pub data Edge { from: Place, to: Place, course: Course }

// Returns the point that's this share of the way along.
pub fn Edge.seen(self, center: Place, share: F64) -> Vector {
  if @course == :flat_map {
    (east, north) = (@to.longitude - @from.longitude, @to.latitude - @from.latitude)
    return seen_from(center, at(@from.longitude + east * share, @from.latitude + north * share))
  }

  (a, b) = (seen_from(center, @from), seen_from(center, @to))
  angle = a.cross(b).length().atan2(a.dot(b))
  if angle < 1e-12 { return a }
  (a * ((1.0 - share) * angle).sin() + b * (share * angle).sin()) / angle.sin()
}

// Returns the ends of this many even steps.
pub fn Edge.walk(self, center: Place, steps: Int) -> List<Vector> {
  List.filled_by(steps + 1, i => @seen(center, F64(i) / F64(steps)))
}

// How far the course strays from straight lines, if it's drawn in this many even steps.
pub fn Edge.stray(self, steps: Int) -> F64 {
  fine = @walk(at(0.0, 0.0), 7 * steps)
  var most = 0.0
  for i in 0..7 * steps {
    most = max(most, distance_to_stroke(fine[i], fine[i / 7 * 7], fine[i / 7 * 7 + 7]))
  }

  most
}

fn distance_to_stroke(point: Vector, a: Vector, b: Vector) -> F64 {
  length = (b - a).length_squared()
  share = if length == 0.0 { 0.0 } else { ((point - a).dot(b - a) / length).clamp(0.0, 1.0) }
  (point - a.mix(b, share)).length()
}

// Whether a point is within `reach` of a path of straight lines.
pub fn is_beside(point: Vector, path: [Vector], reach: F64) -> Bool {
  for i in 1..path.size {
    if distance_to_stroke(point, path[i - 1], path[i]) <= reach { return true }
  }

  false
}

pub fn on_screen(points: [Point]) -> List<Vector> { points.map(each => vec3(each.x, each.y, 0.0)) }

pub fn flattened(point: Vector) -> Vector { vec3(point.x, point.y, 0.0) }

// Whether all the wanted points are there in order, with or without others between them.
pub fn has_in_order(points: [Point], wanted: [Point]) -> Bool {
  var found = 0
  for point in points {
    if wanted.get(found) == point { found += 1 }
  }

  found == wanted.size
}
