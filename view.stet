// Turns the globe to face the viewer, and puts what can be seen on the screen.
//
// In view space, x is to the right, y is up and z is toward the viewer. So the horizon is the unit
// circle at z = 0, and the far side has z < 0.
import vectors { Vec2, vec2, vec3 }
import extra/space
import ./globe { Place, Problem, Vector }

// Rotating a place that's exactly on the horizon leaves a z of a few rounding errors, with either
// sign. A z this small is taken as 0, so that such places are all treated alike.
const horizon_thickness = 1e-14

// A point on the screen, where x grows to the right and y grows downward.
pub data Point { x: F64, y: F64 }

// Where the globe is drawn. Arcs follow a regular polygon with `sides` sides in the horizon circle.
pub data Screen { center: Point = Point { x: 0.0, y: 0.0 }, radius: F64 = 1.0, sides: u16 = 360 }

pub type View { rotation: space.Mat3<F64>, pub readonly screen: Screen } where screen.sides >= 3

// Returns the view from straight above `center`, with north at the top.
pub fn View.new(center: Place, screen: Screen = Screen {}) -> View fails Problem {
  if not screen.is_usable() { fail Problem.bad_screen }
  (east, north) = center.directions()

  // The spin brings the center's meridian to the bottom, and the tilt lifts the center to z = 1.
  spin = rotation_about(vec3(0.0, 0.0, 1.0), vec2(-east.y, -east.x))
  tilt = rotation_about(vec3(1.0, 0.0, 0.0), vec2(north.y, -north.x))
  View { rotation: tilt.times(spin), screen }
}

fn rotation_about(axis: Vector, cos_sin: Vec2<F64>) -> space.Mat3<F64> {
  space.Mat3.from_axis_cos_sin(axis, cos_sin) else panic("a coordinate axis has a length of 1")
}

// The size of the numbers that screen coordinates are rounded to.
fn Screen.extent(self) -> F64 { @radius + @center.x.abs() + @center.y.abs() }

// Outside these bounds, coordinates would overflow or lose their digits.
fn Screen.is_usable(self) -> Bool {
  @radius >= F64.smallest_normal() and (2.0 * @extent()).is_finite() and @sides >= 3
}

// How far outside the horizon circle a point may be, in screen units.
pub fn View.tolerance(self) -> F64 { 1e-12 * @screen.extent() }

// Whether a point is on or inside the horizon circle, within the tolerance.
pub fn View.contains(self, point: Point) -> Bool {
  reach = @screen.radius + @tolerance()
  x = (point.x - @screen.center.x) / reach
  y = (point.y - @screen.center.y) / reach
  x * x + y * y <= 1.0
}

pub spec fn View.contains_all(self, points: [Point]) -> Bool {
  every point in points { @contains(point) }
}

// Returns where a place is drawn, or none if it's behind the horizon.
pub fn View.project(self, place: Place) -> Point? fails Problem {
  seen = @rotate(place.vector())
  if seen.z >= 0.0 { @to_screen(seen) } else { none }
}

// Takes a point of the globe to view space.
internal fn View.rotate(self, point: Vector) -> Vector {
  seen = @rotation.apply(point)
  if seen.z.abs() <= horizon_thickness { vec3(seen.x, seen.y, 0.0) } else { seen }
}

// Takes a point in view space to the screen. Every point that a caller gets comes from here.
internal fn View.to_screen(self, seen: Vector) -> Point {
  claim @contains(result) and identical(result, @scaled(seen))

  point = @scaled(seen)
  if not @contains(point) { panic("a point on the globe is drawn inside the horizon") }
  point
}

internal fn View.scaled(self, seen: Vector) -> Point {
  Point {
    x: @screen.center.x + @screen.radius * seen.x,
    y: @screen.center.y - @screen.radius * seen.y,
  }
}
