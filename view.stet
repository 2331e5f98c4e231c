// Turns the globe to face the viewer, and puts what can be seen on the screen.
//
// In view space, x is to the right, y is up and z is toward the viewer. So the horizon is the unit
// circle at z = 0, and the far side has z < 0.
part proofs/view

import vectors { Vec3, vec3 }
import extra/space
import ./globe { Place, Problem, UnitVector, Vector, is_within }
import ./trigonometry { Direction, broken_trigonometry }

// Rotating a place that's exactly on the horizon leaves a z of a few rounding errors, with either
// sign. A z this small is taken as 0, so that such places are all treated alike.
const horizon_thickness = 1e-14

// A point on the screen, where x grows to the right and y grows downward.
pub data Point { x: F64, y: F64 }

// Where the globe is drawn. Arcs follow a regular polygon with `sides` sides in the horizon circle.
pub data Screen { center: Point = Point { x: 0.0, y: 0.0 }, radius: F64 = 1.0, sides: u16 = 360 }

pub type View { rotation: space.Mat3<F64>, pub readonly screen: Screen } where screen.sides >= 3
  claim keeps_lengths(@rotation)

// The columns have a length of 1 and are at right angles, apart from rounding.
spec fn keeps_lengths(rotation: space.Mat3<F64>) -> Bool {
  opaque

  space.Mat3 { x, y, z } = rotation
  is_within(x, 1.0)
    and is_within(y, 1.0)
    and is_within(z, 1.0)
    and (x.dot(x) - 1.0).abs() <= 2e-14
    and x.dot(y).abs() <= 2e-14
    and (y.dot(y) - 1.0).abs() <= 2e-14
    and y.dot(z).abs() <= 2e-14
    and (z.dot(z) - 1.0).abs() <= 2e-14
    and z.dot(x).abs() <= 2e-14
}

// Returns the view from straight above `center`, with north at the top.
pub fn View.new(center: Place, screen: Screen = Screen {}) -> View fails Problem {
  claim never panics except [broken_trigonometry]
  claim succeeds == (center.is_on_globe() and screen.is_usable())
  claim if succeeds { identical(result.screen, screen) }

  if not screen.is_usable() { fail Problem.bad_screen }
  (east, north) = center.directions()
  View { rotation: rotation_to(east, north), screen }
}

// The rows are the directions on the globe that come to point right, up and toward the viewer.
fn rotation_to(east: Direction, north: Direction) -> space.Mat3<F64> {
  claim keeps_lengths(result)

  right = vec3(-east.y, east.x, 0.0)
  up = vec3(-north.y * east.x, -north.y * east.y, north.x)
  toward = vec3(north.x * east.x, north.x * east.y, north.y)
  space.Mat3 { x: right, y: up, z: toward }.transpose()
}

// The size of the numbers that screen coordinates are rounded to.
fn Screen.extent(self) -> F64 { @radius + @center.x.abs() + @center.y.abs() }

// Outside these bounds, coordinates would overflow or lose their digits.
fn Screen.is_usable(self) -> Bool {
  claim if result { @sides >= 3 }

  @radius >= F64.smallest_normal() and (2.0 * @extent()).is_finite() and @sides >= 3
}

// How far outside the horizon circle a point may be, in screen units.
pub fn View.tolerance(self) -> F64 { 1e-12 * @screen.extent() }

// Whether a point is on or inside the horizon circle, within the tolerance.
pub fn View.contains(self, point: Point) -> Bool {
  reach = @screen.radius + @tolerance()
  x = (point.x - @screen.center.x) / reach
  y = (point.y - @screen.center.y) / reach
  x * x + y * y <= 1.0
}

pub spec fn View.contains_all(self, points: [Point]) -> Bool {
  every point in points { @contains(point) }
}

// Returns where a place is drawn, or none if it's behind the horizon.
pub fn View.project(self, place: Place) -> Point? fails Problem {
  claim never panics except [broken_trigonometry, View.check_on_extreme_screen]
  claim succeeds == place.is_on_globe()
  claim if succeeds and result is some(point) { @contains(point) }

  seen = @rotate(place.vector())
  if seen.z >= 0.0 { @to_screen(seen) } else { none }
}

// The point of the globe that's in the middle of the view.
internal fn View.center(self) -> Vec3<F64> { vec3(@rotation.x.z, @rotation.y.z, @rotation.z.z) }

// Takes a point of the globe to view space.
internal fn View.rotate(self, point: UnitVector) -> Vector {
  claim never panics

  seen = @rotation.apply(point)
  proof turn_keeps_length(@rotation, point)
  if seen.z.abs() <= horizon_thickness { vec3(seen.x, seen.y, 0.0) } else { seen }
}

// Takes a point in view space to the screen. Every point that a caller gets comes from here.
internal fn View.to_screen(self, seen: Vector) -> Point {
  claim @contains(result) and identical(result, @scaled(seen))
  claim not result.x.is_nan() and not result.y.is_nan()

  if @screen.is_ordinary() {
    proof stays_inside(self, seen)
  } else {
    @check_on_extreme_screen(seen)
  }

  @scaled(seen)
}

// The prover only follows rounding in numbers up to 1e60, so other screens have each point checked.
fn Screen.is_ordinary(self) -> Bool { @radius >= 1e-25 and @extent() <= 1e25 }

internal fn View.check_on_extreme_screen(self, seen: Vector) {
  // This may panic, so it has to be kept to the screens that README.md names.
  proved require not (@screen.radius >= 1e-25
    and @screen.radius + @screen.center.x.abs() + @screen.center.y.abs() <= 1e25)

  claim @contains(@scaled(seen))

  if not @contains(@scaled(seen)) { panic("a point on the globe is drawn inside the horizon") }
}

internal fn View.scaled(self, seen: Vector) -> Point {
  Point {
    x: @screen.center.x + @screen.radius * seen.x,
    y: @screen.center.y - @screen.radius * seen.y,
  }
}
