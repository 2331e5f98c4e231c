// Places on the globe, and the checks on what callers pass in.
import vectors { Vec2, Vec3 }
import ./trigonometry { Direction, broken_trigonometry, direction, wrapped }

// A point on the unit sphere. However it has been turned or cut, rounding has taken it no further
// from the z axis than this, which is what keeps it inside the horizon on the screen.
pub type Vector = Vec3<F64> where is_within(it, 1.1) and it.x * it.x + it.y * it.y <= 1.0 + 5e-13

internal fn is_within(point: Vec3<F64>, limit: F64) -> Bool {
  point.x.abs() <= limit and point.y.abs() <= limit and point.z.abs() <= limit
}

// A point as it was given, which has little enough rounding in it to leave room for a turn.
internal type UnitVector = Vector where (it.dot(it) - 1.0).abs() <= 2e-14

// A place in degrees east and north. Any finite longitude will do, so 190 is the same as -170.
pub data Place { longitude: F64, latitude: F64 }

internal type MapPlace = Place where it.longitude.is_finite() and it.latitude.abs() <= 90.0

// How far along an edge a point is.
internal type Share = F64 where 0.0 <= it <= 1.0

internal fn share_of(step: Int, steps: Int) -> Share {
  proved require 0 <= step <= steps and steps > 0

  F64(step) / F64(steps)
}

internal fn halfway(from: Share, to: Share) -> Share {
  claim never panics

  middle = (from + to) / 2.0
  prove 0.0 <= middle <= 1.0
  middle
}

// How many degrees data may be off the border of the flat map. That's about 5 cm on Earth.
internal const margin = 0.0000005

// Why an input was refused.
pub type Problem =
  | bad_place(Place)
  | opposite_places(Place, Place)
  | empty_ring
  | hole_too_large(Size)
  | bad_screen
  | bad_accuracy(F64)
  | too_many_points

Problem is Shown {
  fn text(self) -> Text {
    match self {
      :bad_place(place) => "{place.pair()} needs a finite longitude and a latitude from -90 to 90"
      :opposite_places(a, b) => "{a.pair()} is opposite {b.pair()}, so put a place between them"
      :empty_ring => "a ring needs at least one place"
      :hole_too_large(ring) => "ring {ring} is a hole that's larger than its polygon, or runs counterclockwise without :either_way"
      :bad_screen => "the screen needs a finite center, a finite radius over 0 and 3 or more sides"
      :bad_accuracy(accuracy) => "the accuracy is {accuracy}, but has to be from 1e-9 to 0.1"
      :too_many_points => "the shape needs more than 10 million added points at this accuracy"
    }
  }
}

// Any place that it names is one of these.
internal spec fn Problem.names_only(self, places: [Place]) -> Bool {
  match self {
    :bad_place(place) => is_among(place, places)
    :opposite_places(a, b) => is_among(a, places) and is_among(b, places)
    :empty_ring | :hole_too_large(_) | :bad_screen | :bad_accuracy(_) | :too_many_points => true
  }
}

spec fn is_among(place: Place, places: [Place]) -> Bool {
  any each in places { identical(each, place) }
}

fn Place.pair(self) -> Text { "({@longitude}, {@latitude})" }

// The margin is written out here, so that a slip in the code's constant can't change the claims.
pub spec fn Place.is_on_globe(self) -> Bool {
  @longitude.is_finite() and -90.0000005 <= @latitude <= 90.0000005
}

// Returns the cosine and sine of the longitude, and then those of the latitude. They're exact at
// quarter turns, so that 180 and -180 are one meridian, and a pole is one point.
internal fn Place.directions(self) -> (Direction, Direction) {
  claim succeeds == @is_on_globe()

  Place { longitude, latitude } = @on_map()
  (direction(within_turn(longitude)), direction(latitude))
}

// Checks a place. A latitude that's just past a pole is that pole.
internal fn Place.on_map(self) -> MapPlace {
  claim succeeds == @is_on_globe()

  if not (@longitude.is_finite() and @latitude.abs() <= 90.0 + margin) {
    fail Problem.bad_place(self)
  }

  Place { longitude: @longitude, latitude: @latitude.clamp(-90.0, 90.0) }
}

// Takes whole turns off a longitude that has more than one.
internal fn within_turn(longitude: F64) -> F64 {
  proved require longitude.is_finite()

  claim result.abs() <= 360.0

  if longitude.abs() <= 360.0 { longitude } else { wrapped(longitude, 360.0) }
}

// The north pole is at z = 1, and longitude 0 on the equator is at x = 1.
internal fn Place.vector(self) -> UnitVector {
  claim never panics except [broken_trigonometry]
  claim succeeds == @is_on_globe()

  (east, north) = @directions()
  vector_toward(east, north)
}

internal fn vector_toward(east: Direction, north: Direction) -> UnitVector {
  claim never panics

  point = Vec3.of(east * north.x, north.y)
  prove is_within(point, 1.0)
  prove (point.dot(point) - 1.0).abs() <= 2e-14
  prove point.x * point.x + point.y * point.y <= 1.0 + 5e-13
  point
}

// Every place is on the globe, and no edge joins opposite places.
internal spec fn is_path(places: [Place]) -> Bool {
  (every place in places { place.is_on_globe() })
    and every at in 1..places.size { is_edge(places[at - 1], places[at]) }
}

spec fn is_edge(from: Place, to: Place) -> Bool {
  if from.vector() returns a {
    if to.vector() returns b { not are_opposite(a, b) }
  }
}

// Returns the points of a path. Each edge is the shorter arc of a great circle.
internal fn path_through(places: [Place]) -> List<UnitVector> {
  claim succeeds == is_path(places)
  claim if fails Problem(problem) { problem.names_only(places) }
  claim if succeeds { result.size == places.size }
  claim if succeeds {
    every at in 0..places.size { identical(result[at], places[at].vector()) }
  }

  var path = List<UnitVector>()
  for at, place in places {
    path.push(place.vector())
    if at > 0 and are_opposite(path[at - 1], path[at]) {
      fail Problem.opposite_places(places[at - 1], place)
    }
  }

  path
}

// Two ways to write one place, such as -0.1 and 359.9 degrees east, may round differently.
internal fn are_same(a: Vector, b: Vector) -> Bool { (a - b).length() <= 1e-14 }

// Every great circle through a point also goes through its opposite, so an edge between them could
// be drawn anywhere. That goes for points so nearly opposite that rounding would choose the circle.
fn are_opposite(a: Vector, b: Vector) -> Bool { (a + b).length() < 1e-9 }

// Returns where the edge between two points meets the circle z = 0. It's the same whichever way the
// edge runs, so shapes that share a border leave the view at the same point.
internal fn crossing(above: Vector, below: Vector) -> Vector {
  require above.z > 0.0, not (below.z > 0.0)

  claim never panics
  claim result.z == 0.0

  if below.z == 0.0 { return below }
  share = above.z / (above.z - below.z)
  prove 0.0 <= share <= 1.0
  onto_circle(above.xy().mix(below.xy(), share))
}

fn onto_circle(on_chord: Vec2<F64>) -> Vector {
  proved require on_chord.x.abs() <= 4.0 and on_chord.y.abs() <= 4.0

  claim never panics
  claim result.z == 0.0

  // Only a chord between opposite points passes the middle. Those are refused, but any point of the
  // circle would lie on an edge between them.
  if on_chord.length_squared() < 1e-20 { return Vec3 { x: 1.0, y: 0.0, z: 0.0 } }
  unit = on_chord.normalize() else never
  Vec3.of(unit, 0.0)
}
