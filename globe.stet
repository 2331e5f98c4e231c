// Places on the globe, and the checks on what callers pass in.
import vectors
import extra/space

// A point on the unit sphere.
pub type Vector = vectors.Vec3<F64>

// A place in degrees east and north. Any finite longitude will do, so 190 is the same as -170.
pub data Place { longitude: F64, latitude: F64 }

// Why an input was refused.
pub type Problem =
  | bad_place(Place)
  | opposite_places(Place, Place)
  | empty_ring
  | hole_too_large(Size)
  | bad_screen

Problem is Shown {
  fn text(self) -> Text {
    match self {
      :bad_place(place) => "{place.pair()} needs a finite longitude and a latitude from -90 to 90"
      :opposite_places(a, b) => "{a.pair()} is opposite {b.pair()}, so put a place between them"
      :empty_ring => "a ring needs at least one place"
      :hole_too_large(ring) => "ring {ring} is a hole that's too large, or isn't clockwise"
      :bad_screen => "the screen needs a finite center, a finite radius over 0 and 3 or more sides"
    }
  }
}

fn Place.pair(self) -> Text { "({@longitude}, {@latitude})" }

// Returns the cosine and sine of the longitude, and then those of the latitude. They're exact at
// quarter turns, so that 180 and -180 are one meridian, and a pole is one point.
internal fn Place.directions(self) -> (vectors.Vec2<F64>, vectors.Vec2<F64>) {
  claim succeeds == (@longitude.is_finite() and -90.0 <= @latitude <= 90.0)

  if not (@longitude.is_finite() and -90.0 <= @latitude <= 90.0) { fail Problem.bad_place(self) }
  longitude = if @longitude.abs() <= 360.0 { @longitude } else { @longitude.floor_mod(360.0) }
  (space.direction_from_degrees(longitude), space.direction_from_degrees(@latitude))
}

// The north pole is at z = 1, and longitude 0 on the equator is at x = 1.
internal fn Place.vector(self) -> Vector {
  (east, north) = @directions()
  vectors.Vec3.of(east * north.x, north.y)
}

// Returns the points of a path. Each edge is the shorter arc of a great circle.
internal fn path_through(places: [Place]) -> List<Vector> {
  claim if succeeds { result.size == places.size }
  claim if succeeds {
    every at in 0..places.size { identical(result[at], places[at].vector()) }
  }

  var path = List<Vector>()
  for at, place in places {
    path.push(place.vector())
    if at > 0 and are_opposite(path[at - 1], path[at]) {
      fail Problem.opposite_places(places[at - 1], place)
    }
  }

  path
}

// Every great circle through a point also goes through its opposite, so an edge between them could
// be drawn anywhere. That goes for points so nearly opposite that rounding would choose the circle.
fn are_opposite(a: Vector, b: Vector) -> Bool { (a + b).length() < 1e-9 }

// Returns where the edge between two points meets the circle z = 0. It's the same whichever way the
// edge runs, so shapes that share a border leave the view at the same point.
internal fn crossing(above: Vector, below: Vector) -> Vector {
  require above.z > 0.0, not (below.z > 0.0)

  if below.z == 0.0 { return below }
  on_chord = above.xy().mix(below.xy(), above.z / (above.z - below.z))
  vectors.Vec3.of(on_chord.normalize() else panic("an edge's ends aren't opposite"), 0.0)
}
