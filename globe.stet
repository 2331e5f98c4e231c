// Places on the globe, and the checks on what callers pass in.
import vectors
import extra/space

// A point on the unit sphere.
pub type Vector = vectors.Vec3<F64>

// A place in degrees east and north. Any finite longitude will do, so 190 is the same as -170.
pub data Place { longitude: F64, latitude: F64 }

// Why an input was refused.
pub type Problem = bad_place(Place) | bad_screen

Problem is Shown {
  fn text(self) -> Text {
    match self {
      :bad_place(place) => "{place.pair()} needs a finite longitude and a latitude from -90 to 90"
      :bad_screen => "the screen needs a finite center, a finite radius over 0 and 3 or more sides"
    }
  }
}

fn Place.pair(self) -> Text { "({@longitude}, {@latitude})" }

// Returns the cosine and sine of the longitude, and then those of the latitude. They're exact at
// quarter turns, so that 180 and -180 are one meridian, and a pole is one point.
internal fn Place.directions(self) -> (vectors.Vec2<F64>, vectors.Vec2<F64>) {
  claim succeeds == (@longitude.is_finite() and -90.0 <= @latitude <= 90.0)

  if not (@longitude.is_finite() and -90.0 <= @latitude <= 90.0) { fail Problem.bad_place(self) }
  longitude = if @longitude.abs() <= 360.0 { @longitude } else { @longitude.floor_mod(360.0) }
  (space.direction_from_degrees(longitude), space.direction_from_degrees(@latitude))
}

// The north pole is at z = 1, and longitude 0 on the equator is at x = 1.
internal fn Place.vector(self) -> Vector {
  (east, north) = @directions()
  vectors.Vec3.of(east * north.x, north.y)
}
