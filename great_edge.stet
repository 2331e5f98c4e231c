// Follows the shorter arc of a great circle between two places.
import vectors { Vec3, vec2 }
import ./globe { Place, UnitVector, vector_toward }
import ./trigonometry { Angle, angle_of, direction }

// The arc reaches `half_angle` radians to each side of `middle`, and heads `along` there. It's held
// the same way whichever end came first, so that it gives exactly the same points.
internal type GreatEdge {
  middle: Vec3<F64>,
  along: Vec3<F64>,
  half_angle: Angle,
  internal readonly is_reversed: Bool,
}

internal fn GreatEdge.new(from: Place, to: Place) -> GreatEdge {
  // The ends are compared as points, since 180 and -180 are one meridian.
  (a, b) = (from.vector(), to.vector())
  is_reversed = (b.x, b.y, b.z) < (a.x, a.y, a.z)
  (sum, chord) = (a + b, if is_reversed { a - b } else { b - a })
  GreatEdge {
    middle: sum.normalize_or_zero(),
    along: chord.normalize_or_zero(),
    half_angle: angle_of(vec2(sum.length(), chord.length())),
    is_reversed,
  }
}

// The furthest that a straight line between the ends can be from the course, in radii.
internal fn GreatEdge.sag(self) -> F64 { @half_angle * @half_angle / 2.0 }

// Returns the point that's this share of the way along.
internal fn GreatEdge.point(self, share: F64) -> UnitVector {
  turn = direction((@half_angle * (2.0 * share - 1.0)).to_degrees())
  toward = @middle * turn.x + @along * turn.y

  // If the ends are nearly opposite, `toward` is in their plane but isn't quite on the globe.
  longitude = angle_of(toward.xy()).to_degrees()
  latitude = angle_of(vec2(toward.xy().length(), toward.z)).to_degrees()
  vector_toward(direction(longitude), direction(latitude))
}
