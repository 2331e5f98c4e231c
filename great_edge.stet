// Follows the shorter arc of a great circle between two places.
import vectors { Vec3, vec2 }
import ./globe { Share, UnitVector, is_within, vector_toward }
import ./trigonometry { Angle, Direction, angle_of, broken_trigonometry, direction }

// The arc reaches `half_angle` radians to each side of `middle`, and heads `along` there. It's held
// the same way whichever end came first, so that it gives exactly the same points.
internal type GreatEdge {
  middle: Vec3<F64>,
  along: Vec3<F64>,
  half_angle: Angle,
  internal readonly is_reversed: Bool,
} where is_within(middle, 20.0) and is_within(along, 20.0)

internal fn GreatEdge.new(from: UnitVector, to: UnitVector) -> GreatEdge {
  claim never panics except [broken_trigonometry]

  // The ends are compared as points, since 180 and -180 are one meridian.
  is_reversed = (to.x, to.y, to.z) < (from.x, from.y, from.z)
  (start, end) = if is_reversed { (to, from) } else { (from, to) }
  (sum, chord) = (start + end, end - start)
  prove is_within(sum, 2.3) and is_within(chord, 2.3)
  prove 0.0 <= sum.length() <= 5.0 and 0.0 <= chord.length() <= 5.0

  // Only the direction of a point matters, so these two just need equal lengths.
  GreatEdge {
    middle: sum * chord.length(),
    along: chord * sum.length(),
    half_angle: angle_of(vec2(sum.length(), chord.length())),
    is_reversed,
  }
}

// The furthest that a straight line between the ends can be from the course, in radii.
internal fn GreatEdge.sag(self) -> F64 { @half_angle * @half_angle / 2.0 }

// Returns the point that's this share of the way along.
internal fn GreatEdge.point(self, share: Share) -> UnitVector {
  claim never panics except [broken_trigonometry]

  turn = direction((@half_angle * (2.0 * share - 1.0)).to_degrees())
  toward = combined(@middle, @along, turn)
  longitude = angle_of(toward.xy()).to_degrees()
  latitude = angle_of(vec2(toward.xy().length(), toward.z)).to_degrees()
  vector_toward(direction(longitude), direction(latitude))
}

fn combined(a: Vec3<F64>, b: Vec3<F64>, shares: Direction) -> Vec3<F64> {
  proved require is_within(a, 20.0) and is_within(b, 20.0)

  claim is_within(result, 50.0)

  a * shares.x + b * shares.y
}
