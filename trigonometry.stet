// The prover can't follow Stet's sine, cosine, arctangent and remainder, so what the proofs need of
// them is checked here. Their arguments are proved to be in range, so only a bug in Stet can fail a
// check.
import math { pi }
import vectors { Vec2 }
import extra/space

// A cosine and a sine.
internal type Direction = Vec2<F64>
  where it.x.abs() <= 1.0 and it.y.abs() <= 1.0 and (it.dot(it) - 1.0).abs() <= 4e-15

internal type Angle = F64 where -pi <= it <= pi

// It's exact at quarter turns.
internal fn direction(degrees: F64) -> Direction {
  proved require degrees.abs() <= 360.0

  Direction.of(space.direction_from_degrees(degrees)) else broken_trigonometry()
}

// Returns the angle from the x axis.
internal fn angle_of(offset: Vec2<F64>) -> Angle {
  proved require offset.is_finite()

  Angle.of(space.angle_of(offset)) else broken_trigonometry()
}

// Takes whole turns off an angle.
internal fn wrapped(angle: F64, turn: F64) -> F64 {
  proved require angle.is_finite() and 1.0 <= turn <= 360.0

  claim 0.0 <= result < turn

  left = angle.floor_mod(turn)
  if 0.0 <= left < turn { left } else { broken_trigonometry() }
}

internal fn broken_trigonometry() -> never {
  panic("Stet's trigonometry keeps to its documented ranges")
}
