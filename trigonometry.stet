// The prover can't follow Stet's sine and cosine, so what the proofs need of them is checked here.
import vectors { Vec2 }
import extra/space

// A cosine and a sine.
internal type Direction = Vec2<F64>
  where it.x.abs() <= 1.0 and it.y.abs() <= 1.0 and (it.dot(it) - 1.0).abs() <= 4e-15

// It's exact at quarter turns.
internal fn direction(degrees: F64) -> Direction {
  Direction.of(space.direction_from_degrees(degrees)) else broken_trigonometry()
}

internal fn broken_trigonometry() -> never {
  panic("Stet's trigonometry keeps to its documented ranges")
}
