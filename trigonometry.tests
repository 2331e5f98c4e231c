// These checks are all that the proofs take on trust, so they're tried far and wide.

test "a direction passes its check at every corner of a horizon" {
  sides = each(3, 360, 65521, 65535)
  for index in 0..sides {
    degrees = 360.0 * F64(index) / F64(sides)
    found = direction(degrees)
    expect (found.dot(found) - 1.0).abs() <= 1e-15
  }
}

test "any finite angle wraps, and has a direction that passes its check" (bits: u64) {
  degrees = F64.from_bits(bits)
  if not degrees.is_finite() { return }
  left = wrapped(degrees, 360.0)
  for found in [direction(left), direction(-left)] {
    expect (found.dot(found) - 1.0).abs() <= 1e-15
  }
}

test "any finite offset has an angle that passes its check" (x: F64, y: F64) {
  offset = Vec2 { x, y }
  if offset.is_finite() { expect angle_of(offset).abs() <= pi }
}

test "angles pass their checks at the very ends of their ranges" {
  expect angle_of(Vec2 { x: -1.0, y: each(0.0, 5e-324) }) == pi
  expect angle_of(Vec2 { x: -1.0, y: each(-0.0, -5e-324) }) == -pi
  expect wrapped(-5e-324, 360.0) == 0.0
}
