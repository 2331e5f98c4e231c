// Finds the poles that a polygon surrounds.
import vectors { vec3 }
import ./area { whole_globe }
import ./globe { Vector }
import ./ring { Ring }

pub type Pole = north | south

// A pole is inside if the polygon takes up the full turn around it. So a wedge with its tip there
// doesn't count, but a cap with a slit that runs to it does, which is how maps store Antarctica.
internal fn is_inside(pole: Pole, rings: [Ring]) -> Bool {
  claim never panics

  var share = 0.0
  for ring in rings { share += share_of_turn(pole, ring) }
  share > 1.0 - 1e-6
}

// Returns how much of the turn around a pole is in a ring's interior, which is negative for a hole.
// A fan of triangles from the other pole measures the ring's area, but is short by that much of the
// globe.
fn share_of_turn(pole: Pole, ring: Ring) -> F64 {
  var fan = 0.0
  for at in 1..ring.path.size {
    fan += triangle_from_north(
      with_south_at(pole, ring.path[at - 1]),
      with_south_at(pole, ring.path[at]),
    )
  }

  (ring.area - fan) / whole_globe
}

// Turns the globe over if that's needed to put the pole at the bottom.
fn with_south_at(pole: Pole, point: Vector) -> Vector {
  match pole {
    :south => point
    :north => vec3(point.x, -point.y, -point.z)
  }
}

// An edge that touches the south pole runs along meridians, so it sweeps no area.
fn triangle_from_north(a: Vector, b: Vector) -> F64 {
  (cross, dot) = (a.xy().cross(b.xy()), a.xy().dot(b.xy()))
  divisor = height_above_south(a) * height_above_south(b) + dot
  touches_south = divisor <= 0.0 and cross.abs() <= 1e-12 * dot.abs()
  if touches_south { 0.0 } else { 2.0 * cross.atan2(divisor) }
}

// This is 1 + z. Near the south pole that sum would lose its digits, so it's found from x and y.
fn height_above_south(point: Vector) -> F64 {
  if point.z >= 0.0 { 1.0 + point.z } else { point.xy().length_squared() / (1.0 - point.z) }
}
