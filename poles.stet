// Finds the poles that a polygon surrounds.
import vectors { vec3 }
import ./area { whole_globe }
import ./globe { UnitVector, Vector, margin }
import ./ring { Ring }

pub type Pole = north | south

// A corner that leaves out less than this share of the turn counts as a slit.
internal const slit_width = 1e-6

// A pole is inside if the polygon takes up the full turn around it. So a wedge with its tip there
// doesn't count, but a cap with a slit that runs to it does, which is how maps store Antarctica.
internal fn is_inside(pole: Pole, rings: [Ring]) -> Bool {
  claim never panics

  var share = 0.0
  for ring in rings { share += share_of_turn(pole, ring) }
  share > 1.0 - slit_width
}

// Returns how much of the turn around a pole is in a ring's interior, which is negative for a hole.
fn share_of_turn(pole: Pole, ring: Ring) -> F64 {
  if ring.border.has_both_poles { return ring.added_area() / whole_globe }
  match ring.contour.shape {
    :same_as_path => share_by_fan(pole, ring, ring.contour.path)
    :great_circles(corners) => share_by_fan(pole, ring, corners)
    // The second term is `globes_off_map`, but for rounding. The exact count would change the poles
    // of a ring that's billions of turns wide, or that's right at the width of a slit.
    :flat_map(flat) => ring.signed(flat.share_of_turn(pole) + (ring.area - flat.area) / whole_globe)
  }
}

// A fan of triangles from the other pole measures the ring's area, but is short by that share of
// the globe.
fn share_by_fan(pole: Pole, ring: Ring, corners: [UnitVector]) -> F64 {
  var area = ring.area, fan = 0.0
  for at in 1..corners.size {
    (from, to) = (with_south_at(pole, corners[at - 1]), with_south_at(pole, corners[at]))
    if is_at_south(from) or is_at_south(to) {
      area -= sliver_to_south(from, to)
    } else {
      fan += triangle_from_north(from, to)
    }
  }

  // Moving a corner to the pole can turn a very thin ring inside out, so that it seems to add the
  // angle that it leaves out.
  share = ring.signed(area - fan) / whole_globe
  most = if ring.added_area() > 0.0 { 1.0 } else { 0.0 }
  is_inside_out = ring.signed(area) > most * whole_globe + ring.contour.area_error
  if is_inside_out { most - (share - most).abs() } else { share }
}

// Turns the globe over if that's needed to put the pole at the bottom.
fn with_south_at(pole: Pole, point: Vector) -> Vector {
  match pole {
    :south => point
    :north => turned_over(point)
  }
}

fn turned_over(point: Vector) -> Vector { vec3(point.x, -point.y, -point.z) }

// A point that's within the margin of a pole counts as being on it, as in `pole_under`.
fn is_at_south(point: Vector) -> Bool {
  reach = margin.to_radians()
  point.z < 0.0 and point.xy().length_squared() <= reach * reach
}

// Returns the area that a ring loses when one end of this edge is moved to the south pole. An edge
// from pole to pole could then run anywhere, so it keeps the course that it was given.
fn sliver_to_south(from: Vector, to: Vector) -> F64 {
  (a, b) = (turned_over(from), turned_over(to))
  if is_at_south(a) or is_at_south(b) { 0.0 } else { triangle_from_north(a, b) }
}

// An edge that touches the south pole runs along meridians, so it sweeps no area.
fn triangle_from_north(a: Vector, b: Vector) -> F64 {
  (cross, dot) = (a.xy().cross(b.xy()), a.xy().dot(b.xy()))
  divisor = height_above_south(a) * height_above_south(b) + dot
  touches_south = divisor <= 0.0 and cross.abs() <= 1e-12 * dot.abs()
  if touches_south { 0.0 } else { 2.0 * cross.atan2(divisor) }
}

// This is 1 + z. Near the south pole that sum would lose its digits, so it's found from x and y.
fn height_above_south(point: Vector) -> F64 {
  if point.z >= 0.0 { 1.0 + point.z } else { point.xy().length_squared() / (1.0 - point.z) }
}
