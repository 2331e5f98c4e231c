// Tries rings that may run either way, and that nearly halve the globe.
import horizon { Course, Place, Polygon }
import math { tau }
import random
import ./helpers/clipped { clip }
import ./helpers/measures { is_odd }
import ./helpers/shapes { at, open_border }

// A counterclockwise circle that takes in half of the globe and this share more. It's written with
// 6 decimals.
fn night_side(middle: Place, excess: F64, count: Int) -> List<Place> {
  (height, north) = (-2.0 * excess, middle.latitude.to_radians())
  List.filled_by(count, i => {
    angle = tau * F64(i) / F64(count)
    (right, up) = (angle.cos(), angle.sin())
    (x, z) = (height * north.cos() - up * north.sin(), height * north.sin() + up * north.cos())
    longitude = middle.longitude + right.atan2(x).to_degrees()
    at(longitude.round_to(6), z.atan2(x.hypot(right)).to_degrees().round_to(6))
  })
}

fn has_middle(middle: Place, rings: [List<Place>], course: Course?) -> Bool {
  polygon = Polygon.new(rings[0], rings[1..], course, winding: :either_way)
  clipped = clip(middle, polygon)
  is_odd(clipped.rings.map(ring => ring.points), 0.0, 0.01)
}

test "a ring goes by its direction just if it's within a millionth of the globe of a half" (
  seed: u32,
) {
  var rng = random.new(seed)
  world = open_border()
  for excess in [0.0, 0.97e-6, -0.97e-6, 1.03e-6, -1.03e-6] {
    middle = at(360.0 * rng.float(), 180.0 * rng.float() - 90.0)
    course: Course? = if rng.chance(0.5) { none } else { :great_circle }
    night = night_side(middle, excess, rng.between(30, 100))
    (is_half, is_smaller) = (excess.abs() < 1e-6, excess < 0.0)
    expect has_middle(middle, [night], course) == (is_half or is_smaller)
    expect has_middle(middle, [night.reversed()], course) == (not is_half and is_smaller)

    // A hole that halves the globe takes away what's to its right.
    expect has_middle(middle, [world, night], course) == (is_half or not is_smaller)
    expect has_middle(middle, [world, night.reversed()], course) == (not is_half and not is_smaller)
  }
}
