// Makes world data that's a hair off the border of the flat map.
import horizon { Place }
import random { Rng }
import ./shapes { at }

pub const margin = 0.0000005

// From the last digit of a latitude up to the whole margin.
pub fn hair(edit rng: Rng) -> F64 {
  if rng.chance(0.2) { margin } else { margin * 10.0.pow(-7.5 * rng.float()) }
}

// From barely more than the margin up to a hundred times as much.
pub fn beyond_margin(edit rng: Rng) -> F64 { 1.001 * margin * 10.0.pow(2.0 * rng.float().powi(3)) }

// A hair in either direction, or nothing.
pub fn offset_within_margin(edit rng: Rng) -> F64 { hair(edit rng) * F64(rng.between(-1, 1)) }

// The outline of a band of a flat map that begins at `west`, with `up` edges along each side.
pub fn outline(edit rng: Rng, west: F64, south: F64, north: F64, up: Int) -> List<Place> {
  across = rng.between(if north - south == 180.0 { 1 } else { 3 }, 12)
  longitudes = List.filled_by(across + 1, i => west + 360.0 * F64(i) / F64(across))
  latitudes = List.filled_by(up - 1, i => south + (north - south) * F64(i + 1) / F64(up))
  longitudes.map(longitude => at(longitude, south))
    + latitudes.map(latitude => at(west + 360.0, latitude))
    + longitudes.reversed().map(longitude => at(longitude, north))
    + latitudes.reversed().map(latitude => at(west, latitude))
}

// Moves each place by its own amount, starts anywhere, and may give the ring closed.
pub fn roughened(edit rng: Rng, ring: [Place]) -> List<Place> {
  start = rng.below(ring.size)
  var rough = List<Place>()
  for place in ring[start..] + ring[..start] {
    rough.push(
      at(
        place.longitude + offset_within_margin(edit rng),
        place.latitude + offset_within_margin(edit rng),
      )
    )
  }

  if rng.chance(0.5) { rough.push(rough[0]) }
  rough
}

// Half of the centers put the seam in the middle, out of sight, or along the horizon.
pub fn center_for(edit rng: Rng, west: F64) -> Place {
  if rng.chance(0.5) { return at(360.0 * rng.float(), 180.0 * rng.float() - 90.0) }
  at(west + 90.0 * F64(rng.below(4)), 45.0 * F64(rng.between(-2, 2)))
}

pub fn random_west(edit rng: Rng) -> F64 {
  if rng.chance(0.7) { -180.0 } else { F64(rng.between(-12, 0)) * 30.0 }
}
