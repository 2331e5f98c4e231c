import math { pi }
import random { Rng }
import ./border { border_of_flat_ring }
import ./globe { Place }

fn ring_of(degrees: [F64]) -> FlatRing {
  corners = degrees.chunks(2).map(pair => Place { longitude: pair[0], latitude: pair[1] }.on_map())
  FlatRing.new(corners + [corners[0]], 0.001)
}

fn box(west: F64, south: F64, east: F64, north: F64) -> FlatRing {
  ring_of([west, south, east, south, east, north, west, north])
}

test "a ring's area is what it encloses on the map, and is negative if it runs clockwise" {
  west = each(-180.0, 0.0, 100.1, 3600.0)
  expect box(west, 0.0, west + 360.0, 30.0).area.is_near(pi, 1e-12)
  expect box(west + 90.0, -90.0, west, 90.0).area.is_near(-pi, 1e-12)

  // This is the integral of 1 - sin(x), from 0 to a quarter turn.
  triangle = ring_of([west, 0.0, west + 90.0, 90.0, west, 90.0])
  expect triangle.area.is_near(pi / 2.0 - 1.0, 1e-12)
}

test "places in a row enclose nothing, however they've been rounded" (seed: u32) {
  var rng = random.new(seed)
  (west, width) = (10.0.pow(9.0 * rng.float()), 10.0.pow(5.0 * rng.float()))
  (south, north) = (-90.0 * rng.float(), 90.0 * rng.float())
  var row: List<F64> = [west, south]
  for share in List.filled_by(rng.between(2, 300), _ => rng.float()).sorted() {
    row += [west + width * share, south + (north - south) * share]
  }

  ring = ring_of(row)
  expect ring.area.abs() <= ring.area_error
}

test "a ring encloses as much of the turn around a pole as it runs along it" {
  slice = box(10.0, -89.9999996, 100.0, 89.99999)
  expect slice.share_of_turn(:south) == 0.25 and slice.share_of_turn(:north) == 0.0
  expect box(180.0, 60.0, -180.0, 90.0).share_of_turn(:north) == -1.0
}

fn FlatRing.is_border(self) -> Bool { border_of_flat_ring(self).is_whole_globe }

test "the border is the whole map within the margin, or exactly" {
  (west, east) =
    each((-180.0, 180.0000004), (-179.9999996, 179.9999996), (0.0, 360.0000005), (-0.1, 359.9))
  expect box(west, -90.0, east, 89.9999996).is_border() and box(east, -90.0, west, 90.0).is_border()
  expect not box(west, -89.999999, east, 90.0).is_border()
  expect not box(west, -90.0, east + each(-2e-6, 2e-6), 90.0).is_border()
}

test "a thin ring beside a meridian isn't moved onto it" {
  expect box(-180.0, -90.0, -179.9999996, 90.0).area > 1e-8
}
