// Tries `covers_disk` with gaps and slits that are thinner than the accuracy.
import horizon { Place, Polygon }
import random { Rng }
import ./helpers/clipped { covers }
import ./helpers/shapes { at, box, flat_box, places, whole_map }
import ./helpers/true_course { Edge }

fn random_center(edit rng: Rng) -> Place { at(360.0 * rng.float(), 180.0 * rng.float() - 90.0) }

test "a sliver in view uncovers the disk, even if it's drawn inside out" {
  gap = places([0.0, 50.0, 1.0, each(50.002, 50.000001), 2.0, 50.0])
  accuracy = each(0.1, 0.001, 1e-6, 1e-9)
  sea = each(
    Polygon.new(gap, [], :flat_map, accuracy),
    Polygon.new(whole_map(), [gap], :flat_map, accuracy),
  )
  expect not covers(at(0.0, 50.0), sea) and covers(at(180.0, -50.0), sea)
  if accuracy < 0.01 { expect not covers(at(each(91.0, -89.0), 0.0), sea) }
}

test "a gap around a pole uncovers the disk, even if it's too small to draw" {
  east = each(180.0, 180.0000004, 179.9999996)
  sea = Polygon.new(flat_box(-180.0, -89.999, east, 90.0), [], :flat_map, each(0.1, 0.001))
  expect not covers(at(each(0.0, 180.0), each(-90.0, -20.0)), sea)
  expect covers(at(180.0, 20.0), sea)
}

test "a flat-map gap of 200 m² uncovers the disk, and one of 10 doesn't" {
  (square_meters, accuracy) = (each(200.0, 10.0), each(0.1, 1e-9))
  side = square_meters.sqrt() / 111_195.0
  gap = flat_box(10.0, 0.0, 10.0 + side, side).reversed()
  expect covers(at(10.0, 0.0), Polygon.new(whole_map(), [gap], :flat_map, accuracy))
    == (square_meters < 40.0)
  expect covers(at(-170.0, 0.0), Polygon.new(gap, [], :flat_map, accuracy))
    == (square_meters > 40.0)
}

test "a hemisphere covers the disk from above, and not from a little aside" {
  north = Polygon.new(flat_box(-180.0, 0.0, 180.0, 90.0), [], :flat_map, each(0.001, 1e-7))
  expect covers(at(each(0.0, 33.3), 90.0), north) and not covers(at(0.0, 89.8), north)
}

// Whether an edge turns back within the accuracy of the horizon. One side of a slit may then count
// as in view and the other not.
fn grazes(center: Place, from: Place, to: Place, accuracy: F64) -> Bool {
  heights = Edge { from, to, course: :flat_map }.walk(center, 5000).map(point => point.z)
  for i in 1..heights.size - 1 {
    turns_back = (heights[i] - heights[i - 1]) * (heights[i + 1] - heights[i]) <= 0.0
    if turns_back and heights[i].abs() <= accuracy { return true }
  }

  false
}

test "a flat-map slit doesn't uncover the disk, even if its sides have different places" (
  seed: u32,
) {
  var rng = random.new(seed)
  accuracy = 10.0.pow(-1.0 - 5.0 * rng.float())
  (start, end) = (
    at(340.0 * rng.float() - 170.0, 90.0),
    at(340.0 * rng.float() - 170.0, 170.0 * rng.float() - 85.0),
  )
  var slit: List<Place> = [start, end]
  for share in List.filled_by(rng.between(1, 20), _ => rng.float()).sorted() {
    east = end.longitude + (start.longitude - end.longitude) * share
    slit.push(at(east, end.latitude + (start.latitude - end.latitude) * share))
  }

  // The small cap that's left out is never in view.
  center = at(360.0 * rng.float(), 10.0 + 80.0 * rng.float())
  sea = places([-180.0, 90.0, -180.0, -86.0, 180.0, -86.0, 180.0, 90.0]) + slit + [start]
  expect covers(center, Polygon.new(sea, [], :flat_map, accuracy))
    or grazes(center, start, end, accuracy)

  anywhere = random_center(edit rng)
  expect covers(anywhere, Polygon.new(whole_map(), [slit + [start]], :flat_map, accuracy))
    or grazes(anywhere, start, end, accuracy)
}

test "a great-circle ring has the same rounding for covers_disk at any accuracy" {
  // The island is at the end of a long slit, which gets many points.
  (side, accuracy) = (each(200.0, 10.0).sqrt() / 111_195.0, each(0.1, 1e-9))
  island = flat_box(10.0, 0.0, 10.0 + side, side).reversed() + [at(-40.0, -50.0)]
  sea = box(-160.0, -150.0).reversed()
  expected = covers(at(10.0, 0.0), Polygon.new(sea, [island]))
  expect expected == (side < 1e-4)
  expect covers(at(10.0, 0.0), Polygon.new(sea, [island], :great_circle, accuracy)) == expected
}

test "the rounding in a great-circle ring's added points doesn't uncover the disk" {
  // The equator's even steps all round the same way. The slit keeps the ring from being hidden.
  slit = places([360.0, 0.0, 0.0, 90.0])
  north = places([0.0, 0.0, 120.0, 0.0, 240.0, 0.0]) + slit
  accuracy = 1e-9 * F64(each(1..=6))
  expect covers(at(0.0, 90.0), Polygon.new(north, [], :great_circle, accuracy))
}
