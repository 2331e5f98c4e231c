import math { pi }
import ./tests/helpers/shapes { open_border }

fn ring_of(degrees: [F64]) -> Contour {
  Contour.new(degrees.chunks(2).map(pair => Place { longitude: pair[0], latitude: pair[1] }))
}

test "a ring's area is what lies to its left" {
  west = F64(each(-180, -135, 0, 90, 135, 180))
  east = west + 90.0
  expect ring_of([west, 0.0, east, 0.0, west, 90.0]).area.is_near(pi / 2.0, 1e-12)
  expect ring_of([west, 90.0, east, 0.0, west, 0.0]).area.is_near(3.5 * pi, 1e-12)
  expect ring_of([west, 0.0, west, -90.0, east, 0.0, east, 90.0]).area.is_near(pi, 1e-12)
}

test "a ring is closed once, whether or not it was given closed" {
  expect ring_of([0.0, 0.0, 9.0, 0.0, 0.0, 9.0]).path.size == 4
  expect ring_of([0.0, 0.0, 9.0, 0.0, 0.0, 9.0, 0.0, 0.0]).path.size == 4
  expect ring_of([-180.0, 70.0, -60.0, 70.0, 60.0, 70.0, 180.0, 70.0]).path.size == 4
}

test "a ring that encloses nothing is never taken for the whole globe" (east: u8, north: u8) {
  (longitude, latitude) = (F64(east) * 1.4, F64(north) * 0.3 - 40.0)
  there_and_back = [longitude, latitude, longitude, latitude + 41.0, longitude, latitude + 7.0]
  expect ring_of(there_and_back).area.abs() < 1e-13
  expect ring_of([longitude, latitude]).area.abs() < 1e-13
}

test "a ring around the border of the flat map is the whole globe" {
  expect Contour.new(open_border()).area == 4.0 * pi
}

test "an empty ring is refused, and so is one whose closing edge joins opposite places" {
  expect ring_of([]) fails :empty_ring
  expect ring_of([0.0, 0.0, 90.0, 10.0, 180.0, 0.0]) fails :opposite_places(_, _)
}
