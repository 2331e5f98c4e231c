// Tries world data that's a hair off the edge of the flat map.
import horizon { Point, View }
import ./helpers { at }

test "a latitude that's a hair past a pole is that pole, and one that's further out is refused" {
  view = View.new(at(0.0, 0.0))
  expect view.project(at(5.0, each(90.0000004, 90.0))) == Point { x: 0.0, y: -1.0 }
  expect view.project(at(5.0, 90.000001)) fails :bad_place(_)

  place = at(30.0, -40.0)
  expect View.new(at(0.0, -90.00000000000003)).project(place)
    == View.new(at(0.0, -90.0)).project(place)
}
