// Checks which inputs are refused, and what the problem says. A hole's size is in holes.tests.
import horizon { Course, Line, Place, Point, Polygon, Problem, Screen, View }
import ./helpers/clipped { clip_line }
import ./helpers/shapes { at, closed, flat_box, origin, places }

test "a place that isn't on the globe is refused" {
  bad = each(at(0.0, 90.001), at(0.0, -91.0), at(0.0, F64.nan()), at(F64.infinity(), 0.0))
  expect View.new(bad) fails :bad_place(_)
  expect View.new(at(0.0, 0.0)).project(bad) fails :bad_place(_)
}

test "a screen that can't be drawn on is refused" {
  bad = each(
    Screen { radius: 0.0 },
    Screen { radius: -1.0 },
    Screen { radius: F64.nan() },
    Screen { radius: F64.max_value() },
    Screen { center: Point { x: F64.nan(), y: 0.0 } },
    Screen { sides: 2 },
  )

  expect View.new(at(0.0, 0.0), bad) fails :bad_screen
}

test "a line with a bad place or an edge between opposite places is refused" {
  expect clip_line(origin, places([0.0, 0.0, 10.0, 95.0])) fails :bad_place(_)
  expect clip_line(origin, places([10.1, 20.0, -169.9, -20.0])) fails :opposite_places(_, _)
  expect clip_line(origin, places([0.0, 90.0, 0.0, -90.0])) fails :opposite_places(_, _)
}

test "a refusal names the place that caused it" {
  bad = at(10.0, 95.0)
  expect "{Problem.bad_place(bad)}"
    == "(10, 95) needs a finite longitude and a latitude from -90 to 90"
}

test "a bad place is named, whatever the course" {
  bad = each(at(10.0, 91.0), at(1e12, -91.0), at(F64.infinity(), 0.0))
  expect Line.new([origin, bad], each(Course.all)) fails :bad_place(place) and place == bad
}

test "a great circle between opposite places is refused, and the refusal names them" {
  path = places([90.0, 0.0, 0.0, -90.0, 0.0, 90.0])
  expect Line.new(path, :great_circle) fails :opposite_places(a, b) and [a, b] == path[1..]
}

test "places are opposite within 1e-9 radii, and the refusal names both" {
  (start, near) = (at(30.0, 0.0), at(-150.0, 0.9e-9.to_degrees()))
  expect Line.new([start, near]) fails :opposite_places(a, b) and a == start and b == near
  expect Line.new([start, at(-150.0, 1.1e-9.to_degrees())]) succeeds
}

test "an accuracy has to be from 1e-9 to 0.1" {
  (path, course) = (places([0.0, 0.0, 1.0, 1.0]), each(Course.all))
  bad = each(0.0, 0.2, F64.nan(), -0.001, 0.99e-9, 0.101, F64.infinity())
  expect Line.new(path, course, bad) fails :bad_accuracy(_)
  expect Line.new(path, accuracy: bad) fails :bad_accuracy(_)
  expect Line.new(path, course, each(1e-9, 0.1)) succeeds
  expect "{Problem.bad_accuracy(0.2)}" == "the accuracy is 0.2, but has to be from 1e-9 to 0.1"
}

fn zigzag() -> List<Place> { List.filled_by(400, i => at(170.0 * F64(i % 2), 0.0)) }

test "a line is refused if its edges need too many points between them" {
  expect Line.new(zigzag(), :great_circle, 1e-9) fails :too_many_points
  expect Line.new(zigzag(), :great_circle) succeeds
}

test "a flat-map edge of too many turns is refused at once" {
  (east, north) = (each(1e12, 1e200, F64.max_value()), each(0.0, 50.0, 90.0))
  expect Line.new(places([each(0.0, -east), 0.0, east, north]), :flat_map) fails :too_many_points
}

test "a polygon is refused for its accuracy, its points or its places" {
  (course, land) = (each(Course.all), flat_box(0.0, 0.0, 80.0, 80.0))
  expect Polygon.new(land, [], course, each(0.0, 0.2, F64.nan())) fails :bad_accuracy(_)
  expect Polygon.new(land, [[]], course) fails :empty_ring
  expect Polygon.new(land, [[origin, at(10.0, 91.0)]], course) fails :bad_place(bad)
    and bad == at(10.0, 91.0)

  // Each of these holes is well within the limit, and half of its points are on its closing edge.
  slits = List.filled(400, places([1.0, 1.0, 1.0, 79.0]))
  expect Polygon.new(land, slits, course, 1e-9) fails :too_many_points
  expect Polygon.new(land, slits, course) succeeds
}

test "the accuracy is checked first, then the added points, and then the places" {
  path = zigzag() + [at(10.0, 91.0)]
  expect Line.new(path, :great_circle, 0.2) fails :bad_accuracy(_)
  expect Line.new(path, :great_circle, 1e-9) fails :too_many_points
  expect Line.new(path, :great_circle, 0.001) fails :bad_place(_)

  expect Polygon.new(closed(path), [], :great_circle, 0.2) fails :bad_accuracy(_)
  expect Polygon.new(closed(path), [], :great_circle, 1e-9) fails :too_many_points
  expect Polygon.new(closed(path), [], :great_circle, 0.001) fails :bad_place(_)
}

test "the refusals for too many points and for opposite places say what's wrong" {
  expect "{Problem.too_many_points}"
    == "the shape needs more than 10 million added points at this accuracy"
  expect Line.new([origin, at(180.0, 0.0)]) fails problem
    and "{problem}" == "(0, 0) is opposite (180, 0), so put a place between them"
}
