// Checks that a line breaks at the horizon, and nowhere else.
import horizon { Line, View }
import ./helpers/clipped { clip_line }
import ./helpers/measures { is_at, textbook }
import ./helpers/shapes { Spot, is_opposite, origin, places }

test "a line breaks where it goes behind the globe, and starts again where it returns" {
  parts = clip_line(origin, places([30.0, 0.0, 120.0, 0.0, -120.0, 0.0, -30.0, 0.0]))
  expect parts.map(part => part.size) == [2, 2]
  expect is_at(parts[0][0], 0.5, 0.0) and is_at(parts[0][1], 1.0, 0.0)
  expect is_at(parts[1][0], -1.0, 0.0) and is_at(parts[1][1], -0.5, 0.0)
}

test "an edge crosses the horizon along its great circle, and not along a parallel" {
  // This circle is highest at longitude 90, where the tangent of its latitude is the root of 2.
  parts = clip_line(origin, places([45.0, 45.0, 135.0, 45.0]))
  expect is_at(parts[0][1], (1.0 / 3.0).sqrt(), -(2.0 / 3.0).sqrt())
}

test "a line that touches the horizon or runs along it doesn't break" {
  expect clip_line(origin, places([0.0, 0.0, 90.0, 0.0, 0.0, 30.0])).map(part => part.size) == [3]
  expect clip_line(origin, places([90.0, 0.0, 90.0, 40.0, 90.0, 80.0])).map(part => part.size)
    == [3]
}

test "a line that crosses at one of its own points doesn't repeat it" {
  expect clip_line(origin, places([0.0, 0.0, 90.0, 0.0, 120.0, 0.0])).map(part => part.size) == [2]
}

test "a line with no visible length gives nothing" {
  expect clip_line(origin, places([])).is_empty()
    and clip_line(origin, places([0.0, 0.0])).is_empty()
  expect clip_line(origin, places([100.0, 0.0, -100.0, 10.0])).is_empty()
  expect clip_line(origin, places([100.0, 0.0, 90.0, 0.0, 100.0, 10.0])).is_empty()
}

fn is_inside(x: F64, y: F64) -> Bool { x.hypot(y) < 1.0 - 1e-13 }

test "a line keeps its visible points, and breaks only at the horizon" (
  center: Spot,
  spots: [Spot],
) {
  path = spots.map(spot => spot.place())
  for i in 1..spots.size {
    if is_opposite(spots[i - 1], spots[i]) {
      expect Line.new(path) fails :opposite_places(_, _)
      return
    }
  }

  if spots.size < 2 { return }
  parts = horizon.clip_line(View.new(center.place()), Line.new(path))
  seen = path.map(place => textbook(center.place(), place))
  expected = seen.filter(((x, y, height)) => height > 0.0 and is_inside(x, y))
  inside = parts.flat_map(part => part.filter(point => is_inside(point.x, point.y)))
  expect inside.size == expected.size
  for i, point in inside { expect is_at(point, expected[i].0, expected[i].1) }

  // There's a part for each stretch of the line between hidden points, unless it only touches.
  stretches = seen.split_where(((_, _, height)) => height < -1e-14)
  expect parts.size == stretches.count(run => run.size > 1 or run.any(point => point.2 > 1e-14))
  for i in 1..parts.size {
    for end in [parts[i - 1][parts[i - 1].size - 1], parts[i][0]] {
      expect end.x.hypot(end.y).is_near(1.0, 1e-12)
    }
  }
}
