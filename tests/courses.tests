// Checks the points that are added to an edge, so that it's drawn along its course.
import horizon { Course, Line, Place, Point, Polygon, View }
import random { Rng }
import vectors { vec3 }
import ./helpers/clipped { clip, clip_line }
import ./helpers/measures { fills_by_area, is_at, winding_at }
import ./helpers/shapes { Spot, at, flat_box, is_opposite, origin, places }
import ./helpers/true_course {
  Edge, Vector, flattened, has_in_order, is_beside, on_screen, seen_from,
}

test "a great circle bends toward the pole, and is straight without a course" {
  path = places([-45.0, 45.0, 45.0, 45.0])
  parts = horizon.clip_line(View.new(origin), Line.new(path, :great_circle))
  expect parts.size == 1 and parts[0].size <= 40 and parts == clip_line(origin, path, :great_circle)
  (part, height) = (parts[0], 0.5.sqrt())
  expect is_at(part[0], -0.5, -height) and is_at(part[part.size - 1], 0.5, -height)
  expect is_beside(vec3(0.0, -0.8165, 0.0), on_screen(part), 0.001)
  expect clip_line(origin, path.reversed(), :great_circle) == [part.reversed()]
  expect clip_line(origin, path, none) == [[part[0], part[part.size - 1]]]
}

test "a flat-map edge keeps to its parallel" {
  path = places([-45.0, 45.0, 45.0, 45.0])
  (parts, height) = (clip_line(origin, path, :flat_map), 0.5.sqrt())
  expect parts.size == 1 and parts[0].all(point => point.y.is_near(-height, 1e-15))
  expect is_at(parts[0][0], -0.5, -height) and is_at(parts[0][parts[0].size - 1], 0.5, -height)
  expect clip_line(origin, path.reversed(), :flat_map) == [parts[0].reversed()]
}

// The x and y of each part's first point, and then of its last, to four places.
fn ends(parts: [List<Point>]) -> List<List<F64>> {
  parts.map(
    part => [part[0], part[part.size - 1]].flat_map(end => [end.x, end.y].map(n => n.round_to(4)))
  )
}

test "longitudes count as written on the flat map, and the horizon cuts the course" {
  long_way = places([170.0, 0.0, -170.0, 0.0])
  expect ends(clip_line(origin, long_way, :flat_map)) == [[1.0, 0.0, -1.0, 0.0]]
  expect ends(clip_line(at(180.0, 0.0), long_way, :flat_map))
    == [[-0.1736, 0.0, -1.0, 0.0], [1.0, 0.0, 0.1736, 0.0]]
  expect clip_line(origin, places([170.0, 0.0, 190.0, 0.0]), :flat_map).is_empty()
}

test "opposite places may be joined on the flat map" {
  path = places([0.0, -90.0, 0.0, 90.0])
  expect ends(clip_line(origin, path, :flat_map, each(0.1, 0.001))) == [[0.0, 1.0, 0.0, -1.0]]
  expect Line.new(path, :great_circle) fails :opposite_places(_, _)
}

test "an edge that stays on a pole or beside it gets no points, however many turns it makes" {
  (latitude, east) = (each(90.0, 90.0000004, 89.99), each(180.0, 1e12, F64.max_value()))
  path = places([-east, latitude, east, latitude])
  expect clip_line(at(0.0, 90.0), path, :flat_map).map(part => part.size) == [2]
}

test "a curl that ends on a pole gets no points, if it's well within the accuracy" {
  curl = places([195.6, 89.9656, -20.4, 90.0])
  expect clip_line(at(0.0, 90.0), curl, :flat_map, 0.0015).map(part => part.size) == [2]
}

test "a flat-map edge at a huge longitude is drawn like one near 0" {
  west = 360.0 * 2.0.powi(48)
  expect clip_line(origin, places([west, 0.0, west + 64.0, 40.0]), :flat_map)
    == clip_line(origin, places([0.0, 0.0, 64.0, 40.0]), :flat_map)
}

test "a short edge gets no points" {
  path = places([10.0, 50.0, 11.0, 50.0])
  expect clip_line(origin, path, each(Course.all)).map(part => part.size) == [2]
}

test "a great circle is the same however its ends are written" {
  far = at(100.0, -20.0)
  (one, other) = each((at(180.0, 10.0), at(-180.0, 10.0)), (at(0.0, 90.0), at(170.0, 90.0000004)))
  center = at(140.0, 30.0)
  expect clip_line(center, [one, far], :great_circle)[0].reversed()
    == clip_line(center, [far, other], :great_circle)[0]
}

test "a great circle between nearly opposite places keeps to one plane" {
  path = [at(30.0, 40.0), at(-150.0, -39.9999999)]
  parts = clip_line(at(30.0, 80.0), path, :great_circle, 1e-9)
  expect parts.size == 1 and parts[0].size > 10_000
  expect parts[0].all(point => point.x.abs() < 1e-6)

  // Rounding in each point would make the line jagged.
  xs = parts[0].map(point => point.x)
  for i in 2..xs.size - 1 { expect (xs[i - 2] + xs[i]).is_near(2.0 * xs[i - 1], 1e-12) }
}

// From a tiny edge to a very long one, with an accuracy that gives it up to some hundred points.
// Some are close to a pole.
fn random_edge(edit rng: Rng, course: Course) -> (Edge, F64) {
  accuracy = 10.0.pow(-1.0 - 8.0 * rng.float().powi(2))
  reach = min(5000.0 * accuracy.sqrt(), 1000.0) * rng.float().powi(2)
  start = if rng.chance(0.3) {
    90.0 - 10.0.pow(1.0 - 5.0 * rng.float())
  } else {
    90.0 * rng.float()
  }

  from = at(720.0 * rng.float() - 360.0, if rng.chance(0.5) { start } else { -start })
  east = reach * (2.0 * rng.float() - 1.0) / from.latitude.to_radians().cos().sqrt().clamp(0.1, 1.0)
  north = if rng.chance(0.2) { 0.0 } else { min(reach, 180.0) * (2.0 * rng.float() - 1.0) }
  to = at(from.longitude + east, (from.latitude + north).clamp(-90.0, 90.0))
  (Edge { from, to, course }, accuracy)
}

// Half of the centers put the start of the edge near the horizon.
fn center_for(edit rng: Rng, edge: Edge) -> Place {
  if rng.chance(0.5) { return at(360.0 * rng.float(), 180.0 * rng.float() - 90.0) }
  off = (edge.to.latitude - edge.from.latitude) * (2.0 * rng.float() - 1.0)
  latitude = edge.from.latitude - 90.0.copysign(edge.from.latitude) + off
  at(edge.from.longitude, latitude.clamp(-90.0, 90.0))
}

// Counts the steps that an edge is drawn in, on both sides of the globe.
fn count_steps(edge: Edge, accuracy: F64) -> Int {
  path = [edge.from, edge.to]
  parts = clip_line(at(11.1, 22.2), path, edge.course, accuracy)
    + clip_line(at(191.1, -22.2), path, edge.course, accuracy)

  // Each crossing cuts a step in two.
  parts.sum(part => part.size - 1) - (parts.size - 1)
}

test "an edge is drawn within the accuracy of its visible course, in any view" (
  course: Course,
  seed: u32,
) {
  var rng = random.new(seed)
  (edge, accuracy) = random_edge(edit rng, course)
  center = center_for(edit rng, edge)
  drawn = clip_line(center, [edge.from, edge.to], course, accuracy).map(part => on_screen(part))
  truth = edge.walk(center, 5 * count_steps(edge, accuracy) + 100)
  for point in truth.filter(each => each.z > accuracy) {
    expect drawn.any(part => is_beside(flattened(point), part, accuracy))
  }

  var strokes = List<[Vector; 2]>()
  for i in 1..truth.size {
    (a, b) = (truth[i - 1], truth[i])
    if max(a.z, b.z) >= -accuracy { strokes.push([flattened(a), flattened(b)]) }
  }

  for part in drawn {
    for i in 1..part.size {
      point = part[i - 1].mix(part[i], rng.float())
      expect strokes.any(stroke => is_beside(point, stroke, accuracy))
    }
  }
}

test "an edge gets about as many points as it needs" (course: Course, seed: u32) {
  var rng = random.new(seed)
  for _ in 0..10 {
    (edge, accuracy) = random_edge(edit rng, course)
    steps = count_steps(edge, accuracy)
    expect edge.stray(steps) <= accuracy
    expect steps == 1 or edge.stray(steps / 2) > accuracy / 4.0
  }
}

test "a line has exactly the same points whichever way it runs, and keeps its own" (
  course: Course,
  center: Spot,
  spots: [Spot],
) {
  (view, path) = (View.new(center.place()), spots.map(spot => spot.place()))
  for i in 1..spots.size {
    if course == :great_circle and is_opposite(spots[i - 1], spots[i]) {
      expect Line.new(path, course) fails :opposite_places(_, _)
      return
    }
  }

  parts = clip_line(center.place(), path, course)
  expect clip_line(center.place(), path.reversed(), course)
    == parts.reversed().map(part => part.reversed())

  if path.size < 2 { return }
  own = path.filter(place => seen_from(center.place(), place).z > 1e-9)
  expect has_in_order(parts.flat_map(part => part), own.filter_map(place => view.project(place)))
}

test "an edge gets the same points in a line, a ring and a hole" {
  (course, view) = (each(Course.all), View.new(at(20.0, 20.0)))
  ring = places([-10.1, 0.3, 50.7, -9.9, 33.3, 60.2])
  line = horizon.clip_line(view, Line.new(ring + [ring[0]], course))
  given = each(ring, ring + [ring[0]])
  expect horizon.clip_polygon(view, Polygon.new(given, [], course)).rings.map(each => each.points)
    == line

  sea = flat_box(-170.0, 10.0, -160.0, 20.0).reversed()
  island = horizon.clip_polygon(view, Polygon.new(sea, [[ring[0]] + ring.reversed()], course))
  expect island.rings[1].points == line[0].reversed()
}

test "an eighth of the globe fills its true share of the disk, and keeps its corners" {
  (center, corners) = (at(45.0, 35.0), places([0.0, 0.0, 90.0, 0.0, 0.0, 90.0]))
  clipped = clip(center, Polygon.new(corners, course: :great_circle))
  expect fills_by_area(clipped, 43.3) and clipped.rings.map(ring => ring.arcs.size) == [0]
  own = corners.filter_map(place => View.new(center).project(place))
  expect own.size == 3 and clipped.rings[0].points[0] == own[0]
  expect has_in_order(clipped.rings[0].points, own)

  lake = places([44.0, 2.0, 44.0, 4.0, 46.0, 4.0, 46.0, 2.0])
  with_lake = clip(center, Polygon.new(corners, [lake], :great_circle))
  expect winding_at(center, with_lake, at(45.0, 1.0)) == 1
  expect winding_at(center, with_lake, at(45.0, 3.0)) == 0
}
