// Checks the fill and the reports of generated polygons that have long edges and many holes.
import horizon { Course, Place, Point, Polygon, View }
import math { tau }
import random { Rng }
import vectors { Vec3, vec3 }
import ../helpers/measures { is_odd, textbook, winding }
import ../helpers/rules { expect_closed_and_inside, expect_rules }
import ../helpers/shapes { at, reverse_some }

type Vector = Vec3<F64>

// Its corners go counterclockwise, and it's less than half of the globe.
data Triangle { a: Vector, b: Vector, c: Vector }

// A fan of triangles around a hub. Each may have a smaller triangle inside it as a hole.
data Star { corners: List<Vector>, fan: List<Triangle>, holes: List<Triangle> }

fn vector_of(place: Place) -> Vector {
  (east, north) = (place.longitude.to_radians(), place.latitude.to_radians())
  vec3(north.cos() * east.cos(), north.cos() * east.sin(), north.sin())
}

fn place_of(point: Vector) -> Place {
  at(point.y.atan2(point.x).to_degrees(), point.z.atan2(point.x.hypot(point.y)).to_degrees())
}

fn unit(point: Vector) -> Vector { point / point.length() }

// How far a point is to the left of the great circle from a to b, as the sine of an angle.
fn left_of(a: Vector, b: Vector, point: Vector) -> F64 { unit(a.cross(b)).dot(point) }

// This is positive inside the triangle, and negative outside it.
fn Triangle.depth(self, point: Vector) -> F64 {
  min(left_of(@a, @b, point), min(left_of(@b, @c, point), left_of(@c, @a, point)))
}

fn Triangle.area(self) -> F64 {
  2.0 * @a.dot(@b.cross(@c)).atan2(1.0 + @a.dot(@b) + @b.dot(@c) + @c.dot(@a))
}

// Returns none for a point that's within `margin` radians of one of the triangles' sides.
fn Star.contains(self, point: Vector, margin: F64) -> Bool? {
  if (@fan + @holes).any(triangle => triangle.depth(point).abs() < margin) { return none }
  @fan.any(triangle => triangle.depth(point) > 0.0)
    and not @holes.any(hole => hole.depth(point) > 0.0)
}

// On the grid, angles are multiples of 15 degrees, which often puts corners and whole edges on the
// horizon, on a pole or on the 180th meridian.
fn random_angle(edit rng: Rng, low: F64, high: F64, is_on_grid: Bool) -> F64 {
  angle = low + (high - low) * rng.float()
  if is_on_grid {
    (angle / 15.0).round().clamp(low / 15.0, high / 15.0).trunc() * 15.0
  } else {
    angle
  }
}

fn random_place(edit rng: Rng, is_on_grid: Bool) -> Place {
  if is_on_grid {
    return at(45.0 * F64(rng.between(-4, 4)), 45.0 * F64(rng.between(-2, 2)))
  }

  at(360.0 * rng.float() - 180.0, 180.0 * rng.float() - 90.0)
}

fn random_star(edit rng: Rng, is_on_grid: Bool) -> Star {
  middle = random_place(edit rng, is_on_grid)
  hub = vector_of(middle)
  east = vector_of(at(middle.longitude + 90.0, 0.0))
  north = hub.cross(east)

  // No two neighbors are half a turn apart, so each triangle is on the near side of its edge.
  var corners = List<Vector>(), bearing = 0.0
  farthest = rng.choice([60.0, 120.0, 179.0]) else panic("there are choices")
  while bearing < 359.0 {
    distance = random_angle(edit rng, 15.0, farthest, is_on_grid).to_radians()
    way = east * bearing.to_radians().cos() + north * bearing.to_radians().sin()
    corners.push(hub * distance.cos() + way * distance.sin())
    bearing += random_angle(edit rng, 15.0, 178.0, is_on_grid)
  }

  fan = List.filled_by(corners.size, i => Triangle {
    a: hub,
    b: corners[i],
    c: corners[(i + 1) % corners.size],
  })

  var holes = List<Triangle>()
  for Triangle { a, b, c } in fan {
    if rng.chance(0.3) { continue }
    inward = (a + b + c) * (0.02 + 0.3 * rng.float())
    holes.push(Triangle { a: unit(a + inward), b: unit(b + inward), c: unit(c + inward) })
  }

  Star { corners, fan, holes }
}

// The interior is to the left of every ring, so any of them can be given as the outer one.
fn random_rings(edit rng: Rng, star: Star) -> List<List<Place>> {
  var rings =
    [star.corners.map(place_of)] + star.holes.map(hole => [hole.c, hole.b, hole.a].map(place_of))
  rng.shuffle(edit rings)
  for edit ring in rings {
    if rng.chance(0.5) { ring.push(ring[0]) }
  }

  rings
}

// An edge comes back as a straight line between its ends. This bends it back to its great circle.
fn curved(ring: [Point]) -> List<Point> {
  var path = ring.map(point => {
    vec3(point.x, point.y, max(1.0 - point.x * point.x - point.y * point.y, 0.0).sqrt())
  })

  for _ in 0..6 {
    var finer: List<Vector> = [path[0]]
    for i in 1..path.size {
      if (path[i] - path[i - 1]).length() > 0.05 { finer.push(unit(path[i - 1] + path[i])) }
      finer.push(path[i])
    }

    path = finer
  }

  path.map(point => Point { x: point.x, y: point.y })
}

test "a star with long edges and many holes is filled just where it's visible" (seed: u32) {
  var rng = random.new(seed)
  is_on_grid = rng.chance(0.5)
  star = random_star(edit rng, is_on_grid)
  rings = random_rings(edit rng, star)
  center = random_place(edit rng, is_on_grid)
  clipped = horizon.clip_polygon(View.new(center), Polygon.new(rings[0], rings[1..]))
  expect_rules(center, rings, clipped)

  // The middle of each triangle is tried too, so that a small one isn't missed.
  drawn = clipped.rings.map(ring => curved(ring.points))
  var samples = (star.fan + star.holes).map(each => place_of(each.a + each.b + each.c))
  for _ in 0..60 { samples.push(random_place(edit rng, false)) }
  for sample in samples {
    (x, y, height) = textbook(center, sample)
    if height < 0.1 { continue }
    is_inside = star.contains(vector_of(sample), 0.01) else continue
    expect winding(drawn, x, y) == if is_inside { 1 } else { 0 }
  }

  for (pole, z) in [(horizon.Pole.north, 1.0), (:south, -1.0)] {
    if star.contains(vec3(0.0, 0.0, z), 1e-9) is some(is_inside) {
      expect clipped.reports.has(:pole_inside(pole)) == is_inside
    }
  }

  // A star has no slits, so an edge that's more than barely in view uncovers some of the disk.
  heights = rings.flat_map(ring => ring.map(place => textbook(center, place).2))
  if heights.any(height => height > 1e-3) {
    expect not clipped.reports.has(:covers_disk)
  } else if heights.all(height => height <= 1e-14) {
    is_inside = star.contains(vector_of(center), 1e-9) else return
    expect clipped.reports.has(:covers_disk) == is_inside
  }
}

test "a star with a course is filled as it's drawn, and keeps its reports" (seed: u32) {
  var rng = random.new(seed)
  is_on_grid = rng.chance(0.5)
  star = random_star(edit rng, is_on_grid)
  rings = random_rings(edit rng, star)
  (center, accuracy) = (random_place(edit rng, is_on_grid), 10.0.powi(-rng.between(1, 4)))
  view = View.new(center)
  clipped = horizon.clip_polygon(view, Polygon.new(rings[0], rings[1..], :great_circle, accuracy))
  expect_closed_and_inside(clipped)
  expect clipped.reports == horizon.clip_polygon(view, Polygon.new(rings[0], rings[1..])).reports

  drawn = clipped.rings.map(ring => ring.points)
  var samples = (star.fan + star.holes).map(each => place_of(each.a + each.b + each.c))
  for _ in 0..60 { samples.push(random_place(edit rng, false)) }
  for sample in samples {
    (x, y, height) = textbook(center, sample)
    if height < 0.05 or x.hypot(y) > 1.0 - accuracy { continue }
    is_inside = star.contains(vector_of(sample), accuracy / height) else continue
    expect winding(drawn, x, y) == if is_inside { 1 } else { 0 }
  }
}

test "a star that may run either way is its smaller part, less its holes" (seed: u32) {
  var rng = random.new(seed)
  is_on_grid = rng.chance(0.5)
  star = random_star(edit rng, is_on_grid)
  area = star.fan.sum(each => each.area())

  // The holes are inside the star, so they're left out if it means the rest of the globe.
  is_half = area.is_near(tau, 2.0 * tau / 1_000_000.0)
  means_rest = area > tau and not is_half
  holes = if means_rest { [] } else { star.holes }
  var rings = reverse_some(
    edit rng,
    [star.corners.map(place_of)] + holes.map(hole => [hole.a, hole.b, hole.c].map(place_of)),
  )
  if is_half { rings[0] = star.corners.map(place_of) }

  course: Course? = if rng.chance(0.5) { :great_circle } else { none }
  center = random_place(edit rng, is_on_grid)
  polygon = Polygon.new(rings[0], rings[1..], course, 1e-4, :either_way)
  clipped = horizon.clip_polygon(View.new(center), polygon)
  if course is none { expect_rules(center, rings, clipped) }

  model = Star { ..star, holes }
  drawn = clipped.rings.map(ring => curved(ring.points))
  var samples = (star.fan + holes).map(each => place_of(each.a + each.b + each.c))
  for _ in 0..60 { samples.push(random_place(edit rng, false)) }
  for sample in samples {
    (x, y, height) = textbook(center, sample)
    if height < 0.1 { continue }
    is_in_star = model.contains(vector_of(sample), 0.01) else continue
    expect is_odd(drawn, x, y) == (is_in_star != means_rest)
  }

  for (pole, z) in [(horizon.Pole.north, 1.0), (:south, -1.0)] {
    if model.contains(vec3(0.0, 0.0, z), 1e-9) is some(is_in_star) {
      expect clipped.reports.has(:pole_inside(pole)) == (is_in_star != means_rest)
    }
  }

  // Even with a pole or the horizon on an edge, it's reported as if the interior were on the left.
  outer = if means_rest { star.corners.reversed() } else { star.corners }
  clockwise = holes.map(hole => [hole.c, hole.b, hole.a].map(place_of))
  on_left = horizon.clip_polygon(View.new(center), Polygon.new(outer.map(place_of), clockwise))
  for report in [horizon.Report.pole_inside(:north), :pole_inside(:south), :covers_disk] {
    expect clipped.reports.has(report) == on_left.reports.has(report)
  }
}
