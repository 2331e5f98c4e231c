// Checks the fill and the reports of generated flat-map polygons, where it's plain what's inside.
import horizon { Place, Point, Polygon, View, Winding }
import random { Rng }
import ../helpers/measures { is_odd, winding }
import ../helpers/rules { expect_closed_and_inside }
import ../helpers/shapes { at, reverse_some }
import ../helpers/true_course { Edge, Vector, has_in_order, is_beside, seen_from }

// A row of columns, each with a sloping bottom and top. The row may lean, go all the way around,
// reach the poles, or be far thinner than the accuracy. It may have a triangle as a hole.
data Band { bottom: List<Place>, top: List<Place>, hole: List<Place> }

fn random_latitude(edit rng: Rng) -> F64 {
  match rng.below(4) {
    0 => 45.0 * F64(rng.between(-2, 2))
    1 => (90.0 - 10.0.pow(1.0 - 5.0 * rng.float())).copysign(rng.float() - 0.5)
    else => 180.0 * rng.float() - 90.0
  }
}

fn random_band(edit rng: Rng) -> Band {
  west = if rng.chance(0.5) { 90.0 * F64(rng.between(-4, 4)) } else { 720.0 * rng.float() - 360.0 }
  width = if rng.chance(0.4) { 90.0 * F64(rng.between(1, 4)) } else { 1.0 + 358.0 * rng.float() }
  lean = if rng.chance(0.6) { 0.0 } else { 8.0 * rng.float() - 4.0 }
  (columns, is_thin) = (rng.between(1, 4), rng.chance(0.2))
  (has_south, has_north) = (not is_thin and rng.chance(0.3), not is_thin and rng.chance(0.3))

  var bottom = List<Place>(), top = List<Place>()
  for i in 0..=columns {
    (a, b) = (random_latitude(edit rng), random_latitude(edit rng))
    south = if has_south { -90.0 } else { min(min(a, b), 89.0) }
    north = if has_north {
      90.0
    } else if is_thin {
      south + 0.001
    } else {
      max(max(a, b), south + 1.0)
    }

    east = west + width * F64(i) / F64(columns)
    bottom.push(at(east + lean * south, south))
    top.push(at(east + lean * north, north))
  }

  corners = [bottom[0], top[0], top[1]]
  middle = at(corners.sum(each => each.longitude) / 3.0, corners.sum(each => each.latitude) / 3.0)
  shrink = 0.1 + 0.89 * rng.float()
  hole = corners.map(corner => between(middle, corner, shrink))
  Band { bottom, top, hole: if rng.chance(0.5) { hole } else { [] } }
}

fn between(from: Place, to: Place, share: F64) -> Place {
  (east, north) = (to.longitude - from.longitude, to.latitude - from.latitude)
  at(from.longitude + east * share, from.latitude + north * share)
}

fn Band.outer(self) -> List<Place> { @bottom + @top.reversed() }

fn Band.is_whole_map(self) -> Bool {
  @bottom.all(each => each.latitude == -90.0)
    and @top.all(each => each.latitude == 90.0)
    and @top[@top.size - 1].longitude - @top[0].longitude > 359.9
}

// Whether a ring encloses a place on the flat map, at any of the longitudes that it can be given.
fn encloses(ring: [Place], place: Place) -> Bool {
  if ring.is_empty() { return false }
  points = (ring + [ring[0]]).map(each => Point { x: each.longitude, y: each.latitude })
  for turns in -6..=6 {
    if winding([points], place.longitude + 360.0 * F64(turns), place.latitude) != 0 { return true }
  }

  false
}

fn course_of(center: Place, ring: [Place]) -> List<Vector> {
  var course = List<Vector>()
  for i, from in ring {
    to = ring[(i + 1) % ring.size]
    degrees = (to.longitude - from.longitude).hypot(to.latitude - from.latitude)
    course += Edge { from, to, course: :flat_map }.walk(center, 1 + degrees.to_int_clamped())
  }

  course
}

test "just a flat-map polygon's interior is filled, away from its edges and the horizon" (
  seed: u32,
) {
  expect_band(seed, :interior_on_left)
}

test "a flat-map polygon whose rings run either way is what they enclose" (seed: u32) {
  expect_band(seed, :either_way)
}

fn expect_band(seed: u32, choice: Winding) {
  var rng = random.new(seed)
  (band, accuracy) = (random_band(edit rng), 10.0.powi(-rng.between(1, 3)))
  is_reversed = choice == :interior_on_left
    and band.hole.is_empty()
    and not band.is_whole_map()
    and rng.chance(0.5)
  var rings: List<List<Place>> = [if is_reversed { band.outer().reversed() } else { band.outer() }]
  if not band.hole.is_empty() { rings.push(band.hole) }
  if choice == :either_way { rings = reverse_some(edit rng, rings) }
  (outer, holes) = (rings[0], rings[1..])
  center = if rng.chance(0.5) {
    at(90.0 * F64(rng.below(4)), 45.0 * F64(rng.between(-2, 2)))
  } else {
    at(360.0 * rng.float(), random_latitude(edit rng))
  }

  view = View.new(center)
  clipped = horizon.clip_polygon(view, Polygon.new(outer, holes, :flat_map, accuracy, choice))
  expect_closed_and_inside(clipped)

  // Half of the samples are close beside a corner or an edge.
  courses = rings.map(ring => course_of(center, ring))
  drawn = clipped.rings.map(ring => ring.points)
  for i in 0..60 {
    on_edge = between(outer[i % outer.size], outer[(i + 1) % outer.size], rng.float())
    anywhere = at(360.0 * rng.float(), 180.0 * rng.float() - 90.0)
    aside = on_edge.latitude + 300.0 * accuracy * (2.0 * rng.float() - 1.0)
    sample = if rng.chance(0.5) and aside.abs() < 90.0 {
      at(on_edge.longitude, aside)
    } else {
      anywhere
    }

    // It has to be clear of the edges both on the screen and on the globe.
    seen = seen_from(center, sample)
    if seen.z < 0.05 or seen.xy().length() > 1.0 - accuracy { continue }
    if courses.any(course => is_beside(seen, course, 1.05 * accuracy / seen.z)) { continue }
    is_inside = (encloses(outer, sample) and not encloses(band.hole, sample)) != is_reversed
    match choice {
      :interior_on_left => expect winding(drawn, seen.x, seen.y) == if is_inside { 1 } else { 0 }
      :either_way => expect is_odd(drawn, seen.x, seen.y) == is_inside
    }

    expect is_inside or not clipped.reports.has(:covers_disk)
  }

  for source, ring in rings {
    heights = courses[source].map(point => point.z)
    if heights.any(height => height > accuracy) { expect not clipped.reports.has(:hidden(source)) }
    if heights.all(height => height < -1e-4) { expect clipped.reports.has(:hidden(source)) }
    if heights.all(height => height > 1e-4) {
      own = (ring + [ring[0]]).filter_map(place => view.project(place))
      expect clipped.rings.any(each => each.source == source and has_in_order(each.points, own))
    }
  }

  // A pole is inside if the places all around it are.
  for (pole, latitude) in [(horizon.Pole.north, 90.0 - 1e-9), (:south, 1e-9 - 90.0)] {
    around = List.filled_by(360, i => at(F64(i) + 0.123, latitude))
    expect clipped.reports.has(:pole_inside(pole))
      == around.all(place => encloses(outer, place) != is_reversed)
  }

  // The disk is covered just as it is by the same rings with the interior on their left.
  if choice == :either_way {
    on_left = Polygon.new(
      band.outer(),
      if holes.is_empty() { [] } else { [band.hole] },
      :flat_map,
      accuracy,
    )
    expect clipped.reports.has(:covers_disk)
      == horizon.clip_polygon(view, on_left).reports.has(:covers_disk)
  }
}
