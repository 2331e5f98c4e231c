// Reverses rings that may run either way, and checks that nothing changes. The rings are odd ones,
// which often cross themselves, follow the map's border or come within a hair of a pole.
import horizon { Course, Place, Polygon, Report, View }
import random { Rng }
import ./helpers/clipped { clip, poles }
import ./helpers/measures { is_odd, percent_filled }
import ./helpers/rules { expect_closed_and_inside }
import ./helpers/shapes { at, border, open_border, places, reverse_some }

fn random_place(edit rng: Rng) -> Place {
  longitude = if rng.chance(0.6) {
    90.0 * F64(rng.between(-2, 2))
  } else {
    360.0 * rng.float() - 180.0
  }

  latitude = match rng.below(3) {
    0 => 45.0 * F64(rng.between(-2, 2))
    1 => (90.0 - 10.0.pow(1.0 - 9.0 * rng.float())).copysign(rng.float() - 0.5)
    else => 180.0 * rng.float() - 90.0
  }

  at(longitude, latitude)
}

// The border, with some places moved in by anything from a millimeter to 100 meters.
fn dented_border(edit rng: Rng) -> List<Place> {
  var ring = List.filled_by(3, i => at(90.0 * F64(i - 1), -90.0)) + open_border()
  dent = 10.0.pow(-3.0 - 5.0 * rng.float())
  for edit place in ring {
    if rng.chance(0.5) { place.latitude *= 1.0 - dent / 90.0 }
    if rng.chance(0.1) { place.longitude *= 1.0 - dent / 180.0 }
  }

  ring
}

fn random_ring(edit rng: Rng) -> List<Place> {
  var ring = if rng.chance(0.2) {
    dented_border(edit rng)
  } else {
    List.filled_by(rng.between(1, 6), _ => random_place(edit rng))
  }

  if rng.chance(0.5) { ring.push(ring[0]) }
  ring
}

fn has_room(outer: [Place], hole: [Place]) -> Bool {
  _ = Polygon.new(outer, [copy hole]) catch _ { return false }
  true
}

// This asks the default winding, by which a hole is as large as what's to its right.
fn halves_globe(ring: [Place]) -> Bool {
  // This is a millionth of the globe less than a half.
  least = List.filled_by(4, i => at(90.0 * F64(i), -0.00009))
  has_room(ring, least) and has_room(ring.reversed(), least) and not has_room(ring, border()[..6])
}

// A ring that reaches both sides of the map is compared with a half as if it were exact.
fn made_exact(ring: [Place]) -> List<Place> {
  is_world = [-180.0, 180.0].all(side => ring.any(place => place.longitude.is_near(side, 5e-7)))
  if not is_world { return copy ring }
  ring.map(place => at(snapped(place.longitude, 180.0), snapped(place.latitude, 90.0)))
}

fn snapped(degrees: F64, edge: F64) -> F64 {
  if degrees.abs() >= edge - 5e-7 { edge.copysign(degrees) } else { degrees }
}

// Returns none if the polygon is refused.
fn polygon_of(rings: [List<Place>], course: Course?) -> Polygon? {
  Polygon.new(rings[0], rings[1..], course, 0.01, :either_way) catch _ { none }
}

test "reversing rings changes neither the refusal, the fill nor the poles" (seed: u32) {
  var rng = random.new(seed)
  course: Course? = if rng.chance(0.3) { none } else { rng.choice(Course.all) }
  var rings = List.filled_by(rng.between(1, 2), _ => random_ring(edit rng))
  if rng.chance(0.3) { rings.insert(0, copy border()[..6]) }
  var others = reverse_some(edit rng, rings)
  for source, ring in rings {
    is_half = halves_globe(ring) or halves_globe(made_exact(ring))
    if is_half and course != :flat_map { others[source] = ring }
  }

  (first, second) = (polygon_of(rings, course), polygon_of(others, course))
  expect (first is none) == (second is none)
  (polygon, other) = (first else return, second else return)

  view = View.new(random_place(edit rng))
  (clipped, again) = (horizon.clip_polygon(view, polygon), horizon.clip_polygon(view, other))
  expect_closed_and_inside(again)
  for report in [Report.pole_inside(:north), :pole_inside(:south)] {
    expect clipped.reports.has(report) == again.reports.has(report)
  }

  (drawn, redrawn) = (clipped.rings.map(ring => ring.points), again.rings.map(ring => ring.points))
  for _ in 0..40 {
    (x, y) = (2.0 * rng.float() - 1.0, 2.0 * rng.float() - 1.0)
    if x.hypot(y) < 0.999 { expect is_odd(drawn, x, y) == is_odd(redrawn, x, y) }
  }
}

// The south pole's cap, or the rest of the map, with this many edges along the coast.
fn beside_pole(gap: F64, far_side: F64, edges: Int) -> List<Place> {
  coast = List.filled_by(edges + 1, i => at(360.0 * F64(i) / F64(edges) - 180.0, gap - 90.0))
  middle = min(far_side, 0.0)
  coast + places([180.0, middle, 180.0, far_side, -180.0, far_side, -180.0, middle])
}

// The poles that are inside a ring, and the share of the disk that it fills from beside its seam.
fn outcome(ring: [Place], course: Course?) -> (List<Report>, F64) {
  polygon = polygon_of([copy ring], course) else panic("the ring is valid")
  clipped = clip(at(170.0, 10.0), polygon)
  (poles(clipped), percent_filled(clipped).round())
}

test "a ring that's right at the limit of rounding falls on the same side of it both ways" {
  (course, far_side, edges) =
    (each(none, some(Course.great_circle), some(:flat_map)), each(-90.0, 90.0), each(7, 100, 360))
  var within = 1e-6, beyond = 1e-3
  ends = [within, beyond].map(gap => outcome(beside_pole(gap, far_side, edges), course))
  for _ in 0..30 {
    gap = (within + beyond) / 2.0
    ring = beside_pole(gap, far_side, edges)
    found = outcome(ring, course)
    expect found == outcome(ring.reversed(), course) and ends.has(found)
    if found == ends[0] { within = gap } else { beyond = gap }
  }
}
