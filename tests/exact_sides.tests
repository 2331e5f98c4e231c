// Checks that a world outline which is within the margin of the map's border goes by the exact one,
// for every course and winding.
import horizon { Course, Place, Polygon, Report, Winding }
import random { Rng }
import ./helpers/clipped { both_poles, clip, poles_inside, reports }
import ./helpers/margin { center_for, offset_within_margin, outline, random_west, roughened }
import ./helpers/measures { filled_area, fills, percent_filled, textbook, winding }
import ./helpers/shapes {
  at, border, closed, each_way, either_way, flat_box, flat_polygon, ocean, places,
}

fn each_east() -> F64 { each(180.0, 180.0000004, 179.9999996) }

test "an ocean that stops short of a pole fills the disk, and has room for an island" {
  (sea, course) = (ocean(-89.999, each_east()), each(none, some(Course.great_circle)))
  open = clip(at(20.0, 20.0), Polygon.new(sea, [], course))
  expect fills(open, 100.0) and open.reports == [:pole_inside(:north), :covers_disk]

  island = flat_box(10.0, 10.0, 30.0, 30.0).reversed()
  clipped = clip(at(20.0, 20.0), Polygon.new(sea, [island], course))
  expect fills(clipped, 96.4) and clipped.reports == [:pole_inside(:north)]
}

test "an ocean that stops a meter short of a pole is the whole globe, if it may run either way" {
  (sea, island) =
    (each_way(ocean(-89.99999, each_east())), each_way(flat_box(10.0, 10.0, 30.0, 30.0)))
  clipped = clip(at(20.0, 20.0), Polygon.new(sea, [island], :great_circle, winding: :either_way))
  expect fills(clipped, 96.4) and clipped.reports == both_poles
}

test "a hidden ring uncovers the disk if its exact side would be a hair in view" {
  ring = closed(places([180.0000004, 30.0, -90.0, 0.0, -179.9999996, -30.0]))
  sea = Polygon.new(ring, [], each(none, some(Course.great_circle)))
  expect reports(at(90.0000002, 0.0), sea) == [Report.hidden(0)] + both_poles
  expect reports(at(89.9999998, 0.0), sea) == [Report.hidden(0)] + both_poles + [Report.covers_disk]
}

// From a millimeter to a quarter turn, in degrees.
fn any_size(edit rng: Rng) -> F64 { 90.0 * 10.0.pow(-10.0 * rng.float()) }

// An exact outline from one side of a map to the other. It may leave out or take in next to
// nothing, have an island on its west side, or bulge past that side and leave room for that on the
// other.
fn random_outline(edit rng: Rng, west: F64) -> List<Place> {
  south = match rng.below(3) {
    0 => any_size(edit rng) - 90.0
    1 => 90.0 - any_size(edit rng)
    else => 120.0 * rng.float() - 90.0
  }

  (east, rise, across) = (west + 360.0, (90.0 - south) / 8.0, rng.between(3, 7))
  bulge = if rng.chance(0.2) { 20.0 * rng.float() } else { 0.0 }
  notch = if rng.chance(0.3) { any_size(edit rng) } else { 0.0 }
  var ring = List.filled_by(across + 1, i => at(west + 360.0 * F64(i) / F64(across), south))
  ring += places([east, south + 4.0 * rise, east - bulge, south + 5.0 * rise, east, 90.0])
  ring += places([west, 90.0, west - bulge, south + 5.0 * rise, west, south + 4.0 * rise])
  if notch > 1e-6 {
    ring += places([west + notch, south + 3.0 * rise, west, south + 2.0 * rise])
  }

  if rng.chance(0.5) { ring.reverse() }
  ring
}

// Moves each side as a whole, or each of its places alone.
fn with_rough_sides(edit rng: Rng, ring: [Place], west: F64) -> List<Place> {
  var rough = copy ring
  for side in [west, west + 360.0] {
    (hair, is_whole) = (4e-7 * F64(rng.between(-1, 1)), rng.chance(0.5))
    for edit place in rough {
      if place.longitude != side { continue }
      place.longitude += if is_whole { hair } else { 9.9e-7 * (rng.float() - 0.5) }
    }
  }

  rough
}

// Returns none if a hole is too large.
fn polygon_of(rings: [List<Place>], course: Course?, choice: Winding) -> Polygon? {
  Polygon.new(rings[0], rings[1..], course, 0.01, choice) catch :hole_too_large(_) { none }
}

test "moving a ring's sides within the margin changes no fill, report or refusal" (seed: u32) {
  var rng = random.new(seed)
  for _ in 0..10 {
    west = if rng.chance(0.7) { -180.0 } else { F64(rng.between(-360, 0)) }
    course: Course? = if rng.chance(0.3) { none } else { rng.choice(Course.all) }
    choice: Winding = if rng.chance(0.5) { :either_way } else { :interior_on_left }
    var exact = List.filled_by(rng.between(1, 2), _ => random_outline(edit rng, west))
    if rng.chance(0.2) { exact.push(exact[0].reversed()) }
    var rough = List<List<Place>>()
    for ring in exact { rough.push(with_rough_sides(edit rng, ring, west)) }
    (given, wanted) = (polygon_of(rough, course, choice), polygon_of(exact, course, choice))
    expect (given is none) == (wanted is none)
    (polygon, exact_polygon) = (given else continue, wanted else continue)

    // Half of the centers put the seam in the middle, out of sight, or at the horizon.
    center = if rng.chance(0.5) {
      at(360.0 * rng.float(), 180.0 * rng.float() - 90.0)
    } else {
      at(
        west + 90.0 * F64(rng.below(4)) + 2e-7 * F64(rng.between(-1, 1)),
        45.0 * F64(rng.between(-2, 2)),
      )
    }

    (clipped, expected) = (clip(center, polygon), clip(center, exact_polygon))
    for report in both_poles + [Report.covers_disk] {
      expect clipped.reports.has(report) == expected.reports.has(report)
    }

    // Without a course, a side that's a hair in front of the horizon is drawn as chords of it.
    if course is none and textbook(center, at(west, 0.0)).2.abs() < 1e-7 { continue }
    (drawn, redrawn) =
      (clipped.rings.map(ring => ring.points), expected.rings.map(ring => ring.points))
    for _ in 0..10 {
      (x, y) = (1.4 * rng.float() - 0.7, 1.4 * rng.float() - 0.7)
      expect winding(drawn, x, y) == winding(redrawn, x, y)
    }
  }
}

test "a ring goes as given if its exact sides would make two neighbors opposite" {
  // Its edge from (0, 0) would have no course.
  ring =
    places([-180.0, 0.0, -90.0, 0.0, 0.0, 0.0, 179.9999996, 0.0, 179.9999996, 90.0, -180.0, 90.0])
  polygon = Polygon.new(ring, [], :great_circle, winding: each(Winding.all))
  clipped = clip(at(0.0, 30.0), polygon)
  expect fills(clipped, 75.0) and clipped.reports.has(:pole_inside(:north))
}

test "an edge that the margin swings is drawn as given, but the reports go by the exact ring" {
  (east, percent) = each((180.0, 75.0), (180.0000004, 0.0))
  ring = places([-180.0, 0.0, -90.0, 0.0, 0.0000002, 0.0, east, 0.0, east, 90.0, -180.0, 90.0])
  clipped = clip(at(90.0, 30.0), Polygon.new(closed(ring), [], :great_circle))
  expect fills(clipped, percent) and clipped.reports == [:pole_inside(:north)]
}

test "a world outline within the margin has the exact one's land, sea and poles" (seed: u32) {
  var rng = random.new(seed)
  (west, coast) = (random_west(edit rng), 160.0 * rng.float() - 80.0)
  center = center_for(edit rng, west)
  for (south, north) in [(-90.0, coast), (coast, 90.0), (-90.0, 90.0)] {
    exact = outline(edit rng, west, south, north, 90)
    rough = roughened(edit rng, exact)
    (clipped, expected) = (clip(center, Polygon.new(rough)), clip(center, Polygon.new(exact)))
    expect filled_area(clipped).is_near(filled_area(expected), 1e-3)
    expect poles_inside(rough) == poles_inside(exact)
  }
}

test "a flat-map outline within the margin has the exact one's land, sea and reports" (seed: u32) {
  var rng = random.new(seed)
  (west, coast) = (random_west(edit rng), 160.0 * rng.float() - 80.0)
  (center, accuracy) = (center_for(edit rng, west), if rng.chance(0.5) { 1e-3 } else { 1e-4 })
  for (south, north) in [(-90.0, coast), (coast, 90.0), (-89.999, 90.0), (-90.0, 90.0)] {
    exact = outline(edit rng, west, south, north, rng.between(1, 5))
    rough = roughened(edit rng, exact)
    for (given, wanted) in [(rough, exact), (rough.reversed(), exact.reversed())] {
      (clipped, expected) = (
        clip(center, flat_polygon(given, [], accuracy)),
        clip(center, flat_polygon(wanted, [], accuracy)),
      )
      expect filled_area(clipped).is_near(filled_area(expected), 4.0 * accuracy)
      for report in [Report.pole_inside(:north), :pole_inside(:south), :covers_disk] {
        // From the equator, a small cap around a pole stays by the horizon, and may count either
        // way.
        if report == :covers_disk and south == -89.999 and center.latitude == 0.0 { continue }
        expect clipped.reports.has(report) == expected.reports.has(report)
      }
    }
  }
}

test "a world outline that may run either way has the exact one's land, sea and poles" (seed: u32) {
  var rng = random.new(seed)
  west = random_west(edit rng)
  coast = if rng.chance(0.3) { 160.0 * rng.float() - 80.0 } else { offset_within_margin(edit rng) }
  center = center_for(edit rng, west)
  for (south, north) in [(-90.0, coast), (coast, 90.0), (-90.0, 90.0)] {
    // Only the map's border is roughened, since moving the coast could change which part is
    // smaller.
    exact = outline(edit rng, west, south, north, 90)
    var rough = copy exact
    for edit place in rough {
      if place.latitude.abs() == 90.0 { place.latitude += offset_within_margin(edit rng) }
      place.longitude += offset_within_margin(edit rng)
    }

    for (given, wanted) in [(rough, exact), (rough.reversed(), exact.reversed())] {
      (clipped, expected) = (clip(center, either_way(given)), clip(center, either_way(wanted)))
      expect percent_filled(clipped).is_near(percent_filled(expected), 0.3)
      expect poles_inside(given, [], :either_way) == poles_inside(wanted, [], :either_way)
      expect poles_inside(border(180.0), [given], :either_way)
        == poles_inside(border(180.0), [wanted], :either_way)
    }
  }
}
