// Checks which gaps stop `covers_disk`, and which are let off.
import horizon { Course, Place, Polygon, Winding }
import math { pi }
import random { Rng }
import ./helpers/clipped { both_poles, clip, covers, reports }
import ./helpers/measures { filled_area }
import ./helpers/shapes {
  Spot, at, box, closed, each_course, each_way, either_way, flat_box, flat_polygon, north_of, ocean,
  open_border, parallel, places, plot, whole_map,
}
import ./helpers/true_course { Edge }

test "a polygon that covers the disk is reported, unless a hole shows" {
  (center, sea) = (at(0.0, 90.0), parallel(-40.0))
  expect reports(center, Polygon.new(sea)) == [:hidden(0), :pole_inside(:north), :covers_disk]
  expect reports(center, Polygon.new(sea, [parallel(80.0).reversed()])) == [:hidden(0)]
  expect reports(center, Polygon.new(sea, [parallel(-20.0).reversed()])) == [:hidden(0), :hidden(1)]
  expect covers(center, Polygon.new(sea, [places([0.0, -20.0, 9.0, -20.0, 9.0, -30.0])]))
}

test "a hemisphere covers the disk from above, and not from a little aside" {
  north = Polygon.new(flat_box(-180.0, 0.0, 180.0, 90.0), [], :flat_map, each(0.001, 1e-7))
  expect covers(at(each(0.0, 33.3), 90.0), north) and not covers(at(0.0, 89.8), north)
}

test "a flat-map cap that stops a hundredth of a degree short of the horizon doesn't cover the disk" {
  (center, south) = (at(0.0, 90.0), each(0.0, -0.01))
  expect reports(center, flat_polygon(flat_box(-180.0, 0.01, 180.0, 90.0)))
    == [:pole_inside(:north)]
  expect reports(center, flat_polygon(flat_box(-180.0, south, 180.0, 90.0)))
    == [:pole_inside(:north), :covers_disk]
}

test "a visible hole that takes in the horizon uncovers the disk, even with a slit in view" {
  clipped = clip(at(0.0, 90.0), Polygon.new(open_border(), [parallel(5.0)]))
  expect clipped.reports == [:pole_inside(:north)]
  expect filled_area(clipped).is_near(pi * 5.0.to_radians().cos().powi(2), 1e-3)
}

test "a slit in view doesn't keep a polygon from covering the disk" {
  sea = parallel(-40.0) + places([360.0, -40.0, 360.0, 90.0, 0.0, 20.0, 0.0, -40.0])
  expect reports(at(each(0.0, 77.0, 180.0), each(90.0, 60.0)), Polygon.new(sea))
    == [:pole_inside(:north), :covers_disk]
  expect reports(at(0.0, 49.9), Polygon.new(sea)) == [:pole_inside(:north)]
}

test "with :either_way, a slit in view doesn't uncover the disk" {
  sea = either_way(each_way(north_of(-40.0)), [], :flat_map)
  expect reports(at(33.0, each(90.0, 60.0)), sea) == [:pole_inside(:north), :covers_disk]
  expect reports(at(33.0, 45.0), sea) == [:pole_inside(:north)]
}

fn random_center(edit rng: Rng) -> Place { at(360.0 * rng.float(), 180.0 * rng.float() - 90.0) }

// Whether an edge turns back within the accuracy of the horizon. One side of a slit may then count
// as in view and the other not.
fn grazes(center: Place, from: Place, to: Place, accuracy: F64) -> Bool {
  heights = Edge { from, to, course: :flat_map }.walk(center, 5000).map(point => point.z)
  for i in 1..heights.size - 1 {
    turns_back = (heights[i] - heights[i - 1]) * (heights[i + 1] - heights[i]) <= 0.0
    if turns_back and heights[i].abs() <= accuracy { return true }
  }

  false
}

test "a flat-map slit doesn't uncover the disk, even if its sides have different places" (
  seed: u32,
) {
  var rng = random.new(seed)
  accuracy = 10.0.pow(-1.0 - 5.0 * rng.float())
  (start, end) = (
    at(340.0 * rng.float() - 170.0, 90.0),
    at(340.0 * rng.float() - 170.0, 170.0 * rng.float() - 85.0),
  )
  var slit: List<Place> = [start, end]
  for share in List.filled_by(rng.between(1, 20), _ => rng.float()).sorted() {
    east = end.longitude + (start.longitude - end.longitude) * share
    slit.push(at(east, end.latitude + (start.latitude - end.latitude) * share))
  }

  // The small cap that's left out is never in view.
  center = at(360.0 * rng.float(), 10.0 + 80.0 * rng.float())
  sea = places([-180.0, 90.0, -180.0, -86.0, 180.0, -86.0, 180.0, 90.0]) + slit + [start]
  expect covers(center, Polygon.new(sea, [], :flat_map, accuracy))
    or grazes(center, start, end, accuracy)

  anywhere = random_center(edit rng)
  expect covers(anywhere, Polygon.new(whole_map(), [slit + [start]], :flat_map, accuracy))
    or grazes(anywhere, start, end, accuracy)
}

test "a gap of 200 m² uncovers the disk, and one of 10 doesn't" {
  (center, sea) = (at(10.0, 0.0), box(-160.0, -150.0).reversed())
  expect not covers(center, Polygon.new(sea, [plot(200.0).reversed()]))
  expect covers(center, Polygon.new(sea, [plot(10.0).reversed()]))
}

test "a flat-map gap of 200 m² uncovers the disk, and one of 10 doesn't" {
  (square_meters, accuracy) = (each(200.0, 10.0), each(0.1, 1e-9))
  side = square_meters.sqrt() / 111_195.0
  gap = flat_box(10.0, 0.0, 10.0 + side, side).reversed()
  expect covers(at(10.0, 0.0), Polygon.new(whole_map(), [gap], :flat_map, accuracy))
    == (square_meters < 40.0)
  expect covers(at(-170.0, 0.0), Polygon.new(gap, [], :flat_map, accuracy))
    == (square_meters > 40.0)
}

test "a great-circle ring has the same rounding for covers_disk at any accuracy" {
  // The island is at the end of a long slit, which gets many points.
  (side, accuracy) = (each(200.0, 10.0).sqrt() / 111_195.0, each(0.1, 1e-9))
  island = flat_box(10.0, 0.0, 10.0 + side, side).reversed() + [at(-40.0, -50.0)]
  sea = box(-160.0, -150.0).reversed()
  expected = covers(at(10.0, 0.0), Polygon.new(sea, [island]))
  expect expected == (side < 1e-4)
  expect covers(at(10.0, 0.0), Polygon.new(sea, [island], :great_circle, accuracy)) == expected
}

test "the rounding in a great-circle ring's added points doesn't uncover the disk" {
  // The equator's even steps all round the same way. The slit keeps the ring from being hidden.
  slit = places([360.0, 0.0, 0.0, 90.0])
  north = places([0.0, 0.0, 120.0, 0.0, 240.0, 0.0]) + slit
  accuracy = 1e-9 * F64(each(1..=6))
  expect covers(at(0.0, 90.0), Polygon.new(north, [], :great_circle, accuracy))
}

test "the rounding in every ring is allowed for, and not just the last one's" (center: Spot) {
  var sides = open_border()
  sides[1].latitude = 89.99999
  expect covers(center.place(), Polygon.new(sides, [[at(0.0, 0.0)]]))
}

test "a sliver in view uncovers the disk, even if it's drawn inside out" {
  gap = places([0.0, 50.0, 1.0, each(50.002, 50.000001), 2.0, 50.0])
  accuracy = each(0.1, 0.001, 1e-6, 1e-9)
  sea = each(
    Polygon.new(gap, [], :flat_map, accuracy),
    Polygon.new(whole_map(), [gap], :flat_map, accuracy),
  )
  expect not covers(at(0.0, 50.0), sea) and covers(at(180.0, -50.0), sea)
  if accuracy < 0.01 { expect not covers(at(each(91.0, -89.0), 0.0), sea) }
}

test "a gap around a pole uncovers the disk, even if it's too small to draw" {
  east = each(180.0, 180.0000004, 179.9999996)
  sea = Polygon.new(flat_box(-180.0, -89.999, east, 90.0), [], :flat_map, each(0.1, 0.001))
  expect not covers(at(each(0.0, 180.0), each(-90.0, -20.0)), sea)
  expect covers(at(180.0, 20.0), sea)
}

test "an island in view uncovers the disk, however many are out of view" {
  hidden = List.filled_by(2000, i => box(150.0 + F64(i) / 100.0, 150.005 + F64(i) / 100.0, 1.0))
  islands = [plot(10_000.0)] + hidden
  clipped =
    clip(at(10.0, 0.0), Polygon.new(open_border(), islands.map(island => island.reversed())))
  expect not clipped.reports.has(:covers_disk)
}

test "an island in view uncovers the disk, even if the sea has edges of nearly half a turn" {
  sea = box(-180.0, 180.0, 89.99999)
  expect not covers(at(10.0, 0.0), Polygon.new(sea, [plot(1e6).reversed()]))
}

// A hole that takes nothing from the view above (10, 0), since it's hidden or is only a slit. Each
// kind comes with its own amount of rounding.
fn harmless_hole(edit rng: Rng, east: F64) -> List<Place> {
  tip = 90.0 - 10.0.powi(-rng.between(0, 6))
  match rng.below(4) {
    0 => box(east, east + 1.0, 1.0).reversed()
    1 => List.filled_by(500, i => at(east + (F64(i) / 80.0).sin(), (F64(i) / 80.0).cos()))
    2 => places([east, tip, east + 1.0, 0.0, east, -tip])
    else => places([east - 220.0, tip, east - 220.0, -tip])
  }
}

test "a gap in view uncovers the disk, whatever other rings the polygon has" (seed: u32) {
  var rng = random.new(seed)
  center = at(10.0, 0.0)
  sea = if rng.chance(0.5) { open_border() } else { box(-180.0, 180.0, 89.99999) }
  var holes = List<List<Place>>()
  for i in 0..rng.below(12) { holes.push(harmless_hole(edit rng, 150.0 + 4.0 * F64(i))) }
  expect covers(center, Polygon.new(sea, holes))

  // The gap may be outside the outer ring, or be any of the holes.
  gap = plot(200.0 * 10.0.powi(rng.below(10))).reversed()
  expect not covers(center, Polygon.new(gap, holes))
  holes.insert(rng.below(holes.size + 1), gap)
  expect not covers(center, Polygon.new(sea, holes))
}

// An ocean with a bay that reaches up to this latitude. Its last four places are an island.
fn bay(top: F64) -> List<Place> {
  places([-180.0, -90.0, -2.5, -90.0, -2.5, top, 2.5, top, 2.5, -90.0, 180.0, -90.0])
    + places([180.0, 90.0, -180.0, 90.0])
    + places([-180.0, 45.2, -179.8, 45.2, -179.8, 45.0, -180.0, 45.0])
}

test "a bay that grazes the horizon doesn't hide an island" {
  (center, winding) = (at(180.0, 45.0), each(Winding.all))
  sea = Polygon.new(closed(bay(each(44.97, 44.98, 44.99))), [], :flat_map, winding: winding)
  expect reports(center, sea) == [:pole_inside(:north)]

  open_sea = Polygon.new(closed(bay(44.97)[..8]), [], :flat_map, winding: winding)
  expect reports(center, open_sea) == [:pole_inside(:north), :covers_disk]
}

test "a thin hole that grazes the horizon still uncovers the disk" {
  hole = closed(places([-3.0, 57.0, -3.0, 57.002, 60.0, 57.0]))
  sea = Polygon.new(whole_map(), [hole], :flat_map)
  expect reports(at(180.0, each(32.96, 32.97, 32.98)), sea) == both_poles
}

// An ocean with an island on its west side, which is this many degrees wide and high. By default
// that's 150,000 m².
fn notched(east: F64, size: F64 = 0.004) -> List<Place> {
  notch = places([-180.0, 40.0 + size, size - 180.0, 40.0 + size, size - 180.0, 40.0, -180.0, 40.0])
  closed(ocean(-60.0, east)[..8] + notch)
}

test "an ocean's seam neither hides an island nor counts as one" {
  (center, east) = (at(180.0, 40.0), each(180.0, 179.9999996, 180.0000004, 180.000001, 180.001))
  course = each(none, some(Course.great_circle), some(:flat_map))
  expect reports(center, Polygon.new(notched(east), [], course)) == [:pole_inside(:north)]
  expect reports(center, Polygon.new(ocean(-60.0, east), [], course))
    == [:pole_inside(:north), :covers_disk]
}

test "beside sides that overlap, an island of 380 m² uncovers the disk, and one of 9 doesn't" {
  (center, course) = (at(180.0, 40.0), each_course())
  expect reports(center, Polygon.new(notched(180.00001, 0.0002), [], course))
    == [:pole_inside(:north)]
  expect reports(center, Polygon.new(notched(180.00001, 0.00003), [], course))
    == [:pole_inside(:north), :covers_disk]
}

// A clockwise box, which is land in a sea.
fn land(west: F64, south: F64, width: F64, height: F64) -> List<Place> {
  flat_box(west, south, west + width, south + height).reversed()
}

// An island that's well in view, or whose tip is little more than the accuracy into it. It's east
// of the center, which is in the north.
fn random_island(edit rng: Rng, center: Place, accuracy: F64) -> List<Place> {
  if rng.chance(0.2) {
    (west, horizon_at) = (center.longitude + 0.01, center.latitude - 90.0)
    tip = horizon_at + (accuracy * (1.1 + rng.float())).to_degrees()
    return closed(places([west, tip, west + 5.0, horizon_at - 3.0, west, horizon_at - 3.0]))
  }

  (west, south) = (center.longitude + 1.0 + 30.0 * rng.float(), 20.0 + 40.0 * rng.float())
  (width, height) = (4.0 * 10.0.pow(-3.5 * rng.float()), 4.0 * 10.0.pow(-3.5 * rng.float()))
  land(west, south, width, height)
}

// Land beyond the pole, with a coast along a parallel that comes within the accuracy of the
// horizon.
fn grazing_land(edit rng: Rng, center: Place, accuracy: F64) -> List<Place> {
  coast = 90.0 - center.latitude - (accuracy * rng.float()).to_degrees()
  reach = (3.0 * accuracy.sqrt() * rng.float()).to_degrees()
  land(center.longitude + 180.0 - reach, coast - 10.0, 2.0 * reach, 10.0)
}

// Sea that's covered twice, west of the center. It's the island's mirror image, or much larger.
fn overlap(edit rng: Rng, center: Place, island: [Place]) -> List<Place> {
  if rng.chance(0.5) {
    return land(center.longitude - 40.0, 20.0, 10.0, 10.0).reversed()
  }

  island.map(place => at(2.0 * center.longitude - place.longitude, place.latitude))
}

// Joins closed parts into one ring, by slits from a continent on the far side.
fn joined(center: Place, parts: [List<Place>]) -> List<Place> {
  continent = land(center.longitude + 150.0, -center.latitude - 10.0, 40.0, 20.0)
  continent + parts.flat_map(part => part + [continent[0]])
}

// The sea around some land, with the land as its outer ring or as a hole.
fn sea_around(edit rng: Rng, ring: [Place], course: Course?, accuracy: F64) -> Polygon {
  world = open_border()
  match rng.below(4) {
    0 => Polygon.new(ring, [], course, accuracy)
    1 => Polygon.new(world, [copy ring], course, accuracy)
    2 => Polygon.new(world, [copy ring], course, accuracy, :either_way)
    else => Polygon.new(world, [ring.reversed()], course, accuracy, :either_way)
  }
}

fn expect_island_shows(seed: u32, course: Course?) {
  var rng = random.new(seed)
  for _ in 0..8 {
    north = if rng.chance(0.5) { 45.0 } else { 20.0 + 50.0 * rng.float() }
    center = at(if rng.chance(0.5) { -180.0 } else { 360.0 * rng.float() - 180.0 }, north)
    accuracy = 10.0.pow(-1.0 - 3.0 * rng.float())
    island = random_island(edit rng, center, accuracy)
    var parts: List<List<Place>> = [island]
    if rng.chance(0.7) { parts.push(grazing_land(edit rng, center, accuracy)) }
    if rng.chance(0.3) { parts.push(overlap(edit rng, center, island)) }

    // Half of the time, the globe is turned over.
    sign = if rng.chance(0.5) { 1.0 } else { -1.0 }
    ring = joined(center, parts).map(place => at(sign * place.longitude, sign * place.latitude))
    sea = sea_around(edit rng, ring, course, accuracy)
    expect not covers(at(sign * center.longitude, sign * north), sea)

    // Slits and overlaps alone leave the disk covered.
    no_island = joined(center, [land(center.longitude - 40.0, 20.0, 10.0, 10.0).reversed()])
    expect covers(center, sea_around(edit rng, no_island, course, accuracy))
  }
}

test "a flat-map island uncovers the disk, whatever else its ring does" (seed: u32) {
  expect_island_shows(seed, :flat_map)
}

test "a great-circle island uncovers the disk, whatever else its ring does" (seed: u32) {
  expect_island_shows(seed, none)
  expect_island_shows(seed, :great_circle)
}

test "a flat-map ring that's more than a turn wide covers the disk just if it leaves no gap" {
  (east, accuracy) = (each(180.00001, 200.0, 1000.0, 10_000.0, 1e9), each(0.1, 0.001))
  sea = Polygon.new(flat_box(-180.0, -90.0, east, 90.0), [], :flat_map, accuracy)
  expect covers(at(180.0, each(-20.0, 0.0, 90.0)), sea)

  // The cap that's left out is too small to draw. It's within the rounding of the widest ring.
  capped = Polygon.new(flat_box(-180.0, -89.999, east, 90.0), [], :flat_map, accuracy)
  expect covers(at(180.0, -20.0), capped) == (east == 1e9)
  expect covers(at(180.0, 20.0), capped)
}

test "an island uncovers the disk, even if an overlap gives its ring the area of the whole globe" {
  (course, winding) = (each(none, some(Course.great_circle), some(:flat_map)), each(Winding.all))
  east_side = places([180.0, -90.0, 180.0, -41.0, 181.0, -40.5, 180.0, -40.0, 180.0, 90.0])
  west_side = places([-180.0, 90.0, -180.0, 41.0, -179.0, 40.5, -180.0, 40.0, -180.0, -90.0])
  sea = Polygon.new(east_side + west_side, [], course, winding: winding)
  expect not covers(at(180.0, each(0.0, 60.0)), sea)
  expect covers(at(180.0, -60.0), sea)
}
