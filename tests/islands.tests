// Checks that `covers_disk` is never reported with an island in view, whatever the rest of its ring
// does.
import horizon { Course, Place, Polygon, Winding }
import random { Rng }
import ./helpers/clipped { both_poles, covers, reports }
import ./helpers/shapes { at, flat_box, ocean, open_border, places, whole_map }

fn closed(ring: [Place]) -> List<Place> { ring + [ring[0]] }

// An ocean with a bay that reaches up to this latitude. Its last four places are an island.
fn bay(top: F64) -> List<Place> {
  places([-180.0, -90.0, -2.5, -90.0, -2.5, top, 2.5, top, 2.5, -90.0, 180.0, -90.0])
    + places([180.0, 90.0, -180.0, 90.0])
    + places([-180.0, 45.2, -179.8, 45.2, -179.8, 45.0, -180.0, 45.0])
}

test "a bay that grazes the horizon doesn't hide an island" {
  (center, winding) = (at(180.0, 45.0), each(Winding.all))
  sea = Polygon.new(closed(bay(each(44.97, 44.98, 44.99))), [], :flat_map, winding: winding)
  expect reports(center, sea) == [:pole_inside(:north)]

  open_sea = Polygon.new(closed(bay(44.97)[..8]), [], :flat_map, winding: winding)
  expect reports(center, open_sea) == [:pole_inside(:north), :covers_disk]
}

test "a thin hole that grazes the horizon still uncovers the disk" {
  hole = closed(places([-3.0, 57.0, -3.0, 57.002, 60.0, 57.0]))
  sea = Polygon.new(whole_map(), [hole], :flat_map)
  expect reports(at(180.0, each(32.96, 32.97, 32.98)), sea) == both_poles
}

// An ocean with an island of 150,000 m² on its west side.
fn notched(east: F64) -> List<Place> {
  notch = places([-180.0, 40.004, -179.996, 40.004, -179.996, 40.0, -180.0, 40.0])
  closed(ocean(-60.0, east)[..8] + notch)
}

test "an ocean's seam neither hides an island nor counts as one" {
  (center, east) = (at(180.0, 40.0), each(180.0, 179.9999996, 180.0000004, 180.000001, 180.001))
  course = each(none, some(Course.great_circle), some(:flat_map))
  expect reports(center, Polygon.new(notched(east), [], course)) == [:pole_inside(:north)]
  expect reports(center, Polygon.new(ocean(-60.0, east), [], course))
    == [:pole_inside(:north), :covers_disk]
}

// A clockwise box, which is land in a sea.
fn land(west: F64, south: F64, width: F64, height: F64) -> List<Place> {
  flat_box(west, south, west + width, south + height).reversed()
}

// An island that's well in view, or whose tip is little more than the accuracy into it. It's east
// of the center, which is in the north.
fn random_island(edit rng: Rng, center: Place, accuracy: F64) -> List<Place> {
  if rng.chance(0.2) {
    (west, horizon_at) = (center.longitude + 0.01, center.latitude - 90.0)
    tip = horizon_at + (accuracy * (1.1 + rng.float())).to_degrees()
    return closed(places([west, tip, west + 5.0, horizon_at - 3.0, west, horizon_at - 3.0]))
  }

  (west, south) = (center.longitude + 1.0 + 30.0 * rng.float(), 20.0 + 40.0 * rng.float())
  (width, height) = (4.0 * 10.0.pow(-3.5 * rng.float()), 4.0 * 10.0.pow(-3.5 * rng.float()))
  land(west, south, width, height)
}

// Land beyond the pole, with a coast along a parallel that comes within the accuracy of the
// horizon.
fn grazing_land(edit rng: Rng, center: Place, accuracy: F64) -> List<Place> {
  coast = 90.0 - center.latitude - (accuracy * rng.float()).to_degrees()
  reach = (3.0 * accuracy.sqrt() * rng.float()).to_degrees()
  land(center.longitude + 180.0 - reach, coast - 10.0, 2.0 * reach, 10.0)
}

// Sea that's covered twice, west of the center. It's the island's mirror image, or much larger.
fn overlap(edit rng: Rng, center: Place, island: [Place]) -> List<Place> {
  if rng.chance(0.5) {
    return land(center.longitude - 40.0, 20.0, 10.0, 10.0).reversed()
  }

  island.map(place => at(2.0 * center.longitude - place.longitude, place.latitude))
}

// Joins closed parts into one ring, by slits from a continent on the far side.
fn joined(center: Place, parts: [List<Place>]) -> List<Place> {
  continent = land(center.longitude + 150.0, -center.latitude - 10.0, 40.0, 20.0)
  continent + parts.flat_map(part => part + [continent[0]])
}

// The sea around some land, with the land as its outer ring or as a hole.
fn sea_around(edit rng: Rng, ring: [Place], course: Course?, accuracy: F64) -> Polygon {
  world = open_border()
  match rng.below(4) {
    0 => Polygon.new(ring, [], course, accuracy)
    1 => Polygon.new(world, [copy ring], course, accuracy)
    2 => Polygon.new(world, [copy ring], course, accuracy, :either_way)
    else => Polygon.new(world, [ring.reversed()], course, accuracy, :either_way)
  }
}

fn expect_island_shows(seed: u32, course: Course?) {
  var rng = random.new(seed)
  for _ in 0..8 {
    north = if rng.chance(0.5) { 45.0 } else { 20.0 + 50.0 * rng.float() }
    center = at(if rng.chance(0.5) { -180.0 } else { 360.0 * rng.float() - 180.0 }, north)
    accuracy = 10.0.pow(-1.0 - 3.0 * rng.float())
    island = random_island(edit rng, center, accuracy)
    var parts: List<List<Place>> = [island]
    if rng.chance(0.7) { parts.push(grazing_land(edit rng, center, accuracy)) }
    if rng.chance(0.3) { parts.push(overlap(edit rng, center, island)) }

    // Half of the time, the globe is turned over.
    sign = if rng.chance(0.5) { 1.0 } else { -1.0 }
    ring = joined(center, parts).map(place => at(sign * place.longitude, sign * place.latitude))
    sea = sea_around(edit rng, ring, course, accuracy)
    expect not covers(at(sign * center.longitude, sign * north), sea)

    // Slits and overlaps alone leave the disk covered.
    no_island = joined(center, [land(center.longitude - 40.0, 20.0, 10.0, 10.0).reversed()])
    expect covers(center, sea_around(edit rng, no_island, course, accuracy))
  }
}

test "a flat-map island uncovers the disk, whatever else its ring does" (seed: u32) {
  expect_island_shows(seed, :flat_map)
}

test "a great-circle island uncovers the disk, whatever else its ring does" (seed: u32) {
  expect_island_shows(seed, none)
  expect_island_shows(seed, :great_circle)
}

test "a flat-map ring that's more than a turn wide covers the disk just if it leaves no gap" {
  (east, accuracy) = (each(180.00001, 200.0, 1000.0, 10_000.0, 1e9), each(0.1, 0.001))
  sea = Polygon.new(flat_box(-180.0, -90.0, east, 90.0), [], :flat_map, accuracy)
  expect covers(at(180.0, each(-20.0, 0.0, 90.0)), sea)

  // The cap that's left out is too small to draw. It's within the rounding of the widest ring.
  capped = Polygon.new(flat_box(-180.0, -89.999, east, 90.0), [], :flat_map, accuracy)
  expect covers(at(180.0, -20.0), capped) == (east == 1e9)
  expect covers(at(180.0, 20.0), capped)
}

test "an island uncovers the disk, even if an overlap gives its ring the area of the whole globe" {
  (course, winding) = (each(none, some(Course.great_circle), some(:flat_map)), each(Winding.all))
  east_side = places([180.0, -90.0, 180.0, -41.0, 181.0, -40.5, 180.0, -40.0, 180.0, 90.0])
  west_side = places([-180.0, 90.0, -180.0, 41.0, -179.0, 40.5, -180.0, 40.0, -180.0, -90.0])
  sea = Polygon.new(east_side + west_side, [], course, winding: winding)
  expect not covers(at(180.0, each(0.0, 60.0)), sea)
  expect covers(at(180.0, -60.0), sea)
}
