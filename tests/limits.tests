// Tries each side of the limits that NOTES.md gives.
import horizon { Line, Place, Polygon, Screen, View }
import math { pi }
import random { Rng }
import ./helpers/clipped { clip, covers, reports }
import ./helpers/measures { filled_area }
import ./helpers/shapes { Spot, at, box, open_border, origin, parallel, places }

// A counterclockwise square on the equator, with about this area on Earth.
fn plot(square_meters: F64) -> List<Place> {
  side = square_meters.sqrt() / 111_195.0
  box(10.0, 10.0 + side, side / 2.0)
}

test "a clockwise ring means the rest of the globe if it's 100 m², but not if it's 10" {
  expect covers(at(-170.0, 0.0), Polygon.new(plot(100.0).reversed()))
  expect clip(at(-170.0, 0.0), Polygon.new(plot(10.0).reversed())).rings.is_empty()
}

test "a gap of 200 m² uncovers the disk, and one of 10 doesn't" {
  (center, sea) = (at(10.0, 0.0), box(-160.0, -150.0).reversed())
  expect not covers(center, Polygon.new(sea, [plot(200.0).reversed()]))
  expect covers(center, Polygon.new(sea, [plot(10.0).reversed()]))
}

test "an island in view uncovers the disk, however many are out of view" {
  hidden = List.filled_by(2000, i => box(150.0 + F64(i) / 100.0, 150.005 + F64(i) / 100.0, 1.0))
  islands = [plot(10_000.0)] + hidden
  clipped =
    clip(at(10.0, 0.0), Polygon.new(open_border(), islands.map(island => island.reversed())))
  expect not clipped.reports.has(:covers_disk)
}

test "an island in view uncovers the disk, even if the sea has edges of nearly half a turn" {
  sea = box(-180.0, 180.0, 89.99999)
  expect not covers(at(10.0, 0.0), Polygon.new(sea, [plot(1e6).reversed()]))
}

// A hole that takes nothing from the view above (10, 0), since it's hidden or is only a slit. Each
// kind comes with its own amount of rounding.
fn harmless_hole(edit rng: Rng, east: F64) -> List<Place> {
  tip = 90.0 - 10.0.powi(-rng.between(0, 6))
  match rng.below(4) {
    0 => box(east, east + 1.0, 1.0).reversed()
    1 => List.filled_by(500, i => at(east + (F64(i) / 80.0).sin(), (F64(i) / 80.0).cos()))
    2 => places([east, tip, east + 1.0, 0.0, east, -tip])
    else => places([east - 220.0, tip, east - 220.0, -tip])
  }
}

test "a gap in view uncovers the disk, whatever other rings the polygon has" (seed: u32) {
  var rng = random.new(seed)
  center = at(10.0, 0.0)
  sea = if rng.chance(0.5) { open_border() } else { box(-180.0, 180.0, 89.99999) }
  var holes = List<List<Place>>()
  for i in 0..rng.below(12) { holes.push(harmless_hole(edit rng, 150.0 + 4.0 * F64(i))) }
  expect covers(center, Polygon.new(sea, holes))

  // The gap may be outside the outer ring, or be any of the holes.
  gap = plot(200.0 * 10.0.powi(rng.below(10))).reversed()
  expect not covers(center, Polygon.new(gap, holes))
  holes.insert(rng.below(holes.size + 1), gap)
  expect not covers(center, Polygon.new(sea, holes))
}

test "a lens that's a centimeter wide has an outside, even with an edge of 179.98 degrees" {
  lens = places([0.0, 89.99, 0.0, -89.99, 1e-7, 0.0])
  expect covers(at(180.0, 0.0), Polygon.new(lens.reversed()))
}

test "a slit of thousands of places encloses nothing" {
  (east, center) = (each(0.0, 33.3, 151.0), at(each(0.0, 80.0), each(-50.0, 10.0)))
  out = List.filled_by(5000, i => at(east + 0.37 * F64(i), 80.0 * (F64(i) / 700.0).sin()))
  slit = out + out.reversed()
  expect not covers(center, Polygon.new(slit))
  expect covers(center, Polygon.new(open_border(), [slit, plot(10.0).reversed()]))
}

test "a slit of a hundred thousand even steps encloses nothing" {
  // Even steps all round the same way, so their errors add up.
  span = each(170.0, 250.0, 333.0)
  out = List.filled_by(100_001, i => at(span * F64(i) / 100_000.0, 0.0))
  slit = out + places([span * 0.75, 0.0, span * 0.5, 0.0, span * 0.25, 0.0])
  expect reports(at(0.0, 90.0), Polygon.new(each(slit, slit.reversed()))) == [:hidden(0)]
}

test "the rounding in every ring is allowed for, and not just the last one's" (center: Spot) {
  var sides = open_border()
  sides[1].latitude = 89.99999
  expect covers(center.place(), Polygon.new(sides, [[at(0.0, 0.0)]]))
}

test "the border of the flat map is the whole globe either way, and a lesser one isn't" {
  center = at(each(0.0, 180.0), 20.0)
  expect covers(center, Polygon.new(each(open_border(), open_border().reversed())))
  expect filled_area(clip(center, Polygon.new(open_border(89.0)))).abs() < 1e-9
}

test "a ring just inside the border of the flat map goes by the way it runs" {
  ring = open_border().map(place => at(place.longitude * 0.999999, place.latitude))
  expect filled_area(clip(origin, Polygon.new(ring))).is_near(pi, 1e-3)
  expect filled_area(clip(origin, Polygon.new(ring.reversed()))).abs() < 1e-9
}

test "a visible hole that takes in the horizon uncovers the disk, even with a slit in view" {
  clipped = clip(at(0.0, 90.0), Polygon.new(open_border(), [parallel(5.0)]))
  expect clipped.reports == [:pole_inside(:north)]
  expect filled_area(clipped).is_near(pi * 5.0.to_radians().cos().powi(2), 1e-3)
}

test "a hole may be as large as its polygon, and no larger" {
  west = F64(each(0..36)) * 10.1
  land = box(west, west + 60.0)
  expect filled_area(clip(at(west, 0.0), Polygon.new(land, [land.reversed()]))).abs() < 1e-9
  expect Polygon.new(land, [box(west, west + 60.000001).reversed()]) fails :hole_too_large(1)
}

test "an edge that passes close by a pole leaves it on the right side" {
  (west, gap) = (each(0.0, 100.1, -170.0), each(0.01, 1e-6))
  rim = places([west, 20.0, west + 90.0, 20.0])
  expect reports(at(0.0, 90.0), Polygon.new(rim + [at(west + 180.0 + gap, 20.0)]))
    == [:pole_inside(:north)]
  expect reports(at(0.0, 90.0), Polygon.new(rim + [at(west + 180.0 - gap, 20.0)])) == []
}

test "places are opposite within 1e-9 radii, and the refusal names both" {
  (start, near) = (at(30.0, 0.0), at(-150.0, 0.9e-9.to_degrees()))
  expect Line.new([start, near]) fails :opposite_places(a, b) and a == start and b == near
  expect Line.new([start, at(-150.0, 1.1e-9.to_degrees())]) succeeds
}

test "the horizon has as many sides as the screen asks for" {
  sides: u16 = each(3, 7, 65535)
  view = View.new(at(0.0, 90.0), Screen { sides })
  clipped = horizon.clip_polygon(view, Polygon.new(parallel(-40.0)))
  expect clipped.rings.map(ring => ring.points.size) == [Int(sides) + 1]
  expect filled_area(clipped).is_near(F64(sides) / 2.0 * (2.0 * pi / F64(sides)).sin(), 1e-9)
}
