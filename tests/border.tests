// Checks which rings go around the border of the flat map, and so are the whole globe.
import horizon { Course, Polygon, Report, Screen, View }
import math { pi }
import random
import ./helpers/clipped { both_poles, clip, covers, from_north, poles, poles_inside, reports }
import ./helpers/margin { beyond_margin, center_for, outline, random_west, roughened }
import ./helpers/measures { filled_area, fills, fills_by_area, textbook }
import ./helpers/shapes {
  Spot, at, border, box, each_course, each_way, either_way, flat_box, flat_polygon, open_border,
  origin, places, whole_map,
}

test "the whole globe fills the disk from anywhere" (center: Spot) {
  clipped = clip(center.place(), Polygon.new(open_border()))
  expect filled_area(clipped).is_near(pi, 1e-3) and clipped.reports.has(:covers_disk)
}

test "the whole globe covers the disk even if a side is nearly one edge" (center: Spot) {
  for latitude in [89.99, 89.999, 89.99999] {
    var ring = open_border()
    ring[1].latitude = latitude
    clipped = clip(center.place(), Polygon.new(ring))
    expect clipped.reports.has(:covers_disk)
  }
}

test "the border of the flat map is the whole globe either way, and a lesser one isn't" {
  center = at(each(0.0, 180.0), 20.0)
  expect covers(center, Polygon.new(each(open_border(), open_border().reversed())))
  expect filled_area(clip(center, Polygon.new(open_border(89.0)))).abs() < 1e-9
}

test "a ring just inside the border of the flat map goes by the way it runs" {
  ring = open_border().map(place => at(place.longitude * 0.999999, place.latitude))
  expect filled_area(clip(origin, Polygon.new(ring))).is_near(pi, 1e-3)
  expect filled_area(clip(origin, Polygon.new(ring.reversed()))).abs() < 1e-9
}

test "the border is still the whole globe with great circles" {
  ring = border()[..6]
  clipped = clip(each(origin, at(180.0, 0.0)), Polygon.new(ring, course: :great_circle))
  expect fills_by_area(clipped, 100.0) and poles(clipped) == both_poles
  expect clipped.reports.has(:covers_disk)
}

test "the map's four corners are the whole globe, either way around and within the margin" {
  ring = flat_box(-180.0, -90.0, each(180.0, 180.0000004, 179.9999996), 90.0)
  (center, given) = (each(origin, at(180.0, 0.0), at(0.0, -90.0)), each(ring, ring.reversed()))
  clipped = clip(center, flat_polygon(given))
  expect fills_by_area(clipped, 100.0) and poles(clipped) == both_poles
  expect clipped.reports.has(:covers_disk)

  emptied = clip(center, flat_polygon(ring, [given]))
  expect fills_by_area(emptied, 0.0)
    and poles(emptied) == []
    and not emptied.reports.has(:covers_disk)
}

test "a box that stops within the margin of both poles is accepted, and is the whole globe" {
  clipped = clip(origin, Polygon.new(box(-180.0, 180.0, 89.9999999)))
  expect clipped.rings.map(ring => ring.points.size) == [361]
  expect clipped.reports == [:hidden(0), :pole_inside(:north), :pole_inside(:south), :covers_disk]
}

test "a border that's within the margin is the whole globe, whichever way it runs" {
  ring = border(each(180.0000004, 179.9999996))
  clipped = clip(origin, Polygon.new(each(ring, ring.reversed())))
  expect clipped.rings == clip(origin, Polygon.new(border(180.0))).rings and clipped.rings.size == 1
  expect clipped.reports == [:hidden(0), :pole_inside(:north), :pole_inside(:south), :covers_disk]
}

test "a border that's further off than the margin goes by the way it runs" {
  clipped = clip(origin, Polygon.new(border(180.00001)))
  expect clipped.rings.is_empty() and clipped.reports == [:hidden(0)]
}

test "a border that's within the margin has room for an island" {
  clipped = clip(origin, Polygon.new(border(180.0000004), [box(-10.0, 10.0, 10.0).reversed()]))
  expect clipped.rings.map(ring => ring.points.size) == [361, 5]
  expect (filled_area(clipped) / pi).is_near(0.962, 5e-4)
  expect clipped.reports == [:hidden(0), :pole_inside(:north), :pole_inside(:south)]
}

test "the border has room for a counterclockwise hole, and then just that hole is filled" {
  sea = flat_polygon(each_way(whole_map()), [flat_box(10.0, 10.0, 30.0, 30.0)])
  clipped = clip(at(20.0, 20.0), sea)
  expect fills(clipped, 3.6) and clipped.reports == []
}

test "a border's seam is drawn where it was given, and doesn't uncover the disk" {
  (east, x) = each((180.0000004, 6.98), (179.9999996, -6.98))
  view = View.new(at(180.0, 0.0), Screen { radius: 1e9 })
  clipped = horizon.clip_polygon(view, Polygon.new(border(east)))
  expect clipped.rings.map(ring => ring.points.size) == [361, 7]
  expect clipped.rings[1].points[2].x.is_near(x, 0.005)
  expect clipped.reports == [:pole_inside(:north), :pole_inside(:south), :covers_disk]
}

test "any ring within the margin of the border is the whole globe, or takes it away" (seed: u32) {
  var rng = random.new(seed)
  (west, up) = (random_west(edit rng), if rng.chance(0.5) { 90 } else { rng.between(2, 6) })
  exact = outline(edit rng, west, -90.0, 90.0, up)
  rough = roughened(edit rng, exact)
  center = center_for(edit rng, west)

  // A side that runs along the horizon is drawn as chords of it, if it's a hair in front.
  is_along_horizon = textbook(center, at(west, 0.0)).2.abs() < 1e-9 and center.latitude == 0.0
  beside_chords = if is_along_horizon { (pi - F64(up) * (pi / F64(up)).sin()) / 2.0 } else { 0.0 }

  for ring in [rough, rough.reversed()] {
    whole = clip(center, Polygon.new(ring))
    expect filled_area(whole).is_near(pi, beside_chords + 1e-3) and whole.reports.has(:covers_disk)
    expect poles_inside(ring) == both_poles

    nothing = clip(center, Polygon.new(exact, [ring]))
    expect filled_area(nothing).abs() < beside_chords + 1e-3
      and not nothing.reports.has(:covers_disk)
    expect poles_inside(exact, [ring]) == []

    // The margin doesn't let off a real gap, even one of 200 m².
    islet = box(10.0, 10.00013, 0.000065).reversed()
    expect not covers(at(10.0, 0.0), Polygon.new(ring, [islet]))
    expect Polygon.new(islet, [ring]) fails :hole_too_large(1)
  }
}

test "a border with a place beyond the margin isn't the whole globe both ways" (seed: u32) {
  var rng = random.new(seed)
  var ring = border(180.0)
  ring[if rng.chance(0.5) { 2 } else { 5 }].longitude += beyond_margin(edit rng)
    * if rng.chance(0.5) { 1.0 } else { -1.0 }

  (forward, backward) = (Polygon.new(ring), Polygon.new(ring.reversed()))
  expect clip(origin, forward).rings.size + clip(origin, backward).rings.size == 1
}

test "a box whose corners are on the border is the whole globe only if its sides are too" {
  center = at(180.0, 0.0)
  near = box(-180.0, each(180.0000004, 179.9999996), each(89.999, 89.99999, 89.9999999))
  expect reports(center, Polygon.new(each(near, near.reversed())))
    == [:pole_inside(:north), :pole_inside(:south), :covers_disk]
  expect reports(center, Polygon.new(box(-180.0, 179.999, 89.9999996))) == []
}

test "a border has both poles inside, even if a long edge swings wide of its seam" {
  // The first place is within the margin of the pole, but the edge from it is very long.
  east_side = places([179.99, -89.9999996, 180.0, 89.999999, 180.0, 90.0])
  ring = east_side + places([-180.0, 90.0, -180.0, 0.0, -180.0, -90.0])
  expect reports(at(180.0, 0.0), Polygon.new(each(ring, ring.reversed())))
    == [:pole_inside(:north), :pole_inside(:south), :covers_disk]
}

test "a map whose sides match exactly is the whole globe, wherever its seam runs" (center: Spot) {
  for (west, bend) in [(-179.5, 0.0), (-180.0, 5.0)] {
    east = west + 360.0
    east_side = places([east, -90.0, east + bend, 89.99, east, 90.0])
    ring = east_side + places([west, 90.0, west + bend, 89.99, west, -90.0])
    for given in [ring, ring.reversed()] {
      expect covers(center.place(), Polygon.new(given))
      expect poles_inside(given) == both_poles
    }
  }
}

test "a map that doesn't begin at a whole degree has no margin at its sides" {
  exact = clip(origin, flat_polygon(flat_box(-180.05, -90.0, 179.95, 90.0).reversed()))
  expect fills(exact, 100.0)
    and exact.reports == [Report.hidden(0)] + both_poles + [Report.covers_disk]
  off = clip(origin, flat_polygon(flat_box(-180.05, -90.0, 179.9500004, 90.0).reversed()))
  expect off.rings.is_empty() and off.reports == [:hidden(0)]
}

test "a hole that's the whole globe is too large for anything less, and leaves nothing" {
  world = open_border()
  hole = each(world, world.reversed())
  expect Polygon.new(box(0.0, 60.0), [hole]) fails :hole_too_large(1)
  clipped = from_north(world, [hole])
  expect filled_area(clipped).abs() < 1e-9 and clipped.reports == []
}

test "a hole that's within the margin of the border takes the whole globe away" {
  hole = each(border(180.0000004), border(180.0000004).reversed())
  clipped = clip(origin, Polygon.new(border(180.0), [hole]))
  expect clipped.rings.is_empty() and clipped.reports == [:hidden(0), :hidden(1)]
  expect Polygon.new(box(-10.0, 10.0, 10.0), [hole]) fails :hole_too_large(1)
}

test "with :either_way, the border is the whole globe, and has room for a hole" {
  world = each_way(whole_map())
  sea = either_way(world, [each_way(flat_box(60.0, -20.0, 120.0, 20.0))], :flat_map)
  (front, aside) = (clip(origin, sea), clip(at(-90.0, 0.0), sea))
  expect fills(front, 97.1) and poles(front) == both_poles and not front.reports.has(:covers_disk)
  expect fills(aside, 100.0) and poles(aside) == both_poles and aside.reports.has(:covers_disk)
}

test "with :either_way, the border is the whole globe with any course, and takes it all away as a hole" {
  (world, course) = (each_way(border()), each_course())
  expect fills(clip(origin, either_way(world, [], course)), 100.0)
  emptied = clip(origin, either_way(world, [each_way(border())], course))
  expect fills(emptied, 0.0) and poles(emptied) == [] and not emptied.reports.has(:covers_disk)
  expect either_way(flat_box(0.0, 0.0, 80.0, 80.0), [world], course) fails :hole_too_large(1)
}

test "with :either_way, an outline that counts as the border has both poles, even if it stops a meter short" {
  bottom = List.filled_by(5, i => at(90.0 * F64(i) - 180.0, -89.99999))
  ring = each_way(bottom + places([180.0, 0.0, 180.0, 90.0, -180.0, 90.0, -180.0, 0.0]))
  (center, course) = (at(0.0, each(-90.0, 0.0, 90.0)), each(none, some(Course.great_circle)))
  whole = clip(center, either_way(ring, [], course))
  expect fills(whole, 100.0) and poles(whole) == both_poles and whole.reports.has(:covers_disk)
  emptied = clip(center, either_way(border(), [ring], course))
  expect fills(emptied, 0.0) and poles(emptied) == []
}
