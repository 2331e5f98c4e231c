// Checks which poles are inside a polygon, and which places count as on a pole.
import horizon { Line, Place, Point, Polygon, View }
import random { Rng }
import ./helpers/clipped { both_poles, clip, poles, poles_inside, reports }
import ./helpers/margin { beyond_margin, hair, margin }
import ./helpers/measures { fills_by_area }
import ./helpers/shapes {
  Spot, at, border, box, each_way, either_way, flat_box, flat_polygon, origin, parallel, places,
  turned_over,
}

test "a pole inside the polygon is reported" {
  center = at(0.0, 0.0)
  expect reports(center, Polygon.new(parallel(70.0))) == [:pole_inside(:north)]
  expect reports(center, Polygon.new(parallel(-70.0).reversed())) == [:pole_inside(:south)]
  expect reports(center, Polygon.new(box(0.0, 60.0).reversed())) == both_poles
}

test "a pole that's in a hole or on an edge isn't inside" {
  expect reports(at(0.0, 90.0), Polygon.new(parallel(60.0), [parallel(80.0).reversed()])) == []
  west = F64(each(0..36)) * 10.0 + 0.1
  wedge = places([west, 70.0, west + 100.0, 70.0, 0.0, 90.0])
  half_cap = places([west, 70.0, west + 90.0, 70.0, west + 180.0, 70.0])
  expect reports(at(0.0, 90.0), Polygon.new(wedge)) == []
    and reports(at(0.0, 90.0), Polygon.new(half_cap)) == []
}

test "a cap with a slit to the pole, as maps store Antarctica, has the pole inside" {
  coast = places([180.0, -70.0, 60.0, -70.0, -60.0, -70.0, -180.0, -70.0])
  slit = places([-180.0, -90.0, 0.0, -90.0, 180.0, -90.0, 180.0, -70.0])
  center = at(F64(each(0..8)) * 45.0, each(-90.0, -10.0, 0.0, 5.0))
  expect reports(center, Polygon.new(coast + slit)) == [:pole_inside(:south)]
}

test "a pole on a corner isn't inside, however little of the turn around it is missing" {
  (west, width) = (each(0.0, 100.1, -170.0), each(30.0, 200.0, 270.0, 350.0, 359.99))
  rim = List.filled_by(5, i => at(west + width * F64(i) / 4.0, 70.0))
  wedge = rim + [at(0.0, 90.0)]
  expect reports(at(0.0, 90.0), Polygon.new(wedge)) == []
  expect reports(at(0.0, -90.0), Polygon.new(turned_over(wedge))) == []

  // It's also on the polygon's edge if it's a hole that has the corner.
  expect reports(at(0.0, 90.0), Polygon.new(parallel(40.0), [wedge.reversed()])) == []
}

test "a pole that's barely inside is reported, and one that's barely outside isn't" {
  (west, gap) = (each(0.0, 100.1, -170.0), each(1.0, 1e-3, 6e-7, 1e-7))
  rim = places([west, 70.0, west + 50.0, 70.0, west + 100.0, 70.0])
  expect reports(at(0.0, 90.0), Polygon.new(rim + [at(west + 230.0, 90.0 - gap)]))
    == if gap > 5e-7 { [:pole_inside(:north)] } else { [] }
  expect reports(at(0.0, 90.0), Polygon.new(rim + [at(west + 50.0, 90.0 - gap)])) == []
}

test "an edge that passes close by a pole leaves it on the right side" {
  (west, gap) = (each(0.0, 100.1, -170.0), each(0.01, 1e-6))
  rim = places([west, 20.0, west + 90.0, 20.0])
  expect reports(at(0.0, 90.0), Polygon.new(rim + [at(west + 180.0 + gap, 20.0)]))
    == [:pole_inside(:north)]
  expect reports(at(0.0, 90.0), Polygon.new(rim + [at(west + 180.0 - gap, 20.0)])) == []
}

test "both poles are found beside an edge that runs nearly from one to the other" {
  outside_lens = places([0.0, -89.99999, -60.0, 0.0, 30.0, 89.99999])
  expect reports(origin, Polygon.new(outside_lens)) == both_poles
}

// From 30 degrees to a few centimeters away from either pole.
fn near_a_pole(edit rng: Rng) -> F64 {
  latitude = 90.0 - 10.0.pow(1.5 - 8.0 * rng.float())
  if rng.chance(0.5) { latitude } else { -latitude }
}

test "the poles inside a triangle are found, however near its corners are to them" (seed: u32) {
  var rng = random.new(seed)
  for _ in 0..50 {
    start = at(360.0 * rng.float() - 180.0, near_a_pole(edit rng))
    step = 30.0 + 110.0 * rng.float()
    next = at(start.longitude + step, near_a_pole(edit rng))

    // A pole with one corner on it is never inside. With two, the triangle is only a slit, and both
    // poles are on the same side of it.
    on_north = [start, next].count(place => place.latitude > 89.9999995)
    on_south = [start, next].count(place => place.latitude < -89.9999995)

    // A ring that goes east all the way around has just the north pole to its left.
    around = [start, next, at(start.longitude + step / 2.0 + 180.0, 0.0)]
    (north, south) = (both_poles[..1], both_poles[1..])
    expect poles_inside(around)
      == if on_south == 2 { both_poles[..] } else if on_north == 0 { north } else { [] }
    expect poles_inside(around.reversed())
      == if on_north == 2 { both_poles[..] } else if on_south == 0 { south } else { [] }

    // One that stays within half a turn of longitude has both poles on the same side.
    aside = [start, next, at(start.longitude - 30.0, 0.0)]
    expect [poles_inside(aside).size, poles_inside(aside.reversed()).size].sorted()
      == [0, [on_north, on_south].count(corners => corners != 1)]
  }
}

test "an outline that stops short of a pole leaves out just that pole" {
  clipped = clip(origin, flat_polygon(flat_box(-180.0, -89.999, 180.0000004, 90.0)))
  expect fills_by_area(clipped, 100.0) and poles(clipped) == [:pole_inside(:north)]
}

// Antarctica as maps store it, with its bottom at this latitude.
fn antarctica(south: F64) -> List<Place> {
  bottom = List.filled_by(37, i => at(10.0 * F64(i) - 180.0, south))
  bottom + bottom.reversed().map(place => at(place.longitude, -70.0)) + [bottom[0]]
}

test "Antarctica has the pole inside if its bottom is within the margin of it" {
  center = at(0.0, -90.0)
  bottom = each(-89.99999999999994, -89.9999996, -90.00000000000003)
  near = clip(center, Polygon.new(antarctica(bottom)))
  expect near.rings.map(ring => ring.points.size) == [75] and near.reports == [:pole_inside(:south)]
  far = clip(center, Polygon.new(antarctica(-89.99999)))
  expect far.rings.map(ring => ring.points.size) == [75] and far.reports == []
}

test "a corner that's within the margin of a pole is on it" {
  (center, base) = (at(0.0, 90.0), places([0.0, 60.0, 90.0, 60.0]))
  expect reports(center, Polygon.new(base + [at(225.0, 89.9999996)])) == []
  expect reports(center, Polygon.new(base + [at(225.0, 89.99999)])) == [:pole_inside(:north)]
}

// A few places within the margin of the south pole, where a longitude makes no difference.
fn south_tip(edit rng: Rng) -> List<Place> {
  var tip = List<Place>()
  for _ in 0..rng.between(1, 5) { tip.push(at(360.0 * rng.float(), hair(edit rng) - 90.0)) }
  tip
}

test "a slice with its tip within the margin has the pole inside just if it's a full turn" (
  seed: u32,
) {
  var rng = random.new(seed)
  for width in [0.01, 30.0, 180.0, 270.0, 359.99, 360.0] {
    (west, north) = (360.0 * rng.float() - 180.0, 178.0 * rng.float() - 89.0)
    rim = List.filled_by(5, i => at(west + width * F64(4 - i) / 4.0, north))
    (slice, is_slit) = (rim + south_tip(edit rng), width == 360.0)
    expect poles_inside(slice) == if is_slit { [:pole_inside(:south)] } else { [] }
    expect poles_inside(turned_over(slice)) == if is_slit { [:pole_inside(:north)] } else { [] }
  }
}

test "a slit that ends within the margin has the pole inside, however long it is" (seed: u32) {
  var rng = random.new(seed)

  // It runs from the top of an island, which may be within 11 meters of the other pole.
  top = at(360.0 * rng.float(), 90.0 - 10.0.pow(1.0 - 5.0 * rng.float()))
  island = [top, at(top.longitude + 60.0, 0.0), at(top.longitude + 30.0, 0.0), top]
  sea = island + south_tip(edit rng)
  expect poles_inside(each(sea, turned_over(sea))) == both_poles
}

test "a pole that's in a hole, or on its corner, isn't inside" (seed: u32) {
  var rng = random.new(seed)
  (sea, south) = (box(0.0, 10.0).reversed(), hair(edit rng) - 90.0)
  wedge = [at(0.0, -70.0), at(90.0, -70.0)] + south_tip(edit rng)
  expect poles_inside(sea, [antarctica(south).reversed()]) == [:pole_inside(:north)]
  expect poles_inside(sea, [wedge]) == [:pole_inside(:north)]
}

test "a slice from pole to pole has neither inside, even if each side is one edge" (seed: u32) {
  var rng = random.new(seed)
  (west, width) = (360.0 * rng.float() - 180.0, 1.0 + 178.0 * rng.float())
  (south, north) = (margin * (0.2 + 0.8 * rng.float()) - 90.0, 90.0 - hair(edit rng))

  // The sides may share a corner, and still be far apart at the equator.
  tip = at(west + width / 2.0, north)
  for slice in [box(west, west + width, -south), [at(west, south), at(west + width, south), tip]] {
    expect poles_inside(slice) == [] and poles_inside(slice.reversed()) == []
  }
}

test "a corner is on the pole even if moving it there would turn a thin ring inside out" {
  sea = box(0.0, 10.0).reversed()
  island = places([-30.0, 0.0, 60.0, 89.9999996, 0.0, 89.9999994])
  expect clip(at(150.0, -10.0), Polygon.new(island)).rings.is_empty()
  expect poles_inside(island) == []
  expect poles_inside(island.reversed()) == [:pole_inside(:south)]
  expect poles_inside(sea, [island.reversed()]) == [:pole_inside(:south)]
}

test "with :either_way, a corner is on the pole even if moving it there would turn a thin hole inside out" {
  island = each_way(places([-30.0, 0.0, 60.0, 89.9999996, 0.0, 89.9999994]))
  expect poles(clip(origin, either_way(island))) == []
  expect poles(clip(origin, either_way(border(), [island]))) == [:pole_inside(:south)]
}

test "a pole is inside or outside as drawn, if no place is within the margin" (seed: u32) {
  var rng = random.new(seed)
  gap = beyond_margin(edit rng)
  expect poles_inside(antarctica(gap - 90.0)) == []
  expect poles_inside(places([0.0, 60.0, 90.0, 60.0, 225.0, 90.0 - gap])) == [:pole_inside(:north)]
}

test "a latitude that's a hair past a pole is that pole, and one that's further out is refused" {
  view = View.new(at(0.0, 0.0))
  expect view.project(at(5.0, each(90.0000004, 90.0))) == Point { x: 0.0, y: -1.0 }
  expect view.project(at(5.0, 90.000001)) fails :bad_place(_)

  place = at(30.0, -40.0)
  expect View.new(at(0.0, -90.00000000000003)).project(place)
    == View.new(at(0.0, -90.0)).project(place)
}

test "every call takes a place just past a pole as that pole, and no other place is moved" (
  center: Spot,
  seed: u32,
) {
  var rng = random.new(seed)
  (east, sign) = (360.0 * rng.float() - 180.0, if rng.chance(0.5) { 1.0 } else { -1.0 })
  (pole, past) = (at(east, 90.0 * sign), at(east, (90.0 + hair(edit rng)) * sign))
  (view, base) = (View.new(center.place()), [at(10.0, 20.0), at(50.0, -20.0)])
  expect view.project(past) == view.project(pole)
  expect clip(past, Polygon.new(base + [pole])) == clip(pole, Polygon.new(base + [pole]))
  expect clip(center.place(), Polygon.new(base + [past]))
    == clip(center.place(), Polygon.new(base + [pole]))
  expect horizon.clip_line(view, Line.new(base + [past]))
    == horizon.clip_line(view, Line.new(base + [pole]))
  expect Line.new([past, at(east, -90.0 * sign)]) fails :opposite_places(_, _)

  gap = hair(edit rng)
  expect View.new(pole).project(at(east, (90.0 - gap) * sign)) is some(short)
    and short.x.hypot(short.y).is_near(gap.to_radians(), 1e-15)

  bad = at(east, (90.0 + beyond_margin(edit rng)) * sign)
  expect view.project(bad) fails :bad_place(_)
  expect View.new(bad) fails :bad_place(_)
  expect Line.new(base + [bad]) fails :bad_place(_)
  expect Polygon.new(base + [bad]) fails :bad_place(_)
}
