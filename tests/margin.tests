// Tries world data that's a hair off the edge of the flat map.
import horizon { ClippedPolygon, Line, Place, Point, Polygon, View }
import random { Rng }
import ./helpers { Spot, at, places }

const margin = 0.0000005

// From the last digit of a latitude up to the whole margin.
fn hair(edit rng: Rng) -> F64 {
  if rng.chance(0.2) { margin } else { margin * 10.0.pow(-7.5 * rng.float()) }
}

// From barely more than the margin up to a hundred times as much.
fn beyond_margin(edit rng: Rng) -> F64 { 1.001 * margin * 10.0.pow(2.0 * rng.float().powi(3)) }

fn clip(center: Place, outer: [Place], holes: [List<Place>] = []) -> ClippedPolygon {
  horizon.clip_polygon(View.new(center), Polygon.new(outer, holes))
}

test "a latitude that's a hair past a pole is that pole, and one that's further out is refused" {
  view = View.new(at(0.0, 0.0))
  expect view.project(at(5.0, each(90.0000004, 90.0))) == Point { x: 0.0, y: -1.0 }
  expect view.project(at(5.0, 90.000001)) fails :bad_place(_)

  place = at(30.0, -40.0)
  expect View.new(at(0.0, -90.00000000000003)).project(place)
    == View.new(at(0.0, -90.0)).project(place)
}

test "every call takes a place just past a pole as that pole, and no other place is moved" (
  center: Spot,
  seed: u32,
) {
  var rng = random.new(seed)
  (east, sign) = (360.0 * rng.float() - 180.0, if rng.chance(0.5) { 1.0 } else { -1.0 })
  (pole, past) = (at(east, 90.0 * sign), at(east, (90.0 + hair(edit rng)) * sign))
  (view, base) = (View.new(center.place()), [at(10.0, 20.0), at(50.0, -20.0)])
  expect view.project(past) == view.project(pole)
  expect clip(past, base + [pole]) == clip(pole, base + [pole])
  expect clip(center.place(), base + [past]) == clip(center.place(), base + [pole])
  expect horizon.clip_line(view, Line.new(base + [past]))
    == horizon.clip_line(view, Line.new(base + [pole]))
  expect Line.new([past, at(east, -90.0 * sign)]) fails :opposite_places(_, _)

  gap = hair(edit rng)
  expect View.new(pole).project(at(east, (90.0 - gap) * sign)) is some(short)
    and short.x.hypot(short.y).is_near(gap.to_radians(), 1e-15)

  bad = at(east, (90.0 + beyond_margin(edit rng)) * sign)
  expect view.project(bad) fails :bad_place(_)
  expect View.new(bad) fails :bad_place(_)
  expect Line.new(base + [bad]) fails :bad_place(_)
  expect Polygon.new(base + [bad]) fails :bad_place(_)
}

// Antarctica as maps store it, with its bottom at this latitude.
fn antarctica(south: F64) -> List<Place> {
  bottom = List.filled_by(37, i => at(10.0 * F64(i) - 180.0, south))
  bottom + bottom.reversed().map(place => at(place.longitude, -70.0)) + [bottom[0]]
}

test "Antarctica has the pole inside if its bottom is within the margin of it" {
  center = at(0.0, -90.0)
  near = clip(center, antarctica(each(-89.99999999999994, -89.9999996, -90.00000000000003)))
  expect near.rings.map(ring => ring.points.size) == [75] and near.reports == [:pole_inside(:south)]
  far = clip(center, antarctica(-89.99999))
  expect far.rings.map(ring => ring.points.size) == [75] and far.reports == []
}

test "a corner that's within the margin of a pole is on it" {
  (center, base) = (at(0.0, 90.0), places([0.0, 60.0, 90.0, 60.0]))
  expect clip(center, base + [at(225.0, 89.9999996)]).reports == []
  expect clip(center, base + [at(225.0, 89.99999)]).reports == [:pole_inside(:north)]
}
