// Checks the rules on generated polygons, without any of the package's own geometry.
import horizon { Place, Polygon, View }
import random { Rng }
import ../helpers/measures { textbook, winding }
import ../helpers/rules { expect_rules }
import ../helpers/shapes { Spot, at, is_opposite, places }

// A shape on the flat map, where it's plain what's inside. It's a row of columns that are 30
// degrees wide, and each reaches from a south to a north latitude. It may have a long hole between
// 25 and 5 south. On the globe, it's twisted into a spiral, and may be turned so that `hub` is at
// the pole.
data Comb { columns: List<(F64, F64)>, has_hole: Bool, twist: F64, hub: Place? }

fn random_comb(edit rng: Rng) -> Comb {
  var columns = List<(F64, F64)>()
  for _ in 0..rng.between(1, 12) {
    columns.push((-15.0 * F64(rng.between(2, 6)), 15.0 * F64(rng.between(0, 6))))
  }

  has_hole = rng.chance(0.5)
  twist = if rng.chance(0.5) { 0.0 } else { 4.0 * rng.float() - 2.0 }
  hub = if rng.chance(0.5) { none } else { rng.choice(cell_centers()) }
  Comb { columns, has_hole, twist, hub }
}

// These are at least 2.5 degrees of latitude from every edge of a comb.
fn cell_centers() -> List<Place> {
  List.filled_by(144, i => at(15.0 + 30.0 * F64(i % 12), -82.5 + 15.0 * F64(i / 12)))
}

fn Comb.contains(self, flat: Place) -> Bool {
  (south, north) = @columns.get((flat.longitude / 30.0).floor().to_int_clamped()) else return false
  south < flat.latitude < north and not (@has_hole and -25.0 < flat.latitude < -5.0)
}

fn Comb.twisted(self, flat: Place) -> Place {
  at(flat.longitude + @twist * flat.latitude, flat.latitude)
}

fn Comb.on_globe(self, flat: Place) -> Place {
  hub = @hub else return @twisted(flat)
  (x, y, z) = textbook(@twisted(hub), @twisted(flat))
  at((-y).atan2(x).to_degrees(), z.atan2(x.hypot(y)).to_degrees())
}

// Puts a place every 2.5 degrees along each side, so that it bends as it does on the flat map.
fn Comb.ring(self, corners: [Place]) -> List<Place> {
  var ring = List<Place>()
  for i, from in corners {
    to = corners[(i + 1) % corners.size]
    (east, north) = (to.longitude - from.longitude, to.latitude - from.latitude)
    steps = (east.hypot(north) / 2.5).round()
    for step in 0..steps.to_int_clamped() {
      longitude = from.longitude + east / steps * F64(step)
      ring.push(@on_globe(at(longitude, from.latitude + north / steps * F64(step))))
    }
  }

  ring
}

fn Comb.outer(self) -> List<Place> {
  var bottom = List<Place>(), top = List<Place>()
  for i, (south, north) in @columns {
    (west, east) = (30.0 * F64(i), 30.0 * F64(i + 1))
    bottom += places([west, south, east, south])
    top += places([west, north, east, north])
  }

  @ring(bottom + top.reversed())
}

fn Comb.holes(self) -> List<List<Place>> {
  east = 30.0 * F64(@columns.size) - 5.0
  if @has_hole {
    [@ring(places([5.0, -25.0, 5.0, -5.0, east, -5.0, east, -25.0]))]
  } else {
    []
  }
}

// Half of the centers are on the combs' grid, which puts whole sides on the horizon.
fn random_center(edit rng: Rng) -> Place {
  if rng.chance(0.5) { return at(360.0 * rng.float(), 180.0 * rng.float() - 90.0) }
  at(30.0 * F64(rng.below(12)), 45.0 * F64(rng.between(-2, 2)))
}

test "just the visible interior is filled, and each part of it once" (seed: u32) {
  var rng = random.new(seed)
  comb = random_comb(edit rng)
  is_reversed = not comb.has_hole and rng.chance(0.5)
  outer = if is_reversed { comb.outer().reversed() } else { comb.outer() }
  center = random_center(edit rng)
  view = View.new(center)
  clipped = horizon.clip_polygon(view, Polygon.new(outer, comb.holes()))
  expect_rules(center, [outer] + comb.holes(), clipped)

  for flat in cell_centers() {
    (x, y, height) = textbook(center, comb.on_globe(flat))
    if height < 0.1 { continue }
    is_inside = comb.contains(flat) != is_reversed
    expect winding(clipped.rings.map(ring => ring.points), x, y) == if is_inside { 1 } else { 0 }
    expect is_inside or not clipped.reports.has(:covers_disk)
  }

  if comb.hub is some(hub) {
    expect clipped.reports.has(:pole_inside(:north)) == (comb.contains(hub) != is_reversed)
  }

  // No arc goes against its ring, or it would have the interior on the wrong side.
  for ring in clipped.rings {
    direction = if ring.source == 0 { 1.0 } else { -1.0 }
    expect ring.arcs.all(arc => arc.sweep * direction > -1e-9)
  }
}

test "any ring is closed and paired, even one that crosses itself" (center: Spot, spots: [Spot]) {
  ring = spots.map(spot => spot.place())
  var is_refused = spots.is_empty()
  for i, spot in spots {
    is_refused = is_refused or is_opposite(spot, spots[(i + 1) % spots.size])
  }

  if is_refused {
    expect Polygon.new(ring) fails _
    return
  }

  clipped = horizon.clip_polygon(View.new(center.place()), Polygon.new(ring))
  expect_rules(center.place(), [ring], clipped)
}
