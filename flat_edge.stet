// Follows an edge that's straight on the flat map.
import math { tau }
import ./border { pole_under }
import ./globe { MapPlace, Share, UnitVector, vector_toward, within_turn }
import ./poles { Pole }
import ./trigonometry { broken_trigonometry, direction, wrapped }

// Only an edge that stays by a pole can be this many degrees wide and not be refused. Its ends have
// then long since rounded away whole turns, so a wider one is no different, but might overflow.
const max_width = 1e50
type Width = F64 where it.abs() <= max_width

// It's held from west to east, or else from south to north, whichever end came first. So it gives
// exactly the same points either way. The longitudes are as written.
internal type FlatEdge {
  start: MapPlace,
  end: MapPlace,
  width: Width,
  internal readonly is_reversed: Bool,
}

internal fn FlatEdge.new(from: MapPlace, to: MapPlace) -> FlatEdge {
  is_reversed = (to.longitude, to.latitude) < (from.longitude, from.latitude)
  (start, end) = if is_reversed { (to, from) } else { (from, to) }
  width = Width.of(end.longitude - start.longitude) else max_width
  FlatEdge { start, end, width, is_reversed }
}

// The radians that it goes east, and then north.
fn FlatEdge.span(self) -> (F64, F64) {
  (@width.to_radians(), (@end.latitude - @start.latitude).to_radians())
}

fn FlatEdge.highest_latitude(self) -> F64 { max(@start.latitude.abs(), @end.latitude.abs()) }

// The most radians that it gets from the nearer pole.
fn FlatEdge.reach_from_pole(self) -> F64 {
  crosses_equator = @start.latitude * @end.latitude < 0.0
  lowest = if crosses_equator { 0.0 } else { min(@start.latitude.abs(), @end.latitude.abs()) }
  (90.0 - lowest).to_radians()
}

// The furthest that a straight line between the ends can be from the course, in radii. That's an
// eighth of the greatest acceleration along it.
internal fn FlatEdge.sag(self) -> F64 {
  (east, north) = @span()
  cosine = @reach_from_pole().sin()
  sine = @highest_latitude().to_radians().sin()
  toward_axis = (east * east + north * north) * cosine
  toward_axis.hypot(north * sine * north.hypot(2.0 * east)) / 8.0
}

// However many turns it makes, it can't get further than this from the end that's nearer to a pole.
internal fn FlatEdge.reach_from_end(self) -> F64 {
  @reach_from_pole() + (90.0 - @highest_latitude()).to_radians()
}

// This is no less than its length on the globe.
internal fn FlatEdge.length(self) -> F64 {
  (east, north) = @span()
  north.hypot(east * @reach_from_pole().sin())
}

internal fn FlatEdge.latitude(self, share: F64) -> F64 {
  @start.latitude + (@end.latitude - @start.latitude) * share
}

// Returns the point that's this share of the way along.
internal fn FlatEdge.point(self, share: Share) -> UnitVector {
  claim never panics except [broken_trigonometry]

  // An edge has to end on exactly the point where the next one begins.
  if share == 1.0 {
    return vector_toward(direction(within_turn(@end.longitude)), direction(@end.latitude))
  }

  // Whole turns come off before the sum, or a large start would round the step away.
  longitude = within_turn(@start.longitude) + @width * share
  vector_toward(direction(within_turn(longitude)), direction(@latitude(share)))
}

// This is 1 if the edge was given the way that it's held, and -1 if it wasn't.
internal fn FlatEdge.sign(self) -> F64 {
  if @is_reversed { -1.0 } else { 1.0 }
}

// How many turns it goes east, the way that it was given.
internal fn FlatEdge.turns_east(self) -> F64 { @sign() * @width / 360.0 }

// The part of an edge that's between two shares of the way along, and within one turn from the
// prime meridian. Its longitudes are in radians. It stands for `count` such parts.
internal data Turn { from: Share, to: Share, west: F64, east: F64, count: F64 }

// Cuts the edge wherever it passes the prime meridian. If it does so more than `most` times, one
// whole turn stands for all that are left out.
internal fn FlatEdge.turns(self, most: Size) -> List<Turn> {
  proved require most >= 2

  var turns = List<Turn>()
  if @width == 0.0 { return turns }
  (start, end) = (wrapped(@start.longitude, 360.0), wrapped(@end.longitude, 360.0))
  passes = ((start + @width - end) / 360.0).round()
  listed = passes.to_int_clamped(0, most)
  var from: Share = 0.0, west = start.to_radians()
  for turn in 1..=listed {
    to = Share.of((360.0 * F64(turn) - start) / @width) else 1.0
    count = if turn == listed { 1.0 + passes - F64(listed) } else { 1.0 }
    turns.push(Turn { from, to, west, east: tau, count })
    from = to
    west = 0.0
  }

  if passes > F64(listed) { from = Share.of(1.0 - end / @width) else 0.0 }
  turns.push(Turn { from, to: 1.0, west, east: end.to_radians(), count: 1.0 })
  turns
}

// Whether both ends are within the margin of a pole.
internal fn FlatEdge.is_along(self, pole: Pole) -> Bool {
  pole_under(@start) == pole and pole_under(@end) == pole
}

// The mean sine of the latitude, between two shares of the way along.
fn FlatEdge.mean_height(self, from: Share, to: Share) -> F64 {
  half_rise = @span().1 * (to - from) / 2.0
  shrink = if half_rise == 0.0 { 1.0 } else { half_rise.sin() / half_rise }
  @latitude((from + to) / 2.0).to_radians().sin() * shrink
}

// The area between the edge and the equator, which is positive if the equator is to its left.
internal fn FlatEdge.area_to_equator(self) -> F64 { -@sign() * @span().0 * @mean_height(0.0, 1.0) }

// How far rounding may put that off, including the rounding of the ends as they were written.
internal fn FlatEdge.area_error(self) -> F64 {
  (east, north) = @span()
  longitude = max(@start.longitude.abs(), @end.longitude.abs()).to_radians()
  1e-14 * (east + north.abs()) + F64.epsilon() * longitude * north.abs()
}

// The area that's gained by following the course between two shares of the way along, and not the
// great circle. Each is measured from the nearer pole, which a step may go around.
internal fn FlatEdge.bulge(self, from: Share, to: Share) -> F64 {
  height = @mean_height(from, to)
  pole = if height >= 0.0 { 1.0 } else { -1.0 }
  on_course = @span().0 * (to - from) * (pole - height)
  (a, b) = (@point(from), @point(to))
  divisor = (1.0 + pole * a.z) * (1.0 + pole * b.z) + a.xy().dot(b.xy())
  @sign() * (on_course - 2.0 * pole * a.xy().cross(b.xy()).atan2(divisor))
}
