// Finds which places are on the border of the flat map, and which rings go around it.
//
// The border's two sides are the meridian where the map was cut, and its top and bottom are the
// poles. On the globe, the sides meet in a seam. Data may be off the border by the margin.
import ./area { whole_globe }
import ./flat_ring { FlatRing }
import ./globe { MapPlace, Place, margin }
import ./poles { Pole, slit_width }

// Map data gives the whole globe as a ring around the border. This says how a ring is known to be
// one, since some ways show more than others. It may have the globe's area and still stop short of
// a pole, and it may have both poles and still hide an island behind an overlap.
internal table Border | is_whole_globe: Bool | has_both_poles: Bool | has_only_seam: Bool {
  not_border          | false                | false                | false
  // Its great circles span the map and enclose nothing, so its sides match wherever they run.
  by_seam             | true                 | false                | false
  // It may run either way, and is the whole globe one way or the other. It's given both poles, or
  // else a gap at one would count in just one direction.
  by_winding          | true                 | true                 | false
  // It has the flat-map course, encloses the map's area, and runs all along both poles.
  by_area             | true                 | true                 | false
  // Its great circles span the map, and every place is within the margin of the border.
  by_places           | true                 | true                 | true
}

// A great-circle ring around the border only goes up one meridian and down it again. So its area on
// the globe can't show what's meant, and it goes by its places.
internal fn border_of_great_circles(places: [Place], encloses_nothing: Bool) -> Border {
  if not has_area_of_map(places) { return :not_border }
  if keeps_to_border(places) { return :by_places }
  if encloses_nothing { :by_seam } else { :not_border }
}

// A flat-map ring around the border does enclose the globe, so it goes by its area.
internal fn border_of_flat_ring(ring: FlatRing) -> Border {
  is_whole_map = ring.area.abs().is_near(whole_globe, ring.area_error)
    and Pole.all.all(pole => ring.share_of_turn(pole).abs().is_near(1.0, slit_width))
  if is_whole_map { :by_area } else { :not_border }
}

// Whether straight lines between the places enclose the map, give or take a square degree.
fn has_area_of_map(places: [Place]) -> Bool {
  var flat_area = 0.0
  for at, from in places {
    to = places[(at + 1) % places.size]
    flat_area += (from.longitude - to.longitude) * (from.latitude + to.latitude) / 2.0
  }

  flat_area.abs().is_near(360.0 * 180.0, 1.0)
}

// Whether every place is on the border, within the margin. Such a ring can't bulge past the sides,
// so its westmost place shows where the map begins.
fn keeps_to_border(places: [Place]) -> Bool {
  westmost = places.min_by(place => place.longitude) else return false
  west = westmost.longitude.round()
  for at, from in places {
    if is_on_side(from, west) { continue }
    is_on_pole = pole_under(from) is not none and west <= from.longitude <= west + 360.0

    // An edge from the top to the bottom would cut across the map, unless it ends on a side.
    to = places[(at + 1) % places.size]
    cuts_across = from.latitude * to.latitude < 0.0 and not is_on_side(to, west)
    if not is_on_pole or cuts_across { return false }
  }

  true
}

fn is_on_side(place: Place, west: F64) -> Bool {
  [west, west + 360.0].any(side => is_by_meridian(place, side))
}

// A world outline is a ring that reaches both sides of the map. It's measured as if its places
// within the margin of a side were on that side. The map may begin at any whole degree, such as
// -180 or 0, and the ring may bulge past it. Returns none for any other ring.
internal fn with_exact_sides(corners: [MapPlace]) -> List<MapPlace>? {
  claim if result is not none { may_span_map(corners) }

  // Most rings are far narrower than the map, and needn't be searched for its sides.
  westmost = try corners.min_by(place => place.longitude)
  eastmost = try corners.max_by(place => place.longitude)
  if eastmost.longitude - westmost.longitude < 359.999 { return none }

  reached = Set.of(corners.filter_map(place => whole_degree(place)))
  var moved = copy corners, has_sides = false
  for edit place in moved {
    degree = whole_degree(place) else continue
    if reached.has(degree - 360) or reached.has(degree + 360) {
      place.longitude = place.longitude.round()
      has_sides = true
    }
  }

  if has_sides { moved } else { none }
}

// The same, but places within the margin of a pole are moved onto it too. That can leave a great
// circle from pole to pole, which has no course. So it's only for comparing a ring with a half.
internal fn with_exact_border(corners: [MapPlace]) -> List<MapPlace>? {
  claim if result is not none { may_span_map(corners) }

  var moved = try with_exact_sides(corners)
  for edit place in moved {
    pole = pole_under(place) else continue
    place.latitude = if pole == :north { 90.0 } else { -90.0 }
  }

  moved
}

// Returns the pole that a place is within the margin of.
internal fn pole_under(place: Place) -> Pole? {
  if place.latitude >= 90.0 - margin { return :north }
  if place.latitude <= margin - 90.0 { :south } else { none }
}

// Returns the whole degree of longitude that a place is within the margin of. Far enough out, a
// float can't be a hair off one.
fn whole_degree(place: Place) -> Int? {
  claim if result is some(degree) { degree.abs() <= 1 << 53 }

  nearest = place.longitude.round()
  if is_by_meridian(place, nearest) { nearest.to_int(-(1 << 53), 1 << 53) } else { none }
}

fn is_by_meridian(place: Place, longitude: F64) -> Bool {
  longitude - margin <= place.longitude <= longitude + margin
}

// Two of the places are nearly a turn apart.
internal spec fn may_span_map(places: [Place]) -> Bool {
  any a in places {
    any b in places { b.longitude - a.longitude >= 359.999 }
  }
}
