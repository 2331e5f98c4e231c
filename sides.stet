// Moves a world outline's sides onto the edge of the flat map, so that it can be measured there.
import ./globe { MapPlace, Place, is_by_meridian }

// If a ring reaches both sides of the map, it's measured as if the places within the margin of a
// side were on it. The map may begin at any whole degree, such as -180 or 0, and the ring may bulge
// past it. Returns none for any other ring.
internal fn with_exact_sides(corners: [MapPlace]) -> List<MapPlace>? {
  claim if result is not none { may_span_map(corners) }

  westmost = try corners.min_by(place => place.longitude)
  eastmost = try corners.max_by(place => place.longitude)
  if eastmost.longitude - westmost.longitude < 359.999 { return none }

  reached = Set.of(corners.filter_map(place => whole_degree(place)))
  var moved = copy corners, has_sides = false
  for edit place in moved {
    degree = whole_degree(place) else continue
    if reached.has(degree - 360) or reached.has(degree + 360) {
      place.longitude = place.longitude.round()
      has_sides = true
    }
  }

  if has_sides { moved } else { none }
}

// Returns the whole degree of longitude that a place is within the margin of. Far enough out, a
// float can't be a hair off one.
fn whole_degree(place: Place) -> Int? {
  claim if result is some(degree) { degree.abs() <= 1 << 53 }

  nearest = place.longitude.round()
  if is_by_meridian(place, nearest) { nearest.to_int(-(1 << 53), 1 << 53) } else { none }
}

// Two of the places are nearly a turn apart.
internal spec fn may_span_map(places: [Place]) -> Bool {
  any a in places {
    any b in places { b.longitude - a.longitude >= 359.999 }
  }
}
