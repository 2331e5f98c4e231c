// A polygon's ring, with what's known about it whatever the view.
import ./area { area_error, area_to_left, whole_globe }
import ./globe { Place, Problem, UnitVector, are_same, is_by_meridian, margin }

// The area is what the ring adds to its polygon, so a hole's is negative.
internal type Ring {
  internal readonly path: List<UnitVector>,
  internal readonly area: F64,
  internal readonly area_error: F64,
  internal readonly was_closed: Bool,
  // Whether it goes around the border of the flat map, within the margin. It's then the whole
  // globe, though its two sides may overlap or leave a sliver between them.
  internal readonly is_border: Bool,
}
  claim @path.size >= 2 and identical(@path[@path.size - 1], @path[0])
  claim @area.abs() <= 2e13 and @area_error > 0.0

// Closes the ring if it isn't closed already. Its interior is to its left.
internal fn Ring.new(places: [Place]) -> Ring {
  claim if succeeds {
    result.was_closed
      == (places.size >= 2 and are_same(places[places.size - 1].vector(), places[0].vector()))
  }

  claim if succeeds {
    result.path.size == places.size + if result.was_closed { 0 } else { 1 }
  }

  claim if succeeds {
    every at in 0..result.path.size - 1 {
      if places[at].vector() returns point { identical(result.path[at], point) }
    }
  }

  first = places.first() else fail Problem.empty_ring
  start = first.vector()
  is_closed = places.size >= 2 and are_same(places[places.size - 1].vector(), start)
  corners = if is_closed { places[..places.size - 1] } else { places }
  path = globe.path_through(corners + [first])
  error = area_error(path)
  left = area_to_left(path, error)
  spans_map = spans_flat_map(places)
  is_border = spans_map and keeps_to_border(places)

  // A seam that's further off the border will do too, if its two sides match exactly.
  is_whole = is_border or (spans_map and left <= error)
  Ring {
    path,
    area: if is_whole { whole_globe } else { left },
    area_error: error,
    was_closed: is_closed,
    is_border,
  }
}

// A hole takes away what's to its right, so that the polygon's interior is still to its left.
internal fn Ring.hole(places: [Place]) -> Ring {
  claim if succeeds {
    identical(result.path, Ring.new(places).path)
      and result.was_closed == Ring.new(places).was_closed
  }

  var ring = Ring.new(places)
  encloses_nothing = ring.area <= ring.area_error
  if ring.area == whole_globe {
    // Only the border of the flat map has this area, and it's the whole globe either way around.
    ring.area = -whole_globe
  } else if not encloses_nothing {
    ring.area -= whole_globe
  }

  ring
}

internal fn Ring.has_room_for(self, hole: Ring) -> Bool {
  @area + hole.area >= -(@area_error + hole.area_error)
}

// Map data gives the whole globe as a ring around the border of the flat map. On the globe, that
// only goes up one meridian and down it again, so its area can't show what's meant.
fn spans_flat_map(places: [Place]) -> Bool {
  var flat_area = 0.0
  for at, from in places {
    to = places[(at + 1) % places.size]
    flat_area += (from.longitude - to.longitude) * (from.latitude + to.latitude) / 2.0
  }

  flat_area.abs().is_near(360.0 * 180.0, 1.0)
}

// Whether every place is within the margin of a side of the flat map, or of its top or bottom. The
// map may begin at any whole degree, such as -180 or 0.
fn keeps_to_border(places: [Place]) -> Bool {
  westmost = places.min_by(place => place.longitude) else return false
  west = westmost.longitude.round()
  for at, from in places {
    if is_on_side(from, west) { continue }
    is_on_pole = from.latitude.abs() >= 90.0 - margin and west <= from.longitude <= west + 360.0

    // An edge from the top to the bottom would cut across the map, unless it ends on a side.
    to = places[(at + 1) % places.size]
    cuts_across = from.latitude * to.latitude < 0.0 and not is_on_side(to, west)
    if not is_on_pole or cuts_across { return false }
  }

  true
}

fn is_on_side(place: Place, west: F64) -> Bool {
  [west, west + 360.0].any(side => is_by_meridian(place, side))
}
