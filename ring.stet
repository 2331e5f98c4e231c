// A polygon's ring, with what's known about it whatever the view.
import ./area { area_error, area_to_left, whole_globe }
import ./globe { Place, Problem, UnitVector, are_same }

// The area is what the ring adds to its polygon, so a hole's is negative.
internal type Ring {
  internal readonly path: List<UnitVector>,
  internal readonly area: F64,
  internal readonly area_error: F64,
  internal readonly was_closed: Bool,
}
  claim @path.size >= 2 and identical(@path[@path.size - 1], @path[0])
  claim @area.abs() <= 2e13 and @area_error > 0.0

// Closes the ring if it isn't closed already. Its interior is to its left.
internal fn Ring.new(places: [Place]) -> Ring {
  claim if succeeds {
    result.was_closed
      == (places.size >= 2 and are_same(places[places.size - 1].vector(), places[0].vector()))
  }

  claim if succeeds {
    result.path.size == places.size + if result.was_closed { 0 } else { 1 }
  }

  claim if succeeds {
    every at in 0..result.path.size - 1 {
      if places[at].vector() returns point { identical(result.path[at], point) }
    }
  }

  first = places.first() else fail Problem.empty_ring
  start = first.vector()
  is_closed = places.size >= 2 and are_same(places[places.size - 1].vector(), start)
  corners = if is_closed { places[..places.size - 1] } else { places }
  path = globe.path_through(corners + [first])
  error = area_error(path)
  left = area_to_left(path, error)
  is_whole = left <= error and is_border_of_flat_map(places)
  Ring {
    path,
    area: if is_whole { whole_globe } else { left },
    area_error: error,
    was_closed: is_closed,
  }
}

// A hole takes away what's to its right, so that the polygon's interior is still to its left.
internal fn Ring.hole(places: [Place]) -> Ring {
  claim if succeeds {
    identical(result.path, Ring.new(places).path)
      and result.was_closed == Ring.new(places).was_closed
  }

  var ring = Ring.new(places)
  encloses_nothing = ring.area <= ring.area_error
  if ring.area == whole_globe {
    // Only the border of the flat map has this area, and it's the whole globe either way around.
    ring.area = -whole_globe
  } else if not encloses_nothing {
    ring.area -= whole_globe
  }

  ring
}

internal fn Ring.has_room_for(self, hole: Ring) -> Bool {
  @area + hole.area >= -(@area_error + hole.area_error)
}

// Map data gives the whole globe as a ring around the border of the flat map. On the globe, that
// only goes up one meridian and down it again, so its area can't show what's meant.
fn is_border_of_flat_map(places: [Place]) -> Bool {
  var flat_area = 0.0
  for at, from in places {
    to = places[(at + 1) % places.size]
    flat_area += (from.longitude - to.longitude) * (from.latitude + to.latitude) / 2.0
  }

  flat_area.abs().is_near(360.0 * 180.0, 1.0)
}
