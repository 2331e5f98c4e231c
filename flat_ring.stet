// Measures a ring whose edges are straight on the flat map. This goes by their true course, since
// what's drawn may be inside out, or empty, wherever the ring is thinner than the accuracy.
import ./area { whole_globe }
import ./course { Accuracy, flat_steps }
import ./flat_edge { FlatEdge }
import ./globe { MapPlace, is_by_meridian }
import ./poles { Pole, slit_width }

internal type FlatRing {
  edges: List<FlatEdge>,
  accuracy: Accuracy,
  // What it encloses on the globe, which is negative if it runs clockwise on the map.
  internal readonly area: F64,
  internal readonly area_error: F64,
}

// The last corner is the first one again.
internal fn FlatRing.new(corners: [MapPlace], accuracy: Accuracy) -> FlatRing {
  moved = with_exact_sides(corners)
  var edges = List<FlatEdge>(), area = 0.0, area_error = 1e-12
  for at in 1..moved.size {
    edge = FlatEdge.new(moved[at - 1], moved[at])
    area += edge.area_to_equator()
    area_error += edge.area_error() + 1e-15 + F64.epsilon() * area.abs()
    edges.push(edge)
  }

  FlatRing { edges, accuracy, area, area_error }
}

// If a ring reaches both sides of the map, it's measured as if the places within the margin of a
// side were on it. The map may begin at any whole degree, such as -180 or 0.
fn with_exact_sides(corners: [MapPlace]) -> List<MapPlace> {
  westmost = corners.min_by(place => place.longitude) else return []
  west = westmost.longitude.round()
  sides = [west, west + 360.0]
  var moved = copy corners
  if sides.all(side => corners.any(place => is_by_meridian(place, side))) {
    for side in sides {
      for edit place in moved {
        if is_by_meridian(place, side) { place.longitude = side }
      }
    }
  }

  moved
}

// Returns how much of the turn around a pole the ring encloses, with the same sign as its area. On
// the flat map a pole is a whole side, so that's how far the ring runs along it.
internal fn FlatRing.share_of_turn(self, pole: Pole) -> F64 {
  var share = 0.0
  for edge in @edges {
    if edge.is_along(pole) { share += edge.turns_east() }
  }

  match pole {
    :south => share
    :north => -share
  }
}

// Whether it encloses the whole map, whichever way it runs.
internal fn FlatRing.is_border(self) -> Bool {
  @area.abs().is_near(whole_globe, @area_error)
    and Pole.all.all(pole => @share_of_turn(pole).abs().is_near(1.0, slit_width))
}

// Returns the area of the drawn path, given that of the ring. A long ring that's drawn coarsely can
// be off by more than a globe, so the two can't be taken as the same.
internal fn FlatRing.drawn_area(self, area: F64) -> F64 {
  var drawn = area
  for edge in @edges {
    steps = flat_steps(edge, @accuracy)
    for step in 0..steps {
      drawn -= edge.bulge(F64(step) / F64(steps), F64(step + 1) / F64(steps))
    }
  }

  drawn
}
