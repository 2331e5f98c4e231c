// Measures a ring whose edges are straight on the flat map. This goes by their true course, since
// what's drawn may be inside out, or empty, wherever the ring is thinner than the accuracy.
import ./area { max_path_area, rounding_of_sum, uncut_area, whole_disk, whole_globe }
import ./border { with_exact_sides }
import ./course { Accuracy, flat_steps }
import ./flat_edge { FlatEdge }
import ./globe { MapPlace, Share, margin, share_of }
import ./poles { Pole }
import ./trigonometry { angle_of }
import ./view as viewing { View }

internal type FlatRing {
  internal readonly edges: List<FlatEdge>,
  internal readonly accuracy: Accuracy,
  // What it encloses on the map, by its area on the globe. That's negative if it runs clockwise.
  internal readonly area: F64,
  internal readonly area_error: F64,
}
  claim @area_error > 0.0

// The last corner is the first one again.
internal fn FlatRing.new(corners: [MapPlace], accuracy: Accuracy) -> FlatRing {
  moved = with_exact_sides(corners) else copy corners
  var edges = List<FlatEdge>(), area = 0.0, area_error = rounding_of_sum(moved.size)
  for at in 1..moved.size {
    edge = FlatEdge.new(moved[at - 1], moved[at])
    area += edge.area_to_equator()
    area_error += edge.area_error() + F64.epsilon() * area.abs()
    edges.push(edge)
  }

  // As with great circles, there's always room for about 40 m² on Earth.
  FlatRing { edges, accuracy, area, area_error: area_error.max_ignoring_nan(1e-12) }
}

// A ring that's within rounding of nothing runs neither way.
internal fn FlatRing.is_clockwise(self) -> Bool { @area < -@area_error }

// Returns how much of the turn around a pole the ring encloses, with the same sign as its area. On
// the flat map a pole is the whole top or bottom, so that's how far the ring runs along it.
internal fn FlatRing.share_of_turn(self, pole: Pole) -> F64 {
  var share = 0.0
  for edge in @edges {
    if edge.is_along(pole) { share += edge.turns_east() }
  }

  match pole {
    :south => share
    :north => -share
  }
}

// Returns the area of the drawn path, given that of the ring. A long ring that's drawn coarsely can
// be off by more than a globe, so the two can't be taken as the same.
internal fn FlatRing.path_area(self, area: F64, points: Size) -> F64 {
  proved require points <= 1 << 48

  claim result.abs() <= max_path_area

  var drawn = area, depth_range: Size = 0
  for edge in @edges {
    steps = flat_steps(edge, @accuracy)
    for step in 0..steps {
      drawn -= edge.bulge(share_of(step, steps), share_of(step + 1, steps))
    }

    turns = edge.turns_east().abs().ceil().to_int_clamped(0, steps)
    depth_range = min(depth_range + 1 + turns, points)
  }

  // Edges along the poles can wrap the globe any number of times for no added points, and arcs
  // would go around as often. But the depth only changes by `depth_range` from one place to
  // another, so a ring that's any deeper fills the globe all the same.
  most = F64(depth_range) * whole_globe
  if drawn.abs() <= most { drawn } else if drawn > 0.0 { most } else { -most }
}

// The most area that can lie between the ring and its drawn path.
internal fn FlatRing.path_error(self) -> F64 {
  var total = 0.0
  for edge in @edges {
    total += 2.0 * edge.length() * (min(edge.sag(), @accuracy) + margin.to_radians())
  }

  total
}

// Returns how much of a view the true course encloses, given how much the drawn path does.
internal fn FlatRing.area_in_view(self, view: View, drawn: F64) -> F64 {
  var straight = 0.0, bulges = 0.0
  for edge in @edges {
    steps = flat_steps(edge, @accuracy)
    for step in 0..steps {
      (start, end) = (share_of(step, steps), share_of(step + 1, steps))
      (sees_start, sees_end) = (is_in_front(view, edge, start), is_in_front(view, edge, end))
      if not (sees_start or sees_end) { continue }
      from = if sees_start { start } else { horizon_between(view, edge, end, start) }
      to = if sees_end { end } else { horizon_between(view, edge, start, end) }

      // An arc's sector has its angle as its area.
      (a, b) = (view.rotate(edge.point(from)), view.rotate(edge.point(to)))
      entry = if sees_start { 0.0 } else { angle_of(a.xy()) }
      exit = if sees_end { 0.0 } else { angle_of(b.xy()) }
      straight += edge.sign() * (uncut_area([a, b]) + entry - exit)
      bulges += edge.bulge(from, to)
    }
  }

  // The angles don't show how many whole turns the arcs make, but the drawn path does.
  straight + whole_disk * ((drawn - straight) / whole_disk).round() + bulges
}

fn is_in_front(view: View, edge: FlatEdge, share: Share) -> Bool {
  view.rotate(edge.point(share)).z > 0.0
}

// Returns where an edge meets the horizon, between a share of the way that's in front of it and one
// that isn't. Each halving finds one more of a float's 53 binary digits.
fn horizon_between(view: View, edge: FlatEdge, in_front: Share, behind: Share) -> Share {
  var near: Share = in_front, far: Share = behind
  for _ in 0..53 {
    middle = (near + far) / 2.0
    if is_in_front(view, edge, middle) { near = middle } else { far = middle }
  }

  far
}
