// Clips one ring to the visible hemisphere.
part proofs/clipping

import ./area { Globes, count_globes, max_area, uncut_area, unwrapped_area, whole_disk }
import ./contour { is_closed_path }
import ./globe { UnitVector, Vector }
import ./outline { Arc, Outline }
import ./pairing { Link }
import ./stretch {
  Crossing, Stretch, count_crossings, count_exits, is_entirely_visible, stretches_of,
}
import ./trigonometry { angle_of }
import ./view as viewing { Point, View }

// A closed ring on the screen. Its source is the ring that it came from, which is 0 for the outer
// one and counts the holes from 1. It has an arc for each place where it left the view.
pub data ClippedRing { source: Size, points: List<Point>, arcs: List<Arc> }

pub spec fn ClippedRing.is_closed(self) -> Bool { outline.is_closed(@points) }

// Each arc goes from one of the ring's points to a later one.
pub spec fn ClippedRing.has_arcs_within(self) -> Bool { outline.has_arcs_within(@points, @arcs) }

internal spec fn ClippedRing.count_arc_ends(self, wanted: Crossing) -> Int {
  outline.count_arc_ends(@points, @arcs, wanted)
}

// The parts of a ring's path that are in view, in view space.
internal type Visible = nothing | uncut(List<Vector>) | stretches(List<Stretch>)

// What's visible of one ring. It's all measured along the ring, and so doesn't have its sign.
internal data RingInView {
  rings: List<ClippedRing>,
  visible: Visible,
  // How much of the visible half of the globe the ring encloses.
  area: F64,
  // How many times it encloses the horizon, at the angle pi.
  wraps: Globes,
}

// A ring that isn't cut has no arc to show that it encloses the horizon. So its `rings` are short
// by this many whole disks.
internal fn RingInView.missing_disks(self) -> Globes {
  match @visible {
    :nothing | :uncut(_) => @wraps
    :stretches(_) => 0
  }
}

// The ring's points in view space.
internal spec fn rotated(view: View, ring: [UnitVector]) -> [Vector] {
  ring.map(point => view.rotate(point))
}

// Whether a ring has no point behind the horizon, and some point in front of it.
internal spec fn is_in_front(view: View, ring: [UnitVector]) -> Bool {
  (every point in rotated(view, ring) { point.z >= 0.0 })
    and any point in rotated(view, ring) { point.z > 0.0 }
}

// Whether a ring has no point in front of the horizon.
internal spec fn is_hidden(view: View, ring: [UnitVector]) -> Bool {
  every point in rotated(view, ring) { point.z <= 0.0 }
}

// How many times a ring leaves the view.
internal spec fn exits_of(view: View, ring: [UnitVector]) -> Int {
  if is_in_front(view, ring) { 0 } else { count_exits(rotated(view, ring)) }
}

// How many times a ring makes this exit or this entry.
internal spec fn crossings_of(view: View, ring: [UnitVector], wanted: Crossing) -> Int {
  if is_in_front(view, ring) { 0 } else { count_crossings(view, rotated(view, ring), wanted) }
}

// Whether this has a ring's points in order, each of them just rotated and scaled to the screen.
internal spec fn ClippedRing.is_projection_of(self, view: View, ring: [UnitVector]) -> Bool {
  @points.size == ring.size
    and every at in 0..@points.size { identical(@points[at], view.scaled(view.rotate(ring[at]))) }
}

// The ring is a closed path, and `area` is what it encloses.
internal fn clip_ring(view: View, ring: [UnitVector], area: F64, source: Size) -> RingInView {
  proved require is_closed_path(ring) and area.abs() <= max_area

  claim result.rings.sum(each => each.arcs.size) == exits_of(view, ring)
  claim every wanted: Crossing {
    result.rings.sum(each => each.count_arc_ends(wanted)) == crossings_of(view, ring, wanted)
  }

  claim every each in result.rings { each.has_arcs_within() }
  claim result.rings.is_empty() == is_hidden(view, ring)
  claim result.missing_disks() == 0 or exits_of(view, ring) == 0
  claim is_in_front(view, ring) or every each in result.rings { each.arcs.size > 0 }
  claim if is_in_front(view, ring) {
    result.rings.size == 1 and result.rings[0].is_projection_of(view, ring)
  }

  claim every each in result.rings {
    each.source == source and each.is_closed() and view.contains_all(each.points)
  }

  path = ring.map(point => view.rotate(point))
  prove identical(path, rotated(view, ring))

  // Turning the globe doesn't change the ring's area. If it now measures a globe less, then the
  // interior reaches the horizon at the angle pi.
  is_uncut = is_entirely_visible(path)
  prove is_uncut == is_in_front(view, ring)
  measured = if is_uncut { uncut_area(path) } else { unwrapped_area(path) }
  wraps = count_globes(area - measured)

  if is_uncut {
    whole = ClippedRing { source, points: path.map(point => view.to_screen(point)), arcs: [] }
    prove identical(whole.points[whole.points.size - 1], whole.points[0])
    prove whole.is_closed() and view.contains_all(whole.points)
    in_view = measured + F64(wraps) * whole_disk
    return RingInView { rings: [whole], visible: :uncut(path), area: in_view, wraps }
  }

  if path.all(point => point.z <= 0.0) {
    return RingInView { rings: [], visible: :nothing, area: F64(wraps) * whole_disk, wraps }
  }

  stretches = stretches_of(path)
  rings = join(view, stretches, wraps, source)
  RingInView { area: area_within(stretches, rings), rings, visible: :stretches(stretches), wraps }
}

// Returns the area on the globe that joined stretches enclose. An arc's sector has its angle as its
// area.
fn area_within(stretches: [Stretch], rings: [ClippedRing]) -> F64 {
  var total = 0.0
  for stretch in stretches { total += stretch.area() }
  for ring in rings {
    for arc in ring.arcs { total += arc.sweep }
  }

  total
}

// Joins the stretches of one ring with arcs.
fn join(view: View, stretches: [Stretch], wraps: Globes, source: Size) -> List<ClippedRing> {
  claim every each in result {
    each.source == source and each.is_closed() and view.contains_all(each.points)
  }

  claim result.sum(each => each.arcs.size) == stretches.size
  claim every each in result { each.arcs.size > 0 and each.has_arcs_within() }
  claim every wanted: Crossing {
    result.sum(each => each.count_arc_ends(wanted))
      == stretches.sum(stretch => stretch.count_ends(view, wanted))
  }

  exits = stretches.map(stretch => angle_of(stretch.exit.xy()))
  entries = stretches.map(stretch => angle_of(stretch.entry.xy()))
  links = pairing.pair(exits, entries, wraps)
  cycles = pairing.cycles(links)
  var rings = List<ClippedRing>()
  for done, cycle in cycles {
    invariant every wanted: Crossing {
      rings.sum(each => each.count_arc_ends(wanted))
        == cycles[..done].sum(each => count_in_cycle(view, stretches, each, wanted))
    }

    drawn = draw_cycle(view, stretches, links, cycle)
    rings.push(ClippedRing { source, points: drawn.points, arcs: drawn.arcs })
  }

  prove every wanted: Crossing {
    cycles.sum(each => count_in_cycle(view, stretches, each, wanted))
      == stretches.sum(stretch => stretch.count_ends(view, wanted))
  } by {
    cycles_use_each_stretch(view, stretches, cycles, wanted)
  }

  rings
}

fn draw_cycle(view: View, stretches: [Stretch], links: [Link], cycle: [Size]) -> Outline {
  proved require pairing.is_cycle(links, cycle) and links.size == stretches.size

  claim outline.is_closed(result.points) and view.contains_all(result.points)
  claim result.arcs.size == cycle.size and outline.has_arcs_within(result.points, result.arcs)
  claim every wanted: Crossing {
    outline.count_arc_ends(result.points, result.arcs, wanted)
      == count_in_cycle(view, stretches, cycle, wanted)
  } by {
    arcs_use_each_end(view, stretches, links, cycle, result, wanted)
  }

  var drawn = Outline.new(view, stretches[cycle[0]].entry)
  spec start = drawn.points[0]
  for done, at in cycle {
    invariant view.contains_all(drawn.points) and identical(drawn.points[0], start)
    invariant drawn.arcs.size == done and follows_links(view, stretches, links, cycle, drawn)

    exit = drawn.follow(view, stretches[at])
    drawn = exit.close(view, stretches[links[at].next].entry, links[at].sweep)
  }

  drawn
}
