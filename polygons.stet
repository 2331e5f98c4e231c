// Clips polygons to the visible hemisphere.
import ./clipping { ClippedRing, clip_ring, crossings_of, exits_of, is_hidden, is_in_front }
import ./course as courses { Budget, Course, checked_accuracy, default_accuracy, full_budget }
import ./covering { leaves_gap }
import ./globe { Place, Problem }
import ./outline { whole_horizon }
import ./poles { Pole }
import ./ring { Ring }
import ./stretch { Crossing }
import ./trigonometry { broken_trigonometry }
import ./view as viewing { Point, View }
import ./winding as windings { Winding }

// A polygon that has been checked and measured, and can be clipped to any number of views.
pub type Polygon { rings: List<Ring>, poles_inside: List<Pole> }
  claim @rings.size > 0
  claim every pole: Pole {
    @poles_inside.count_of(pole) == if poles.is_inside(pole, @rings) { 1 } else { 0 }
  }

// By default the interior is to the left of every ring. So as in GeoJSON, the outer ring runs
// counterclockwise and the holes run clockwise. For other data, pass `winding: :either_way`, and
// fill by the even-odd rule. The course and the accuracy go for every edge, as in `Line.new`.
pub fn Polygon.new(
  outer: [Place],
  holes: [List<Place>] = [],
  course: Course? = none,
  accuracy: F64 = default_accuracy,
  winding: Winding = :interior_on_left,
) -> Polygon fails Problem {
  claim never panics except [broken_trigonometry]
  claim if succeeds {
    result.rings.size == 1 + holes.size
      and identical(result.rings[0], Ring.new(outer, :outer, course, accuracy, winding))
  }

  claim if succeeds {
    every i in 0..holes.size {
      identical(result.rings[i + 1], Ring.new(holes[i], :hole, course, accuracy, winding))
    }
  }

  claim if succeeds { 1e-9 <= accuracy <= 0.1 }
  claim if succeeds and course is some(chosen) {
    courses.added_to_ring(outer, chosen, accuracy)
        + holes.sum(hole => courses.added_to_ring(hole, chosen, accuracy))
      <= 10_000_000
  }

  within = checked_accuracy(accuracy)
  if course is some(chosen) {
    var budget: Budget = courses.spend_on_ring(full_budget, outer, chosen, within)
    for done, places in holes {
      invariant budget
        == full_budget
          - courses.added_to_ring(outer, chosen, within)
          - holes[..done].sum(hole => courses.added_to_ring(hole, chosen, within))

      budget = courses.spend_on_ring(budget, places, chosen, within)
    }
  }

  var rings: List<Ring> = [Ring.new(outer, :outer, course, within, winding)]
  for done, places in holes {
    invariant every i in 0..done {
      identical(rings[i + 1], Ring.new(holes[i], :hole, course, within, winding))
    }

    // By default, a hole that runs the wrong way would take away the rest of the globe.
    hole = Ring.new(places, :hole, course, within, winding)
    if not rings[0].has_room_for(hole) { fail Problem.hole_too_large(rings.size) }
    rings.push(hole)
  }

  poles_inside = Pole.all.filter(pole => poles.is_inside(pole, rings))
  Polygon { rings, poles_inside }
}

// A case that got its own handling. The outer ring is ring 0, and the holes count from 1.
pub type Report =
  // No part of this ring is in view.
  | hidden(Size)
  // This ring left the view and ended there unclosed. An edge to its first place was added.
  | never_came_back(Size)
  // The polygon surrounds this pole, which may or may not be in view.
  | pole_inside(Pole)
  // The whole view is inside the polygon, so the output rings fill the disk.
  | covers_disk

pub data ClippedPolygon { rings: List<ClippedRing>, reports: List<Report> }

// Each of the polygon's rings has an arc for each of its exits.
pub spec fn closes_every_exit(view: View, polygon: Polygon, clipped: [ClippedRing]) -> Bool {
  every source in 0..polygon.rings.size {
    count_arcs(clipped, source) == exits_of(view, polygon.rings[source].contour.path)
  }
}

spec fn count_arcs(clipped: [ClippedRing], source: Int) -> Int {
  clipped.sum(each => if each.source == source { each.arcs.size } else { 0 })
}

// One arc begins at each exit of each ring, one ends at each of its entries, and there are no
// others.
pub spec fn uses_each_crossing_once(view: View, polygon: Polygon, clipped: [ClippedRing]) -> Bool {
  every source in 0..polygon.rings.size {
    every wanted: Crossing {
      count_arc_ends(clipped, source, wanted)
        == crossings_of(view, polygon.rings[source].contour.path, wanted)
    }
  }
}

spec fn count_arc_ends(clipped: [ClippedRing], source: Int, wanted: Crossing) -> Int {
  clipped.sum(each => if each.source == source { each.count_arc_ends(wanted) } else { 0 })
}

// Each of the polygon's rings that's entirely visible has come back, only projected.
pub spec fn keeps_visible_rings(view: View, polygon: Polygon, clipped: [ClippedRing]) -> Bool {
  every source in 0..polygon.rings.size {
    keeps_if_visible(view, polygon.rings[source], source, clipped)
  }
}

spec fn keeps_if_visible(view: View, ring: Ring, source: Int, clipped: [ClippedRing]) -> Bool {
  not is_in_front(view, ring.contour.path) or any each in clipped {
    each.source == source and each.is_projection_of(view, ring.contour.path)
  }
}

// Nothing else comes back. A ring with arcs is tied to its source by its exits and entries.
pub spec fn has_right_sources(view: View, polygon: Polygon, clipped: [ClippedRing]) -> Bool {
  every each in clipped { has_right_source(view, polygon, each) }
}

spec fn has_right_source(view: View, polygon: Polygon, each: ClippedRing) -> Bool {
  if each.source >= polygon.rings.size { return false }
  ring = polygon.rings[each.source]
  each.arcs.size > 0
    or (is_in_front(view, ring.contour.path) and each.is_projection_of(view, ring.contour.path))
    or (each.source == 0 and is_horizon(view, each.points))
    or (takes_disk_away(view, ring, each.source) and is_horizon(view, each.points.reversed()))
}

spec fn is_horizon(view: View, points: [Point]) -> Bool {
  whole_horizon(view) returns _ and identical(points, whole_horizon(view))
}

spec fn takes_disk_away(view: View, ring: Ring, source: Size) -> Bool {
  exits_of(view, ring.contour.path) == 0
    and clip_ring(view, ring.contour.path, ring.path_area, source) returns _
    and ring.sign() * clip_ring(view, ring.contour.path, ring.path_area, source).missing_disks() < 0
}

// Each report that's due is made once, and no other is made. Whether the disk is covered goes by
// areas, and is left to tests.
pub spec fn has_right_reports(view: View, polygon: Polygon, reports: [Report]) -> Bool {
  every report: Report {
    report is :covers_disk
      or reports.count_of(report) == if is_due(view, polygon, report) { 1 } else { 0 }
  }
}

spec fn is_due(view: View, polygon: Polygon, report: Report) -> Bool {
  match report {
    :hidden(source) =>
      source < polygon.rings.size and is_hidden(view, polygon.rings[source].contour.path)
    :never_came_back(source) => source < polygon.rings.size
      and ends_behind(view, polygon.rings[source])
      and not is_hidden(view, polygon.rings[source].contour.path)
    :pole_inside(pole) => poles.is_inside(pole, polygon.rings)
    :covers_disk => false
  }
}

// Whether a ring was given unclosed, and the last place that was given is behind the horizon.
spec fn ends_behind(view: View, ring: Ring) -> Bool {
  ring.contour.open_end is some(end) and view.rotate(end).z < 0.0
}

internal fn clip(view: View, polygon: Polygon) -> ClippedPolygon {
  claim closes_every_exit(view, polygon, result.rings)
  claim uses_each_crossing_once(view, polygon, result.rings)
  claim every ring in result.rings { ring.has_arcs_within() }
  claim keeps_visible_rings(view, polygon, result.rings)
  claim has_right_sources(view, polygon, result.rings)
  claim has_right_reports(view, polygon, result.reports)
  claim every ring in result.rings { ring.is_closed() and view.contains_all(ring.points) }

  var rings = List<ClippedRing>(), reports = List<Report>(), disks: i128 = 0
  var surrounding_hole: Size = 0, is_covered = true
  for source, ring in polygon.rings {
    invariant every i in 0..polygon.rings.size {
      count_arcs(rings, i)
        == if i < source { exits_of(view, polygon.rings[i].contour.path) } else { 0 }
    }

    invariant every i in 0..polygon.rings.size {
      every wanted: Crossing {
        count_arc_ends(rings, i, wanted)
          == if i < source { crossings_of(view, polygon.rings[i].contour.path, wanted) } else { 0 }
      }
    }

    // Later rings only add to the output, so a visible ring stays in it.
    invariant every i in 0..source { keeps_if_visible(view, polygon.rings[i], i, rings) }

    invariant has_right_sources(view, polygon, rings)
    invariant disks >= 0
      or (surrounding_hole < source
        and takes_disk_away(view, polygon.rings[surrounding_hole], surrounding_hole))
    invariant every report: Report {
      reports.count_of(report) == match report {
        :hidden(i) | :never_came_back(i) => if i < source and is_due(view, polygon, report) {
          1
        } else {
          0
        }
        :pole_inside(_) | :covers_disk => 0
      }
    }

    seen = clip_ring(view, ring.contour.path, ring.path_area, source)
    if seen.rings.is_empty() {
      reports.push(:hidden(source))
    } else if ring.contour.open_end is some(end) and view.rotate(end).z < 0.0 {
      reports.push(:never_came_back(source))
    }

    if is_covered and leaves_gap(view, ring, seen) { is_covered = false }
    added = ring.sign() * seen.missing_disks()
    disks += added
    if added < 0 { surrounding_hole = source }
    rings.append(take seen.rings)
  }

  spec of_rings = reports
  for done, pole in polygon.poles_inside {
    invariant every report: Report {
      reports.count_of(report)
        == if report is :pole_inside(each) {
          polygon.poles_inside[..done].count_of(each)
        } else {
          of_rings.count_of(report)
        }
    }

    reports.push(:pole_inside(pole))
  }

  if disks > 0 {
    // A flat-map ring that's more than a turn wide can cover the disk several times. Its own edges
    // may then take one of those away.
    layers = if polygon.rings[0].contour.shape is :flat_map(_) { disks } else { 1 }
    for _ in 0..layers {
      rings.insert(0, ClippedRing { source: 0, points: whole_horizon(view), arcs: [] })
    }
  } else if disks < 0 {
    // The outer ring took in the horizon with arcs, as it does if it has a slit in view.
    clockwise = whole_horizon(view).reversed()
    rings.push(ClippedRing { source: surrounding_hole, points: clockwise, arcs: [] })
  }

  if is_covered { reports.push(:covers_disk) }
  ClippedPolygon { rings, reports }
}
