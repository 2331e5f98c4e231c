// Clips polygons to the visible hemisphere.
import ./area { max_globes }
import ./clipping { ClippedRing, clip_ring, crossings_of, exits_of, is_in_front }
import ./course as courses { Budget, Course, checked_accuracy, default_accuracy, full_budget }
import ./covering { leaves_gap }
import ./globe { Place, Problem }
import ./horizon_rings { Disks, add_horizon }
import ./outline { whole_horizon }
import ./poles { Pole }
import ./reports as reporting { Report, add_reports_on_polygon, report_on_ring }
import ./ring { Ring }
import ./stretch { Crossing }
import ./trigonometry { broken_trigonometry }
import ./view as viewing { Point, View }
import ./winding as windings { Winding }

// A polygon that has been checked and measured, and can be clipped to any number of views.
pub type Polygon { rings: List<Ring>, poles_inside: List<Pole> }
  claim @rings.size > 0
  claim every pole: Pole {
    @poles_inside.count_of(pole) == if poles.is_inside(pole, @rings) { 1 } else { 0 }
  }

// By default the interior is to the left of every ring. So as in GeoJSON, the outer ring runs
// counterclockwise and the holes run clockwise. For other data, pass `winding: :either_way`, and
// fill by the even-odd rule. The course and the accuracy go for every edge, as in `Line.new`.
pub fn Polygon.new(
  outer: [Place],
  holes: [List<Place>] = [],
  course: Course? = none,
  accuracy: F64 = default_accuracy,
  winding: Winding = :interior_on_left,
) -> Polygon fails Problem {
  claim never panics except [broken_trigonometry]
  claim if succeeds {
    result.rings.size == 1 + holes.size
      and identical(result.rings[0], Ring.new(outer, :outer, course, accuracy, winding))
  }

  claim if succeeds {
    every i in 0..holes.size {
      identical(result.rings[i + 1], Ring.new(holes[i], :hole, course, accuracy, winding))
    }
  }

  claim if succeeds { 1e-9 <= accuracy <= 0.1 }
  claim if succeeds and course is some(chosen) {
    courses.added_to_ring(outer, chosen, accuracy)
        + holes.sum(hole => courses.added_to_ring(hole, chosen, accuracy))
      <= 10_000_000
  }

  within = checked_accuracy(accuracy)
  if course is some(chosen) {
    var budget: Budget = courses.spend_on_ring(full_budget, outer, chosen, within)
    for done, places in holes {
      invariant budget
        == full_budget
          - courses.added_to_ring(outer, chosen, within)
          - holes[..done].sum(hole => courses.added_to_ring(hole, chosen, within))

      budget = courses.spend_on_ring(budget, places, chosen, within)
    }
  }

  var rings: List<Ring> = [Ring.new(outer, :outer, course, within, winding)]
  for done, places in holes {
    invariant every i in 0..done {
      identical(rings[i + 1], Ring.new(holes[i], :hole, course, within, winding))
    }

    // By default, a hole that runs the wrong way would take away the rest of the globe.
    hole = Ring.new(places, :hole, course, within, winding)
    if not rings[0].has_room_for(hole) { fail Problem.hole_too_large(rings.size) }
    rings.push(hole)
  }

  poles_inside = Pole.all.filter(pole => poles.is_inside(pole, rings))
  Polygon { rings, poles_inside }
}

pub data ClippedPolygon { rings: List<ClippedRing>, reports: List<Report> }

// Each of the polygon's rings has an arc for each of its exits.
pub spec fn closes_every_exit(view: View, polygon: Polygon, clipped: [ClippedRing]) -> Bool {
  every source in 0..polygon.rings.size {
    count_arcs(clipped, source) == exits_of(view, polygon.rings[source].contour.path)
  }
}

spec fn count_arcs(clipped: [ClippedRing], source: Int) -> Int {
  clipped.sum(each => if each.source == source { each.arcs.size } else { 0 })
}

// One arc begins at each exit of each ring, one ends at each of its entries, and there are no
// others.
pub spec fn uses_each_crossing_once(view: View, polygon: Polygon, clipped: [ClippedRing]) -> Bool {
  every source in 0..polygon.rings.size {
    every wanted: Crossing {
      count_arc_ends(clipped, source, wanted)
        == crossings_of(view, polygon.rings[source].contour.path, wanted)
    }
  }
}

spec fn count_arc_ends(clipped: [ClippedRing], source: Int, wanted: Crossing) -> Int {
  clipped.sum(each => if each.source == source { each.count_arc_ends(wanted) } else { 0 })
}

// Each of the polygon's rings that's entirely visible has come back, only projected.
pub spec fn keeps_visible_rings(view: View, polygon: Polygon, clipped: [ClippedRing]) -> Bool {
  every source in 0..polygon.rings.size {
    keeps_if_visible(view, polygon.rings[source], source, clipped)
  }
}

spec fn keeps_if_visible(view: View, ring: Ring, source: Int, clipped: [ClippedRing]) -> Bool {
  not is_in_front(view, ring.contour.path) or any each in clipped {
    each.source == source and each.is_projection_of(view, ring.contour.path)
  }
}

// Nothing else comes back. A ring with arcs is tied to its source by its exits and entries.
pub spec fn has_right_sources(view: View, polygon: Polygon, clipped: [ClippedRing]) -> Bool {
  every each in clipped { has_right_source(view, polygon, each) }
}

spec fn has_right_source(view: View, polygon: Polygon, each: ClippedRing) -> Bool {
  if each.source >= polygon.rings.size { return false }
  ring = polygon.rings[each.source]
  each.arcs.size > 0
    or (is_in_front(view, ring.contour.path) and each.is_projection_of(view, ring.contour.path))
    or (each.source == 0 and is_horizon(view, each.points))
    or (takes_disk_away(view, ring, each.source) and is_horizon(view, each.points.reversed()))
}

spec fn is_horizon(view: View, points: [Point]) -> Bool {
  whole_horizon(view) returns _ and identical(points, whole_horizon(view))
}

spec fn takes_disk_away(view: View, ring: Ring, source: Size) -> Bool {
  exits_of(view, ring.contour.path) == 0
    and clip_ring(view, ring.contour.path, ring.path_area, source) returns _
    and ring.sign() * clip_ring(view, ring.contour.path, ring.path_area, source).missing_disks() < 0
}

// Each report that's due is made once, and no other is made.
pub spec fn has_right_reports(view: View, polygon: Polygon, reports: [Report]) -> Bool {
  reporting.are_right(view, polygon.rings, reports)
}

internal fn clip(view: View, polygon: Polygon) -> ClippedPolygon {
  claim closes_every_exit(view, polygon, result.rings)
  claim uses_each_crossing_once(view, polygon, result.rings)
  claim every ring in result.rings { ring.has_arcs_within() }
  claim keeps_visible_rings(view, polygon, result.rings)
  claim has_right_sources(view, polygon, result.rings)
  claim has_right_reports(view, polygon, result.reports)
  claim every ring in result.rings { ring.is_closed() and view.contains_all(ring.points) }

  var clipped = clip_each_ring(view, polygon)
  add_horizon(edit clipped.rings, view, polygon.rings[0], clipped.disks)
  add_reports_on_polygon(edit clipped.reports, polygon.poles_inside, clipped.is_covered)
  ClippedPolygon { rings: take clipped.rings, reports: take clipped.reports }
}

// What a polygon's rings give one by one, before anything is added for the polygon as a whole.
data RingByRing { rings: List<ClippedRing>, reports: List<Report>, disks: Disks, is_covered: Bool }

// All that needs a ring's visible stretches is done here, so that just one ring's are held at a
// time.
fn clip_each_ring(view: View, polygon: Polygon) -> RingByRing {
  claim closes_every_exit(view, polygon, result.rings)
  claim uses_each_crossing_once(view, polygon, result.rings)
  claim keeps_visible_rings(view, polygon, result.rings)
  claim has_right_sources(view, polygon, result.rings)
  claim every ring in result.rings {
    ring.has_arcs_within() and ring.is_closed() and view.contains_all(ring.points)
  }

  claim reporting.are_right_up_to(view, polygon.rings, polygon.rings.size, result.reports)
  claim has_source(view, polygon, result.disks)

  var rings = List<ClippedRing>(), reports = List<Report>(), disks = Disks {}, is_covered = true
  for source, ring in polygon.rings {
    invariant every i in 0..polygon.rings.size {
      count_arcs(rings, i)
        == if i < source { exits_of(view, polygon.rings[i].contour.path) } else { 0 }
    }

    invariant every i in 0..polygon.rings.size {
      every wanted: Crossing {
        count_arc_ends(rings, i, wanted)
          == if i < source { crossings_of(view, polygon.rings[i].contour.path, wanted) } else { 0 }
      }
    }

    // Later rings only add to the output, so a visible ring stays in it.
    invariant every i in 0..source { keeps_if_visible(view, polygon.rings[i], i, rings) }
    invariant disks.count.abs() <= source * max_globes

    seen = clip_ring(view, ring.contour.path, ring.path_area, source)
    if report_on_ring(view, ring, source, seen) is some(report) { reports.push(report) }
    is_covered = is_covered and not leaves_gap(view, ring, seen)
    disks.add(ring, source, seen)
    rings.append(take seen.rings)
  }

  RingByRing { rings, reports, disks, is_covered }
}

// If a disk is to be taken away, then the ring that's named for it does take one.
spec fn has_source(view: View, polygon: Polygon, disks: Disks) -> Bool {
  disks.count >= 0
    or (disks.taken_by < polygon.rings.size
      and takes_disk_away(view, polygon.rings[disks.taken_by], disks.taken_by))
}
