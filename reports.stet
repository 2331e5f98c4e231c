// Lists the cases that got their own handling.
import ./clipping { RingInView, is_hidden }
import ./poles { Pole }
import ./ring { Ring }
import ./view as viewing { View }

// A case that got its own handling. The outer ring is ring 0, and the holes count from 1.
pub type Report =
  // No part of this ring is in view.
  | hidden(Size)
  // This ring left the view and ended there unclosed. An edge to its first place was added.
  | never_came_back(Size)
  // The polygon surrounds this pole, which may or may not be in view.
  | pole_inside(Pole)
  // The whole view is inside the polygon, so the output rings fill the disk.
  | covers_disk

// Each report that's due is made once, and no other is made. Whether the disk is covered goes by
// areas, and is left to tests.
internal spec fn are_right(view: View, rings: [Ring], reports: [Report]) -> Bool {
  every report: Report {
    report is :covers_disk
      or reports.count_of(report) == if is_due(view, rings, report) { 1 } else { 0 }
  }
}

spec fn is_due(view: View, rings: [Ring], report: Report) -> Bool {
  match report {
    :hidden(source) => source < rings.size and is_hidden(view, rings[source].contour.path)
    :never_came_back(source) => source < rings.size
      and ends_behind(view, rings[source])
      and not is_hidden(view, rings[source].contour.path)
    :pole_inside(pole) => poles.is_inside(pole, rings)
    :covers_disk => false
  }
}

// Whether a ring was given unclosed, and the last place that was given is behind the horizon.
spec fn ends_behind(view: View, ring: Ring) -> Bool {
  ring.contour.open_end is some(end) and view.rotate(end).z < 0.0
}

// Just the reports that are due for the first `count` rings have been made, each of them once.
internal spec fn are_right_up_to(view: View, rings: [Ring], count: Int, reports: [Report]) -> Bool {
  every report: Report {
    reports.count_of(report) == match report {
      :hidden(i) | :never_came_back(i) => if i < count and is_due(view, rings, report) {
        1
      } else {
        0
      }
      :pole_inside(_) | :covers_disk => 0
    }
  }
}

internal fn report_on_ring(view: View, ring: Ring, source: Size, seen: RingInView) -> Report? {
  if seen.rings.is_empty() { return :hidden(source) }
  end = try ring.contour.open_end
  if view.rotate(end).z < 0.0 { :never_came_back(source) } else { none }
}

// These come after the reports on its rings.
internal fn add_reports_on_polygon(
  edit reports: List<Report>,
  poles_inside: [Pole],
  is_covered: Bool,
) {
  spec on_rings = reports
  for done, pole in poles_inside {
    invariant every report: Report {
      reports.count_of(report)
        == on_rings.count_of(report)
          + if report is :pole_inside(each) { poles_inside[..done].count_of(each) } else { 0 }
    }

    reports.push(:pole_inside(pole))
  }

  if is_covered { reports.push(:covers_disk) }
}
