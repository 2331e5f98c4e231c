// Clips polygons to the visible hemisphere.
import ./clipping { ClippedRing, clip_ring }
import ./globe { Place, Problem }
import ./outline { whole_horizon }
import ./poles { Pole }
import ./ring { Ring }
import ./view as viewing { View }

// A polygon that has been checked and measured, and can be clipped to any number of views.
pub type Polygon { rings: List<Ring>, poles_inside: List<Pole> }

// The interior is to the left of every ring. So as in GeoJSON, the outer ring runs counterclockwise
// and the holes run clockwise.
pub fn Polygon.new(outer: [Place], holes: [List<Place>] = []) -> Polygon fails Problem {
  var rings: List<Ring> = [Ring.new(outer)]
  for places in holes {
    // A hole that runs the wrong way would take away the rest of the globe.
    hole = Ring.hole(places)
    if not rings[0].has_room_for(hole) { fail Problem.hole_too_large(rings.size) }
    rings.push(hole)
  }

  poles_inside = Pole.all.filter(pole => poles.is_inside(pole, rings))
  Polygon { rings, poles_inside }
}

// A case that got its own handling. The outer ring is ring 0, and the holes count from 1.
pub type Report =
  // No part of this ring is in view, so no output ring follows it.
  | hidden(Size)
  // This ring left the view and ended there unclosed. An edge to its first place was added.
  | never_came_back(Size)
  // The polygon surrounds this pole, which may or may not be in view.
  | pole_inside(Pole)
  // The whole view is inside the polygon, so the only output ring is the horizon.
  | covers_disk

pub data ClippedPolygon { rings: List<ClippedRing>, reports: List<Report> }

internal fn clip(view: View, polygon: Polygon) -> ClippedPolygon {
  claim every ring in result.rings { ring.is_closed() and view.contains_all(ring.points) }

  var rings = List<ClippedRing>(), reports = List<Report>(), disks = 0
  for source, ring in polygon.rings {
    invariant every done in rings { done.is_closed() and view.contains_all(done.points) }

    seen = clip_ring(view, ring, source)
    if seen.rings.is_empty() {
      reports.push(:hidden(source))
    } else if seen.has_open_end {
      reports.push(:never_came_back(source))
    }

    disks += seen.disks
    rings.append(take seen.rings)
  }

  for pole in polygon.poles_inside { reports.push(:pole_inside(pole)) }
  if disks > 0 {
    if rings.is_empty() { reports.push(:covers_disk) }
    rings.insert(0, ClippedRing { source: 0, points: whole_horizon(view), arcs: [] })
  }

  ClippedPolygon { rings, reports }
}
