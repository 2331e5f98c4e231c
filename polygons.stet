// Clips polygons to the visible hemisphere.
import ./clipping { ClippedRing, clip_ring }
import ./globe { Place, Problem }
import ./outline { whole_horizon }
import ./ring { Ring }
import ./view as viewing { View }

// A polygon that has been checked and measured, and can be clipped to any number of views.
pub type Polygon { rings: List<Ring> }

// The interior is to the left of every ring. So as in GeoJSON, the outer ring runs counterclockwise
// and the holes run clockwise.
pub fn Polygon.new(outer: [Place], holes: [List<Place>] = []) -> Polygon fails Problem {
  var rings: List<Ring> = [Ring.new(outer)]
  for places in holes {
    // A hole that runs the wrong way would take away the rest of the globe.
    hole = Ring.hole(places)
    if not rings[0].has_room_for(hole) { fail Problem.hole_too_large(rings.size) }
    rings.push(hole)
  }

  Polygon { rings }
}

pub data ClippedPolygon { rings: List<ClippedRing> }

internal fn clip(view: View, polygon: Polygon) -> ClippedPolygon {
  var rings = List<ClippedRing>(), disks = 0
  for source, ring in polygon.rings {
    seen = clip_ring(view, ring, source)
    disks += seen.disks
    rings.append(take seen.rings)
  }

  if disks > 0 {
    rings.insert(0, ClippedRing { source: 0, points: whole_horizon(view), arcs: [] })
  }

  ClippedPolygon { rings }
}
