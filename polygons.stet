// Clips polygons to the visible hemisphere.
import ./clipping { ClippedRing, clip_ring }
import ./globe { Place, Problem }
import ./outline { whole_horizon }
import ./ring { Ring }
import ./view as viewing { View }

// A polygon that has been checked and measured, and can be clipped to any number of views.
pub type Polygon { outer: Ring }

// The interior is to the left of the ring, so it runs counterclockwise, as in GeoJSON.
pub fn Polygon.new(outer: [Place]) -> Polygon fails Problem { Polygon { outer: Ring.new(outer) } }

pub data ClippedPolygon { rings: List<ClippedRing> }

internal fn clip(view: View, polygon: Polygon) -> ClippedPolygon {
  seen = clip_ring(view, polygon.outer)
  var rings = seen.rings
  if seen.disks > 0 {
    rings.insert(0, ClippedRing { points: whole_horizon(view), arcs: [] })
  }

  ClippedPolygon { rings }
}
