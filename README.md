# horizon
Clips lines and polygons to the visible half of a globe, in orthographic view. You give it a view center and shapes in longitude and latitude, and get back the visible parts in screen coordinates. Lines break at the horizon, and polygons are closed along it.

Add it to your program with `stet add DIR local/horizon`, where DIR is this folder.

```stet
import local/horizon { Line, Place, Point, Polygon, Screen, View }

fn at(longitude: F64, latitude: F64) -> Place { Place { longitude, latitude } }

fn main() {
  // Make each shape once, and clip it to as many views as you like.
  border = [at(60.0, -20.0), at(120.0, -20.0), at(120.0, 20.0), at(60.0, 20.0), at(60.0, -20.0)]
  country = Polygon.new(border)
  route = Line.new([at(30.0, 0.0), at(120.0, 0.0)])

  view = View.new(at(0.0, 0.0), Screen { center: Point { x: 250.0, y: 250.0 }, radius: 200.0 })
  clipped = horizon.clip_polygon(view, country)
  for report in clipped.reports { Log.line("{report}") }
  for ring in clipped.rings {
    Console.print("a ring of {ring.points.size} points")  // a ring of 50 points
  }

  for part in horizon.clip_line(view, route) {
    Console.print("{part.map(point => point.x.round())}")  // [350, 450]
  }
}
```

demo/main.stet draws a world map. Build it with `stet build demo/main.stet -o tmp/demo`, and run `tmp/demo 20 25 > tmp/globe.svg` to see the globe from above 20° east, 25° north.

## What goes in
- **The interior is to the left of every ring.** As in GeoJSON, the outer ring runs counterclockwise and the holes, in `Polygon.new(outer, holes)`, run clockwise. A clockwise outer ring means the rest of the globe, so reverse rings that come from a shapefile or from D3.
- A ring may be closed or not, and may cross the 180th meridian or go around a pole. It shouldn't cross itself, since it then has no one interior.
- An edge is the shorter arc of a great circle, and is cut where that arc meets the horizon. No points are added along it, so give a long edge a place every few degrees if it should look curved.
- The `new` functions fail with a `Problem` for a place that isn't on the globe, an edge between opposite places (such as pole to pole), an empty ring, a hole that's larger than its polygon, or a screen that can't be drawn on. Clipping doesn't fail.

## What comes out
On the screen, north is up and y grows downward. No point is outside the horizon circle by more than `view.tolerance()`, which is 1e-12 × (radius + |center.x| + |center.y|). `view.project(place)` gives a single point, or none if it's hidden.

Fill all of a polygon's `rings` as one path, with either the nonzero or the even-odd rule. One ring can come back as several, and each has its `source`: 0 for the outer ring, and from 1 for the holes. Its `arcs` say which of its points run along the horizon from an exit to an entry. Arcs have a point every degree, which `Screen.sides` changes.

| Report | What it means | What you get |
|-|-|-|
| `hidden(ring)` | No part of the ring is in view. | Nothing, or the horizon if the ring surrounds the view. |
| `never_came_back(ring)` | The ring was given unclosed, and ends behind the horizon. | The ring, closed by an edge to its first place and then clipped. |
| `pole_inside(pole)` | The polygon surrounds that pole, in view or not. | The cap, filled with no seam added. |
| `covers_disk` | All that's in view is inside the polygon. | Rings that fill the disk, usually just the horizon. |

A ring of a million points takes about 0.3 s to make, and about 0.2 s to clip.

## What's proved
- Every output ring is closed.
- Each input ring gets exactly one arc for each time that it leaves the view. The pairing of a ring's exits with its own entries is one to one.
- A ring that's entirely visible comes back with the same points in the same order, each just rotated and scaled, plus its first point again if it was given unclosed. That the rotation and scale are the right ones is only tested, against the textbook formulas.

**Checked on every call:** each output point is within the tolerance of the disk, and the call panics if one isn't. It's proved that no point skips this check.

**Only tested:** that each exit gets the *right* entry, and an arc to it in the right direction, so that just the visible interior is filled; where edges cross the horizon; that lines keep their visible points; the reports; and that nothing panics. The fill is compared with a flat model on generated combs and spirals, with holes, poles and edges that lie on the horizon.
