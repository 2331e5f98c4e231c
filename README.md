# horizon
This Stet package is for programs that draw a globe as it's seen from space, which is the orthographic view. Only half of the globe is visible, so coastlines, borders and countries have to be cut at the horizon. You give the package a view center and shapes in longitude and latitude, and it gives back their visible parts in screen coordinates. Lines break at the horizon, and polygons are closed along it, ready to be filled.

## Getting started
Make a program and add this package to it, where DIR is this folder.

```sh
stet new map tool empty
cd map
stet add DIR local/horizon
```

Put this in src/main.stet, and run it with `stet run src/main.stet`.

```stet
import local/horizon { Line, Place, Point, Polygon, Screen, View }

fn at(longitude: F64, latitude: F64) -> Place { Place { longitude, latitude } }

fn main() {
  // Make each shape once, and clip it to as many views as you like.
  coast = [at(60.0, -20.0), at(120.0, -20.0), at(120.0, 20.0), at(60.0, 20.0), at(60.0, -20.0)]
  country = Polygon.new(coast, course: :flat_map)
  route = Line.new([at(30.0, 0.0), at(120.0, 0.0)], course: :great_circle)

  // This looks down on (0, 0), and draws the globe with a radius of 200 pixels.
  view = View.new(at(0.0, 0.0), Screen { center: Point { x: 250.0, y: 250.0 }, radius: 200.0 })
  for ring in horizon.clip_polygon(view, country).rings {
    Console.print("Fill a ring of {ring.points.size} points.")
  }

  for part in horizon.clip_line(view, route) {
    (start, end) = (part[0], part[part.size - 1])
    Console.print("Draw a line from x = {start.x.round()} to x = {end.x.round()}.")
  }
}
```

Both shapes go behind the globe at 90° east, so the program prints this:

```text
Fill a ring of 65 points.
Draw a line from x = 350 to x = 450.
```

Two choices depend on where your data comes from.

| Your data | What to pass |
|-|-|
| GeoJSON | Pass `course: :flat_map`. |
| Shapefiles, or older GeoJSON | Pass `course: :flat_map` and `winding: :either_way`, and fill by the even-odd rule. |
| Routes, or shapes from S2 or D3 | Pass `course: :great_circle`, and reverse any rings that come from D3. |

For a whole world map, see demo/main.stet. In this folder, build it with `stet build demo/main.stet -o tmp/demo`, and run `tmp/demo 20 25 > tmp/globe.svg` to see the globe from above 20° east, 25° north.

## What goes in
- A `Place` is a longitude and a latitude, in degrees. A line is a list of places, and so is each ring of a polygon. You may give a ring closed or not.
- **By default, the interior is to the left of every ring.** As in GeoJSON, the outer ring runs counterclockwise and the holes, in `Polygon.new(outer, holes)`, run clockwise. A clockwise outer ring means the rest of the globe.
- A ring may cross the 180th meridian or go around a pole. **On the flat map, that takes some care,** since longitudes count as written. To cross that meridian, go from 177 to 182 and not to -178. To go around a pole, run along it, as the box from (-180, 66.5) to (180, 90) does.
- A ring shouldn't cross or overlap itself, and holes should lie apart and inside the outer ring. Neither is checked.

The `new` functions fail with a `Problem` if they're given any of these, and clipping has no failures to handle.
- A place isn't on the globe, or a ring is empty.
- A great circle would join opposite places, such as the two poles.
- A hole is larger than its polygon. Without `:either_way`, a counterclockwise hole means the rest of the globe, and so is usually too large.
- The accuracy is out of range, or the shape needs more than 10 million added points.
- The screen can't be drawn on.

## What comes out
On the screen, north is up and y grows downward. No point is outside the horizon circle by more than `view.tolerance()`, which is 1e-12 × (radius + |center.x| + |center.y|). `view.project(place)` gives a single point, or none if it's hidden.

`clip_line` returns a list of parts, each of which is a list of points. `clip_polygon` returns `rings` and `reports`. Fill all of the rings as one path, with either the nonzero or the even-odd rule. With `:either_way`, it has to be even-odd. One ring can come back as several, and each has its `source`: 0 for the outer ring, and from 1 for the holes. Its `arcs` say which of its points run along the horizon from an exit to an entry. Arcs have a point every degree, which `Screen.sides` changes.

The reports tell you about the cases that got their own handling.

| Report | What it means | What you get |
|-|-|-|
| `hidden(ring)` | No part of the ring is in view. | Nothing, or the horizon if the ring surrounds the view. |
| `never_came_back(ring)` | The ring is partly in view, but was given unclosed and ends behind the horizon. | The ring, closed by an edge to its first place and then clipped. |
| `pole_inside(pole)` | The polygon surrounds that pole, in view or not. | The cap, filled with no seam added. |
| `covers_disk` | All that's in view is inside the polygon. | Rings that fill the disk, usually just the horizon. Without a course, long edges in view can still leave gaps. |

For `covers_disk`, three kinds of gap are let off: a seam within the margin of the map's border, a gap within its ring's rounding (usually about 40 m²), and one that stays within the accuracy of the horizon.

## Choosing a course
A **course** says how an edge gets from one of its ends to the other. Give one to a line or a polygon, and points are added so that its long edges are drawn along it. **For GeoJSON, choose `:flat_map`,** since that's what its edges mean.

```stet
import local/horizon { Line, Place, Polygon, View }

fn at(longitude: F64, latitude: F64) -> Place { Place { longitude, latitude } }

fn main() {
  // From GeoJSON: [[[-180, -23.5], [180, -23.5], [180, 23.5], [-180, 23.5], [-180, -23.5]]]
  band = [at(-180.0, -23.5), at(180.0, -23.5), at(180.0, 23.5), at(-180.0, 23.5), at(-180.0, -23.5)]
  tropics = Polygon.new(band, course: :flat_map)
  flight = Line.new([at(-74.0, 40.7), at(2.4, 48.9)], course: :great_circle, accuracy: 0.0001)

  view = View.new(at(0.0, 0.0))
  Console.print("{horizon.clip_polygon(view, tropics).rings.map(ring => ring.arcs.size)}")  // [2]
  Console.print("{horizon.clip_line(view, flight).map(part => part.size)}")  // [39]
}
```

| Course | An edge is | Use it for |
|-|-|-|
| `:flat_map` | Straight on the flat map: longitude and latitude both change evenly. Opposite places may be joined. | GeoJSON, boxes, parallels and time zones. |
| `:great_circle` | The shorter arc of a great circle. | Routes, and data from D3 or S2. |
| none | A great circle too, but it gets no points and is drawn straight. | Data with a place every few degrees. Beside a longer edge the fill is wrong. |

- **The accuracy** is how far an edge may be drawn from its course, as a share of the radius, from 1e-9 to 0.1. The default is 0.001, which is half a pixel at a radius of 500. A stretch that stays that close to the horizon may count as on either side of it. Arcs along the horizon go by `Screen.sides` instead.
- The course and the accuracy go for all of a shape's edges, holes and closing edges included. Give neighbors the same ones, and an edge that they share gets exactly the same points.
- **On the flat map, longitudes count as written.** So 170 to 190 goes 20 degrees east, 170 to -170 goes 340 west, and -180 to 180 goes right around.
- An edge is cut where its course meets the horizon. So a flat-map edge with both ends hidden can come into view, and one with both ends visible can leave it.
- A counterclockwise flat-map ring is what it encloses on the map. So a cap has to run along its pole, and a ring whose ends are a whole turn apart is unclosed. The map's four corners are the whole globe.

## Rings that run either way
**Pass `winding: :either_way` for shapefiles, older GeoJSON, or any data whose rings' directions you can't rely on, and fill by the even-odd rule.** Without it, a clockwise island floods the globe, and its lake is refused.

```stet
import local/horizon { Place, Polygon, View }

fn at(longitude: F64, latitude: F64) -> Place { Place { longitude, latitude } }

fn main() {
  // A shapefile runs its outer rings clockwise, and its holes counterclockwise.
  coast = [at(1.0, 1.0), at(1.0, 5.0), at(5.0, 5.0), at(5.0, 1.0), at(1.0, 1.0)]
  lake: List<Place> = [at(2.0, 2.0), at(3.0, 2.0), at(3.0, 3.0), at(2.0, 3.0), at(2.0, 2.0)]
  island = Polygon.new(coast, [lake], course: :flat_map, winding: :either_way)

  Console.print("{horizon.clip_polygon(View.new(at(0.0, 0.0)), island).rings.size}")  // 2
  Console.print("{horizon.clip_polygon(View.new(at(180.0, 0.0)), island).rings.size}")  // 0
}
```

- Each ring means the smaller of the two parts that it divides the globe into. With `:flat_map`, it means what it encloses on the map, however large. The polygon is the outer ring's part less each hole's, and the reports go by that.
- **Off the flat-map course, an ocean that's more than half the globe can't be given this way,** except as the map's border with holes. Its ring would mean the land.
- Off the flat-map course, a ring that halves the globe, as the equator or a night side does, still goes by its direction. That's any ring whose parts are each within **a millionth of the globe's area,** about 500 km², of a half. So does a world outline that's within the margin of one that does.
- The map's border is still the whole globe, and a ring whose area is within rounding of nothing still encloses nothing.
- A hole is refused if its part is larger than the outer ring's, and never for its direction alone.
- Rings come back running the way that you gave them, so the nonzero rule may fill a hole. In SVG, use `fill-rule="evenodd"`.

## The border of the flat map
World data is cut open along a meridian, which makes the two sides of the flat map. Its top and bottom are the poles. **Data may be off that border by a margin of 0.0000005 degrees,** which is about 5 cm.
- A ring around the border is the whole globe, whichever way it runs, if it keeps within the margin. Both poles are inside it, and its seam doesn't stop `covers_disk`.
- A ring that reaches both sides of the map is a world outline. It has the same fill, poles inside, `covers_disk` and room for holes as if its places within the margin of a side were on that side. They're still drawn where you gave them. Off the flat-map course, it goes as given if moving them would make two neighboring places opposite.
- A latitude that's past a pole by less than the margin is that pole. No other place is moved.
- For `pole_inside`, a place within the margin of a pole counts as being on that pole.

## Limits
None of these is refused or reported.
- **By default, the map's border has room for a counterclockwise hole, and then just that hole is filled.** That's how a shapefile gives a world mask, so pass `:either_way` for one.
- **On the flat map, a ring has to be written as it lies on the map.** The box around Fiji from (177, -19) to (-178, -16) goes the long way and clockwise, so it floods the globe. A ring that only follows a parallel from -180 to 180 encloses nothing, and isn't a cap.
- **A flat-map ring that's more than a turn wide is filled wrongly by the even-odd rule,** which leaves out what's covered twice. The nonzero rule fills a counterclockwise one correctly, but not a clockwise one.
- **The margin at the sides is only for a map that begins at a whole degree,** such as -180 or 0. A map that begins at -180.05 has to end at exactly 179.95.
- **An edge that the margin swings is drawn as given.** Off the flat-map course, an edge whose ends are within about 0.001 degrees of opposite can change course when a side moves. From (0.0000002, 0), the edge to (180, 0) goes east, and the one to (180.0000004, 0) goes west. The fill then differs from the exact ring's, though the reports and the room for holes don't.
- **`covers_disk` may miss some gaps in a ring that crosses or overlaps itself.** One is a gap that only exists because two edges cross, if it's short beside them and the ring has a larger overlap in view. The other is a sliver whose tip is within about 10 m of the view's left or right end. An overlap doesn't otherwise hide an island that has its own coast.

## Speed
A ring of a million points takes about 0.3 s to make, and about 0.2 s to clip. One with 10 million added points takes 2 to 4 s and about 600 MB to make, and 0.3 s to clip. A view that's covered or nearly so takes longer, since it's searched for gaps: up to about 1 s for a million places in view, and several seconds on the flat map. A shape pays nothing for a course or for `:either_way` unless you ask for it.

## What's proved
Stet's prover has shown that these hold for every input.
- **Rings are closed.** Every output ring ends on its first point.
- **Exits and entries are paired.** One arc begins at each exit of an input ring, one ends at each of its entries, and there are no other arcs. Each arc joins an exit to a later entry of the same ring.
- **Points are inside the horizon,** within the tolerance, whatever the rounding. That's for a screen whose radius is at least 1e-25, and whose radius + |center.x| + |center.y| is at most 1e25.
- **A ring that's entirely visible** comes back with your points in your order, only projected, and is closed if it wasn't already. With a course, the added points have to be visible too, and they lie between yours.
- **Lines break only at the horizon.** The parts draw the visible piece of each step from one point to the next, in order, and nothing else. A lone visible point gives no part.
- **Rings have the right source.** Each output ring is cut from the ring that its `source` names, or is that ring projected, or is the whole horizon. The horizon's source is 0, unless a hole takes it away.
- **Reports are made when they're due.** Each ring, holes included, gets `hidden` once if none of its given or added points is in front of the horizon. Otherwise it gets `never_came_back` once if it was given unclosed and ends behind the horizon. No other ring gets either. `pole_inside` is reported once for just the poles that `Polygon.new` found inside.
- **With `:either_way`,** a ring has the same points in the same order as without it, so all of the above holds. Off the flat-map course, the area that's measured for a ring is at most half the globe and a millionth of it, within rounding. That leaves out a ring that's taken for the map's border, and one whose longitudes span nearly a turn or more.
- **Shapes keep to their limits.** Every line and polygon has an accuracy in range, and at most 10 million added points. A line is refused just if it breaks one of those or has a bad place or edge, and the problem only names places that you gave.
- **Every call ends, and none panics,** apart from the two checks below and running out of memory.

**That the right area is filled isn't proved,** with `:either_way` or without. So only tests show that an island doesn't flood the globe.

The proofs take some of the package's own answers as given, and those are only tested too:
- They trust whether a place is in view, where it's drawn, and where an edge crosses the horizon.
- They trust whether a ring was given closed. If it was, its last place is drawn on its first.
- They trust how many points an edge needs, and the size of the tolerance.

They also trust what Stet's libraries say of themselves.

## What's checked on every call
These are the two calls of `panic` that `stet add` mentions.
- The prover can't follow Stet's sine, cosine, arctangent and remainder. So the results that the proofs rely on are checked to be in range, and a sine and cosine to lie on the unit circle. Only a bug in Stet could fail that.
- On a screen outside the bounds above, each output point is checked to be within the tolerance.

## What's only tested
Tests check these rules on chosen and generated inputs, but no proof covers them.
- Each exit gets the *right* entry, and an arc to it in the right direction, so just the visible interior is filled. The whole horizon is added or taken away when it should be, an arc's points follow the horizon, a ring that's cut keeps its visible points, and no ring comes back twice.
- Added points lie on the course, are enough for the accuracy and not many times more, and are the same whichever way an edge runs.
- The projection matches the textbook formulas, and an edge is cut where it crosses the horizon.
- The right poles are found inside. `covers_disk` is reported when it's due, and no other part of a ring hides an island from it, apart from the exceptions under Limits and in NOTES.md.
- With `:either_way`, the right part is filled, the right rings halve the globe, and reversing any other ring changes neither the fill nor the poles.
- The right polygons are refused, and their problems only name places that you gave.
- Rounding keeps to the limits in NOTES.md.
- The margin works as this page says, both at the sides of the map and at the poles.

The fill and the reports are compared with three models. One generates combs and spirals with many places. One generates stars with many holes and edges of up to nearly half a turn, with and without the great-circle course. One generates bands and slivers with the flat-map course. All often put corners and whole edges on the horizon. The stars and the bands are also given with rings that run either way.

## Working on the package
Run `stet prove` to prove the claims, and `stet test --scripts` to run the tests. NOTES.md has the rules that must always hold, and the finer rules that this page leaves out.

- horizon.stet is all that callers see. `Polygon.new`, in polygons.stet, measures each ring in contour.stet, decides what it encloses in enclosure.stet, and keeps the result in ring.stet. border.stet has the border of the flat map.
- `clip`, in polygons.stet, cuts each ring in clipping.stet and judges `covers_disk` in covering.stet. It then adds the horizon in horizon_rings.stet, and the reports in reports.stet.
- The files in tests/ are named for the rules that they check. The three models are in tests/models/, and what the tests share is in tests/helpers/. The scripts in test/ run the largest inputs.
