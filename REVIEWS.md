# Reviews

## 2027-01-07, independent review
Read the spec, the code and the claims. Ran the generated tests for three minutes, and the two models again with each view moved by 1e-8 to 1e-15 degrees, so that corners land a hair from the horizon. Tried 100,000 holes, 400,000 tied crossings, README.md's example in a new program, and each gap that README.md and NOTES.md name. The fill of valid rings, the lines and the times were right, apart from the bugs below.

### Bugs, worst first
All four are fixed, and each has a test of its whole kind.

1. **`covers_disk` is reported with an island in view.** Take the whole globe with a hole of 2 km² at (0, 0) and 100,000 holes on the far side, seen from (0, 0). Or take the box from (-180, -89.99999) to (180, 89.99999) with one hole of 1 km² in view. README.md says that the report means all that's in view is inside the polygon, and NOTES.md only lets off a gap of about 40 m².
2. **A closed ring is reported as `never_came_back`.** The ring (-0.1, 60), (120, 60), (240, 60), (359.9, 60) ends on the point where it began, so NOTES.md calls it closed. From (179.9, 0) it gets the report, and from the pole it comes back with a point too many. That happened for half of the starting longitudes in tenths of a degree.
3. **A hole that's the whole globe is ignored.** With the border of the flat map as its hole, a small polygon is accepted and drawn in full, and the whole globe still `covers_disk`. NOTES.md says that this ring is the whole globe, so the first should be refused with `hole_too_large`, and the second should be empty.
4. **`pole_inside` is missed beside an edge that runs nearly from pole to pole.** The clockwise ring (0, -89.99999), (-60, 0), (30, 89.99999) has both poles inside. Only the south pole is reported.

### For the owner to decide
The spec is silent on these, so the code is unchanged. Each was tried, and gives a wrong-looking map or report without warning. NOTES.md has them as open questions, with the alternatives.
- Boxes and slivers that are valid GeoJSON can vanish or flood the globe, since edges follow great circles.
- Long edges are drawn straight, so a lake beside one can be filled as land. The northern hemisphere, given with a slit and edges of 90 degrees, fills 64% of the disk from the pole and is reported as `covers_disk`.
- Rings that cross themselves, and holes that stray or overlap, are accepted and can swap land and sea.
- Data that's a hair off the edge of the flat map can lose the whole globe, or `pole_inside`.

### What the claims permit
- Any fill at all for a ring that's cut, as long as its arcs end at its own exits and entries. So rule 5 in NOTES.md, that land and sea never swap, rests on tests alone.
- Any answer for `covers_disk`, any choice of poles, and any refusal of a polygon. Bugs 1, 3 and 4 were there.
- Any rule for whether a ring was given closed, since the claim shares it with the code. Bug 2 was there.
- Any size of tolerance, and a visible ring that comes back twice. Tests catch both.

## 2027-01-07, second review, with courses, the margin and `:either_way`
One small bug was found. A caller that isn't committed was compared with models written for this review, on the fill, the poles, `covers_disk` and the refusals. It had each course and winding, and views that put corners and whole edges on the horizon.
- 43,000 polygons cut from a grid, with holes and slits, on maps that begin at various longitudes. Their outlines were exact, a hair off the map's edge, or off by the whole margin. Only outlines that were off the edge, and off the flat-map course, differed from the model: by the bug below, by the first item for the owner, or by the lost `covers_disk` that NOTES.md allows.
- 61,000 rings with long edges and corners on the poles, alone and as holes, in both directions. None differed.
- 1,500 lines. Each was within 0.75 of the accuracy, and had the same points when reversed.
- README.md's examples in a new program, rings of 0 to 2 places, a million places, 100,000 holes, 400,000 crossings and nearly 10 million added points.

### Bugs
It's fixed, and has a test of its whole kind.

1. **`covers_disk` is reported with an island in view, if the outline's east side is a hair past 180.** Take this ocean, with great circles or no course, and e = 180.0000004, seen from (180, 40): (-180, -60), (-90, -60), (0, -60), (90, -60), (e, -60), (e, 0), (e, 90), (-180, 90), (-180, 40.004), (-179.996, 40.004), (-179.996, 40), (-180, 40), (-180, -60). The notch in its west side is an island of 150,000 m², in the middle of the view.
   - The right reports are `pole_inside(north)` alone, as they are with e = 180 or on the flat map. README.md says that `covers_disk` means all that's in view is inside the polygon, and that data may be this far off. NOTES.md only lets off a gap within the ring's rounding, which is about 40 m² here.
   - The program reports `covers_disk` too, though its own rings leave (-179.998, 40.002) unfilled. A renderer that trusts the report paints over the island.

### For the owner to decide
Each follows a ticket or NOTES.md, but gives a wrong-looking map without warning. The first three are off the flat-map course.
1. **A world outline that stops just short of a pole can still lose its ocean to the margin.** Take the border with a bottom of five places along -89.99999, and `:either_way`. It's the whole globe with its east side at 180. At 180.0000004 or 179.9999996 it draws nothing, and an island is refused with `hole_too_large`. Without the choice, a bottom along -89.999 vanishes at 180.0000004. Rule 8 reads as if it ruled these out, and only a later note lets them off.
2. **With `:either_way`, a hemisphere that reaches just one side of the map can swap with the other.** The ring (0, -90), (e, -90), (e, 0), (e, 90), (0, 90), (0, 0) fills the disk from (90, 0) when e is 180, and draws nothing when e is 180.0000004. The open question in NOTES.md only protects a ring that reaches both sides.
3. **With `:either_way`, a half that was rounded for a file can be either half.** Of 20 circles with a radius of 90 degrees and 75 places, such as the night side, 12 gave the other half once they were rounded to 6 decimals. README.md doesn't warn that "halves the globe" allows only for a float's rounding.
4. **With `:either_way`, a world mask that's more than a turn wide comes out inverted.** The flat-map Box(-360, -90, 360, 90) with the hole Box(10, 10, 30, 30) fills just the hole by the even-odd rule, which is the only rule allowed. NOTES.md promises nothing for it, but it could be refused.

Also, README.md's 0.3 s to clip 10 million added points is too low for some flat-map rings. An ocean with only its slit in view took 3.3 s for each view, and a comb with 400,000 crossings took 3.6 s, against 0.3 s with great circles.

### What the claims permit
With all three of these slips in a copy, the 164 claims were still proved.
- A refused polygon names places that weren't given. README.md called that proved for rings, but the claim stops short of `Polygon.new`. A test catches it.
- With `:either_way`, a clockwise island floods the globe. The claim bounds a measured area, and not what's drawn.
- An unclosed flat-map ring counts as closed, and so loses its last place.

## 2027-01-07, third review, of what the second didn't try
One bug was found. The second review's bug is still there too, since no code has changed. These went through a caller that isn't committed, and but for the bug, they differed from their known answers only where NOTES.md allows it.
- 7,500 stars from 30 m to 80 degrees in radius, with holes that touch the outer ring and each other. Their rings began anywhere, repeated places and had whole turns added. The screens had 3 to 2,000 sides and radii from 1e-30 to 1e200, and each arc's `sweep` was checked against its points.
- 3,600 flat-map night sides, polar caps, bands, map tiles and spirals, at accuracies from 0.1 to 0.0001, and 30,000 rings from 2 m across down to rounding.
- 26,000 flat-map polygons with an edge that grazes the horizon, which is where the bug is.
- The largest and smallest screens, the demo's arguments, and the project's tests as JavaScript and as Wasm.
- Times for 300,000 places and for 100,000 holes, with each course and winding and 65,535 sides. No call took much over half a second.

### Bugs
It's fixed, and has a test of its whole kind.

1. **On the flat map, `covers_disk` is reported with an island in view, if another part of the same ring grazes the horizon.** Both inputs have `course: :flat_map` and the default accuracy, and neither needs the margin.
   - Take this ocean, seen from (180, 45): (-180, -90), (-2.5, -90), (-2.5, 44.98), (2.5, 44.98), (2.5, -90), (180, -90), (180, 90), (-180, 90), (-180, 45.2), (-179.8, 45.2), (-179.8, 45), (-180, 45), (-180, -90). The notch in its west side is an island of 350 km², in the middle of the view. The right reports are `pole_inside(north)` alone, as they are with 44.97 or 44.99 in place of 44.98, or at an accuracy of 0.0001. The program reports `covers_disk` too, though its own rings leave (-179.9, 45.1) unfilled. It does the same with `:either_way`.
   - One thin triangle is enough. Take Box(-180, -90, 180, 90) with the hole (-3, 57), (-3, 57.002), (60, 57), (-3, 57), seen from (180, 32.97). Over 300 km² of the hole is in view, and it reaches 13 degrees in from the horizon. The right reports are the two poles alone, as they are from (180, 32.96) and (180, 32.98). The program reports `covers_disk` too.
   - README.md says that the report means all that's in view is inside the polygon. It lets a stretch that's within the accuracy of the horizon count on either side, but these gaps are far from it. NOTES.md says that on the flat map even a gap that's too thin to draw stops the report, and only lets off about 40 m². A renderer that trusts the report paints over the island.
   - It takes a narrow range of views, but coarser accuracies hide more: an island 1 degree wide at 0.01, and 4 degrees wide at 0.1.

### For the owner to decide
Each follows README.md or NOTES.md, but can mislead without warning.
1. **By default, a world mask whose hole runs counterclockwise comes out inverted.** Box(-180, -90, 180, 90), in either direction, with the hole Box(10, 10, 30, 30) on the flat map, fills just the hole. That's how a shapefile gives a mask. An island's lake that runs that way is refused, but the border has room for any hole.
2. **On the flat map, a ring that wasn't cut at the 180th meridian floods the globe or vanishes.** Box(177, -19, -178, -16), around Fiji, fills 97% of the disk from (180, -17), and with `:either_way` it's a band around the globe. The cap (180, -70), (60, -70), (-60, -70), (-180, -70), (180, -70) fills nothing, with no report. README.md explains this under courses, but "What goes in" says without a caveat that a ring may cross that meridian or go around a pole.
3. **A map that doesn't begin at a whole degree loses the globe to the margin.** The flat-map Box(-180.05, -90, 179.9500004, 90), reversed, fills nothing, and with 179.95 it's the whole globe. Grids often have such edges. NOTES.md says that this map has to be exact, but README.md gives the margin without that limit.
4. **With `:either_way`, a refusal can point to the wrong cure.** It reads "ring 1 is a hole that's too large, or isn't clockwise", though direction is never the reason for an ordinary hole.
