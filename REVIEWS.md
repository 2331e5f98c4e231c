# Reviews

## 2027-01-07, independent review
Read the spec, the code and the claims. Ran the generated tests for three minutes, and the two models again with each view moved by 1e-8 to 1e-15 degrees, so that corners land a hair from the horizon. Tried 100,000 holes, 400,000 tied crossings, README.md's example in a new program, and each gap that README.md and NOTES.md name. The fill of valid rings, the lines and the times were right, apart from the bugs below.

### Bugs, worst first
All four are fixed, and each has a test of its whole kind.

1. **`covers_disk` is reported with an island in view.** Take the whole globe with a hole of 2 km² at (0, 0) and 100,000 holes on the far side, seen from (0, 0). Or take the box from (-180, -89.99999) to (180, 89.99999) with one hole of 1 km² in view. README.md says that the report means all that's in view is inside the polygon, and NOTES.md only lets off a gap of about 40 m².
2. **A closed ring is reported as `never_came_back`.** The ring (-0.1, 60), (120, 60), (240, 60), (359.9, 60) ends on the point where it began, so NOTES.md calls it closed. From (179.9, 0) it gets the report, and from the pole it comes back with a point too many. That happened for half of the starting longitudes in tenths of a degree.
3. **A hole that's the whole globe is ignored.** With the border of the flat map as its hole, a small polygon is accepted and drawn in full, and the whole globe still `covers_disk`. NOTES.md says that this ring is the whole globe, so the first should be refused with `hole_too_large`, and the second should be empty.
4. **`pole_inside` is missed beside an edge that runs nearly from pole to pole.** The clockwise ring (0, -89.99999), (-60, 0), (30, 89.99999) has both poles inside. Only the south pole is reported.

### For the owner to decide
The spec is silent on these, so the code is unchanged. Each was tried, and gives a wrong-looking map or report without warning. NOTES.md has them as open questions, with the alternatives.
- Boxes and slivers that are valid GeoJSON can vanish or flood the globe, since edges follow great circles.
- Long edges are drawn straight, so a lake beside one can be filled as land. The northern hemisphere, given with a slit and edges of 90 degrees, fills 64% of the disk from the pole and is reported as `covers_disk`.
- Rings that cross themselves, and holes that stray or overlap, are accepted and can swap land and sea.
- Data that's a hair off the edge of the flat map can lose the whole globe, or `pole_inside`.

### What the claims permit
- Any fill at all for a ring that's cut, as long as its arcs end at its own exits and entries. So rule 5 in NOTES.md, that land and sea never swap, rests on tests alone.
- Any answer for `covers_disk`, any choice of poles, and any refusal of a polygon. Bugs 1, 3 and 4 were there.
- Any rule for whether a ring was given closed, since the claim shares it with the code. Bug 2 was there.
- Any size of tolerance, and a visible ring that comes back twice. Tests catch both.
