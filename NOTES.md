# Notes

## Rules that must always hold
1. Every ring that I get back is closed: its last point equals its first.
2. Every exit is paired with exactly one entry of the same ring, so a ring has as many exits as entries.
3. No point that I get back is outside the horizon circle by more than the stated tolerance.
4. A ring that's entirely visible comes back with the same points in the same order, only projected. If it has a course, the whole course has to be visible, and any added points lie between mine.
5. Land and sea never swap: arcs go the way that fills just the visible part of my polygon, and away from edges and the horizon nothing else is filled. If its rings may run either way, that's by the even-odd rule.
6. A line breaks where it crosses the horizon and nowhere else, and none of its visible points is lost.
7. I'm told when a ring never comes back, a pole is inside my polygon, or my polygon covers the whole disk. `covers_disk` is never reported with an island in view, whatever the rest of its ring does. The only gaps let off are a seam within the margin, one within its ring's rounding, and one that stays within the accuracy of the horizon. Two more can be missed in a ring that crosses or overlaps itself, as README.md's limits say.
8. A world outline that's within the margin of the map's border, 0.0000005 degrees, has the same land and sea, and the same poles inside, as the exact one. For every course and winding, it also has the same `covers_disk` and room for holes as if its places within the margin of a side were on that side. Off the flat-map course, it goes as given if that would make two neighboring places opposite, and an edge that the margin swings is drawn as given.
9. What's drawn for an edge with a course is never further from that course than the accuracy, times the screen's radius.
10. For one course and accuracy, an edge gets exactly the same points whichever way it runs, in a line or a ring.
11. Making a shape never adds more than 10 million points, and a problem never names a place that I didn't give.
12. If my rings may run either way, reversing any of them doesn't change what's filled, or which poles are inside, unless that ring halves the globe. By rule 8, a world outline halves it if the exact one does.

## Other rules that a user would notice

### Places and the horizon
- Any finite longitude is accepted. Places within 1e-9 radii of being opposite count as opposite, which only matters off the flat-map course.
- A place that's within the margin of the border, and isn't past a pole, goes by where it was given: for drawing, for the horizon, for whether a ring is closed, and for whether two places are opposite.
- A place within 1e-14 radii of the horizon's plane is on the horizon, and counts as visible for `project` and for lines. So a line that touches the horizon or runs along it doesn't break.
- A ring is entirely visible if it has no place behind the horizon and some place in front. In any other ring, places on the horizon count as hidden, so a ring that's all on the horizon gives the disk or nothing.
- A part of a line has at least two points, so a single visible place gives nothing.
- A ring is closed if its first and last places are the same point of the globe, within 1e-14 radii, as -0.1 and 359.9 are at one latitude. Its last point is then drawn exactly on its first. On the flat map, its ends also have to be less than a whole turn apart, allowing for the margin. So one whose ends are on one pole, at any two longitudes that are closer than that, is closed.

### The rings that come back
- An exit pairs with the next entry along the horizon, which isn't always the next one along the ring.
- A hole that crosses the horizon stays a ring of its own. It isn't merged with the outer ring, and both run along the same stretch of horizon.
- A visible ring whose interior is outside it comes back with the horizon as an extra ring. If a hole takes the horizon away, that ring runs clockwise and has the hole as its source.
- With `:either_way`, an outer ring's arcs may run clockwise, and a hole's counterclockwise.

### Courses
- Without a course, the box from (-180, 0) to (180, 90) draws nothing, and a lake beside a long edge can be filled as land. An accuracy then changes nothing, but still has to be in range.
- Added points are evenly spaced along an edge, and aim for three quarters of the accuracy. The limit on them goes by that count, for all of a shape's rings together. It's checked after the accuracy, and before any other problem.
- An edge that runs along the horizon may come back as part of an arc, which goes by `Screen.sides` and not by the accuracy.
- If a great-circle edge's ends are nearly opposite, their rounding moves its course: by up to about 1e-15 radii, divided by how many radii they are from being opposite.
- A flat-map ring's area, its poles and `covers_disk` go by its true course, and not by what's drawn. So a gap that's too thin to draw still stops `covers_disk`, and a hole is too large just if its true area is. Added points count as places in the rounding for `covers_disk` alone.
- A flat-map ring that's more than a whole turn wide isn't merged. Apart from rule 7's promise about islands, and the fill that README.md gives, nothing is promised for it, with `:either_way` or without.

### Rounding and gaps
- A ring whose area is within rounding of nothing (about 40 m² on Earth, but 40,000 m² for a ring of a million places, and 5 km² for each edge of 179.99998 degrees) never means the rest of the globe, whichever way it runs. That area is the ring's rounding.
- Ground that a ring covers twice isn't a gap for `covers_disk`.
- If a flat-map slit has different places on its two sides, and turns back within the accuracy of the horizon, one side may count as in view and the other not. That stops `covers_disk`.

### Poles
- A pole on a polygon's edge or corner isn't inside it, unless that edge is a slit with interior on both sides. A corner that leaves out less than a millionth of the turn counts as a slit. For this, an edge between two places that are within the margin of opposite poles runs where it's drawn.
- A flat-map spike that ends on a pole counts as a slit, since its two edges come in side by side. So by default the clockwise ring (0, 60), (45, 90), (90, 60) has the north pole inside.

### The map's border
- A ring reaches both sides of the map if it has places within the margin of two whole degrees that are a turn apart. It may bulge past them.
- As a hole, a ring around the border takes the whole globe away. Each of its places may be off by up to the margin, inward or outward.
- With great-circle edges, the border's sides need a place between the poles. A box of four corners from -180 to 180 counts if it reaches ±89.999, but one that only reaches ±89.99 encloses nothing.
- Without a course, a side that's a hair in front of the horizon is drawn as chords of it, like any long edge in view, where the exact side would be part of an arc.

### Rings that may run either way
- A ring halves the globe if each of its parts is within the ring's rounding of a half, where that's more than a millionth of the globe's area. As an outer ring, a half means what's to its left, and as a hole it takes away what's to its right.
- A world outline is compared with a half as if its places within the margin of the border, poles included, were on it.
- A ring that counts as the border has both poles. One that's within rounding of nothing encloses no pole, and as a hole takes none away. If rounding makes a ring one of those in just one direction, it's that in both. Without `:either_way`, a counterclockwise ring of 10 m² around a pole does have it inside.
