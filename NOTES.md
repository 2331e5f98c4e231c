# Notes

## Open questions about the spec
- **Is a pole inside if the polygon leaves out only a flat-map spike that ends on it?** Two flat-map edges that meet at one longitude on a pole come in side by side, so they leave out none of the turn around it. That counts as a slit, so the clockwise ring (0, 60), (45, 90), (90, 60) has the north pole inside. The alternative is to count it as a corner.
- **Is a flat-map ring closed if its ends are on one pole, less than a whole turn apart?** They're the same point of the globe, so we call it closed, and it gets no `never_came_back`. The alternative is to call it unclosed, as it is on the flat map.
- **Should a flat-map ring that's more than a whole turn wide be merged with itself?** It overlaps itself on the globe. A counterclockwise one is filled by the nonzero rule, but the even-odd rule leaves out what's covered twice, and a clockwise one is wrong there by both rules. The overlap can also hide a gap from `covers_disk`. The alternative is to refuse it.
- **Should a seam that's a hair open stop `covers_disk` in a flat-map ring?** It does with great circles. On the flat map we let it off, if the ring reaches both sides within the margin. The alternative is to treat both courses alike.

## Rules that must always hold
1. Every ring that I get back is closed: its last point equals its first.
2. Every exit is paired with exactly one entry of the same ring, so a ring has as many exits as entries.
3. No point that I get back is outside the horizon circle by more than the stated tolerance.
4. A ring that's entirely visible comes back with the same points in the same order, only projected. If it has a course, the whole course has to be visible, and any added points lie between mine.
5. Land and sea never swap: arcs go the way that fills just the visible part of my polygon.
6. A line breaks where it crosses the horizon and nowhere else, and none of its visible points is lost.
7. I'm told when a ring never comes back, a pole is inside my polygon, or my polygon covers the whole disk.
8. A world outline that's within the margin of the map's edge, 0.0000005 degrees, has the same land and sea, and the same poles inside, as the exact one.
9. What's drawn for an edge with a course is never further from that course than the accuracy, times the screen's radius. Away from edges and the horizon, just my polygon's interior is filled.
10. For one course and accuracy, an edge gets exactly the same points whichever way it runs, in a line or a ring.
11. Making a shape never adds more than 10 million points, and a problem never names a place that I didn't give.
12. A shape made without a course gets no added points, and pays nothing for them.

## Other rules that a user would notice
- An exit pairs with the next entry along the horizon, which isn't always the next one along the ring. So one ring can come back as several.
- "A ring that never comes back" has two reports. A ring with nothing in view is `hidden`. Any other ring that was given unclosed, and whose last place is behind the horizon, `never_came_back`, and is closed by an edge to its first place.
- The interior is on the left, so a small outer ring that runs clockwise means the rest of the globe.
- A hole that crosses the horizon stays a ring of its own. It isn't merged with the outer ring, and both run along the same stretch of horizon.
- Without a course, `Line.new` and `Polygon.new` take an edge as the shorter arc of a great circle, and add no points along it. So the box from (-180, 0) to (180, 90) draws nothing, and a lake beside a long edge can be filled as land. An accuracy then changes nothing, but still has to be in range.
- Added points are evenly spaced along an edge, and aim for three quarters of the accuracy. The limit on them goes by that count, for all of a shape's rings together. It's checked after the accuracy, and before any other problem.
- An edge that runs along the horizon may come back as part of an arc, which goes by `Screen.sides` and not by the accuracy.
- If a great-circle edge's ends are nearly opposite, their rounding moves its course: by up to about 1e-15 radii, divided by how many radii they are from being opposite.
- A place within 1e-14 radii of the horizon's plane is on the horizon, and counts as visible for `project` and for lines. So a line that touches the horizon or runs along it doesn't break.
- A ring is entirely visible if it has no place behind the horizon and some place in front. In any other ring, places on the horizon count as hidden, so a ring that's all on the horizon gives the disk or nothing.
- A part of a line has at least two points, so a single visible place gives nothing.
- A ring is closed if its first and last places are the same point of the globe, within 1e-14 radii, as -0.1 and 359.9 are at one latitude. Its last point is then drawn exactly on its first. On the flat map, its ends also have to be less than a whole turn apart, allowing for the margin.
- A latitude that's past a pole by less than the margin is that pole. Every other place goes by where it was given: for drawing, for the horizon, for whether a ring is closed, and for whether two places are opposite.
- Any finite longitude is accepted. Places within 1e-9 radii of being opposite count as opposite, which only matters off the flat-map course.
- A ring whose area is within rounding of nothing (about 40 m² on Earth, but 40,000 m² for a ring of a million places, and 5 km² for each edge of 179.99998 degrees) never means the rest of the globe, whichever way it runs. A gap that's within its own ring's rounding doesn't stop `covers_disk`.
- A flat-map ring's area, its poles and `covers_disk` go by its true course, and not by what's drawn. So a gap that's too thin to draw still stops `covers_disk`, and a hole is too large just if its true area is. Added points count as places in the rounding for `covers_disk` alone.
- If a flat-map slit has different places on its two sides, and turns back within the accuracy of the horizon, one side may count as in view and the other not. That stops `covers_disk`.
- A ring around the border of the flat map is the whole globe, whichever way it runs, and as a hole it takes the whole globe away. Each of its places may be off by up to the margin, to either side. Both poles are inside it, and its seam doesn't stop `covers_disk`. The margin goes for any map that begins at a whole degree, such as -180 or 0, and one that begins elsewhere has to be exact.
- With great-circle edges, the border's sides need a place between the poles. A box of four corners from -180 to 180 counts if it reaches ±89.999, but one that only reaches ±89.99 encloses nothing.
- With great-circle edges, an outline whose sides are within the margin, but whose bottom isn't, goes by its area. If it leaves out less than its sides overlap, about 1 km² at most, the ocean vanishes. One with a bottom of several places along -89.999 and its east side at 180.0000004 does, and one along -89.99 doesn't.
- With great-circle edges, only the whole border's seam is let off for `covers_disk`. So an ocean that follows the coast of Antarctica, with its east side at 179.9999996, has the right fill and poles, but loses `covers_disk` while its seam is in view.
- A pole on a polygon's edge or corner isn't inside it, unless that edge is a slit with interior on both sides. A corner that leaves out less than a millionth of the turn counts as a slit. For this, a place within the margin of a pole counts as being on it, and an edge between two such places at opposite poles runs where it's drawn.
- A visible ring whose interior is outside it comes back with the horizon as an extra ring, whose source is 0. If a hole takes the horizon away, that ring runs clockwise and has the hole as its source.
- Rings that cross themselves, and holes that stray or overlap, aren't looked for.
