# Notes

## Open questions about the spec
- **What about an outline whose sides are within the margin, but whose bottom isn't?** It's further off than the margin, so it goes by its area. If it leaves out less than its sides overlap, about 1 km² at most, the ocean still vanishes. One with a bottom of several places along -89.999 and its east side at 180.0000004 does, and one along -89.99 doesn't. The alternative is to measure every ring as if the places near a side were on it.
- **Does the margin also go for a map that doesn't begin at -180?** An exact border from 0 to 360 is the whole globe, so we allow the margin on any map that begins at a whole degree. One that begins elsewhere has to be exact. The alternative is to allow it only at -180 and 180.
- **Should a seam that's a hair open stop `covers_disk` in a ring that isn't the whole border?** Only the border's seam is let off. So an ocean that follows the coast of Antarctica, with its east side at 179.9999996, has the right fill and poles, but loses `covers_disk` while its seam is in view. The alternative is to let off every gap that's narrower than the margin.

## Rules that must always hold
1. Every ring that I get back is closed: its last point equals its first.
2. Every exit is paired with exactly one entry of the same ring, so a ring has as many exits as entries.
3. No point that I get back is outside the horizon circle by more than the stated tolerance.
4. A ring that's entirely visible comes back with the same points in the same order, only projected.
5. Land and sea never swap: arcs go the way that fills just the visible part of my polygon.
6. A line breaks where it crosses the horizon and nowhere else, and none of its visible points is lost.
7. I'm told when a ring never comes back, a pole is inside my polygon, or my polygon covers the whole disk.
8. A world outline that's within the margin of the map's edge, 0.0000005 degrees, has the same land and sea, and the same poles inside, as the exact one.

## Other rules that a user would notice
- An exit pairs with the next entry along the horizon, which isn't always the next one along the ring. So one ring can come back as several.
- "A ring that never comes back" has two reports. A ring with nothing in view is `hidden`. Any other ring that was given unclosed, and whose last place is behind the horizon, `never_came_back`, and is closed by an edge to its first place.
- The interior is on the left, so a small outer ring that runs clockwise means the rest of the globe.
- A hole that crosses the horizon stays a ring of its own. It isn't merged with the outer ring, and both run along the same stretch of horizon.
- `Line.new` and `Polygon.new` take an edge as the shorter arc of a great circle, and add no points along it. So the box from (-180, 0) to (180, 90) draws nothing, and a lake beside a long edge can be filled as land.
- A place within 1e-14 radii of the horizon's plane is on the horizon, and counts as visible for `project` and for lines. So a line that touches the horizon or runs along it doesn't break.
- A ring is entirely visible if it has no place behind the horizon and some place in front. In any other ring, places on the horizon count as hidden, so a ring that's all on the horizon gives the disk or nothing.
- A part of a line has at least two points, so a single visible place gives nothing.
- A ring is closed if its first and last places are the same point of the globe, within 1e-14 radii, as -0.1 and 359.9 are at one latitude. Its last point is then drawn exactly on its first.
- A latitude that's past a pole by less than the margin is that pole. Every other place goes by where it was given: for drawing, for the horizon, for whether a ring is closed, and for whether two places are opposite.
- Any finite longitude is accepted. Places within 1e-9 radii of being opposite count as opposite.
- A ring whose area is within rounding of nothing (about 40 m² on Earth, but 40,000 m² for a ring of a million places, and 5 km² for each edge of 179.99998 degrees) never means the rest of the globe, whichever way it runs. A gap that's within its own ring's rounding doesn't stop `covers_disk`.
- A ring around the border of the flat map is the whole globe, whichever way it runs, and as a hole it takes the whole globe away. Each of its places may be off by up to the margin, to either side. Both poles are inside it, and its seam doesn't stop `covers_disk`. Its sides need a place between the poles. A box of four corners from -180 to 180 counts if it reaches ±89.999, but one that only reaches ±89.99 encloses nothing.
- A pole on a polygon's edge or corner isn't inside it, unless that edge is a slit with interior on both sides. A corner that leaves out less than a millionth of the turn counts as a slit. For this, a place within the margin of a pole counts as being on it, and an edge between two such places at opposite poles runs where it's drawn.
- A visible ring whose interior is outside it comes back with the horizon as an extra ring, whose source is 0. If a hole takes the horizon away, that ring runs clockwise and has the hole as its source.
- Rings that cross themselves, and holes that stray or overlap, aren't looked for.
