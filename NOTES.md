# Notes

## Open questions about the spec
- **Which later entry closes an exit?** We take the next one along the horizon, which isn't always the next one along the ring. Joining the two tips of a U in ring order would draw an arc across the gap between them, with no interior on either side. So one ring can come back as several.
- **What is "a ring that never comes back"?** A closed ring that leaves always returns, so we report both things that it could mean. A ring with nothing in view is `hidden`. Any other ring that was given unclosed, and whose last place is behind the horizon, `never_came_back`, and is closed by an edge to its first place.
- **Which side of a ring is the interior?** We take the left, as GeoJSON does. A small outer ring that runs clockwise therefore means the rest of the globe.
- **What about a hole that crosses the horizon?** An exit has to pair with an entry of the same ring, so the hole isn't merged with the outer ring. It stays a hole, and both run along the same stretch of horizon.
- **Should an edge be straight on the flat map, as it is in GeoJSON?** We take the shorter arc of a great circle, as D3 does, and some valid GeoJSON then goes wrong without warning. The box from (-180, 0) to (180, 90) draws nothing, and the one from (-100, -10) to (100, 10) covers the disk from (0, 0). The sliver (0, 50), (2, 50), (1, 50.002) turns clockwise, and means the rest of the globe. The alternative is to add places along each edge, which rule 4 forbids.
- **Should a long edge be drawn curved?** Rule 4 lets us add no points, so it's drawn straight. A lake near it can then fall outside the outer ring and be filled as land, and rings can leave gaps in spite of `covers_disk`. The alternative is an option that adds points.
- **Should a polygon that isn't valid be refused?** We don't look for rings that cross, or for holes that stray or overlap. A bow tie can flood the globe, and a stray hole is filled as land. The alternative is a slower `Polygon.new`, which would also refuse real data with harmless flaws.
- **How near is near enough to the edge of the flat map?** We allow for rounding in our own sums, and not for errors in the data. A border whose east side is at 180.0000004 draws nothing. An Antarctica whose bottom runs along -89.99999999999994 has no `pole_inside`. The alternative is to snap such places to the edge.

## Rules that must always hold
1. Every ring that I get back is closed: its last point equals its first.
2. Every exit is paired with exactly one entry of the same ring, so a ring has as many exits as entries.
3. No point that I get back is outside the horizon circle by more than the stated tolerance.
4. A ring that's entirely visible comes back with the same points in the same order, only projected.
5. Land and sea never swap: arcs go the way that fills just the visible part of my polygon.
6. A line breaks where it crosses the horizon and nowhere else, and none of its visible points is lost.
7. I'm told when a ring never comes back, a pole is inside my polygon, or my polygon covers the whole disk.

## Other rules that a user would notice
- A place within 1e-14 radii of the horizon's plane is on the horizon, and counts as visible for `project` and for lines. So a line that touches the horizon or runs along it doesn't break.
- A ring is entirely visible if it has no place behind the horizon and some place in front. In any other ring, places on the horizon count as hidden, so a ring that's all on the horizon gives the disk or nothing.
- A part of a line has at least two points, so a single visible place gives nothing.
- A ring is closed if its first and last places are the same point of the globe, within 1e-14 radii, as -0.1 and 359.9 are at one latitude. Its last point is then drawn exactly on its first.
- Any finite longitude is accepted. Places within 1e-9 radii of being opposite count as opposite.
- A ring whose area is within rounding of nothing (about 40 m² on Earth, but 40,000 m² for a ring of a million places, and 5 km² for each edge of 179.99998 degrees) never means the rest of the globe, whichever way it runs. A gap that's within its own ring's rounding doesn't stop `covers_disk`.
- A ring around the border of the flat map is the whole globe, whichever way it runs, and as a hole it takes the whole globe away. Its sides need a place between the poles. A box of four corners from -180 to 180 counts if it reaches ±89.999, but one that only reaches ±89.99 encloses nothing.
- A pole on a polygon's edge or corner isn't inside it, unless that edge is a slit with interior on both sides. A corner that leaves out less than a millionth of the turn counts as a slit.
- A visible ring whose interior is outside it comes back with the horizon as an extra ring, whose source is 0. If a hole takes the horizon away, that ring runs clockwise and has the hole as its source.
- Holes aren't checked to lie inside the outer ring or apart from each other.
