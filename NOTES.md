# Notes

## Open questions about the spec
- **Which later entry closes an exit?** We take the next one along the horizon, which isn't always the next one along the ring. Joining the two tips of a U in ring order would draw an arc across the gap between them, with no interior on either side. So one ring can come back as several.
- **What is "a ring that never comes back"?** A closed ring that leaves always returns, so we report both things that it could mean. A ring with nothing in view is `hidden`. A ring that was given unclosed, and whose last place is out of view, `never_came_back`, and is closed by an edge to its first place.
- **Which side of a ring is the interior?** We take the left, as GeoJSON does. A small outer ring that runs clockwise therefore means the rest of the globe.
- **What about a hole that crosses the horizon?** An exit has to pair with an entry of the same ring, so the hole isn't merged with the outer ring. It stays a hole, and both run along the same stretch of horizon.

## Rules that must always hold
1. Every ring that I get back is closed: its last point equals its first.
2. Every exit is paired with exactly one entry of the same ring, so a ring has as many exits as entries.
3. No point that I get back is outside the horizon circle by more than the stated tolerance.
4. A ring that's entirely visible comes back with the same points in the same order, only projected.
5. Land and sea never swap: arcs go the way that fills just the visible part of my polygon.
6. A line breaks where it crosses the horizon and nowhere else, and none of its visible points is lost.
7. I'm told when a ring never comes back, a pole is inside my polygon, or my polygon covers the whole disk.
