# Notes

## Open questions about the spec
- **Which course does an edge take if the margin swings it?** Off the flat-map course, an edge from a side to a place that's very nearly opposite it, within about 0.001 degrees, visibly changes course when the side moves. From (0.0000002, 0), the edge to (180, 0) goes east, and the one to (180.0000004, 0) goes west. Rules 9 and 10 need it drawn as given, so the fill there differs from the exact ring's, though the reports and the room for holes follow rule 16. The alternative is to let such a ring go as given altogether.
- **Does rule 15 have to hold for a ring that crosses itself?** An overlap doesn't hide an island that has its own coast. But a gap that only exists because two edges cross can still be missed, if it's short beside those edges and the ring has a larger overlap in view. So can a sliver whose tip is within about 10 m of the view's left or right end. README.md says that a ring shouldn't cross or overlap itself, so we leave those. The alternative is to drop `covers_disk` whenever an overlap is in view, which changes today's answer for sides that overlap by more than the margin.

## Rules that must always hold
1. Every ring that I get back is closed: its last point equals its first.
2. Every exit is paired with exactly one entry of the same ring, so a ring has as many exits as entries.
3. No point that I get back is outside the horizon circle by more than the stated tolerance.
4. A ring that's entirely visible comes back with the same points in the same order, only projected. If it has a course, the whole course has to be visible, and any added points lie between mine.
5. Land and sea never swap: arcs go the way that fills just the visible part of my polygon. If its rings may run either way, that's by the even-odd rule.
6. A line breaks where it crosses the horizon and nowhere else, and none of its visible points is lost.
7. I'm told when a ring never comes back, a pole is inside my polygon, or my polygon covers the whole disk.
8. A world outline that's within the margin of the map's edge, 0.0000005 degrees, has the same land and sea, and the same poles inside, as the exact one.
9. What's drawn for an edge with a course is never further from that course than the accuracy, times the screen's radius. Away from edges and the horizon, just my polygon's interior is filled.
10. For one course and accuracy, an edge gets exactly the same points whichever way it runs, in a line or a ring.
11. Making a shape never adds more than 10 million points, and a problem never names a place that I didn't give.
12. A shape made without a course gets no added points, and pays nothing for them.
13. If my rings may run either way, reversing any of them doesn't change what's filled, or which poles are inside, unless that ring halves the globe. By rule 8, so does a world outline if the exact one does.
14. A polygon made without that choice goes by its rings' directions, and pays nothing for the choice.
15. `covers_disk` is never reported with an island in view, whatever the rest of its ring does. The only gaps let off are a seam within the margin, one within its ring's rounding, and one that stays within the accuracy of the horizon.
16. Moving a world outline's sides within the margin never swaps its land and sea. For every course and winding, a ring that reaches both sides of the map has the same fill, poles inside, `covers_disk` and room for holes as if its places within the margin of a side were on that side. Off the flat-map course, it goes as given if that would make two neighboring places opposite.

## Other rules that a user would notice
- An exit pairs with the next entry along the horizon, which isn't always the next one along the ring. So one ring can come back as several.
- "A ring that never comes back" has two reports. A ring with nothing in view is `hidden`. Any other ring that was given unclosed, and whose last place is behind the horizon, `never_came_back`, and is closed by an edge to its first place.
- By default the interior is on the left, so a small outer ring that runs clockwise means the rest of the globe.
- With `:either_way`, each ring means the smaller of its two parts of the globe, or with the flat-map course what it encloses on the map. The polygon is the outer ring's part less each hole's, and `pole_inside` and `covers_disk` go by that. A hole is refused just if its part is larger than the outer ring's.
- With `:either_way` and off the flat-map course, a ring halves the globe if each of its parts is within a millionth of the globe's area of a half, or within the ring's rounding if that's more. It goes by its direction: an outer ring means what's to its left, and a hole takes away what's to its right.
- With `:either_way`, a ring that reaches both sides of the map is compared with a half as if its places within the margin of the map's edge were on it. So by rule 8, a world outline means what the exact one does.
- With `:either_way`, a ring that counts as the border is still the whole globe, with both poles, and one that's within rounding of nothing encloses nothing, not even a pole, and as a hole takes no pole away. If rounding makes it one of those in just one direction, it's that in both. Without the choice, a counterclockwise ring of 10 m² around a pole does have it inside.
- `:either_way` reverses no ring. Its points, exits and entries keep the order that I gave, so an outer ring's arcs may run clockwise, and a hole's counterclockwise.
- A hole that crosses the horizon stays a ring of its own. It isn't merged with the outer ring, and both run along the same stretch of horizon.
- Without a course, `Line.new` and `Polygon.new` take an edge as the shorter arc of a great circle, and add no points along it. So the box from (-180, 0) to (180, 90) draws nothing, and a lake beside a long edge can be filled as land. An accuracy then changes nothing, but still has to be in range.
- Added points are evenly spaced along an edge, and aim for three quarters of the accuracy. The limit on them goes by that count, for all of a shape's rings together. It's checked after the accuracy, and before any other problem.
- An edge that runs along the horizon may come back as part of an arc, which goes by `Screen.sides` and not by the accuracy.
- If a great-circle edge's ends are nearly opposite, their rounding moves its course: by up to about 1e-15 radii, divided by how many radii they are from being opposite.
- A place within 1e-14 radii of the horizon's plane is on the horizon, and counts as visible for `project` and for lines. So a line that touches the horizon or runs along it doesn't break.
- A ring is entirely visible if it has no place behind the horizon and some place in front. In any other ring, places on the horizon count as hidden, so a ring that's all on the horizon gives the disk or nothing.
- A part of a line has at least two points, so a single visible place gives nothing.
- A ring is closed if its first and last places are the same point of the globe, within 1e-14 radii, as -0.1 and 359.9 are at one latitude. Its last point is then drawn exactly on its first. On the flat map, its ends also have to be less than a whole turn apart, allowing for the margin. So one whose ends are on one pole, at any two longitudes that are closer than that, is closed.
- A latitude that's past a pole by less than the margin is that pole. Every other place goes by where it was given: for drawing, for the horizon, for whether a ring is closed, and for whether two places are opposite.
- Any finite longitude is accepted. Places within 1e-9 radii of being opposite count as opposite, which only matters off the flat-map course.
- A ring whose area is within rounding of nothing (about 40 m² on Earth, but 40,000 m² for a ring of a million places, and 5 km² for each edge of 179.99998 degrees) never means the rest of the globe, whichever way it runs. A gap that's within its own ring's rounding doesn't stop `covers_disk`.
- A flat-map ring's area, its poles and `covers_disk` go by its true course, and not by what's drawn. So a gap that's too thin to draw still stops `covers_disk`, and a hole is too large just if its true area is. Added points count as places in the rounding for `covers_disk` alone.
- A flat-map ring that's more than a whole turn wide overlaps itself, and isn't merged or refused. A counterclockwise one is filled by the nonzero rule, but the even-odd rule leaves out what's covered twice, and a clockwise one is wrong there by both rules. Apart from rule 15, nothing more is promised for it, with `:either_way` or without.
- A ring reaches both sides of the map if it has places within the margin of two whole degrees that are a turn apart. It may bulge past them.
- Without a course, a side that's a hair in front of the horizon is drawn as chords of it, like any long edge in view, where the exact side would be part of an arc.
- If a flat-map slit has different places on its two sides, and turns back within the accuracy of the horizon, one side may count as in view and the other not. That stops `covers_disk`.
- A ring around the border of the flat map is the whole globe, whichever way it runs, and as a hole it takes the whole globe away. Each of its places may be off by up to the margin, to either side. Both poles are inside it, and its seam doesn't stop `covers_disk`. The margin goes for any map that begins at a whole degree, such as -180 or 0, and one that begins elsewhere has to be exact.
- With great-circle edges, the border's sides need a place between the poles. A box of four corners from -180 to 180 counts if it reaches ±89.999, but one that only reaches ±89.99 encloses nothing.
- A pole on a polygon's edge or corner isn't inside it, unless that edge is a slit with interior on both sides. A corner that leaves out less than a millionth of the turn counts as a slit. For this, a place within the margin of a pole counts as being on it, and an edge between two such places at opposite poles runs where it's drawn.
- A flat-map spike that ends on a pole counts as a slit, since its two edges come in side by side. So by default the clockwise ring (0, 60), (45, 90), (90, 60) has the north pole inside.
- A visible ring whose interior is outside it comes back with the horizon as an extra ring, whose source is 0. If a hole takes the horizon away, that ring runs clockwise and has the hole as its source.
- Rings that cross themselves, and holes that stray or overlap, aren't looked for. Ground that a ring covers twice isn't a gap for `covers_disk`.
