// Looks for gaps in what a ring covers, by following meridians across it.
//
// A ring's area in view is a net sum, so an overlap or a miscounted stretch can cancel a gap. Here
// only the gaps are added up, so nothing can.

// Part of an edge, from west to east, in radians. Crossing it northward adds its weight to the
// depth, which is the number of times that a place is covered, less the number that it should be.
internal data Span { west: F64, west_latitude: F64, east: F64, east_latitude: F64, weight: F64 }

// Where each strip is sampled, and what share of it that stands for, by Gauss's rule.
const samples = [(0.1127016654, 5.0 / 18.0), (0.5, 8.0 / 18.0), (0.8872983346, 5.0 / 18.0)]

// Whether the depth is negative in more of the view than is allowed. The globe is cut into strips
// at the ends of the spans, and at `cuts`. `latitude` says where a span crosses a meridian, and
// `in_view` gives the lowest and highest latitudes of a meridian that count.
internal fn has_gap(
  take spans: List<Span>,
  cuts: [F64],
  depth_at_south: F64,
  allowed: F64,
  latitude: fn(Span, F64) -> F64,
  in_view: fn(F64) -> (F64, F64),
) -> Bool {
  var waiting = merged(spans)
  var sides = cuts + waiting.map(span => span.west) + waiting.map(span => span.east)
  sides.sort_by(side => side)
  sides.dedup()

  var across = List<Span>(), area = 0.0
  for at in 1..sides.size {
    (west, width) = (sides[at - 1], sides[at] - sides[at - 1])
    across.append(waiting.split_off(waiting.partition_point(span => span.west > west)))
    across.retain(span => span.east > west)
    for (share, part) in samples {
      meridian = west + share * width
      crossings = across.map(span => (latitude(span, meridian), span.weight))
      area += part * width * gap_along(crossings, depth_at_south, in_view(meridian))
    }

    if area > allowed { return true }
  }

  false
}

// Returns the spans from east to west, with equal ones as one. So a slit's two sides usually
// cancel.
fn merged(take spans: List<Span>) -> List<Span> {
  spans.sort_by(span => (-span.west, span.east, span.west_latitude, span.east_latitude))
  var distinct = List<Span>()
  for span in spans {
    if edit distinct.last() is some(last) and last == (Span { ..span, weight: last.weight }) {
      last.weight += span.weight
    } else {
      distinct.push(span)
    }
  }

  distinct.retain(span => span.weight != 0.0)
  distinct
}

// Returns the area of the gaps along a meridian, for each radian of longitude. Each crossing is a
// latitude and a weight.
fn gap_along(take crossings: List<(F64, F64)>, depth_at_south: F64, in_view: (F64, F64)) -> F64 {
  crossings.push((in_view.1, 0.0))
  crossings.sort_by(crossing => crossing.0)
  var area = 0.0, depth = depth_at_south, from = in_view.0
  for (latitude, weight) in crossings {
    to = min(latitude, in_view.1)
    if depth < 0.0 and to > from { area += to.sin() - from.sin() }
    from = max(from, to)
    depth += weight
  }

  area
}
