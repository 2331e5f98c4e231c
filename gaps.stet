// Looks for gaps in what a ring covers, by following meridians across it.
//
// A ring's area in view is a net sum, so an overlap or a miscounted stretch can cancel a gap. Here
// only the gaps are added up, so nothing can.
import ./area { whole_disk }
import ./winding { Sign }

// A place's depth is the number of times that a ring encloses it, measured along the ring. For the
// disk to be covered, that times `sign` has to be at least `depth` in all but `allowed` of the
// view.
internal data Need { sign: Sign, depth: Int, allowed: F64 }

// Whether a ring's area in view is too small, even if it's off by `error`.
internal fn Need.is_short(self, area: F64, error: F64 = 0.0) -> Bool {
  @signed(area) < @least_area() - error
}

// Whether that error could make the difference.
internal fn Need.is_close(self, area: F64, error: F64) -> Bool {
  @signed(area).is_near(@least_area(), error)
}

fn Need.is_gap(self, depth: F64) -> Bool { @signed(depth) < F64(@depth) }

fn Need.least_area(self) -> F64 { F64(@depth) * whole_disk - @allowed }

fn Need.signed(self, measured: F64) -> F64 { F64(@sign) * measured }

// Part of an edge, from west to east, in radians. Crossing it northward adds its weight to the
// depth. That's a float since a flat-map edge along a pole can make more turns than an Int holds.
internal data Span { west: F64, west_latitude: F64, east: F64, east_latitude: F64, weight: F64 }

// Where each strip is sampled, and what share of it that stands for, by Gauss's rule.
const samples = [(0.1127016654, 5.0 / 18.0), (0.5, 8.0 / 18.0), (0.8872983346, 5.0 / 18.0)]

// Whether the depth is too low in more of the view than is allowed. The globe is cut into strips
// at the ends of the spans, and at `cuts`. `latitude` says where a span crosses a meridian, and
// `in_view` gives the lowest and highest latitudes of a meridian that count.
internal fn has_gap(
  spans: [Span],
  cuts: [F64],
  depth_at_south: Int,
  need: Need,
  latitude: fn(Span, F64) -> F64,
  in_view: fn(F64) -> (F64, F64),
) -> Bool {
  var all_cuts = cuts + spans.map(span => span.west) + spans.map(span => span.east)
  all_cuts.sort_by(cut => cut)
  all_cuts.dedup()
  var starting = List.filled(all_cuts.size + 1, List<Span>())
  for span in spans {
    starting[all_cuts.partition_point(cut => cut < span.west)].push(span)
  }

  var across = List<Span>(), area = 0.0
  for at in 1..all_cuts.size {
    (west, width) = (all_cuts[at - 1], all_cuts[at] - all_cuts[at - 1])
    var stacked = across + replace(edit starting[at - 1], [])
    stacked.retain(span => span.east > west)
    stacked.sort_by(span => latitude(span, west + width / 2.0))

    // Spans that lie on one another go on as one, until the shorter ends. So a slit's sides cancel,
    // or else each of many slits would be sampled in every other one's strips.
    across.clear()
    for span in stacked {
      if across.last() is some(below)
          and area_between(below, span, west, latitude) <= need.allowed / F64(spans.size) {
        (shorter, longer) = if below.east < span.east { (below, span) } else { (span, below) }
        both = Span { ..shorter, weight: below.weight + span.weight }
        starting[all_cuts.partition_point(cut => cut < shorter.east)].push(longer)
        _ = across.pop()
        if both.weight != 0.0 { across.push(both) }
      } else {
        across.push(span)
      }
    }

    for (share, part) in samples {
      meridian = west + share * width
      crossings = across.map(span => (latitude(span, meridian), span.weight))
      area += part * width * gap_along(crossings, depth_at_south, need, in_view(meridian))
    }

    if area > need.allowed { return true }
  }

  false
}

// Returns about how much lies between two spans, from a meridian to where the first of them ends.
fn area_between(a: Span, b: Span, west: F64, latitude: fn(Span, F64) -> F64) -> F64 {
  var area = 0.0
  width = min(a.east, b.east) - west
  for (share, part) in samples {
    meridian = west + share * width
    area += part * width * (latitude(a, meridian).sin() - latitude(b, meridian).sin()).abs()
  }

  area
}

// Returns the area of the gaps along a meridian, for each radian of longitude. Each crossing is a
// latitude and a weight.
fn gap_along(
  take crossings: List<(F64, F64)>,
  depth_at_south: Int,
  need: Need,
  in_view: (F64, F64),
) -> F64 {
  crossings.push((in_view.1, 0.0))
  crossings.sort_by(crossing => crossing.0)
  var area = 0.0, depth = F64(depth_at_south), from = in_view.0
  for (latitude, weight) in crossings {
    to = min(latitude, in_view.1)
    if need.is_gap(depth) and to > from { area += to.sin() - from.sin() }
    from = max(from, to)
    depth += weight
  }

  area
}
