// Looks for gaps in a ring of great circles.
//
// The meridians here are the view's own. They run from its left end, which is taken as south, to
// its right end. So the horizon is two of them, and arcs along it cross none.
import math { pi }
import ./clipping { RingInView }
import ./gaps { Need, Span }
import ./globe { Vector }
import ./trigonometry { angle_of }

internal fn has_gap(seen: RingInView, need: Need) -> Bool {
  var spans = List<Span>()
  match seen.visible {
    :nothing => {}
    :uncut(path) => add_spans(edit spans, path)
    :stretches(stretches) => for stretch in stretches { add_spans(edit spans, stretch.path()) }
  }

  quarter = pi / 2.0
  gaps.has_gap(spans, [-quarter, quarter], seen.wraps, need, latitude_at, _ => (-quarter, quarter))
}

fn add_spans(edit spans: List<Span>, path: [Vector]) {
  places = path.map(place_in_view)
  for at in 1..places.size {
    (from, to) = (places[at - 1], places[at])
    if from.0 < to.0 { spans.push(span_between(from, to, 1.0)) }
    if from.0 > to.0 { spans.push(span_between(to, from, -1.0)) }
  }
}

// Returns a longitude and a latitude. A point at the view's left end goes on the same side of it as
// it did when the arcs were counted.
fn place_in_view(point: Vector) -> (F64, F64) {
  up = if point.z > 0.0 {
    point.y.atan2(point.z)
  } else {
    (pi / 2.0).copysign(angle_of(point.xy()))
  }

  (-up, point.x.atan2(point.y.hypot(point.z)))
}

fn span_between(west: (F64, F64), east: (F64, F64), weight: F64) -> Span {
  Span { west: west.0, west_latitude: west.1, east: east.0, east_latitude: east.1, weight }
}

// Along a great circle, the tangent of the latitude is a sine wave.
fn latitude_at(span: Span, meridian: F64) -> F64 {
  (a, b) = (span.west_latitude, span.east_latitude)
  rise = a.sin() * b.cos() * (span.east - meridian).sin()
    + b.sin() * a.cos() * (meridian - span.west).sin()
  rise.atan2(a.cos() * b.cos() * (span.east - span.west).sin())
}
