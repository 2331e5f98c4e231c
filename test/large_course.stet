// Makes the largest shapes that have a course, on each side of the limit on added points.
import horizon { Course, Line, Place, Polygon, View }

fn at(longitude: F64, latitude: F64) -> Place { Place { longitude, latitude } }

// A line along the equator that needs exactly this many added points, at the default accuracy.
fn equator(added: Int) -> List<Place> {
  step = (8.0 * 0.75 * 0.001).sqrt().to_degrees()
  [at(0.0, 0.0), at(step * (F64(added) + 0.5), 0.0)]
}

fn is_refused(line: [Place]) -> Bool {
  _ = Line.new(line, :flat_map) catch :too_many_points { return true }
  false
}

// A saw around the north pole, whose teeth need nearly 10 million points at the finest accuracy.
fn saw() -> List<Place> {
  teeth = List.filled_by(461, i => at(360.0 * F64(i) / 460.0, if i % 2 == 0 { 10.0 } else { 89.0 }))
  teeth + [at(360.0, 90.0), at(0.0, 90.0)]
}

fn main() -> u8 {
  north = View.new(at(0.0, 90.0))
  var is_right = is_refused(equator(10_000_001))
    and horizon.clip_line(north, Line.new(equator(10_000_000), :flat_map)).map(part => part.size)
      == [10_000_002]

  for course in Course.all {
    started = Clock.monotonic()
    polygon = Polygon.new(saw(), [], course, 1e-9)
    prepared = Clock.monotonic()
    clipped = horizon.clip_polygon(north, polygon)
    points = clipped.rings.sum(ring => ring.points.size)
    Console.print(
      "{course}: {points} points in {prepared - started}, clipped in {Clock.monotonic() - prepared}"
    )
    if not (8_000_000 < points <= 10_000_464 and clipped.reports == [:pole_inside(:north)]) {
      is_right = false
    }
  }

  if is_right { 0 } else { 1 }
}
