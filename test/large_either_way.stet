// Makes the largest shapes whose rings may run either way.
import horizon { Course, Place, Polygon, View }

const size = 1_000_000

fn at(longitude: F64, latitude: F64) -> Place { Place { longitude, latitude } }

// A clockwise saw around the north pole, from one side of the map to the other.
fn saw(edges: Int, low: F64, high: F64) -> List<Place> {
  teeth = List.filled_by(edges + 1, i => {
    at(360.0 * F64(i) / F64(edges), if i % 2 == 0 { low } else { high })
  })

  (teeth + [at(360.0, 90.0), at(0.0, 90.0)]).reversed()
}

fn lake(west: F64, is_clockwise: Bool) -> List<Place> {
  [at(west, 40.0), at(west + 0.001, 40.0), at(west, if is_clockwise { 39.0 } else { 41.0 })]
}

// Whether a polygon has just the north pole inside, and at least this many points in view.
fn is_northern(outer: [Place], holes: [List<Place>], course: Course?, least: Int) -> Bool {
  started = Clock.monotonic()
  polygon = Polygon.new(outer, holes, course, 1e-9, :either_way)
  prepared = Clock.monotonic()
  clipped = horizon.clip_polygon(View.new(at(0.0, 90.0)), polygon)
  points = clipped.rings.sum(ring => ring.points.size)
  Console.print(
    "{points} points in {prepared - started}, clipped in {Clock.monotonic() - prepared}"
  )
  points >= least and clipped.reports == [:pole_inside(:north)]
}

fn main() -> u8 {
  lakes = List.filled_by(size / 10, i => lake(3600.0 * F64(i) / F64(size), i % 2 == 0))

  // The first is so nearly half of the globe that it's measured again as an exact outline.
  is_right = is_northern(saw(size, 1.0, 2.0), lakes, none, size + 4 * lakes.size)
    and Course.all.all(course => is_northern(saw(460, 10.0, 89.0), [], course, 8_000_000))

  if is_right { 0 } else { 1 }
}
