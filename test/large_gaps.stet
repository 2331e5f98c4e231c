// Asks whether large rings with no gap, or just one small one, cover the disk.
import horizon { Course, Place, Polygon, View }

fn at(longitude: F64, latitude: F64) -> Place { Place { longitude, latitude } }

// An ocean with a coast of a million places, whose east side is a hair off the map.
fn ocean() -> List<Place> {
  coast = List.filled_by(1_000_000, i => at(0.00036 * F64(i) - 180.0, F64(i % 2) - 60.0))
  east = 180.0000004
  coast + [at(east, -60.0), at(east, 0.0), at(east, 90.0), at(-180.0, 90.0), at(-180.0, 0.0)]
}

// A hundred thousand slits side by side, each with a place that its other side doesn't have.
fn comb() -> List<Place> {
  var ring = List<Place>()
  for i in 0..100_000 {
    east = F64(i) / 10_000.0
    ring += [at(east, 0.0), at(east, 6.0 + east), at(east, 5.5 + east), at(east, 0.0)]
  }

  ring
}

fn covers(outer: [Place], holes: [List<Place>], course: Course?) -> Bool {
  polygon = Polygon.new(outer, holes, course)
  started = Clock.monotonic()
  clipped = horizon.clip_polygon(View.new(at(90.0, 65.0)), polygon)
  Console.print("clipped in {Clock.monotonic() - started}")
  clipped.reports.has(:covers_disk)
}

fn main() -> u8 {
  // An overlap of the same size cancels the island's area.
  island = [at(20.0, 30.0), at(20.0, 31.0), at(21.0, 30.0), at(20.0, 30.0)]
  overlap = [at(40.0, 30.0), at(41.0, 30.0), at(40.0, 31.0), at(40.0, 30.0), at(20.0, 30.0)]
  with_island: List<List<Place>> = [comb() + [at(0.0, 0.0)] + island + overlap + [at(0.0, 0.0)]]

  courses: List<Course?> = [none, :great_circle, :flat_map]
  is_right = courses.all(course => {
    covers(ocean(), [comb()], course) and not covers(ocean(), with_island, course)
  })

  if is_right { 0 } else { 1 }
}
