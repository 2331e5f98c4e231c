// Clips a coastline of a million points, which is about the size of a detailed world map.
import horizon { Line, Place, Polygon, View }

const size = 1_000_000

// A saw around the equator, with a tooth for every four places.
fn saw() -> List<Place> {
  List.filled_by(size, i => Place {
    longitude: 360.0 * F64(i) / F64(size),
    latitude: if i % 4 < 2 { 1.0 } else { -1.0 },
  })
}

fn main() -> u8 {
  places = saw()
  started = Clock.monotonic()
  polygon = Polygon.new(places)
  prepared = Clock.monotonic()

  // From the north the teeth are notches in one ring, and from the south each is a ring of its own.
  north = View.new(Place { longitude: 0.0, latitude: 90.0 })
  south = View.new(Place { longitude: 0.0, latitude: -90.0 })
  notched = horizon.clip_polygon(north, polygon).rings
  teeth = horizon.clip_polygon(south, polygon).rings
  Console.print("prepared in {prepared - started}, clipped twice in {Clock.monotonic() - prepared}")

  is_right = notched.map(ring => ring.arcs.size) == [size / 4]
    and teeth.size == size / 4
    and teeth.all(ring => ring.arcs.size == 1 and 0.0 < ring.arcs[0].sweep < 1e-4)
    and horizon.clip_line(north, Line.new(places)).size == size / 4

  if is_right { 0 } else { 1 }
}
