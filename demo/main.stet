// Prints an SVG picture of the globe, as seen from above the longitude and latitude that it's
// given.
import horizon { Place, Point, Screen, View }
import markup
import ./world

fn path_data(points: [Point]) -> Text {
  "M" + points.map(point => "{point.x.to_fixed(2)} {point.y.to_fixed(2)}").join("L")
}

fn draw(center: Place) -> Html {
  view = View.new(center, Screen { center: Point { x: 250.0, y: 250.0 }, radius: 240.0 })
  var shapes = List<Html>()
  for polygon in world.land() {
    clipped = horizon.clip_polygon(view, polygon)
    if clipped.rings.is_empty() { continue }

    // A polygon's rings go in one path, so that its holes are left unfilled.
    outline = clipped.rings.map(ring => path_data(ring.points)).join("")
    shapes.push("<path d='{outline}' fill='#e9dcae'/>")
  }

  for line in world.grid() {
    for part in horizon.clip_line(view, line) {
      shapes.push("<path d='{path_data(part)}' fill='none' stroke='#7fa6c4' stroke-width='0.6'/>")
    }
  }

  """
    <svg xmlns="http://www.w3.org/2000/svg" width="500" height="500">
    <circle cx="250" cy="250" r="240" fill="#1f4e79"/>
    {shapes}
    </svg>
    """
}

fn main() -> u8 {
  [east, north] = Env.args() else return usage()
  longitude = east.to_float() else return usage()
  latitude = north.to_float() else return usage()
  Console.print(draw(Place { longitude, latitude }).text())
  0
}

fn usage() -> u8 {
  Log.line("usage: demo LONGITUDE LATITUDE")
  2
}
