// A rough sketch of the world. Each list has longitudes and latitudes in turn.
import horizon { Line, Place, Polygon }

const americas: [F64] = [
  -168.0, 66.0, -164.0, 60.0, -158.0, 57.0, -147.0, 61.0, -135.0, 58.0, -124.0, 48.0, -124.0, 40.0,
  -117.0, 32.0, -110.0, 23.0, -113.0, 31.0, -105.0, 20.0, -96.0, 16.0, -87.0, 13.0, -78.0, 7.0,
  -81.0, -5.0, -76.0, -14.0, -70.0, -19.0, -72.0, -32.0, -75.0, -48.0, -68.0, -55.0, -68.0, -50.0,
  -63.0, -41.0, -54.0, -35.0, -48.0, -26.0, -41.0, -22.0, -35.0, -6.0, -49.0, 0.0, -52.0, 5.0,
  -62.0, 11.0, -72.0, 12.0, -77.0, 9.0, -83.0, 10.0, -84.0, 16.0, -89.0, 16.0, -87.0, 21.0,
  -95.0, 18.0, -97.0, 27.0, -85.0, 30.0, -80.0, 25.0, -81.0, 31.0, -75.0, 36.0, -70.0, 43.0,
  -56.0, 52.0, -64.0, 60.0, -77.0, 62.0, -80.0, 52.0, -94.0, 59.0, -83.0, 68.0, -105.0, 68.0,
  -130.0, 70.0, -156.0, 71.0,
]

const eurasia: [F64] = [
  -9.0, 43.0, -9.0, 37.0, -2.0, 37.0, 3.0, 43.0, 9.0, 44.0, 16.0, 38.0, 18.0, 40.0, 13.0, 45.0,
  19.0, 42.0, 22.0, 37.0, 25.0, 41.0, 28.0, 37.0, 36.0, 36.0, 34.0, 30.0, 43.0, 13.0, 55.0, 17.0,
  60.0, 23.0, 51.0, 24.0, 49.0, 30.0, 57.0, 26.0, 67.0, 25.0, 73.0, 20.0, 77.0, 8.0, 81.0, 16.0,
  91.0, 23.0, 98.0, 16.0, 103.0, 1.0, 100.0, 13.0, 106.0, 9.0, 109.0, 13.0, 106.0, 20.0,
  117.0, 23.0, 122.0, 30.0, 118.0, 39.0, 125.0, 39.0, 128.0, 35.0, 130.0, 42.0, 141.0, 52.0,
  136.0, 55.0, 143.0, 59.0, 160.0, 61.0, 157.0, 51.0, 165.0, 60.0, -171.0, 66.0, 170.0, 70.0,
  140.0, 72.0, 104.0, 77.0, 72.0, 72.0, 44.0, 67.0, 26.0, 71.0, 14.0, 67.0, 5.0, 60.0, 14.0, 56.0,
  22.0, 65.0, 22.0, 55.0, 8.0, 54.0, -4.0, 48.0, -1.0, 44.0,
]

// This is a hole in Eurasia, so it runs clockwise.
const caspian_sea: [F64] = [47.0, 45.0, 52.0, 47.0, 51.0, 44.0, 54.0, 37.0, 49.0, 37.0, 50.0, 40.0]

const africa: [F64] = [
  -6.0, 35.0, -16.0, 23.0, -17.0, 13.0, -8.0, 4.0, 4.0, 6.0, 9.0, 4.0, 13.0, -9.0, 12.0, -18.0,
  19.0, -35.0, 28.0, -33.0, 35.0, -23.0, 41.0, -14.0, 39.0, -5.0, 51.0, 11.0, 43.0, 11.0,
  32.0, 31.0, 21.0, 33.0, 19.0, 30.0, 10.0, 34.0, 10.0, 37.0,
]

const australia: [F64] = [
  114.0, -22.0, 115.0, -34.0, 131.0, -31.0, 141.0, -38.0, 150.0, -37.0, 153.0, -26.0, 142.0, -11.0,
  140.0, -18.0, 135.0, -15.0, 136.0, -12.0, 130.0, -12.0, 122.0, -18.0,
]

const greenland: [F64] = [
  -44.0, 60.0, -38.0, 66.0, -22.0, 70.0, -18.0, 81.0, -55.0, 82.0, -72.0, 78.0, -57.0, 75.0,
  -53.0, 66.0,
]

// This runs west, which keeps the south pole to its left.
const antarctica: [F64] = [
  170.0, -72.0, 140.0, -67.0, 110.0, -66.0, 85.0, -67.0, 70.0, -70.0, 55.0, -66.0, 25.0, -70.0,
  -10.0, -71.0, -40.0, -78.0, -61.0, -74.0, -58.0, -63.0, -75.0, -72.0, -105.0, -74.0,
  -150.0, -77.0, 170.0, -79.0,
]

fn places(degrees: [F64]) -> List<Place> {
  degrees.chunks(2).map(pair => Place { longitude: pair[0], latitude: pair[1] })
}

pub fn land() -> List<Polygon> {
  var polygons: List<Polygon> = [Polygon.new(places(eurasia), [places(caspian_sea)])]
  for coast in [americas, africa, australia, greenland, antarctica] {
    polygons.push(Polygon.new(places(coast)))
  }

  polygons
}

// Meridians and parallels. An edge is drawn straight, so these have a place every three degrees.
pub fn grid() -> List<Line> {
  var lines = List<Line>()
  for east in 0..360 by 30 {
    meridian = List.filled_by(61, i => Place { longitude: F64(east), latitude: F64(3 * i - 90) })
    lines.push(Line.new(meridian))
  }

  for north in -60..=60 by 30 {
    parallel = List.filled_by(121, i => Place { longitude: F64(3 * i), latitude: F64(north) })
    lines.push(Line.new(parallel))
  }

  lines
}
