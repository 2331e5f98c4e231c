// Checks on a clipped polygon that the generated tests share.
import horizon { ClippedPolygon, Place, Point }
import ./measures { is_at, textbook }

fn radius(point: Point) -> F64 { point.x.hypot(point.y) }

// The rules that can be checked without knowing what was given.
pub fn expect_closed_and_inside(clipped: ClippedPolygon) {
  for ring in clipped.rings {
    expect ring.points.size >= 2 and ring.points.first() == ring.points.last()
    expect ring.points.all(point => radius(point) <= 1.0 + 1e-12)
    for arc in ring.arcs {
      expect ring.points[arc.exit..=arc.entry].all(point => radius(point).is_near(1.0, 1e-12))
      (exit, entry) = (ring.points[arc.exit], ring.points[arc.entry])
      angle = (-exit.y).atan2(exit.x) + arc.sweep
      expect is_at(entry, angle.cos(), -angle.sin())
    }
  }
}

pub fn expect_rules(center: Place, given: [List<Place>], clipped: ClippedPolygon) {
  expect_closed_and_inside(clipped)
  for source, ring in given {
    heights = ring.map(place => textbook(center, place).2)
    is_cut = heights.any(height => height < -1e-14)
    var exits = 0
    for i, height in heights {
      if is_cut and height > 1e-14 and heights[(i + 1) % heights.size] <= 1e-14 { exits += 1 }
    }

    own = clipped.rings.filter(each => each.source == source)
    expect own.sum(each => each.arcs.size) == exits
    expect clipped.reports.has(:hidden(source)) == heights.all(height => height <= 1e-14)

    // Each visible place is drawn once, and an arc adds only points on the horizon.
    if exits > 0 {
      drawn = own.sum(each => each.points.size - 1 - each.arcs.sum(arc => arc.entry - arc.exit + 1))
      repeats = if is_closed(center, ring) and heights[0] > 1e-14 { 1 } else { 0 }
      expect drawn == heights.count(height => height > 1e-14) - repeats
    }
  }
}

fn is_closed(center: Place, ring: [Place]) -> Bool {
  (a, b) = (textbook(center, ring[0]), textbook(center, ring[ring.size - 1]))
  (a.0 - b.0).abs() + (a.1 - b.1).abs() + (a.2 - b.2).abs() < 1e-9
}
