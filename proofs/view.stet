// Why rounding can't carry a point beyond the tolerance.
part of view

proof fn turn_keeps_length(rotation: space.Mat3<F64>, point: UnitVector) {
  require keeps_lengths(rotation)

  spec seen = rotation.apply(point)

  claim is_within(seen, 1.1) and seen.x * seen.x + seen.y * seen.y <= 1.0 + 5e-13

  prove is_within(seen, 4.0)
  prove (seen.dot(seen) - 1.0).abs() <= 4e-13
  prove seen.x * seen.x <= 1.01 and seen.y * seen.y <= 1.01 and seen.z * seen.z <= 1.01
}

// A point's offset from the center, as a share of the reach, is its coordinate in view space times
// `shrink`, give or take rounding. The tolerance makes `shrink` less than 1 by much more than that.
proof fn stays_inside(view: View, seen: Vector) {
  require view.screen.is_ordinary()

  claim view.contains(view.scaled(seen))

  Screen { center, radius, .. } = view.screen
  extent = view.screen.extent()
  axis_fits(center.x, radius, extent, seen.x)
  axis_fits(center.y, radius, extent, seen.y)

  point = view.scaled(seen)
  reach = radius + view.tolerance()
  (x, y) = ((point.x - center.x) / reach, (point.y - center.y) / reach)
  squares_fit(x, y, seen.x, seen.y, radius / reach)
}

spec fn is_near_in_square(offset: F64, seen: F64, shrink: F64) -> Bool {
  opaque

  0.0 <= shrink <= 1.0 - 0.9e-12
    and offset.abs() <= 2.0
    and offset * offset <= seen * seen * shrink + 0.1 * (1.0 - shrink)
}

// The screen's x grows with the view's, and its y grows against it.
proof fn axis_fits(center: F64, radius: F64, extent: F64, seen: F64) {
  require 1e-25 <= radius <= extent <= 1e25, center.abs() <= extent, seen.abs() <= 1.1

  spec reach = radius + 1e-12 * extent
  spec along = ((center + radius * seen) - center) / reach
  spec against = ((center - radius * seen) - center) / reach

  claim is_near_in_square(along, seen, radius / reach)
  claim is_near_in_square(against, seen, radius / reach)

  square_is_near(along, seen, radius / reach)
  square_is_near(against, -seen, radius / reach)
}

proof fn square_is_near(offset: F64, seen: F64, shrink: F64) {
  require 0.0 <= shrink <= 1.0 - 0.9e-12, offset.abs() <= 2.0, seen.abs() <= 1.1
  require (offset - seen * shrink).abs() <= 3e-3 * (1.0 - shrink)

  claim is_near_in_square(offset, seen, shrink) and is_near_in_square(offset, -seen, shrink)

  exact = seen * shrink
  prove (offset - exact) * (offset + exact) <= 0.02 * (1.0 - shrink)
}

proof fn squares_fit(x: F64, y: F64, seen_x: F64, seen_y: F64, shrink: F64) {
  require seen_x.abs() <= 1.1, seen_y.abs() <= 1.1, seen_x * seen_x + seen_y * seen_y <= 1.0 + 5e-13
  require is_near_in_square(x, seen_x, shrink), is_near_in_square(y, seen_y, shrink)

  claim x * x + y * y <= 1.0
}
