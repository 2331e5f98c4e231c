// Decides which part of the globe a ring encloses.
import ./area { whole_globe }
import ./border { may_span_map, with_exact_border }
import ./contour as contours { Contour }
import ./course as courses { Course, coarsest_accuracy }
import ./globe { Place }

// What a ring encloses: nothing, the whole globe, the part to its left or its right, or either of
// two halves.
internal type Enclosed = nothing | everything | left | right | either_half

// Returns what a ring encloses, as measured in the direction that it was given.
internal fn enclosed_by(contour: Contour) -> Enclosed {
  if contour.border.is_whole_globe { return :everything }
  if contour.shape is :flat_map(flat) {
    if flat.area.abs() <= flat.area_error { return :nothing }
    return if flat.is_clockwise() { :right } else { :left }
  }

  if contour.area <= contour.area_error { :nothing } else { smaller_part(contour) }
}

// The same for a ring that may run either way. Neither its direction nor the margin may change the
// answer, so a ring that's near to a limit is measured a second time.
internal fn enclosed_either_way(contour: Contour, places: [Place], course: Course?) -> Enclosed {
  claim if succeeds {
    result == enclosed_by(contour) or result is :nothing | :everything or may_span_map(places)
  }

  // The margin at the poles can tip a world outline over a half, and so swap its land and sea.
  if is_near_half(contour) and exact_outline(places) is some(exact) { return smaller_part(exact) }

  // Rounding depends on the direction. If it makes a ring nothing, or the whole globe, only when
  // it's reversed, then it has to be that both ways. Its area doesn't depend on the accuracy.
  forward = enclosed_by(contour)
  if forward is :nothing | :everything or not is_near_nothing(contour) { return forward }
  backward = enclosed_by(Contour.new(places.reversed(), course, coarsest_accuracy))
  if backward is :nothing | :everything { backward } else { forward }
}

// Rounding a ring off to nothing, or to the whole globe, can change what's to its left by a globe.
internal table globes_gained(measured: Enclosed, meant: Enclosed) -> Int {
  :right                | :nothing    => -1
  :left or :either_half | :everything => 1
  _                     | _           => 0
}

// A ring that's this near to half of the globe can't show which part is smaller, since writing its
// places in a file may have changed that.
const half_tolerance = 1e-6 * whole_globe

fn smaller_part(contour: Contour) -> Enclosed {
  tolerance = max(half_tolerance, contour.area_error)
  if contour.area.is_near(whole_globe / 2.0, tolerance) { return :either_half }
  if contour.area < whole_globe / 2.0 { :left } else { :right }
}

// Making the exact outline takes as long as making the ring, so it's only done this near to a half.
// That's 8% of the globe, which is far more than the margin can add or take away.
const near_half = 1.0

fn is_near_half(contour: Contour) -> Bool {
  contour.shape is not :flat_map(_) and contour.area.is_near(whole_globe / 2.0, near_half)
}

// Returns none if the ring isn't a world outline, or if an exact edge would have no course.
fn exact_outline(places: [Place]) -> Contour? {
  claim if succeeds and result is not none { may_span_map(places) }

  exact = try with_exact_border(places.map(place => place.on_map()))
  Contour.through_places(exact) catch :opposite_places(_, _) { none }
}

// The reversed ring is nothing if it measures within one error of that, and each direction may be
// off by one more. The fourth is spare, since their errors aren't exactly the same.
fn is_near_nothing(contour: Contour) -> Bool {
  enclosed = match contour.shape {
    :same_as_path | :great_circles(_) => min(contour.area, whole_globe - contour.area)
    :flat_map(flat) => flat.area.abs()
  }

  enclosed <= 4.0 * contour.area_error
}
