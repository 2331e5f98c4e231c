// Closes a ring's places into a path, and measures what's to its left.
import ./area { area_error, area_to_left, max_error, max_path_area, whole_globe }
import ./border as borders {
  Border, border_of_flat_ring, border_of_great_circles, with_exact_sides,
}
import ./course as courses { Accuracy, Course, default_accuracy }
import ./flat_ring { FlatRing }
import ./globe { Place, Problem, UnitVector, are_same, margin }
import ./trigonometry { wrapped }

// A ring's true course, which its reports go by. It has no added points, and exact sides.
internal type Shape = same_as_path | great_circles(List<UnitVector>) | flat_map(FlatRing)

// A ring by itself, before a polygon gives it a meaning. It has a path, which is drawn, and a
// shape. Each has the area to its left, and a limit on how far off that is.
internal type Contour {
  internal readonly path: List<UnitVector>,
  // This takes each step of the path as a great circle.
  internal readonly path_area: F64,
  // How far the area that the path encloses in any view may be from what the shape does.
  internal readonly path_error: F64,
  internal readonly shape: Shape,
  internal readonly area: F64,
  // How far rounding may put off that area.
  internal readonly area_error: F64,
  internal readonly border: Border,
  // The last place that was given, unless the ring was given closed.
  internal readonly open_end: UnitVector?,
}
  claim is_closed_path(@path)
  claim if @shape is :great_circles(corners) { is_closed_path(corners) }
  claim if @shape is not :flat_map(_) { -max_error <= -@area_error <= @area <= whole_globe }
  claim @path_area.abs() <= max_path_area and @area_error > 0.0

internal spec fn is_closed_path(path: [UnitVector]) -> Bool {
  path.size >= 2 and identical(path[path.size - 1], path[0])
}

// The path has each of the given places in order, with just the added points between them. If the
// last place closed the ring, it's moved onto the first, and otherwise it's the open end.
spec fn Contour.follows(self, places: [Place], course: Course, accuracy: Accuracy) -> Bool {
  places.size > 0 and match @open_end {
    none => closes_through(@path, places, course, accuracy)
    some(end) => closes_through(@path, places + [places[0]], course, accuracy)
      and if places[places.size - 1].vector() returns point { identical(end, point) }
  }
}

spec fn closes_through(
  path: [UnitVector],
  places: [Place],
  course: Course,
  accuracy: Accuracy,
) -> Bool {
  path.size == places.size + courses.total_added(places, course, accuracy)
    and courses.has_places(path, places, places.size - 1, course, accuracy)
}

// Closes the ring if it isn't closed already.
internal fn Contour.new(
  places: [Place],
  course: Course? = none,
  accuracy: Accuracy = default_accuracy,
) -> Contour {
  claim if succeeds { (result.shape is :flat_map(_)) == (course == :flat_map) }
  claim if succeeds and course is none { identical(result, Contour.without_course(places)) }
  claim if succeeds and course is some(chosen) { result.follows(places, chosen, accuracy) }
  claim if fails Problem(problem) { problem.names_only(places) }

  match course {
    none => Contour.without_course(places)
    some(:great_circle) => Contour.along_great_circles(places, accuracy)
    some(:flat_map) => Contour.along_flat_map(places, accuracy)
  }
}

// The path has just the given places. So does the shape, but a world outline's has exact sides.
fn Contour.without_course(places: [Place]) -> Contour {
  claim if succeeds {
    identical(result.path, Contour.through_places(places).path)
      and identical(result.open_end, Contour.through_places(places).open_end)
  }

  claim if succeeds and result.open_end is none { places.size >= 2 }
  claim if succeeds { result.shape is not :flat_map(_) }
  claim if fails Problem(problem) { problem.names_only(places) }

  given = Contour.through_places(places)
  corners = places.map(place => place.on_map())
  moved = with_exact_sides(corners) else return given
  if moved == corners { return given }

  // This only fails if two neighbors would be opposite.
  exact = Contour.through_places(moved) catch _ { return given }

  Contour {
    path: given.path,
    path_area: area_with_seam(given.area, exact.area),
    // The margin moves an edge up to a million times as far as rounding does.
    path_error: 1e6 * (given.area_error + exact.area_error),
    shape: :great_circles(exact.path),
    area: exact.area,
    area_error: exact.area_error,
    border: exact.border,
    open_end: given.open_end,
  }
}

// Returns the area of a world outline's path. As it was given, that differs from the exact one by
// the seam, and also by a globe if the seam takes one of them past nothing. That globe is left out.
fn area_with_seam(given: F64, exact: F64) -> F64 {
  proved require -max_error <= given <= whole_globe and -max_error <= exact <= whole_globe

  claim result.abs() <= max_path_area

  seam = wrapped(given - exact + whole_globe / 2.0, whole_globe) - whole_globe / 2.0
  exact + seam
}

// Joins the places with great circles, and measures them just where they are.
internal fn Contour.through_places(places: [Place]) -> Contour {
  claim if succeeds { result.shape is :same_as_path }
  claim if succeeds {
    (result.open_end is none)
      == (places.size >= 2 and are_same(places[places.size - 1].vector(), places[0].vector()))
  }

  claim if succeeds and result.open_end is some(end) {
    identical(end, places[places.size - 1].vector())
  }

  claim if succeeds {
    result.path.size == places.size + if result.open_end is none { 0 } else { 1 }
  }

  claim if succeeds {
    every at in 0..result.path.size - 1 {
      if places[at].vector() returns point { identical(result.path[at], point) }
    }
  }

  first = places.first() else fail Problem.empty_ring
  (start, end) = (first.vector(), places[places.size - 1].vector())
  is_closed = places.size >= 2 and are_same(end, start)
  corners = if is_closed { places[..places.size - 1] } else { places }
  path = globe.path_through(corners + [first])
  error = area_error(path)
  left = area_to_left(path, error)
  border = border_of_great_circles(places, left <= error)
  area = if border.is_whole_globe { whole_globe } else { left }
  Contour {
    path,
    path_area: area,
    path_error: 0.0,
    shape: :same_as_path,
    area,
    area_error: error,
    border,
    open_end: if is_closed { none } else { end },
  }
}

fn Contour.along_great_circles(places: [Place], accuracy: Accuracy) -> Contour {
  claim if succeeds { result.follows(places, :great_circle, accuracy) }

  var contour = Contour.without_course(places)
  path = closed_path(places, contour.open_end is none, :great_circle, accuracy)
  contour.path_error += contour.area_error + area_error(path)
  corners = replace(edit contour.path, path)
  if contour.shape is :same_as_path { contour.shape = :great_circles(corners) }
  contour
}

fn Contour.along_flat_map(places: [Place], accuracy: Accuracy) -> Contour {
  claim if succeeds { result.follows(places, :flat_map, accuracy) }

  corners = places.map(place => place.on_map())
  first = corners.first() else fail Problem.empty_ring
  last = places[places.size - 1]
  is_turn_apart = (last.longitude - first.longitude).abs() >= 360.0 - 2.0 * margin
  is_closed = places.size >= 2 and are_same(last.vector(), first.vector()) and not is_turn_apart

  flat = FlatRing.new(corners + [first], accuracy)
  border = border_of_flat_ring(flat)
  area = if border.is_whole_globe {
    whole_globe
  } else if flat.is_clockwise() {
    whole_globe + flat.area
  } else {
    flat.area
  }

  path = closed_path(places, is_closed, :flat_map, accuracy)
  Contour {
    path_area: flat.path_area(area, path.size),
    path_error: flat.path_error() + flat.area_error + area_error(path),
    path,
    area,
    area_error: flat.area_error,
    shape: :flat_map(flat),
    border,
    open_end: if is_closed { none } else { last.vector() },
  }
}

// A closed ring's last edge runs to its last place as that was written, so that it gets the same
// points as in a line. Only the end itself is moved.
fn closed_path(
  places: [Place],
  is_closed: Bool,
  course: Course,
  accuracy: Accuracy,
) -> List<UnitVector> {
  require places.size >= if is_closed { 2 } else { 1 }

  claim if succeeds { is_closed_path(result) }
  claim if succeeds {
    closes_through(result, if is_closed { places } else { places + [places[0]] }, course, accuracy)
  }

  var path =
    courses.path_along(if is_closed { places } else { places + [places[0]] }, course, accuracy)
  path[path.size - 1] = path[0]
  path
}
