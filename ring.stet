// A polygon's ring, with what's known about it whatever the view.
part proofs/ring

import ./area { area_error, area_to_left, whole_globe }
import ./border as borders {
  Border, border_of_flat_ring, border_of_great_circles, may_span_map, with_exact_border,
  with_exact_sides,
}
import ./course as courses { Accuracy, Course, default_accuracy }
import ./flat_ring { FlatRing }
import ./globe { Place, Problem, UnitVector, are_same, margin }
import ./trigonometry { wrapped }
import ./winding as windings { Enclosed, Meaning, Role, Sign, Winding, meaning_of }

// What a ring is measured by. Added points are only for drawing, so they don't change its reports.
// Nor do sides that are a hair off the map's border, which are exact here.
internal type Shape = as_drawn | great_circles(List<UnitVector>) | flat_map(FlatRing)

// The area is what the ring adds to its polygon, so a hole's is negative.
internal type Ring {
  internal readonly path: List<UnitVector>,
  internal readonly shape: Shape,
  internal readonly area: F64,
  // The path keeps the order that was given, so this multiplies whatever is measured along it.
  internal readonly sign: Sign,
  // The area before that, if each step of the path is taken as a great circle.
  internal readonly drawn_area: F64,
  internal readonly area_error: F64,
  // How far the area that its path encloses in any view may be from what its shape does.
  internal readonly drawn_error: F64,
  // The last place that was given, unless the ring was given closed.
  internal readonly open_end: UnitVector?,
  internal readonly border: Border,
}
  claim is_closed_path(@path)
  claim if @shape is :great_circles(corners) { is_closed_path(corners) and @area.abs() <= 1e14 }
  claim @drawn_area.abs() <= 1e16 and @area_error > 0.0

spec fn is_closed_path(path: [UnitVector]) -> Bool {
  path.size >= 2 and identical(path[path.size - 1], path[0])
}

// The path has each of the given places in order, with just the added points between them. If the
// last place closed the ring, it's moved onto the first, and otherwise it's the open end.
spec fn Ring.follows(self, places: [Place], course: Course, accuracy: Accuracy) -> Bool {
  places.size > 0 and match @open_end {
    none => closes_through(@path, places, course, accuracy)
    some(end) => closes_through(@path, places + [places[0]], course, accuracy)
      and if places[places.size - 1].vector() returns point { identical(end, point) }
  }
}

spec fn closes_through(
  path: [UnitVector],
  places: [Place],
  course: Course,
  accuracy: Accuracy,
) -> Bool {
  path.size == places.size + courses.total_added(places, course, accuracy)
    and courses.has_places(path, places, places.size - 1, course, accuracy)
}

// Closes the ring if it isn't closed already. Its interior is to its left.
internal fn Ring.new(
  places: [Place],
  course: Course? = none,
  accuracy: Accuracy = default_accuracy,
) -> Ring {
  claim if succeeds { result.drawn_area.abs() <= 4e15 }
  claim if succeeds and course == :flat_map { result.shape is :flat_map(_) }
  claim if succeeds and course != :flat_map {
    result.shape is not :flat_map(_) and -1e12 <= -result.area_error <= result.area <= whole_globe
  }

  claim if succeeds and course is none { identical(result, Ring.straight(places)) }
  claim if succeeds and course is some(chosen) { result.follows(places, chosen, accuracy) }
  claim if fails Problem(problem) { problem.names_only(places) }

  match course {
    none => Ring.straight(places)
    some(:great_circle) => Ring.along_great_circles(places, accuracy)
    some(:flat_map) => Ring.along_flat_map(places, accuracy)
  }
}

// A world outline is drawn as it was given, but measured with exact sides.
fn Ring.straight(places: [Place]) -> Ring {
  claim if succeeds {
    identical(result.path, Ring.as_given(places).path)
      and identical(result.open_end, Ring.as_given(places).open_end)
  }

  claim if succeeds and result.open_end is none { places.size >= 2 }
  claim if succeeds {
    result.shape is not :flat_map(_)
      and result.drawn_area.abs() <= 4e15
      and -1e12 <= -result.area_error <= result.area <= whole_globe
  }

  claim if fails Problem(problem) { problem.names_only(places) }

  given = Ring.as_given(places)
  corners = places.map(place => place.on_map())
  moved = with_exact_sides(corners) else return given
  if moved == corners { return given }

  // This only fails if two neighbors would be opposite.
  exact = Ring.as_given(moved) catch _ { return given }

  // The two areas differ by the seam, and also by a globe if that takes one of them past nothing.
  seam = wrapped(given.area - exact.area + whole_globe / 2.0, whole_globe) - whole_globe / 2.0
  Ring {
    path: given.path,
    shape: :great_circles(exact.path),
    area: exact.area,
    sign: 1,
    drawn_area: exact.area + seam,
    area_error: exact.area_error,
    // The margin moves an edge up to a million times as far as rounding does.
    drawn_error: 1e6 * (given.area_error + exact.area_error),
    open_end: given.open_end,
    border: exact.border,
  }
}

// Measures a ring of great circles just where its places are.
fn Ring.as_given(places: [Place]) -> Ring {
  claim if succeeds { -1e12 <= -result.area_error <= result.area <= whole_globe }
  claim if succeeds {
    (result.open_end is none)
      == (places.size >= 2 and are_same(places[places.size - 1].vector(), places[0].vector()))
  }

  claim if succeeds and result.open_end is some(end) {
    identical(end, places[places.size - 1].vector())
  }

  claim if succeeds {
    result.path.size == places.size + if result.open_end is none { 0 } else { 1 }
  }

  claim if succeeds {
    every at in 0..result.path.size - 1 {
      if places[at].vector() returns point { identical(result.path[at], point) }
    }
  }

  first = places.first() else fail Problem.empty_ring
  (start, end) = (first.vector(), places[places.size - 1].vector())
  is_closed = places.size >= 2 and are_same(end, start)
  corners = if is_closed { places[..places.size - 1] } else { places }
  path = globe.path_through(corners + [first])
  error = area_error(path)
  left = area_to_left(path, error)
  border = border_of_great_circles(places, left <= error)
  area = if border.is_whole_globe { whole_globe } else { left }
  Ring {
    path,
    shape: :as_drawn,
    area,
    sign: 1,
    drawn_area: area,
    area_error: error,
    drawn_error: 0.0,
    open_end: if is_closed { none } else { end },
    border,
  }
}

fn Ring.along_great_circles(places: [Place], accuracy: Accuracy) -> Ring {
  claim if succeeds { result.follows(places, :great_circle, accuracy) }

  var ring = Ring.straight(places)
  path = closed_path(places, ring.open_end is none, :great_circle, accuracy)
  ring.drawn_error += ring.area_error + area_error(path)
  corners = replace(edit ring.path, path)
  if ring.shape is :as_drawn { ring.shape = :great_circles(corners) }
  ring
}

fn Ring.along_flat_map(places: [Place], accuracy: Accuracy) -> Ring {
  claim if succeeds { result.follows(places, :flat_map, accuracy) }

  corners = places.map(place => place.on_map())
  first = corners.first() else fail Problem.empty_ring
  last = places[places.size - 1]
  is_turn_apart = (last.longitude - first.longitude).abs() >= 360.0 - 2.0 * margin
  is_closed = places.size >= 2 and are_same(last.vector(), first.vector()) and not is_turn_apart

  flat = FlatRing.new(corners + [first], accuracy)
  border = border_of_flat_ring(flat)
  is_clockwise = flat.area < -flat.area_error
  area = if border.is_whole_globe {
    whole_globe
  } else if is_clockwise {
    whole_globe + flat.area
  } else {
    flat.area
  }

  path = closed_path(places, is_closed, :flat_map, accuracy)
  Ring {
    drawn_error: flat.drawn_error() + flat.area_error + area_error(path),
    path,
    area,
    sign: 1,
    drawn_area: flat.drawn_area(area, path.size),
    area_error: flat.area_error,
    shape: :flat_map(flat),
    open_end: if is_closed { none } else { last.vector() },
    border,
  }
}

// A closed ring's last edge runs to its last place as that was written, so that it gets the same
// points as in a line. Only the end itself is moved.
fn closed_path(
  places: [Place],
  is_closed: Bool,
  course: Course,
  accuracy: Accuracy,
) -> List<UnitVector> {
  require places.size >= if is_closed { 2 } else { 1 }

  claim if succeeds { is_closed_path(result) }
  claim if succeeds {
    closes_through(result, if is_closed { places } else { places + [places[0]] }, course, accuracy)
  }

  var path =
    courses.path_along(if is_closed { places } else { places + [places[0]] }, course, accuracy)
  path[path.size - 1] = path[0]
  path
}

// Makes a ring, and measures what it adds to a polygon or takes away.
internal fn Ring.in_polygon(
  places: [Place],
  role: Role,
  course: Course?,
  accuracy: Accuracy,
  winding: Winding,
) -> Ring {
  claim if succeeds {
    identical(result.path, Ring.new(places, course, accuracy).path)
      and identical(result.open_end, Ring.new(places, course, accuracy).open_end)
  }

  claim if succeeds and role == :outer and winding == :interior_on_left {
    identical(result, Ring.new(places, course, accuracy))
  }

  claim if succeeds and winding == :interior_on_left { result.sign == 1 }

  // An island never floods the globe, and a lake never drains it.
  claim if succeeds
      and winding == :either_way
      and course != :flat_map
      and not result.border.has_both_poles {
    is_at_most_half(result.area, result.area_error) or may_span_map(places)
  }

  var ring = Ring.new(places, course, accuracy)
  if role == :outer and winding == :interior_on_left { return ring }

  var enclosed = ring.enclosed()
  if winding == :either_way {
    enclosed = ring.part_of_exact_outline(places)
      else ring.all_or_nothing_if_reversed(places, course)
      else enclosed
    if enclosed is :nothing | :everything { ring.round_off(enclosed == :everything) }
  }

  meaning = meaning_of(winding, role, enclosed)
  prove if winding == :either_way
      and course != :flat_map
      and not ring.border.has_both_poles
      and not may_span_map(places) {
    is_at_most_half(meaning.area(ring.area), ring.area_error)
  } by {
    stays_within_half(ring, role)
  }

  ring.take_meaning(meaning)
  ring
}

fn Ring.take_meaning(edit self, meaning: Meaning) {
  proved require @drawn_area.abs() <= 5e15
  proved require if @shape is :great_circles(_) { @area.abs() <= 1e12 }

  claim identical(@area, meaning.area(old @area)) and @sign == meaning.sign

  @area = meaning.area(@area)
  @drawn_area -= F64(meaning.globes) * whole_globe
  @sign = meaning.sign
}

// That's half of the globe and a millionth of it.
spec fn is_at_most_half(area: F64, error: F64) -> Bool { area.abs() <= 6.283197874 + error }

// This is for a new ring, whose area is still the one to its left.
fn Ring.enclosed(self) -> Enclosed {
  if @border.is_whole_globe { return :everything }
  if @shape is :flat_map(flat) {
    if flat.area.abs() <= flat.area_error { return :nothing }
    return if flat.area > 0.0 { :left } else { :right }
  }

  if @area <= @area_error { return :nothing }
  @smaller_part()
}

// A ring that's this near to half of the globe can't show which part is smaller, since writing its
// places in a file may have changed that.
const half_tolerance = 1e-6 * whole_globe

fn Ring.smaller_part(self) -> Enclosed {
  if @area.is_near(whole_globe / 2.0, max(half_tolerance, @area_error)) { return :either_half }
  if @area < whole_globe / 2.0 { :left } else { :right }
}

// The margin at the poles can tip a world outline over half of the globe, which would swap its land
// and sea. So one that's anywhere near a half goes by the exact outline. Returns none for any
// other.
fn Ring.part_of_exact_outline(self, places: [Place]) -> Enclosed? {
  claim if succeeds and result is not none { may_span_map(places) }

  if @shape is :flat_map(_) or not @area.is_near(whole_globe / 2.0, 1.0) { return none }
  exact = try with_exact_border(places.map(place => place.on_map()))

  // If an edge would then run from pole to pole, there's no exact outline to go by.
  outline = Ring.as_given(exact) catch :opposite_places(_, _) { return none }
  outline.smaller_part()
}

// Rounding depends on the direction, so a ring that's right at its limit may count as nothing, or
// as the whole globe, only when it's reversed. It then has to count as that both ways.
fn Ring.all_or_nothing_if_reversed(self, places: [Place], course: Course?) -> Enclosed? {
  claim if succeeds and result is some(enclosed) { enclosed is :nothing | :everything }

  size = if @shape is :flat_map(flat) { flat.area.abs() } else { min(@area, whole_globe - @area) }
  if size > 4.0 * @area_error or @enclosed() is :nothing | :everything { return none }

  // The area doesn't depend on the accuracy, so the coarsest will do.
  enclosed = Ring.new(places.reversed(), course, 0.1).enclosed()
  if enclosed is :nothing | :everything { enclosed } else { none }
}

// Makes a new ring exactly nothing, or else the border. If it were the whole globe only by its
// area, a gap at a pole would count one way and not the other.
fn Ring.round_off(edit self, is_whole: Bool) {
  proved require @drawn_area.abs() <= 4e15

  claim @drawn_area.abs() <= 5e15 and @area == if is_whole { whole_globe } else { 0.0 }

  before = if @enclosed() is :right | :everything { whole_globe } else { 0.0 }
  @area = if is_whole { whole_globe } else { 0.0 }
  @drawn_area += @area - before
  if is_whole and not @border.has_both_poles { @border = :by_winding }
}

// Returns a ring of great circles as it would be with exact sides and without a course.
internal fn Ring.as_measured(self) -> Ring {
  proved require @shape is :great_circles(_)

  :great_circles(corners) = @shape else never
  Ring {
    path: corners,
    shape: :as_drawn,
    area: @area,
    sign: @sign,
    drawn_area: F64(@sign) * @area,
    area_error: @area_error,
    drawn_error: 0.0,
    open_end: @open_end,
    border: @border,
  }
}

internal fn Ring.has_room_for(self, hole: Ring) -> Bool {
  @area + hole.area >= -(@area_error + hole.area_error)
}
