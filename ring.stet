// A ring of a polygon, with what's known about it whatever the view.
part proofs/ring

import ./area { max_area, max_path_area, whole_globe }
import ./border as borders { Border, may_span_map }
import ./contour as contours { Contour }
import ./course as courses { Accuracy, Course }
import ./enclosure { enclosed_by, enclosed_either_way, globes_gained }
import ./flat_ring { FlatRing }
import ./globe { Place }
import ./winding as windings { Meaning, Role, Sign, Winding, border_of, meaning_of }

// No ring is ever reversed, so every area, depth and share of a turn is measured along the ring as
// it was given. It's positive for what's to the left, and negative for what's to the right. With
// the ring's sign, it gives what the ring adds to its polygon.
internal type Ring {
  internal readonly contour: Contour,
  internal readonly role: Role,
  // These three are the contour's, for the part of the globe that the ring means.
  internal readonly area: F64,
  internal readonly path_area: F64,
  internal readonly border: Border,
  meaning: Meaning,
}
  claim @path_area.abs() <= max_area
  claim if @contour.shape is :great_circles(_) { @area.abs() <= max_area }

internal fn Ring.new(
  places: [Place],
  role: Role,
  course: Course?,
  accuracy: Accuracy,
  winding: Winding,
) -> Ring {
  claim if succeeds {
    identical(result.contour, Contour.new(places, course, accuracy))
  }

  claim if succeeds { result.role == role }
  claim if succeeds and winding == :interior_on_left { result.sign() == 1 }
  claim if succeeds and role == :outer and winding == :interior_on_left {
    identical(result.area, result.contour.area)
      and identical(result.path_area, result.contour.path_area)
      and result.border == result.contour.border
  }

  // An island never floods the globe, and a lake never drains it.
  claim if succeeds
      and winding == :either_way
      and course != :flat_map
      and not result.border.has_both_poles {
    is_at_most_half(result.added_area(), result.contour.area_error) or may_span_map(places)
  }

  contour = Contour.new(places, course, accuracy)
  measured = enclosed_by(contour)
  meant = match winding {
    :interior_on_left => measured
    :either_way => enclosed_either_way(contour, places, course)
  }

  meaning = meaning_of(winding, role, meant)
  to_left = if meant == :everything { whole_globe } else { contour.area }
  area = less_globes(to_left, meaning.globes)
  prove if winding == :either_way
      and course != :flat_map
      and meant != :everything
      and not may_span_map(places) {
    is_at_most_half(F64(meaning.sign) * area, contour.area_error)
  } by {
    stays_within_half(contour, role)
  }

  Ring {
    area,
    path_area: less_globes(contour.path_area, meaning.globes - globes_gained(measured, meant)),
    border: border_of(winding, meant, contour.border),
    contour,
    role,
    meaning,
  }
}

fn less_globes(area: F64, globes: Int) -> F64 {
  proved require -1 <= globes <= 3

  claim if area.abs() <= max_path_area { result.abs() <= max_area }

  area - F64(globes) * whole_globe
}

// That's half of the globe and a millionth of it.
spec fn is_at_most_half(area: F64, error: F64) -> Bool { area.abs() <= 6.283197874 + error }

internal fn Ring.sign(self) -> Sign { @meaning.sign }

// Returns what the ring adds to its polygon, given what was measured along it.
internal fn Ring.signed(self, measured: F64) -> F64 { F64(@sign()) * measured }

// A hole's is negative.
internal fn Ring.added_area(self) -> F64 { @signed(@area) }

internal fn Ring.has_room_for(self, hole: Ring) -> Bool {
  @added_area() + hole.added_area() >= -(@contour.area_error + hole.contour.area_error)
}

// How many whole globes a flat-map ring's area has, besides what it encloses on the map. Clockwise,
// that's negative, so it takes one globe to give the rest, or two to give the whole.
internal fn Ring.globes_off_map(self, flat: FlatRing) -> Int {
  to_left = if not flat.is_clockwise() { 0 } else if @border.is_whole_globe { 2 } else { 1 }
  to_left - @meaning.globes
}
