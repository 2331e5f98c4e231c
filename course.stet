// Adds points to edges, so that they're drawn along their true course.
import ./flat_edge { FlatEdge }
import ./globe { Place, Problem, Share, UnitVector, share_of }
import ./great_edge { GreatEdge }

// How an edge gets from one of its ends to the other.
pub type Course =
  // The shorter arc of a great circle.
  | great_circle
  // Longitude and latitude both change evenly, as in GeoJSON. Longitudes count as written, so 170
  // to 190 goes 20 degrees east, and 170 to -170 goes 340 west.
  | flat_map

// How far a drawn edge may be from its course, as a share of the globe's radius.
internal type Accuracy = F64 where 1e-9 <= it <= coarsest_accuracy
internal const coarsest_accuracy = 0.1

// This is half a pixel at a radius of 500.
internal const default_accuracy = 0.001

const max_added = 10_000_000

// An edge is drawn in even steps. The highest count stands for any that's over the limit.
internal type Steps = Int where 1 <= it <= max_added + 2

internal fn checked_accuracy(accuracy: F64) -> Accuracy {
  Accuracy.of(accuracy) else fail Problem.bad_accuracy(accuracy)
}

// Some of the accuracy is kept back, since cutting a step at the horizon moves its end out to the
// globe.
internal fn allowed_sag(accuracy: Accuracy) -> F64 { 0.75 * accuracy }

// Halving the steps leaves a quarter of the sag.
fn steps_for(sag: F64, accuracy: Accuracy) -> Steps {
  (sag / allowed_sag(accuracy)).sqrt().ceil().to_int_clamped(1, max_added + 2)
}

internal fn flat_steps(edge: FlatEdge, accuracy: Accuracy) -> Steps {
  if edge.reach_from_end() <= allowed_sag(accuracy) { 1 } else { steps_for(edge.sag(), accuracy) }
}

fn count_steps(from: Place, to: Place, course: Course, accuracy: Accuracy) -> Steps {
  match course {
    :great_circle => steps_for(GreatEdge.new(from.vector(), to.vector()).sag(), accuracy)
    :flat_map => flat_steps(FlatEdge.new(from.on_map(), to.on_map()), accuracy)
  }
}

// Returns the points that an edge gets between its ends.
fn added_points(from: Place, to: Place, course: Course, accuracy: Accuracy) -> List<UnitVector> {
  claim succeeds == (from.is_on_globe() and to.is_on_globe())
  claim if succeeds { result.size == count_added(from, to, course, accuracy) }

  steps = count_steps(from, to, course, accuracy)
  if steps == 1 { return [] }
  match course {
    :great_circle => {
      edge = GreatEdge.new(from.vector(), to.vector())
      spaced(steps, edge.is_reversed, share => edge.point(share))
    }
    :flat_map => {
      edge = FlatEdge.new(from.on_map(), to.on_map())
      spaced(steps, edge.is_reversed, share => edge.point(share))
    }
  }
}

fn spaced(steps: Steps, is_reversed: Bool, point: fn(Share) -> UnitVector) -> List<UnitVector> {
  List.filled_by(steps - 1, at => {
    step = if is_reversed { steps - 1 - at } else { at + 1 }
    point(share_of(step, steps))
  })
}

// What's left of the points that one shape may add. They're counted before any is made, so that a
// shape with too many is refused at once.
internal type Budget = Int where 0 <= it <= max_added
internal const full_budget: Budget = max_added

// An edge to a bad place needs none. It's refused in its turn, when the path is made.
fn count_added(from: Place, to: Place, course: Course, accuracy: Accuracy) -> Size {
  steps = count_steps(from, to, course, accuracy) catch _ { 1 }
  steps - 1
}

// How many points the edges of a path get, in all.
internal spec fn total_added(places: [Place], course: Course, accuracy: Accuracy) -> Int {
  claim result >= 0

  if places.size < 2 { return 0 }
  total_added(places[..places.size - 1], course, accuracy)
    + count_added(places[places.size - 2], places[places.size - 1], course, accuracy)
}

// The same for a ring, with its closing edge.
internal spec fn added_to_ring(places: [Place], course: Course, accuracy: Accuracy) -> Int {
  if places.size == 0 { 0 } else { total_added(places + [places[0]], course, accuracy) }
}

// Takes the points that a path needs from a budget, and returns what's left.
internal fn spend(budget: Budget, places: [Place], course: Course, accuracy: Accuracy) -> Budget {
  claim if succeeds {
    result == budget - total_added(places, course, accuracy)
  } else {
    fails :too_many_points and total_added(places, course, accuracy) > budget
  }

  var left: Budget = budget
  for at in 1..places.size {
    invariant left == budget - total_added(places[..min(at, places.size)], course, accuracy)

    needed = count_added(places[at - 1], places[at], course, accuracy)
    left = Budget.of(left - needed) else fail Problem.too_many_points
  }

  left
}

// A ring has a closing edge too, which needs no points if it was given closed.
internal fn spend_on_ring(
  budget: Budget,
  places: [Place],
  course: Course,
  accuracy: Accuracy,
) -> Budget {
  claim if succeeds { result == budget - added_to_ring(places, course, accuracy) }

  first = places.first() else return budget
  left = spend(budget, places, course, accuracy)
  spend(left, [places[places.size - 1], first], course, accuracy)
}

// Every place is on the globe, and no great circle joins opposite places.
internal spec fn is_course(places: [Place], course: Course) -> Bool {
  match course {
    :great_circle => globe.is_path(places)
    :flat_map => every place in places { place.is_on_globe() }
  }
}

// The path has each of the places in order, and between them just the points that were counted.
internal spec fn passes_through(
  path: [UnitVector],
  places: [Place],
  course: Course,
  accuracy: Accuracy,
) -> Bool {
  path.size == places.size + total_added(places, course, accuracy)
    and has_places(path, places, places.size, course, accuracy)
}

// Each of the first `count` places is in the path, after the points that were added before it.
internal spec fn has_places(
  path: [UnitVector],
  places: [Place],
  count: Int,
  course: Course,
  accuracy: Accuracy,
) -> Bool {
  count <= places.size and every at in 0..count {
    position = at + total_added(places[..at + 1], course, accuracy)
    position + (places.size - at) <= path.size
      and if places[at].vector() returns point { identical(path[position], point) }
  }
}

// Returns the points of a path, with enough between its places to draw it accurately.
internal fn path_along(places: [Place], course: Course, accuracy: Accuracy) -> List<UnitVector> {
  claim succeeds == is_course(places, course)
  claim if fails Problem(problem) { problem.names_only(places) }
  claim if succeeds { passes_through(result, places, course, accuracy) }

  corners = match course {
    :great_circle => globe.path_through(places)
    :flat_map => places.map(place => place.vector())  // Opposite places may be joined.
  }

  var path = List<UnitVector>()
  for at, corner in corners {
    invariant passes_through(path, places[..at], course, accuracy)

    if at > 0 {
      path.append(added_points(places[at - 1], places[at], course, accuracy))
    }

    path.push(corner)
  }

  path
}
