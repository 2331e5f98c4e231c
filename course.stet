// Adds points to edges, so that they're drawn along their true course.
import ./globe { Place, Problem, UnitVector }
import ./great_edge { GreatEdge }

// How an edge gets from one of its ends to the other.
pub type Course =
  // The shorter arc of a great circle.
  | great_circle

// How far a drawn edge may be from its course, as a share of the globe's radius.
internal type Accuracy = F64 where 1e-9 <= it <= 0.1

// This is half a pixel at a radius of 500.
internal const default_accuracy = 0.001

const max_added = 10_000_000

// An edge is drawn in even steps. The highest count stands for any that's over the limit.
internal type Steps = Int where 1 <= it <= max_added + 2

internal fn checked_accuracy(accuracy: F64) -> Accuracy {
  Accuracy.of(accuracy) else fail Problem.bad_accuracy(accuracy)
}

// Halving the steps leaves a quarter of the sag. Some of the accuracy is kept back, since cutting a
// step at the horizon moves its end out to the globe.
internal fn steps_for(sag: F64, accuracy: Accuracy) -> Steps {
  (sag / (0.75 * accuracy)).sqrt().ceil().to_int_clamped(1, max_added + 2)
}

fn count_steps(from: Place, to: Place, course: Course, accuracy: Accuracy) -> Steps {
  match course {
    :great_circle => steps_for(GreatEdge.new(from, to).sag(), accuracy)
  }
}

// Returns the points that an edge gets between its ends.
fn added_points(from: Place, to: Place, course: Course, accuracy: Accuracy) -> List<UnitVector> {
  steps = count_steps(from, to, course, accuracy)
  if steps == 1 { return [] }
  match course {
    :great_circle => {
      edge = GreatEdge.new(from, to)
      spaced(steps, edge.is_reversed, share => edge.point(share))
    }
  }
}

fn spaced(steps: Steps, is_reversed: Bool, point: fn(F64) -> UnitVector) -> List<UnitVector> {
  List.filled_by(steps - 1, at => {
    step = if is_reversed { steps - 1 - at } else { at + 1 }
    point(F64(step) / F64(steps))
  })
}

// What's left of the points that one shape may add. They're counted before any is made, so that a
// shape with too many is refused at once.
internal type Budget = Int where 0 <= it <= max_added
internal const full_budget: Budget = max_added

// Takes the points that a path needs from a budget, and returns what's left.
internal fn spend(budget: Budget, places: [Place], course: Course, accuracy: Accuracy) -> Budget {
  var left: Budget = budget
  for at in 1..places.size {
    // An edge to a bad place needs none. It's refused in its turn, when the path is made.
    steps = count_steps(places[at - 1], places[at], course, accuracy) catch :bad_place(_) { 1 }
    left = Budget.of(left - (steps - 1)) else fail Problem.too_many_points
  }

  left
}

// Returns the points of a path, with enough between its places to draw it accurately.
internal fn path_along(places: [Place], course: Course, accuracy: Accuracy) -> List<UnitVector> {
  var path = List<UnitVector>()
  for at, corner in globe.path_through(places) {
    if at > 0 {
      path.append(added_points(places[at - 1], places[at], course, accuracy))
    }

    path.push(corner)
  }

  path
}
