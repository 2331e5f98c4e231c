// Cuts a ring, in view space, into the stretches that are in front of the horizon.
part proofs/stretch

import ./area { uncut_area }
import ./globe { Vector, crossing }
import ./view as viewing { Point, View }

// The ring comes over the horizon at `entry`, passes through `points`, and leaves at `exit`.
internal data Stretch { entry: Vector, points: List<Vector>, exit: Vector }

internal fn Stretch.path(self) -> List<Vector> { [@entry] + @points + [@exit] }

// The area on the globe between the stretch and the center of the view.
internal fn Stretch.area(self) -> F64 { uncut_area(@path()) }

// Whether a ring needs no cutting. One that's all on the horizon is seen edge on, and isn't
// visible.
internal fn is_entirely_visible(path: [Vector]) -> Bool {
  path.all(point => point.z >= 0.0) and path.any(point => point.z > 0.0)
}

// How many edges of a path go from in front of the horizon to on or behind it.
internal spec fn count_exits(path: [Vector]) -> Int {
  claim result >= 0

  if path.size < 2 { return 0 }
  is_exit = path[path.size - 2].z > 0.0 and not (path[path.size - 1].z > 0.0)
  count_exits(path[..path.size - 1]) + if is_exit { 1 } else { 0 }
}

// An exit or an entry, by where it's drawn. Claims count how often each one occurs.
pub type Crossing = exit(Point) | entry(Point)

// How many times the edges of a path make this crossing.
internal spec fn count_crossings(view: View, path: [Vector], wanted: Crossing) -> Int {
  if path.size < 2 { return 0 }
  count_crossings(view, path[..path.size - 1], wanted)
    + count_on_edge(view, path[path.size - 2], path[path.size - 1], wanted)
}

spec fn count_on_edge(view: View, from: Vector, to: Vector, wanted: Crossing) -> Int {
  if from.z > 0.0 and not (to.z > 0.0) {
    count_if_exit(view.scaled(crossing(from, to)), wanted)
  } else if to.z > 0.0 and not (from.z > 0.0) {
    count_if_entry(view.scaled(crossing(to, from)), wanted)
  } else {
    0
  }
}

internal spec fn count_if_exit(point: Point, wanted: Crossing) -> Int {
  if wanted is :exit(at) and identical(at, point) { 1 } else { 0 }
}

internal spec fn count_if_entry(point: Point, wanted: Crossing) -> Int {
  if wanted is :entry(at) and identical(at, point) { 1 } else { 0 }
}

internal spec fn Stretch.count_ends(self, view: View, wanted: Crossing) -> Int {
  count_if_entry(view.scaled(@entry), wanted) + count_if_exit(view.scaled(@exit), wanted)
}

// Returns the visible stretches of a closed path that isn't entirely visible.
//
// A point on the horizon counts as hidden here. So a ring that only touches it from behind leaves
// nothing, and an edge that runs along it is drawn as an arc.
internal fn stretches_of(path: [Vector]) -> List<Stretch> {
  proved require path.size >= 2 and identical(path[path.size - 1], path[0])
  proved require any point in path { point.z <= 0.0 }

  claim result.size == count_exits(path)
  claim result.is_empty() == every point in path { point.z <= 0.0 }
  claim every view: View {
    every wanted: Crossing {
      result.sum(stretch => stretch.count_ends(view, wanted)) == count_crossings(view, path, wanted)
    }
  }

  // Starting out of view keeps a stretch from being split by the ends of the path.
  start = path.find_where(point => point.z <= 0.0) else never
  walk = path[start..] + path[1..=start]

  // A closed path has the same points and edges wherever it starts.
  prove every i in 0..path.size {
    identical(path[i], walk[if i >= start { i - start } else { i + path.size - 1 - start }])
  }

  prove count_exits(walk) == count_exits(path)
  prove every view: View {
    every wanted: Crossing {
      count_crossings(view, walk, wanted) == count_crossings(view, path, wanted)
    }
  } by {
    start_is_ignored(view, path, start, wanted)
  }

  var stretches = List<Stretch>(), first = 1
  for at in 1..walk.size {
    invariant 1 <= first <= at and (first < at) == (walk[at - 1].z > 0.0)
    invariant not (walk[first - 1].z > 0.0) and (first == at or walk[first].z > 0.0)
    invariant stretches.size == count_exits(walk[..at])
    invariant (stretches.is_empty() and first == at) == every i in 0..at { walk[i].z <= 0.0 }
    invariant every view: View {
      every wanted: Crossing {
        count_crossings(view, walk[..at], wanted)
          == stretches.sum(stretch => stretch.count_ends(view, wanted))
            + if first < at { count_on_edge(view, walk[first - 1], walk[first], wanted) } else { 0 }
      }
    }

    if walk[at].z > 0.0 { continue }
    if first < at {
      stretches.push(Stretch {
        entry: crossing(walk[first], walk[first - 1]),
        points: copy walk[first..at],
        exit: crossing(walk[at - 1], walk[at]),
      })
    }

    first = at + 1
  }

  stretches
}
