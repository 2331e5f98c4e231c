// Cuts a ring, in view space, into the stretches that are in front of the horizon.
import ./area { uncut_area }
import ./globe { Vector, crossing }

// The ring comes over the horizon at `entry`, passes through `points`, and leaves at `exit`.
internal data Stretch { entry: Vector, points: List<Vector>, exit: Vector }

// The area on the globe between the stretch and the center of the view.
internal fn Stretch.area(self) -> F64 { uncut_area([@entry] + @points + [@exit]) }

// Whether a ring needs no cutting. One that's all on the horizon is seen edge on, and isn't
// visible.
internal fn is_entirely_visible(path: [Vector]) -> Bool {
  path.all(point => point.z >= 0.0) and path.any(point => point.z > 0.0)
}

// How many edges of a path go from in front of the horizon to on or behind it.
internal spec fn count_exits(path: [Vector]) -> Int {
  claim result >= 0

  if path.size < 2 { return 0 }
  is_exit = path[path.size - 2].z > 0.0 and not (path[path.size - 1].z > 0.0)
  count_exits(path[..path.size - 1]) + if is_exit { 1 } else { 0 }
}

// Returns the visible stretches of a closed path that isn't entirely visible.
//
// A point on the horizon counts as hidden here. So a ring that only touches it from behind leaves
// nothing, and an edge that runs along it is drawn as an arc.
internal fn stretches_of(path: [Vector]) -> List<Stretch> {
  proved require path.size >= 2 and identical(path[path.size - 1], path[0])
  proved require any point in path { point.z <= 0.0 }

  claim result.size == count_exits(path)

  // Starting out of view keeps a stretch from being split by the ends of the path.
  start = path.find_where(point => point.z <= 0.0) else never
  walk = path[start..] + path[1..=start]

  // A closed path has the same edges wherever it starts.
  prove count_exits(walk) == count_exits(path)

  var stretches = List<Stretch>(), first = 1
  for at in 1..walk.size {
    invariant 1 <= first <= at and (first < at) == (walk[at - 1].z > 0.0)
    invariant not (walk[first - 1].z > 0.0) and (first == at or walk[first].z > 0.0)
    invariant stretches.size == count_exits(walk[..at])

    if walk[at].z > 0.0 { continue }
    if first < at {
      stretches.push(Stretch {
        entry: crossing(walk[first], walk[first - 1]),
        points: copy walk[first..at],
        exit: crossing(walk[at - 1], walk[at]),
      })
    }

    first = at + 1
  }

  stretches
}
