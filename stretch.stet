// Cuts a ring, in view space, into the stretches that are in front of the horizon.
import ./globe { Vector, crossing }

// The ring comes over the horizon at `entry`, passes through `points`, and leaves at `exit`.
internal data Stretch { entry: Vector, points: List<Vector>, exit: Vector }

// Whether a ring needs no cutting. One that's all on the horizon is seen edge on, and isn't
// visible.
internal fn is_entirely_visible(path: [Vector]) -> Bool {
  path.all(point => point.z >= 0.0) and path.any(point => point.z > 0.0)
}

// Returns the visible stretches of a closed path that isn't entirely visible.
//
// A point on the horizon counts as hidden here. So a ring that only touches it from behind leaves
// nothing, and an edge that runs along it is drawn as an arc.
internal fn stretches_of(path: [Vector]) -> List<Stretch> {
  // Starting out of view keeps a stretch from being split by the ends of the path.
  start = path.find_where(point => point.z <= 0.0) else panic("the ring isn't entirely visible")
  walk = path[start..] + path[1..=start]

  var stretches = List<Stretch>(), first = 1
  for at in 1..walk.size {
    if walk[at].z > 0.0 { continue }
    if first < at {
      stretches.push(Stretch {
        entry: crossing(walk[first], walk[first - 1]),
        points: copy walk[first..at],
        exit: crossing(walk[at - 1], walk[at]),
      })
    }

    first = at + 1
  }

  stretches
}
