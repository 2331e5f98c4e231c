// Why a closed path has the same crossings wherever it starts.
part of stretch

proof fn start_is_ignored(view: View, path: [Vector], start: Int, wanted: Crossing) {
  require 0 <= start < path.size, identical(path[path.size - 1], path[0])

  claim count_crossings(view, path[start..] + path[1..=start], wanted)
    == count_crossings(view, path, wanted)

  walk = path[start..] + path[1..=start]
  splits(view, path, start, wanted)
  splits(view, walk, path.size - 1 - start, wanted)
  prove identical(walk[..path.size - start], path[start..])
  prove identical(walk[path.size - 1 - start..], path[..start + 1])
}

proof fn splits(view: View, path: [Vector], at: Int, wanted: Crossing) {
  require 0 <= at < path.size

  claim count_crossings(view, path, wanted)
    == count_crossings(view, path[..at + 1], wanted) + count_crossings(view, path[at..], wanted)

  if at < path.size - 1 { splits(view, path[..path.size - 1], at, wanted) }
}
