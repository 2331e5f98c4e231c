// Why a closed path has the same crossings wherever it starts.
part of stretch

proof fn start_is_ignored(view: View, path: [Vector], start: Int, wanted: Crossing) {
  require 0 <= start < path.size, identical(path[path.size - 1], path[0])

  claim count_crossings(view, path[start..] + path[1..=start], wanted)
    == count_crossings(view, path, wanted)
}
