// Why a line's parts draw just the visible pieces of its edges.
part of lines

// An edge that leaves the view is drawn with the point before it, and any other with the one after.
proof fn parts_draw_edges(view: View, path: [Vector], end: Int) {
  require 0 <= end <= path.size

  spec finished = strokes(parts_up_to(view, path, end))

  claim if is_visible(path, end) {
    identical(finished + strokes_of(run_up_to(view, path, end)), edges_up_to(view, path, end))
  } else {
    identical(finished, edges_up_to(view, path, end + 1))
  }

  if end == 0 { return }
  parts_draw_edges(view, path, end - 1)
  if is_visible(path, end - 1) {
    (before, run) = (run_up_to(view, path, end - 1), run_up_to(view, path, end))
    point = view.scaled(path[end - 1])
    earlier = strokes(parts_up_to(view, path, end - 1))
    if is_visible(path, end - 2) {
      prove identical(before[before.size - 1], view.scaled(path[end - 2]))
      one_more_stroke(before, point)
    }

    prove identical(earlier + strokes_of(run), edges_up_to(view, path, end))
  }
}

proof fn one_more_stroke(part: [Point], next: Point) {
  require part.size > 0

  claim identical(strokes_of(part + [next]), strokes_of(part) + [(part[part.size - 1], next)])
}
