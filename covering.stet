// Decides whether a ring keeps its polygon from covering the disk.
//
// It takes two tests, and each finds gaps that the other misses. The ring's area in view shows a
// gap of any shape, even a thin one along the horizon. But it's a net sum, so an overlap or a
// grazing edge can make up for one. Nothing can in the search, in gaps.stet, but that only samples
// the view.
import ./area { rounding_of_sum }
import ./clipping { RingInView, clip_ring }
import ./flat_gaps
import ./flat_ring { FlatRing }
import ./gaps { Need }
import ./globe { margin }
import ./great_gaps
import ./ring { Ring }
import ./view as viewing { View }

// Whether the outer ring leaves some of the disk unfilled, or a hole takes some away. It can't go
// by whether the ring is in view, since a slit uncovers nothing. Each ring is judged alone, so that
// the rounding in one can't hide the gap in another.
internal fn leaves_gap(view: View, ring: Ring, seen: RingInView) -> Bool {
  if ring.role == :outer and ring.border.has_only_seam { return false }

  // What's drawn is enough to go by if it's plainly short, or if no edge is anywhere in view.
  need = need_of(ring)
  if need.is_short(seen.area, ring.contour.path_error) { return true }
  if is_clear_of_view(view, ring, seen) { return need.is_short(seen.area) }

  // Added points and sides that are a hair off can open a slit or close a thin gap, so any other
  // ring goes by its true course.
  match ring.contour.shape {
    :same_as_path => great_circles_leave_gap(seen, need)
    :great_circles(corners) => {
      great_circles_leave_gap(clip_ring(view, corners, ring.area, 0), need)
    }
    :flat_map(flat) => flat_ring_leaves_gap(view, ring, flat, seen, need)
  }
}

fn need_of(ring: Ring) -> Need {
  depth = match ring.role {
    :outer => 1
    :hole => 0
  }

  Need { sign: ring.sign(), depth, allowed: ring.contour.area_error }
}

// Whether a ring is hidden, and would still be with exact sides.
fn is_clear_of_view(view: View, ring: Ring, seen: RingInView) -> Bool {
  if seen.visible is not :nothing { return false }
  ring.contour.shape is :same_as_path
    or ring.contour.path.all(point => view.rotate(point).z < -2.0 * margin.to_radians())
}

fn great_circles_leave_gap(true_course: RingInView, need: Need) -> Bool {
  need.is_short(true_course.area) or great_gaps.has_gap(true_course, need)
}

fn flat_ring_leaves_gap(
  view: View,
  ring: Ring,
  flat: FlatRing,
  seen: RingInView,
  need: Need,
) -> Bool {
  // The true course is followed a step at a time, and each step adds some rounding.
  rounding = rounding_of_sum(ring.contour.path.size)

  // Its area is slow to find, so that's only for a close call. The border's is known to be whole,
  // however a slit in it grazes the horizon.
  if need.is_close(seen.area, ring.contour.path_error)
      and not ring.border.is_whole_globe
      and need.is_short(flat.area_in_view(view, seen.area), rounding) {
    return true
  }

  with_rounding = Need { ..need, allowed: need.allowed + rounding }
  flat_gaps.has_gap(flat, view.center(), ring.globes_off_map(flat), with_rounding)
}
