// Adds the horizon to a clipped polygon, or takes it away, where no arc does so.
import ./area { max_globes }
import ./clipping { ClippedRing, RingInView }
import ./outline { whole_horizon }
import ./ring { Ring }
import ./view as viewing { View }

// How many whole disks a polygon's rings add, besides what their output rings enclose, and the last
// of them to take one away.
internal data Disks { count: i128 = 0, taken_by: Size = 0 }

internal fn Disks.add(edit self, ring: Ring, source: Size, seen: RingInView) {
  // Each ring adds a bounded count, so the total can't overflow. A plain sum would still be shown
  // to the package's users as an unproved guard.
  proved require @count.abs() <= source * max_globes

  claim @count.abs() <= (source + 1) * max_globes

  added = ring.sign() * seen.missing_disks()
  @count = @count.checked_add(added) else never
  if added < 0 { @taken_by = source }
}

internal fn add_horizon(edit rings: List<ClippedRing>, view: View, outer: Ring, disks: Disks) {
  if disks.count > 0 {
    for _ in 0..horizons_for(outer, disks.count) {
      rings.insert(0, ClippedRing { source: 0, points: whole_horizon(view), arcs: [] })
    }
  } else if disks.count < 0 {
    // The outer ring took in the horizon with arcs, as it does if it has a slit in view.
    clockwise = whole_horizon(view).reversed()
    rings.push(ClippedRing { source: disks.taken_by, points: clockwise, arcs: [] })
  }
}

// A flat-map ring that's more than a turn wide can cover the disk several times, and its own edges
// may then take one of those away. Any other ring covers it once, unless it overlaps itself.
fn horizons_for(outer: Ring, disks: i128) -> i128 {
  match outer.contour.shape {
    :same_as_path | :great_circles(_) => 1
    :flat_map(_) => disks
  }
}
