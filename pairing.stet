// Decides which entry closes each exit of one ring.
//
// The ring's visible stretches are numbered, and each begins with an entry and ends with an exit.
import math { tau }

// The way from an exit to the stretch whose entry closes it. The sweep is the arc's angle in
// radians, and is positive if it goes counterclockwise.
internal data Link { next: Size, sweep: F64 }

// Returns a link for each exit, given the angles of the exits and the entries, from -pi to pi.
// `wraps` is the number of arcs that pass the angle pi, and is negative if they go clockwise.
//
// Exits and entries take turns around the horizon, so the two are sorted apart and matched in
// order. Searching for the nearest entry ahead would be fragile: if rounding put an entry a hair
// behind its exit, the arc would go all the way around. Here it just goes a hair backward.
internal fn pair(exits: [F64], entries: [F64], wraps: Int) -> List<Link> {
  require exits.size == entries.size

  count = exits.size
  exit_order = order_of(exits)
  entry_order = order_of(entries)
  var links = List.filled(count, Link { next: 0, sweep: 0.0 })
  for rank, exit in exit_order {
    next = entry_order[(rank + wraps).floor_mod(count)]
    turns = (rank + wraps).floor_div(count)
    links[exit] = Link { next, sweep: entries[next] - exits[exit] + tau * F64(turns) }
  }

  links
}

// Returns the positions of the angles, from the least angle to the greatest.
fn order_of(angles: [F64]) -> List<Size> {
  List.filled_by(angles.size, at => Size(at)).sorted_by(at => angles[at])
}

// Follows the links until each leads back to where it began. Each cycle becomes one output ring.
internal fn cycles(links: [Link]) -> List<List<Size>> {
  var found = List<List<Size>>(), is_used = List.filled(links.size, false)
  for start in 0..links.size {
    var cycle = List<Size>(), at: Size = start
    while not is_used[at] {
      is_used[at] = true
      cycle.push(at)
      at = links[at].next
    }

    if not cycle.is_empty() { found.push(cycle) }
  }

  found
}
