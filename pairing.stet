// Decides which entry closes each exit of one ring.
//
// The ring's visible stretches are numbered, and each begins with an entry and ends with an exit.
import math { tau }
import ./area { Globes }
import ./trigonometry { Angle }

// A ring that crosses itself can make an arc of many turns, but no more than 2^53.
internal type Sweep = F64 where it.abs() <= 1e17

// The way from an exit to the stretch whose entry closes it. The sweep is the arc's angle in
// radians, and is positive if it goes counterclockwise.
internal data Link { next: Size, sweep: Sweep }

// Each exit leads to an entry, and no two lead to the same one. So every entry is used once.
internal spec fn is_one_to_one(links: [Link]) -> Bool {
  (every link in links { link.next < links.size }) and every i in 0..links.size {
    every j in 0..links.size { i == j or links[i].next != links[j].next }
  }
}

// Each stretch of the cycle is linked to the one after it, and the last to the first.
internal spec fn is_cycle(links: [Link], cycle: [Size]) -> Bool {
  is_chain(links, cycle) and cycle.size > 0 and links[cycle[cycle.size - 1]].next == cycle[0]
}

spec fn is_chain(links: [Link], chain: [Size]) -> Bool {
  (every at in chain { at < links.size })
    and every i in 1..chain.size { links[chain[i - 1]].next == chain[i] }
}

// Returns a link for each exit, given the angles of the exits and the entries.
// `wraps` is the number of arcs that pass the angle pi, and is negative if they go clockwise.
//
// Exits and entries take turns around the horizon, so the two are sorted apart and matched in
// order. Searching for the nearest entry ahead would be fragile: if rounding put an entry a hair
// behind its exit, the arc would go all the way around. Here it just goes a hair backward.
internal fn pair(exits: [Angle], entries: [Angle], wraps: Globes) -> List<Link> {
  require exits.size == entries.size

  claim result.size == exits.size and is_one_to_one(result)

  count = exits.size
  exit_order = order_of(exits)
  entry_order = order_of(entries)
  var links = List.filled(count, Link { next: 0, sweep: 0.0 })
  for rank, exit in exit_order {
    invariant every done in 0..rank {
      links[exit_order[done]].next == entry_order[(done + wraps).floor_mod(count)]
    }

    next = entry_order[(rank + wraps).floor_mod(count)]
    turns = (rank + wraps).floor_div(count)
    links[exit] = Link { next, sweep: sweep_between(exits[exit], entries[next], turns) }
  }

  links
}

fn sweep_between(exit: Angle, entry: Angle, turns: Int) -> Sweep {
  require -(1 << 53) <= turns <= 1 << 53

  claim never panics

  entry - exit + tau * F64(turns)
}

// Returns the positions of the angles, from the least angle to the greatest.
fn order_of(angles: [Angle]) -> List<Size> {
  claim result.size == angles.size and every at in result { at < angles.size }
  claim every at in 0..angles.size { result.has(at) }
  claim result.all_distinct(at => at)

  List.filled_by(angles.size, at => Size(at)).sorted_by(at => angles[at])
}

// Follows the links until each leads back to where it began. Each cycle becomes one output ring.
internal fn cycles(links: [Link]) -> List<List<Size>> {
  proved require is_one_to_one(links)

  claim every cycle in result { is_cycle(links, cycle) }
  claim every at in 0..links.size { result.sum(cycle => cycle.count_of(at)) == 1 }
  claim result.sum(cycle => cycle.size) == links.size

  var found = List<List<Size>>(), is_used = List.filled(links.size, false)
  for start in 0..links.size {
    invariant every i in 0..links.size { is_used[links[i].next] == is_used[i] }
    invariant every i in 0..links.size {
      found.sum(cycle => cycle.count_of(i)) == if is_used[i] { 1 } else { 0 }
    }

    invariant found.sum(cycle => cycle.size) == is_used.count(used => used)

    spec before = is_used
    var cycle = List<Size>(), at: Size = start

    // No two links lead to the same stretch, so the only used one that this can reach is its start.
    for step in 0..links.size {
      invariant cycle.size == step
      invariant is_used.size == links.size and at < links.size and is_chain(links, cycle)
      invariant if cycle.size == 0 {
        at == start and is_used == before
      } else {
        cycle[0] == start
          and at == links[cycle[cycle.size - 1]].next
          and is_used[start]
          and not before[start]
      }

      invariant every i in 0..links.size {
        if before[i] { is_used[i] }
      }

      invariant every i in 0..links.size {
        cycle.count_of(i) == if is_used[i] and not before[i] { 1 } else { 0 }
      }

      invariant is_used.count(used => used) == before.count(used => used) + cycle.size
      invariant every i in 0..links.size {
        if is_used[links[i].next] and links[i].next != start { is_used[i] }
      }

      invariant every i in 0..links.size {
        if is_used[i] and links[i].next != at { is_used[links[i].next] }
      }

      invariant cycle.size == 0 or at == start or not is_used[at]

      if is_used[at] { break }
      is_used[at] = true
      cycle.push(at)
      at = links[at].next
    }

    // If the loop ran its full length, it has used every stretch.
    prove is_used[at]

    if not cycle.is_empty() { found.push(cycle) }
  }

  found
}
