// Why a ring's arcs use each of its exits and entries once.
part of clipping

spec fn count_in_stretch(view: View, stretches: [Stretch], at: Int, wanted: Crossing) -> Int {
  if 0 <= at < stretches.size { stretches[at].count_ends(view, wanted) } else { 0 }
}

spec fn count_in_cycle(view: View, stretches: [Stretch], cycle: [Size], wanted: Crossing) -> Int {
  cycle.sum(at => count_in_stretch(view, stretches, at, wanted))
}

// Each arc so far goes from its stretch's exit to the entry that it's linked to.
spec fn follows_links(
  view: View,
  stretches: [Stretch],
  links: [Link],
  cycle: [Size],
  drawn: Outline,
) -> Bool {
  drawn.arcs.size <= cycle.size and every i in 0..drawn.arcs.size {
    cycle[i] < links.size
      and cycle[i] < stretches.size
      and links[cycle[i]].next < stretches.size
      and drawn.arcs[i].exit < drawn.arcs[i].entry < drawn.points.size
      and identical(drawn.points[drawn.arcs[i].exit], view.scaled(stretches[cycle[i]].exit))
      and identical(
        drawn.points[drawn.arcs[i].entry],
        view.scaled(stretches[links[cycle[i]].next].entry),
      )
  }
}

// The arcs take the entries one step ahead of the exits, and so end with the cycle's first.
proof fn arcs_use_each_end(
  view: View,
  stretches: [Stretch],
  links: [Link],
  cycle: [Size],
  drawn: Outline,
  wanted: Crossing,
) {
  require pairing.is_cycle(links, cycle), links.size == stretches.size
  require drawn.arcs.size == cycle.size, follows_links(view, stretches, links, cycle, drawn)

  claim outline.count_arc_ends(drawn.points, drawn.arcs, wanted)
    == count_in_cycle(view, stretches, cycle, wanted)

  arcs_so_far(view, stretches, links, cycle, drawn, wanted, cycle.size)
}

proof fn arcs_so_far(
  view: View,
  stretches: [Stretch],
  links: [Link],
  cycle: [Size],
  drawn: Outline,
  wanted: Crossing,
  done: Int,
) {
  require pairing.is_cycle(links, cycle), links.size == stretches.size, 0 <= done <= cycle.size
  require drawn.arcs.size == cycle.size, follows_links(view, stretches, links, cycle, drawn)

  spec next = if done < cycle.size { cycle[done] } else { cycle[0] }

  claim outline.count_arc_ends(drawn.points, drawn.arcs[..done], wanted)
    == count_in_cycle(view, stretches, cycle[..done], wanted)
      - stretch.count_if_entry(view.scaled(stretches[cycle[0]].entry), wanted)
      + stretch.count_if_entry(view.scaled(stretches[next].entry), wanted)

  if done > 0 {
    arcs_so_far(view, stretches, links, cycle, drawn, wanted, done - 1)
  }
}

proof fn cycles_use_each_stretch(
  view: View,
  stretches: [Stretch],
  cycles: [List<Size>],
  wanted: Crossing,
) {
  require every cycle in cycles {
    every at in cycle { at < stretches.size }
  }

  require every at in 0..stretches.size { cycles.sum(cycle => cycle.count_of(at)) == 1 }

  claim cycles.sum(each => count_in_cycle(view, stretches, each, wanted))
    == stretches.sum(stretch => stretch.count_ends(view, wanted))

  order = cycles.flat_map(cycle => cycle)
  all = range_list(0, stretches.size)
  sum_by_pieces(order, cycles, at => count_in_stretch(view, stretches, at, wanted))
  prove every at in 0..stretches.size { order.count_of(at) == 1 } by { counts_add_up(cycles, at) }
  is_range_reordered(order, stretches.size)
  prove identical(
    all.map(at => count_in_stretch(view, stretches, at, wanted)),
    stretches.map(stretch => stretch.count_ends(view, wanted)),
  )
}

proof fn is_range_reordered(order: [Int], size: Int) {
  require size >= 0, every at in order { 0 <= at < size }
  require every at in 0..size { order.count_of(at) == 1 }

  claim is_permutation(order, range_list(0, size))

  all = range_list(0, size)
  prove every at in 0..size { all.count_of(at) == 1 }
}

proof fn counts_add_up(cycles: [List<Size>], at: Size) {
  claim cycles.flat_map(cycle => cycle).count_of(at) == cycles.sum(cycle => cycle.count_of(at))

  if cycles.size > 0 { counts_add_up(cycles[..cycles.size - 1], at) }
}
