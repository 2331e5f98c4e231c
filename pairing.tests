test "an exit is closed by the next entry counterclockwise" {
  links = pair(exits: [1.0, -2.0], entries: [-1.0, 1.5], wraps: 0)
  expect links == [Link { next: 1, sweep: 0.5 }, Link { next: 0, sweep: 1.0 }]
  expect cycles(links) == [[0, 1]]
}

test "an arc may pass the angle pi, in either direction" {
  expect pair([3.0], [-3.0], 1) == [Link { next: 0, sweep: tau - 6.0 }]
  expect pair([-3.0], [3.0], -1) == [Link { next: 0, sweep: 6.0 - tau }]
}

test "stretches that close themselves become rings of their own" {
  expect cycles(pair([0.0, 2.0], [1.0, 3.0], 0)) == [[0], [1]]
}

test "an entry that's a hair behind its exit doesn't send the arc all the way around" {
  expect pair([1.0], [1.0 - 1e-15], 0)[0].sweep.abs() < 1e-14
}

test "every stretch is in one cycle, even with ties" (angles: [(i8, i8)], wraps: i8) {
  links = pair(angles.map(both => F64(both.0 % 4)), angles.map(both => F64(both.1 % 4)), wraps)
  found = cycles(links)
  expect found.flat_map(cycle => cycle).sorted() == List.filled_by(angles.size, at => Size(at))
  for cycle in found {
    for i, stretch in cycle { expect links[stretch].next == cycle[(i + 1) % cycle.size] }
  }
}
