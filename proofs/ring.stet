// Why a ring's smaller part is no more than half of the globe.
part of ring

proof fn stays_within_half(ring: Ring, role: Role) {
  require ring.shape is not :flat_map(_), -1e12 <= -ring.area_error <= ring.area <= whole_globe

  claim ring.enclosed() == :everything
    or is_at_most_half(
      meaning_of(:either_way, role, ring.enclosed()).area(ring.area),
      ring.area_error,
    )
}
