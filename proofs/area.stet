// Why the area of a path can't overflow, however many edges it has.
part of area

spec fn is_small_sum(total: F64, count: Int) -> Bool {
  opaque

  0 <= count <= (1 << 48) + 1 and total.abs() <= 32.0 * F64(count)
}

proof fn sum_stays_small(total: F64, area: F64, count: Int) {
  require is_small_sum(total, count), count <= 1 << 48, area.abs() <= 19.0

  claim is_small_sum(total + area, count + 1)
}
