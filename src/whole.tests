test "a fraction is exact at and beside each multiple of its denominator" (multiple: i32) {
  (numerator, denominator) = each((240, 1_000_000), (140, 100), (1, 8))
  value = Int(multiple) / 4096 * denominator + each(-1, 0, 1)
  expect fraction(F64(value), numerator, denominator) == F64(value * numerator / denominator)
}
