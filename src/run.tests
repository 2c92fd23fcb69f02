test "a run gives back its keys" (first: u64, others: List<u64>) {
  keys = Set.of([first] + others).keys().sorted()
  expect Run.of(keys).keys() == keys
}

test "a gap can have any width" {
  gap = (u64(1) << each(1..64)) - each(u64(0), u64(1))
  keys: List<u64> = [0, 1 << 50, (1 << 50) + gap, u64.max_value()]
  expect Run.of(keys).keys() == keys
}

test "a gap can be as wide as a key" {
  expect Run.of([0, u64.max_value()]).keys() == [0, u64.max_value()]
}

test "keys that are close together take a byte each" {
  keys = List.filled_by(1001, i => (u64(1) << 60) + u64(100 * i))
  expect Run.of(keys).gaps.size == 1000 + word_bytes
}
