fn keys_of(run: Run) -> List<u64> {
  var keys = List<u64>()
  run.each_key(key => keys.push(key))
  keys
}

test "a run gives back its keys" (first: u64, others: List<u64>) {
  keys = Set.of([first] + others).keys().sorted()
  expect keys_of(Run.of(keys)) == keys
}

test "a gap can be as wide as a key" {
  expect keys_of(Run.of([0, u64.max_value()])) == [0, u64.max_value()]
}

test "keys that are close together take a byte each" {
  expect Run.of(List.filled_by(1001, i => (u64(1) << 60) + u64(100 * i))).gaps.size == 1000
}
